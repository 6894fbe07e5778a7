// Lets processes into a store in the order that they came. Only the folder's lock keeps them apart,
// so `flock STORE` shuts them all out. But that lock goes to whoever happens to try once it's free,
// which would nearly always be the busy process that has just let go of it.
//
// So there's also a queue, made of locks on single bytes far past the end of coordinator.receipt,
// the one file that's never replaced. A waiter locks the byte for the time when it came, and nobody
// tries the folder while an earlier byte is locked. Nothing is written, and a process's locks end
// when it's killed. A process that can't use the queue just tries the folder.
import io
import tasks
import ./receipt

const warn_after = 10s

// Those who came within one tick go in any order. So quick turns needn't all change hands, which
// costs a reload of the state.
const tick = 100ms

// The queue moves to a new row of bytes this often, which leaves a suspended process behind.
const row_time = 500ms
const row_bytes = 1 << 43
const rows = 1 << 19

// A place in the queue. `offset` is counted from the start of the row.
data Place { row: Int, offset: Int }

fn Place.new(came: Moment, now: Moment) -> Place {
  Place { row: now.ms() / row_time.ms(), offset: 1 + max(came.ms(), 0) / tick.ms() }
}

fn start_of(row: Int) -> Int { row.floor_mod(rows) * row_bytes }

// Takes the store's lock, after everyone who is waiting already.
pub fn wait(folder: io.Folder) -> io.Lock { wait_since(folder, Clock.now()) }

// Takes the store's lock before anyone who is waiting, as if it had come before them all.
pub fn go_first(folder: io.Folder) -> io.Lock { wait_since(folder, Moment.epoch()) }

// A process that takes one turn after another. It queues as if it had been waiting ever since its
// last turn, or since this was made.
pub type Regular { idle_since: Moment, turn_started: Moment, last_turn: Duration = 0s }

pub fn Regular.new() -> Regular {
  now = Clock.now()
  Regular { idle_since: now, turn_started: now }
}

pub fn Regular.begin_turn(edit self, folder: io.Folder) -> io.Lock {
  // `flock STORE` isn't in the queue, and needs a moment to wake up and take the lock. Short turns
  // give it enough chances without one.
  if @last_turn >= tick { _ = tasks.sleep(1ms) }

  lock = wait_since(folder, @idle_since)
  @turn_started = Clock.now()
  lock
}

// Only notes the time. The lock is held until it's dropped.
pub fn Regular.end_turn(edit self) {
  @idle_since = Clock.now()
  @last_turn = @idle_since - @turn_started
}

// Takes the store's lock, after the processes that came before `since`.
fn wait_since(folder: io.Folder, since: Moment) -> io.Lock {
  started = Clock.monotonic()
  var came = since, held: HeldPlace? = none, has_warned = false
  loop {
    now = Clock.now()
    came = min(came, now)  // The clock may have been set back.
    place = Place(came, now)
    if not is_anyone_ahead(folder, place) and try_lock(folder) is some(lock) { return lock }
    if held?.place != place { held = hold(folder, place) }

    waited = Clock.monotonic() - started
    if waited >= warn_after and not has_warned {
      Log.line("waiting for the lock on {folder.name}: end the run that has it")
      has_warned = true
    }

    // A crowd that kept looking every millisecond would slow down the turn that it's waiting for.
    pause = min(1ms + waited / 32, 50ms)
    if tasks.sleep(pause) != :woke { fail folder.error("", :canceled) }
  }
}

fn try_lock(folder: io.Folder) -> io.Lock? {
  folder.lock(wait: 0s) catch io.Error { reason: :busy, .. } { none }
}

fn is_anyone_ahead(folder: io.Folder, place: Place) -> Bool {
  file = folder.open_to_write(receipt.file_name, create: false) catch io.Error { .. } {
    return false
  }

  Disk.lock(file.handle, start_of(place.row), place.offset, :exclusive) is :failed(:busy)
}

// The place is held until the file is dropped.
type HeldPlace { place: Place, file: io.File }

// Takes the place in the next row too, so that nobody slips past when the queue moves. The locks
// are shared, so a user who may only read the store can take them.
fn hold(folder: io.Folder, place: Place) -> HeldPlace? {
  file = folder.open(receipt.file_name) catch io.Error { .. } { return none }
  for row in place.row..=place.row + 1 {
    :done = Disk.lock(file.handle, start_of(row) + place.offset, 1, :shared) else return none
  }

  HeldPlace { place, file }
}
