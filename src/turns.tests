import file_details
import system { FakeDisk }

with Fs, Disk, FileInfo, FileControl = FakeDisk.new()

const receipt_path = "store/coordinator.receipt"

fn open_store() -> io.Folder {
  Fs.files[receipt_path] = [1]
  io.Folder.open_to_edit("store")
}

// The lock is busy while they come, a second apart. Returns when each of them got it.
fn serve(count: Int) -> List<MonotonicTime> {
  tasks.map_index(count, n => {
    _ = tasks.sleep(1s * n)
    _lock = wait(io.Folder.open_to_edit("store"))
    _ = tasks.sleep(if n == 0 { 1s * count } else { 50ms })
    Clock.monotonic()
  })
}

test "waiters get the lock in the order that they came, and no file changes" {
  _ = open_store()
  files = copy Fs.files
  expect serve(6).is_sorted() and Fs.files == files
}

test "a suspended waiter holds others up for about a second, and only once" {
  folder = open_store()
  _suspended = hold(folder, Place(Clock.now(), Clock.now()))
  _ = tasks.sleep(tick)
  for limit in [1.1s, 10ms] {
    started = Clock.monotonic()
    _ = wait(folder)
    expect Clock.monotonic() - started <= limit
  }
}

test "a waiter that may only read the store has its place too" {
  folder = open_store()
  file_details.chmod(receipt_path, 0x124)
  now = Clock.now()
  _waiter = hold(folder, Place(now, now))
  file_details.chmod(receipt_path, 0x1a4)
  expect is_anyone_ahead(folder, Place(now + tick, now + tick))
}

test "without the queue, the lock still keeps processes apart" {
  _ = open_store()
  if each(true, false) { Fs.denied = [receipt_path] } else { Fs.files.clear() }
  io.make_folders("store")
  times = serve(3).sorted()
  expect times[1] - times[0] >= 50ms and times[2] - times[1] >= 50ms
}
