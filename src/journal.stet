// The coordinator's log. Its frames are a header, a snapshot, and then the entries since. Each
// entry says where it was written, so one that's repeated, moved or behind a gap is noticed. If its
// checksum covered that instead, it would pass for a torn write.
//
// A process only appends to a copy of the log that it saved itself. Another process may have died
// with its last entry torn, or readable but never synced, and nothing can be built on either.
import bytes { Bytes }
import io
import ./coordinator { Coordinator, Entry }
import ./damage { Damaged }
import ./frames
import ./ids { Ordinal, StoreId }
import ./receipt { Receipt }

pub const file_name = "coordinator.log"
const header_salt: frames.Salt = 0

// `generation` goes up each time that the file is replaced. The other frames use `salt`.
data Header {
  generation: Ordinal,
  salt: frames.Salt,
  segment_bytes: Ordinal,
  store: StoreId? = none,
}

Header is Bytes { is_saved = true }

fn Header.frame(self) -> List<u8> {
  var out = List<u8>()
  frames.append(edit out, header_salt, bytes.encode(self))
  out
}

fn Header.entry_frame(self, take entry: Entry, at: Size) -> List<u8> {
  var out = List<u8>()
  entry.written_at = at
  frames.append(edit out, @salt, bytes.encode(entry))
  out
}

// `size` leaves out a torn entry. `partitions` is how many there are. All of them are in the
// snapshot of a process's own log.
pub type Journal { header: Header, snapshot_end: Size, size: Size, partitions: Size, is_own: Bool }

pub fn Journal.segment_bytes(self) -> Ordinal { @header.segment_bytes }

pub fn Journal.receipt(self) -> Receipt { Receipt { generation: @header.generation, size: @size } }

pub fn create(folder: io.Folder, segment_bytes: Ordinal) -> Journal {
  save(folder, 1, segment_bytes, Coordinator.new(Random.bytes(8).load_le64(0)))
}

// Replaces the log, in one step, by one that holds just this state.
pub fn Journal.rewrite(self, folder: io.Folder, state: Coordinator) -> Journal {
  save(folder, @header.generation + 1, @segment_bytes(), state)
}

fn save(
  folder: io.Folder,
  generation: Ordinal,
  segment_bytes: Ordinal,
  state: Coordinator,
) -> Journal {
  claim if succeeds { io.Folder.save(durable: true) returned _ }

  header = Header {
    generation,
    salt: u32(Random.below(1 << 32)),
    segment_bytes,
    store: state.store,
  }

  var file = header.frame()
  file.append(header.entry_frame(state.snapshot(), file.size))
  folder.save(file_name, file)
  Journal {
    header,
    snapshot_end: file.size,
    size: file.size,
    partitions: state.ends.size,
    is_own: true,
  }
}

pub fn load(folder: io.Folder) -> (Journal, Coordinator) {
  file = folder.read(file_name)
  first = frames.read_at(file, 0, header_salt) else fail damaged("its header can't be read")
  header = bytes.try_decode<Header>(first.payload) else fail damaged("its format is unknown")
  snapshot =
    frames.read_at(file, first.end, header.salt) else fail damaged("its snapshot can't be read")

  var state = Coordinator.new(header.store), at = first.end
  while frames.read_at(file, at, header.salt) is some(frame) {
    entry = bytes.try_decode<Entry>(frame.payload) else fail damaged("its format is unknown")
    if entry.written_at is some(place) and place != at {
      fail damaged("the entry at byte {at} belongs at byte {place}")
    }

    state.replay(entry)
    at = frame.end
  }

  // Each entry is synced before the next is written, so a crash can only tear the last one.
  for later in at + 1..file.size {
    if frames.read_at(file, later, header.salt) is not none {
      fail damaged("the entry at byte {at} can't be read")
    }
  }

  partitions = state.ends.size
  (Journal { header, snapshot_end: snapshot.end, size: at, partitions, is_own: false }, state)
}

pub fn damaged(problem: Str) -> Damaged { Damaged { file: file_name, problem } }

// Whether this process wrote the whole log, and nobody has replaced it since.
pub fn Journal.is_still_own(self, folder: io.Folder) -> Bool {
  if not @is_own { return false }
  file = folder.open(file_name)
  header = @header.frame()
  file.size() == @size and file.read_exact(0, header.size) == header
}

pub fn Journal.has_entries(self) -> Bool { @size > @snapshot_end }

// Makes the coordinator's state durable. After a failure, both have to be loaded again.
pub fn Journal.record(edit self, folder: io.Folder, edit state: Coordinator) {
  claim if succeeds {
    io.File.sync returned _ or io.Folder.save(durable: true) returned _
  }

  // An entry goes after the last one, and no changes are taken and then dropped for others.
  claim before io.File.write_at(_, at, _) { at == old @size }
  claim before io.File.sync(_) { io.File.write_at returned _ }
  claim Coordinator.take_changes.calls.size == 1
  claim identical(state.snapshot(), (old state).snapshot())

  changes = state.take_changes()

  // Waiting until the entries outweigh the snapshot keeps the cost of new snapshots in proportion.
  is_long = @size - @snapshot_end > max(@snapshot_end, @segment_bytes())

  // Lost entries are found by the markers in the known partitions, so no entry may add a partition.
  if is_long or not @is_own or state.ends.size > @partitions {
    self = @rewrite(folder, state)
    return
  }

  frame = @header.entry_frame(changes, @size)
  file = folder.open_to_write(file_name, create: false)
  file.write_at(@size, frame)
  file.sync()
  @size += frame.size
}
