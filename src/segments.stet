// A partition's files. A segment has a frame for each message or marker. A sealed one then has a
// frame for its index, which lists the aborted spans, and 8 bytes that say where that frame starts.
// In a store that has an id, a frame with a label comes before all of these.
//
// No byte before a partition's recorded end ever changes, so reading needs no lock.
part ownership

import bytes { Bytes }
import crc
import io
import ./coordinator { Coordinator, End }
import ./damage { Damaged }
import ./frames
import ./history { History }
import ./ids { Count, Name, Outcome, StoreId, TransactionId }
import ./spans { Index }

const trailer_bytes = 8

pub type Record = message(TransactionId, [u8]) | marker(TransactionId, Outcome)

Record is Bytes { is_saved = true }

data Seal { index: Index }

Seal is Bytes { is_saved = true }

// Says whose segment this is, for src/ownership.stet. Its checksum leaves the store out, so that
// another store can tell it from a torn write.
data Label { store: StoreId }

Label is Bytes { is_saved = true }

pub type Segment {
  pub readonly store: StoreId?,
  pub readonly file_name: Text,
  name_salt: frames.Salt,
  store_salt: frames.Salt,       // This covers the name too.
  pub readonly label: List<u8>,  // This is the whole frame, or is empty if the store has no id.
}

pub fn Segment.new(store: StoreId?, partition: Name, number: Count) -> Segment {
  Segment.named(store, file_name_of(partition, number))
}

fn Segment.named(store: StoreId?, file_name: Str) -> Segment {
  name_salt = crc.crc32c(0, file_name)
  var store_salt = name_salt, label = List<u8>()
  if store is some(id) {
    store_salt = crc.crc32c(name_salt, id.le_bytes())
    frames.append(edit label, name_salt, bytes.encode(Label { store: id }))
  }

  Segment { store, file_name, name_salt, store_salt, label }
}

fn file_name_of(partition: Name, number: Count) -> Text {
  "{partition}.{number.zero_pad(8)}.segment"
}

// A frame only passes in the store, the file and the place that it was written for. In a store
// with no id, it passes anywhere in a file of the same name.
fn Segment.salt(self, at: Size) -> frames.Salt {
  if @store is none { @name_salt } else { @store_salt ^ u32.wrap(at) ^ u32.wrap(at >> 32) }
}

// Returns none unless this is the file of some partition's first segment.
pub fn partition_begun_by(file_name: Str) -> Name? {
  name = try Name.of(file_name.cut('.').0)
  if file_name_of(name, 0) == file_name { name } else { none }
}

pub fn Segment.damaged(self, problem: Str) -> Damaged { Damaged { file: @file_name, problem } }

// Here and in `append_seal`, `start` is the byte of the file that `out` will be written at.
pub fn Segment.append_record(self, edit out: List<u8>, start: Size, record: Record) {
  if start + out.size == 0 { out.extend(@label) }
  salt = @salt(start + out.size)
  frames.append(edit out, salt, bytes.encode(record))
}

pub fn Segment.append_seal(self, edit out: List<u8>, start: Size, index: Index) {
  at = start + out.size
  frames.append(edit out, @salt(at), bytes.encode(Seal { index }))
  out.put_le64(u64(at))
}

// Returns the index, and the number of bytes that the records before it take.
fn Segment.read_seal(self, file: io.File) -> (Index, Size) {
  unreadable = @damaged("its seal can't be read")
  end = Size.of(file.size() - trailer_bytes) else fail unreadable
  trailer = file.read_exact(end, trailer_bytes) else fail unreadable
  start = Size.of(trailer.load_le64(0)) else fail unreadable
  if start >= end { fail unreadable }

  framed = file.read_exact(start, end - start) else fail unreadable
  frame = frames.read_at(framed, 0, @salt(start)) else fail unreadable
  if frame.end != framed.size { fail unreadable }

  seal = bytes.try_decode<Seal>(frame.payload) else fail unreadable
  (seal.index, start)
}

pub fn Segment.open(self, folder: io.Folder) -> io.File {
  folder.open(@file_name) catch io.Error { reason: :missing, .. } { fail @damaged("it's missing") }
}

// A segment's records, still in their frames.
pub type Contents { pub readonly segment: Segment, framed: List<u8> }

pub fn Contents.records(self) -> List<Record> {
  var records = List<Record>(), at: Size = @segment.label.size
  while at < @framed.size {
    frame = frames.read_at(@framed, at, @segment.salt(at))
      else fail @segment.damaged("the record at byte {at} can't be read")
    record =
      bytes.try_decode<Record>(frame.payload) else fail @segment.damaged("its format is unknown")
    records.push(record)
    at = frame.end
  }

  records
}

// Contents that can't be decoded are reported as damage, so they may be anything.
pub spec fn Contents.is_segment_of(self, history: History, number: Int) -> Bool {
  opaque
  if @records() returns records { history.has_segment(number, records) }
}

// A partition, as far as the coordinator has recorded it.
pub data Partition { store: StoreId?, name: Name, end: End }

pub fn Partition.new(state: Coordinator, name: Name) -> Partition {
  Partition { store: state.store, name, end: state.ends[name] }
}

pub fn each_partition<E>(state: Coordinator, visit: fn(Partition) fails E) {
  for name, end in state.ends { visit(Partition { store: state.store, name, end }) }
}

// Whether every segment and seal that has been read so far agreed with this history. The claims
// about reading assume this, and nothing else, of the files.
pub spec fn Partition.holds(self, history: History) -> Bool {
  has_records = every Partition.contents(partition, _, number) returned contents {
    if partition == self { contents.is_segment_of(history, number) }
  }

  has_seals = every Partition.sealed_index(partition, _, number) returned index {
    if partition == self { index.ends_segment(history, number) }
  }

  history.starts.size == @end.segment + 2 and has_records and has_seals
}

pub fn Partition.is_sealed(self, number: Count) -> Bool { number < @end.segment }

pub fn Partition.contents(self, folder: io.Folder, number: Count) -> Contents {
  require number <= @end.segment

  segment = Segment(@store, @name, number)

  // The active segment gets its file along with its first record.
  if not @is_sealed(number) and @end.size == 0 {
    segment.check_unlogged(folder)
    return Contents { segment, framed: [] }
  }

  file = segment.open(folder)
  size = if @is_sealed(number) { segment.read_seal(file).1 } else { @end.size }
  framed = file.read_exact(0, size) else fail segment.damaged("it has been cut short")
  segment.check_label(framed)
  Contents { segment, framed }
}

// Returns the transactions that have a marker past the recorded end, which may be in later
// segments. Unlike the rest of a partition, those bytes can change, so the caller needs the lock.
pub fn Partition.unrecorded_markers(self, folder: io.Folder) -> List<TransactionId> {
  var found = List<TransactionId>(), end = @end
  loop {
    segment = Segment(@store, @name, end.segment)
    stat = folder.stat(segment.file_name) else return found
    start = max(end.size, segment.label.size)
    if stat.kind != :file or stat.size <= start { return found }

    // The records stop at a seal or a torn write. Searching on from there could take a message's
    // text for a frame.
    rest = segment.open(folder).read_exact(start, stat.size - start) else return found
    var at: Size = 0
    while frames.read_at(rest, at, segment.salt(start + at)) is some(frame) {
      if bytes.try_decode<Record>(frame.payload) is some(:marker(id, _)) { found.push(id) }
      at = frame.end
    }

    end = End { segment: end.segment + 1 }
  }
}

// Returns the index as of the segment's start.
pub fn Partition.index_before(self, folder: io.Folder, number: Count) -> Index {
  require number <= @end.segment
  claim every history: History {
    if succeeds and @holds(history) { result.starts_segment(history, number) }
  }

  if number == 0 { return Index.new() }
  var index = @sealed_index(folder, number - 1)
  index.start_segment()
  index
}

// Returns the index as of the segment's end. Only the active segment's records have to be read.
pub fn Partition.index_after(self, folder: io.Folder, number: Count) -> Index {
  claim every history: History {
    if succeeds and @holds(history) { result.ends_segment(history, number) }
  }

  if @is_sealed(number) { @sealed_index(folder, number) } else { @rebuild_index(folder, number) }
}

fn Partition.sealed_index(self, folder: io.Folder, number: Count) -> Index {
  segment = Segment(@store, @name, number)
  segment.read_seal(segment.open(folder)).0
}

// Works out the index as of the segment's end from its records.
pub fn Partition.rebuild_index(self, folder: io.Folder, number: Count) -> Index {
  claim every history: History {
    if succeeds and @holds(history) { result.ends_segment(history, number) }
  }

  var index = @index_before(folder, number)
  @contents(folder, number).add_to(edit index)
  index
}

fn Contents.add_to(self, edit index: Index) {
  claim every history: History, number: Int {
    if succeeds
        and @is_segment_of(history, number)
        and (old index).starts_segment(history, number) {
      index.ends_segment(history, number)
    }
  }

  records = @records()
  for at, record in records {
    invariant every history: History, number: Int {
      if history.has_segment(number, records) and (old index).starts_segment(history, number) {
        index.sums_up(history, history.start(number), history.start(number) + at)
      }
    }

    prove every history: History, number: Int {
      if history.has_segment(number, records) {
        history.records.get(history.start(number) + at) == record
      }
    }

    match record {
      :message(id, _) => _ = index.add_message(id)
      :marker(id, outcome) => if not index.add_marker(id, outcome) {
        fail @segment.damaged("it has a marker for {id}, which isn't open")
      }
    }
  }
}
