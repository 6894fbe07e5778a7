// Appends to a partition's active segment. Records wait in memory until `flush` or `seal`.
import io
import ./coordinator { End }
import ./frames
import ./ids { Name, Offset, Ordinal, Outcome, TransactionId }
import ./segments { Partition, Segment }
import ./spans { Index }

pub type Tail {
  pub readonly name: Name,
  segment: Segment,
  pub readonly index: Index,
  pub readonly end: End,  // The waiting records go here.
  fingerprint: List<u8>,  // This only counts once the segment has bytes.
  waiting: List<u8> = [],
}
  claim every method { @name == old @name }

pub fn Tail.load(folder: io.Folder, partition: Partition) -> Tail {
  Partition { store, name, end } = partition
  segment = Segment(store, name, end.segment)
  index = partition.index_after(folder, end.segment)
  fingerprint = if end.size > 0 { segment.fingerprint(segment.open(folder)) } else { [] }
  Tail { name, segment, index, end, fingerprint }
}

pub fn Tail.append_message(edit self, id: TransactionId, text: [u8]) -> Offset {
  @segment.append_record(edit @waiting, @end.size, :message(id, text))
  @index.add_message(id)
}

// Returns false if the transaction isn't open here.
pub fn Tail.append_marker(edit self, id: TransactionId, outcome: Outcome) -> Bool {
  claim result == (old @index).open.has(id)
  claim if result {
    @has_waiting() and Segment.append_record(record: :marker(id, outcome)) returned _
  }

  if not @index.add_marker(id, outcome) { return false }
  @segment.append_record(edit @waiting, @end.size, :marker(id, outcome))
  true
}

pub fn Tail.has_waiting(self) -> Bool { not @waiting.is_empty() }

// The size of the segment, including the records that are waiting.
fn Tail.size(self) -> Size { @end.size + @waiting.size }

// Only the records count, and not the label.
pub fn Tail.is_full(self, segment_bytes: Ordinal) -> Bool {
  @size() - @segment.label.size >= segment_bytes
}

// Fails if the segment has been removed, cut or replaced since it was loaded, or if another store's
// is in the way of a new one.
pub fn Tail.check_file(self, folder: io.Folder) {
  @check_before_opening(folder)
  if @end.size > 0 { @check_fingerprint(@segment.open(folder)) }
}

fn Tail.check_before_opening(self, folder: io.Folder) {
  if @end.size == 0 { return @segment.check_owner(folder) }
  stat = folder.stat(@segment.file_name) else fail @segment.damaged("it's missing")
  if stat.size < @end.size { fail @segment.damaged("it has been cut short") }
}

fn Tail.check_fingerprint(self, file: io.File) {
  if @segment.fingerprint(file) != @fingerprint { fail @segment.damaged("it has been replaced") }
}

// Makes the waiting records durable. They only count once the coordinator has recorded `end`.
pub fn Tail.flush(edit self, folder: io.Folder) {
  claim if succeeds { io.File.sync returned _ and not @has_waiting() }
  claim if succeeds { @end == End { ..old @end, size: (old self).size() } }
  claim before io.File.sync(_) { io.File.write_at returned _ }

  // What has been recorded is never cut or written over.
  claim before io.File.resize(_, size) { size == old @end.size }
  claim before io.File.write_at(_, at, written) { at == old @end.size and written == old @waiting }

  @check_before_opening(folder)
  file = folder.open_to_write(@segment.file_name, create: @end.size == 0)
  if @end.size > 0 { @check_fingerprint(file) }
  if file.size() > @end.size { file.resize(@end.size) }  // A turn that didn't finish left these.
  file.write_at(@end.size, @waiting)
  file.sync()
  if @end.size == 0 { @fingerprint = @waiting.first_items(frames.header_bytes) }
  @end.size = @size()
  @waiting = []
}

// Flushes the segment with its index at its end, and moves on to the next.
pub fn Tail.seal(edit self, folder: io.Folder) {
  claim if succeeds { Tail.flush returned _ and not @has_waiting() }
  claim if succeeds { @end == End { segment: old @end.segment + 1 } }
  claim before Tail.flush(tail, _) {
    tail.end == old @end and tail.waiting.starts_with(old @waiting)
  }

  @segment.append_seal(edit @waiting, @end.size, @index)
  @flush(folder)

  @index.start_segment()
  @end = End { segment: @end.segment + 1 }
  @segment = Segment(@segment.store, @name, @end.segment)
}
