// Appends to a partition's active segment. Records wait in memory until `flush` or `seal`.
import io
import ./coordinator { End }
import ./ids { Name, Offset, Ordinal, Outcome, TransactionId }
import ./segments { Fingerprint, Partition, Segment }
import ./spans { Index }

pub type Tail {
  pub readonly name: Name,
  segment: Segment,
  pub readonly index: Index,
  pub readonly end: End,  // The waiting records go here.
  fingerprint: Fingerprint?,
  waiting: List<u8> = [],
}
  claim (@fingerprint is none) == (@end.size == 0)
  claim every method { @name == old @name }

pub fn Tail.load(folder: io.Folder, partition: Partition) -> Tail {
  Partition { store, name, end } = partition
  segment = Segment(store, name, end.segment)
  index = partition.index_after(folder, end.segment)
  fingerprint = segment.read_fingerprint(folder, end.size)
  Tail { name, segment, index, end, fingerprint }
}

pub fn Tail.append_message(edit self, id: TransactionId, text: [u8]) -> Offset {
  @segment.append_record(edit @waiting, @end.size, :message(id, text))
  @index.add_message(id)
}

// Returns false if the transaction isn't open here.
pub fn Tail.append_marker(edit self, id: TransactionId, outcome: Outcome) -> Bool {
  claim result == (old @index).open.has(id)
  claim if result {
    @has_waiting() and Segment.append_record(record: :marker(id, outcome)) returned _
  }

  if not @index.add_marker(id, outcome) { return false }
  @segment.append_record(edit @waiting, @end.size, :marker(id, outcome))
  true
}

pub fn Tail.has_waiting(self) -> Bool { not @waiting.is_empty() }

// The size of the segment, including the records that are waiting.
fn Tail.size(self) -> Size { @end.size + @waiting.size }

// Only the records count, and not the label.
pub fn Tail.is_full(self, segment_bytes: Ordinal) -> Bool {
  @size() - @segment.label.size >= segment_bytes
}

// Fails if `flush` would find that the file is no longer ours.
pub fn Tail.check_file(self, folder: io.Folder) {
  _ = @segment.reopen(folder, @end.size, @fingerprint, :read)
}

// Makes the waiting records durable. They only count once the coordinator has recorded `end`.
pub fn Tail.flush(edit self, folder: io.Folder) {
  claim if succeeds { io.File.sync returned _ and not @has_waiting() }
  claim if succeeds { @end == End { ..old @end, size: (old self).size() } }
  claim before io.File.sync(_) { io.File.write_at returned _ }

  // What has been recorded is never cut or written over.
  claim before io.File.resize(_, size) { size == old @end.size }
  claim before io.File.write_at(_, at, written) { at == old @end.size and written == old @waiting }

  file = @segment.reopen(folder, @end.size, @fingerprint, :write)
    else folder.open_to_write(@segment.file_name, create: true)
  if file.size() > @end.size { file.resize(@end.size) }  // A turn that didn't finish left these.
  file.write_at(@end.size, @waiting)
  file.sync()
  @end.size = @size()
  if @fingerprint is none { @fingerprint = segments.fingerprint_of(@waiting) }
  @waiting = []
}

// Flushes the segment with its index at its end, and moves on to the next.
pub fn Tail.seal(edit self, folder: io.Folder) {
  claim if succeeds { Tail.flush returned _ and not @has_waiting() }
  claim if succeeds { @end == End { segment: old @end.segment + 1 } }
  claim before Tail.flush(tail, _) {
    tail.end == old @end and tail.waiting.starts_with(old @waiting)
  }

  @segment.append_seal(edit @waiting, @end.size, @index)
  @flush(folder)

  @index.start_segment()
  @end = End { segment: @end.segment + 1 }
  @segment = Segment(@segment.store, @name, @end.segment)
  @fingerprint = none
}
