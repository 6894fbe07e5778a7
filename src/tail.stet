// Appends to a partition, and seals each segment as it fills. Records wait in memory until `flush`.
import io
import ./coordinator { End }
import ./ids { Name, Offset, Ordinal, Outcome, TransactionId }
import ./segments { Partition, Record, Segment }
import ./spans { Index }

// Bytes that are to go in a segment's file, starting at `at`.
data Write { segment: Segment, at: Size, bytes: List<u8> = [] }

pub type Tail {
  name: Name,
  segment_bytes: Ordinal,
  pub readonly index: Index,
  pub readonly end: End,  // This includes the records that are waiting.
  waiting: List<Write> = [],
}

pub fn Tail.load(folder: io.Folder, partition: Partition, segment_bytes: Ordinal) -> Tail {
  index = partition.index_after(folder, partition.end.segment)
  Tail { name: partition.name, segment_bytes, index, end: partition.end }
}

pub fn Tail.append_message(edit self, id: TransactionId, text: [u8]) -> Offset {
  offset = @index.add_message(id)
  @append(:message(id, text))
  offset
}

// Returns false if the transaction isn't open here.
pub fn Tail.append_marker(edit self, id: TransactionId, outcome: Outcome) -> Bool {
  if not @index.add_marker(id, outcome) { return false }
  @append(:marker(id, outcome))
  true
}

fn Tail.append(edit self, record: Record) {
  if @waiting.is_empty() or @end.size == 0 {
    @waiting.push(Write { segment: Segment(@name, @end.segment), at: @end.size })
  }

  edit write = @waiting[@waiting.size - 1]
  write.segment.append_record(edit write.bytes, record)
  @end.size = write.at + write.bytes.size
  if @end.size >= @segment_bytes {
    write.segment.append_seal(edit write.bytes, @end.size, @index)
    @index.start_segment()
    @end = End { segment: @end.segment + 1 }
  }
}

pub fn Tail.has_waiting(self) -> Bool { not @waiting.is_empty() }

// Makes the waiting records durable. They only count once the coordinator has recorded `end`.
pub fn Tail.flush(edit self, folder: io.Folder) {
  claim if succeeds {
    io.File.sync.calls.size == old @waiting.size and io.File.sync never failed
  }

  for write in @waiting {
    file = folder.open_to_write(write.segment.file_name, create: write.at == 0)
    size = file.size()
    if size < write.at { fail write.segment.damaged("it has been cut short") }
    if size > write.at { file.resize(write.at) }  // A turn that didn't finish left these.
    file.write_at(write.at, write.bytes)
    file.sync()
  }

  @waiting.clear()
}
