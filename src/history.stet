// What a partition's records mean, with no spans or filters. Only claims use this module.
import ./ids { Outcome, TransactionId }
import ./segments { Record }

// Every record of a partition. Segment n has those from `starts[n]` up to `starts[n + 1]`.
pub spec data History { records: List<Record>, starts: List<Int> }
  where is_split(starts, records.size), markers_come_last(records)

spec fn is_split(starts: [Int], size: Int) -> Bool {
  starts.first() == 0 and starts.last() == size and every j, start in starts {
    0 <= start <= size and every i in 0..j { starts[i] <= start }
  }
}

// A marker is the last record of its transaction.
spec fn markers_come_last(records: [Record]) -> Bool {
  every j, later in records {
    every i in 0..j {
      if records[i] is :marker(id, _) { transaction_of(later) != id }
    }
  }
}

spec fn transaction_of(record: Record) -> TransactionId {
  match record {
    :message(id, _) | :marker(id, _) => id
  }
}

// Returns where the segment starts in `records`.
pub spec fn History.start(self, segment: Int) -> Int { @starts.get(segment) else @records.size }

pub spec fn History.has_segment(self, number: Int, records: [Record]) -> Bool {
  @start(number) + records.size == @start(number + 1)
    and every at, record in records { @records.get(@start(number) + at) == record }
}

// A message's offset is the number of messages before it.
pub spec fn History.offset(self, at: Int) -> Int {
  opaque

  claim result >= 0

  if at <= 0 { return 0 }
  @offset(at - 1) + if @records.get(at - 1) is some(:message(_, _)) { 1 } else { 0 }
}

pub proof fn offsets_rise(history: History, earlier: Int, later: Int) {
  about history.offset(earlier), history.offset(later)
  claim if earlier <= later { history.offset(earlier) <= history.offset(later) }
  claim if earlier < later and history.records.get(earlier) is some(:message(_, _)) {
    history.offset(earlier) < history.offset(later)
  }
}

// Whether the transaction has this marker before record `end`.
pub spec fn History.has_marker(self, id: TransactionId, outcome: Outcome, end: Int) -> Bool {
  any at, record in @records { at < end and record == :marker(id, outcome) }
}

pub spec fn History.is_decided(self, id: TransactionId, end: Int) -> Bool {
  @has_marker(id, :committed, end) or @has_marker(id, :aborted, end)
}

// Whether the record is a committed message, with no undecided message before it.
pub spec fn History.is_readable(self, at: Int) -> Bool {
  is_committed =
    @records.get(at) is some(:message(id, _)) and @has_marker(id, :committed, @records.size)
  is_committed and every earlier, record in @records {
    if earlier < at and record is :message(id, _) { @is_decided(id, @records.size) }
  }
}

pub spec fn History.may_deliver(self, offset: Int, text: [u8]) -> Bool {
  any at, record in @records {
    @is_readable(at) and @offset(at) == offset and record is :message(_, sent) and sent == text
  }
}

// Whether the transaction was aborted, and has no message past the offset `last`.
pub spec fn History.is_aborted_by(self, id: TransactionId, last: Int) -> Bool {
  @has_marker(id, :aborted, @records.size) and every at, record in @records {
    if record is :message(sender, _) and sender == id { @offset(at) <= last }
  }
}
