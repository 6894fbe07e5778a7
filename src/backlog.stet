// Finds a partition's stable offset in the middle of a turn. The index can't tell, since a turn's
// decisions only reach it with their markers. Searching its open spans for each advance would take
// quadratic time, as every transaction of the turn is among them.
import ./coordinator { Coordinator }
import ./ids { Offset, TransactionId }
import ./spans { Index, Span }

// The spans that were open in the index, and then one for each message since, by rising offset.
// Those before `next` have been decided. It's only good until the turn's markers are appended.
pub type Backlog { spans: List<Span>, next: Size = 0 }

pub fn Backlog.new(index: Index) -> Backlog {
  var spans = index.open.values()
  spans.sort_by_int(span => span.first)
  Backlog { spans }
}

// Call this for each message that's added to the index.
pub fn Backlog.add_message(edit self, id: TransactionId, offset: Offset) {
  @spans.push(Span { transaction: id, first: offset, last: offset })
}

// Returns the offset of the first message that the coordinator hasn't decided, or the partition's
// end if there's none.
pub fn Backlog.stable_offset(edit self, index: Index, state: Coordinator) -> Offset {
  while @spans.get(@next) is some(span) {
    if not state.is_past(span.transaction) { return span.first }
    @next += 1
  }

  index.next_offset
}
