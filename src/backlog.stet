// Finds a partition's stable offset in the middle of a turn. The index can't tell, since a turn's
// decisions only reach it with their markers. Searching its open spans for each advance would take
// quadratic time, as every transaction of the turn is among them.
import ./coordinator { Coordinator }
import ./ids { Offset, TransactionId }
import ./spans { Index, Span }

// The spans that were open in the index, and then one for each message since, by rising offset.
// Those before `next` have been decided. It's only good until the turn's markers are appended.
pub type Backlog { pub readonly spans: List<Span>, pub readonly next: Size = 0 }
  claim @next <= @spans.size

// Whether the backlog has this index's messages.
pub spec fn Backlog.matches(self, index: Index) -> Bool {
  opaque
  is_rising = every j, later in @spans {
    every i in 0..j { @spans[i].first <= later.first }
  }

  has_all = every _, open in index.open {
    any span in @spans {
      span.transaction == open.transaction and span.first == open.first
    }
  }

  is_rising and has_all and every span in @spans {
    index.open.get(span.transaction) is some(open) and open.first <= span.first < index.next_offset
  }
}

// Whether all that it has passed is decided.
pub spec fn Backlog.is_behind(self, state: Coordinator) -> Bool {
  every at, span in @spans { at >= @next or state.is_past(span.transaction) }
}

// Whether the offset is past neither an undecided message nor the partition's end.
pub spec fn is_stable(offset: Int, index: Index, state: Coordinator) -> Bool {
  offset <= index.next_offset
    and every id, span in index.open { state.is_past(id) or offset <= span.first }
}

pub fn Backlog.new(index: Index) -> Backlog {
  claim result.matches(index) and result.next == 0

  var spans = index.open.values()
  spans.sort_by_int(span => span.first)
  Backlog { spans }
}

// Call this for each message that's added to the index.
pub fn Backlog.add_message(edit self, id: TransactionId, offset: Offset) {
  claim every was: Index, now: Index {
    if (old self).matches(was) and now.follows(was, id) and offset == was.next_offset {
      @matches(now)
    }
  }

  claim every state: Coordinator {
    if (old self).is_behind(state) { @is_behind(state) }
  }

  @spans.push(Span { transaction: id, first: offset, last: offset })
}

// Returns the offset of the first message that the coordinator hasn't decided, or the partition's
// end if there's none.
pub fn Backlog.stable_offset(edit self, index: Index, state: Coordinator) -> Offset {
  proved require @matches(index) and @is_behind(state)
  claim is_stable(result, index, state) and not is_stable(result + 1, index, state)
  claim @matches(index) and @is_behind(state)

  while @spans.get(@next) is some(span) {
    if not state.is_past(span.transaction) { return span.first }
    @next += 1
  }

  index.next_offset
}
