// Which of a partition's messages a reader may have. Producers' messages are interleaved, so a span
// only speaks for the messages of its own transaction.
import bytes { Bytes }
import ./history { History }
import ./ids { Offset, Outcome, TransactionId }

// From a transaction's first message in a partition to its last. It may cross segments.
pub data Span { transaction: TransactionId, first: Offset, last: Offset }

// A partition's transactions as of some record. Sealing a segment saves this at its end.
pub type Index {
  pub readonly next_offset: Offset,
  pub readonly open: Map<TransactionId, Span>,

  // These are the spans whose abort markers are in the current segment.
  pub readonly aborted: List<Span>,
}
  claim every id, span in @open {
    span.transaction == id and span.first <= span.last < @next_offset
  }

pub Index is Bytes

// Whether a message at this offset would be in the open span of its transaction.
spec fn is_undecided(index: Index, id: TransactionId, offset: Int) -> Bool {
  index.open.get(id) is some(span) and span.first <= offset <= span.last
}

// Whether this is the right index just before record `end`, in a segment that began at `start`.
pub spec fn Index.sums_up(self, history: History, start: Int, end: Int) -> Bool {
  opaque
  0 <= start <= end <= history.records.size
    and @next_offset == history.offset(end)
    and lists_open(@open, history, end)
    and lists_aborted(@aborted, history, start, end)
}

pub spec fn Index.starts_segment(self, history: History, number: Int) -> Bool {
  @sums_up(history, history.start(number), history.start(number))
}

pub spec fn Index.ends_segment(self, history: History, number: Int) -> Bool {
  @sums_up(history, history.start(number), history.start(number + 1))
}

// Each undecided message is in its transaction's span, and each span starts at such a message.
spec fn lists_open(open: Map<TransactionId, Span>, history: History, end: Int) -> Bool {
  has_all = every at, record in history.records {
    if at < end and record is :message(id, _) and not history.is_decided(id, end) {
      open.get(id) is some(span) and span.first <= history.offset(at) <= span.last
    }
  }

  has_all and every id, span in open {
    not history.is_decided(id, end) and any at, record in history.records {
      at < end
        and record is :message(sender, _)
        and sender == id
        and history.offset(at) == span.first
    }
  }
}

// Each abort marker has a span, and each span reaches an aborted transaction's last message.
spec fn lists_aborted(aborted: [Span], history: History, start: Int, end: Int) -> Bool {
  has_all = every at, record in history.records {
    if start <= at < end and record is :marker(id, :aborted) {
      any span in aborted { span.transaction == id }
    }
  }

  has_all and every span in aborted { history.is_aborted_by(span.transaction, span.last) }
}

// Whether this is the index `was`, with one more message of this transaction.
pub spec fn Index.follows(self, was: Index, id: TransactionId) -> Bool {
  @next_offset == was.next_offset + 1
    and @open.get(id)?.first == (was.open.get(id)?.first else was.next_offset)
    and every other: TransactionId { other == id or @open.get(other) == was.open.get(other) }
}

pub fn Index.new() -> Index {
  claim every history: History { result.sums_up(history, 0, 0) }

  Index { next_offset: 0, open: Map(), aborted: [] }
}

// Returns the message's offset.
pub fn Index.add_message(edit self, id: TransactionId) -> Offset {
  claim result == old @next_offset and @next_offset == result + 1
  claim is_undecided(self, id, result)
  claim every other: TransactionId, offset: Int {
    if is_undecided(old self, other, offset) { is_undecided(self, other, offset) }
  }

  claim @aborted == old @aborted and @follows(old self, id)
  claim every history: History, start: Int, at: Int {
    if (old self).sums_up(history, start, at)
        and history.records.get(at) is some(:message(sender, _))
        and sender == id {
      @sums_up(history, start, at + 1)
    }
  }

  offset = @next_offset
  @next_offset += 1
  if edit @open.get(id) is some(span) {
    span.last = offset
  } else {
    @open[id] = Span { transaction: id, first: offset, last: offset }
  }

  offset
}

// Returns false if the transaction isn't open here.
pub fn Index.add_marker(edit self, id: TransactionId, outcome: Outcome) -> Bool {
  claim result == (old @open).has(id) and not @open.has(id)
  claim @next_offset == old @next_offset
  claim every other: TransactionId { other == id or @open.get(other) == (old @open).get(other) }
  claim @aborted
    == if result and outcome == :aborted { old @aborted + [(old @open)[id]] } else { old @aborted }
  claim every history: History, start: Int, at: Int {
    if result
        and (old self).sums_up(history, start, at)
        and history.records.get(at) == :marker(id, outcome) {
      @sums_up(history, start, at + 1)
    }
  }

  span = @open.swap_remove(id) else return false
  if outcome == :aborted { @aborted.push(span) }
  true
}

// The aborted spans stay behind in the sealed segment, and the open ones carry over.
pub fn Index.start_segment(edit self) {
  claim identical(@open, old @open) and @next_offset == old @next_offset and @aborted.is_empty()
  claim every history: History, start: Int, end: Int {
    if (old self).sums_up(history, start, end) { @sums_up(history, end, end) }
  }

  @aborted.clear()
}

// Returns the offset of the first undecided message, or the partition's end if there's none.
pub fn Index.stable_offset(self) -> Offset {
  claim every id: TransactionId, offset: Int {
    if is_undecided(self, id, offset) { result <= offset }
  }

  claim result <= @next_offset
  claim result == @next_offset or any _, span in @open { span.first == result }

  var stable = @next_offset
  for _, span in @open { stable = min(stable, span.first) }
  stable
}

pub type Fate = deliver | skip | wait

// What a reader has learned from the indexes of consecutive segments, starting with the one that
// it began in.
pub type Filter {
  pub readonly stable_offset: Offset,
  pub readonly aborted: Map<TransactionId, Offset>,  // Each has the offset of its last message.
}

// Whether the filter has all that the records before `end` say about the offsets from `from` on.
pub spec fn Filter.knows(self, history: History, from: Int, end: Int) -> Bool {
  opaque
  has_all = every at, record in history.records {
    if record is :message(id, _) {
      (history.offset(at) >= @stable_offset or history.is_decided(id, end))
        and (history.offset(at) < from
          or @aborted.has(id)
          or not history.has_marker(id, :aborted, end))
    }
  }

  has_all and every id, last in @aborted { history.is_aborted_by(id, last) }
}

// Whether the filter says to wait for no message that is readable.
pub spec fn Filter.is_final(self, history: History) -> Bool {
  opaque
  every at in 0..history.records.size {
    if history.is_readable(at) { history.offset(at) < @stable_offset }
  }
}

pub fn Filter.new() -> Filter {
  claim every history: History, at: Int { result.knows(history, history.offset(at), at) }

  Filter { stable_offset: 0, aborted: Map() }
}

pub fn Filter.fate(self, id: TransactionId, offset: Offset) -> Fate {
  claim (result == :wait) == (offset >= @stable_offset)
  claim (result == :deliver) == (offset < @stable_offset and not @aborted.has(id))

  // Unless it says to wait, it delivers exactly the messages that are readable.
  claim every history: History, from: Int, end: Int, at: Int {
    if result != :wait
        and @knows(history, from, end)
        and from <= offset
        and history.offset(at) == offset
        and history.records.get(at) is some(:message(sender, _))
        and sender == id {
      (result == :deliver) == history.is_readable(at)
    }
  }

  if offset >= @stable_offset { :wait } else if @aborted.has(id) { :skip } else { :deliver }
}

pub fn Filter.learn(edit self, index: Index) {
  // A reader waits at every message from an undecided transaction's first onward.
  claim every _, span in index.open { @stable_offset <= span.first }
  claim @stable_offset == index.stable_offset()

  // It skips the transactions that were aborted, and no others.
  claim every id: TransactionId {
    @aborted.has(id)
      == ((old @aborted).has(id) or index.aborted.any(span => span.transaction == id))
  }

  claim every history: History, from: Int, learned: Int, end: Int {
    if (old self).knows(history, from, learned) and index.sums_up(history, learned, end) {
      @knows(history, from, end)
    }
  }

  claim every history: History, start: Int {
    if index.sums_up(history, start, history.records.size) { @is_final(history) }
  }

  for span in index.aborted {
    invariant every id, last in @aborted {
      (old @aborted).get(id) == last
        or any listed in index.aborted { listed.transaction == id and listed.last == last }
    }

    @aborted[span.transaction] = span.last
  }

  @stable_offset = index.stable_offset()
}

// Drops a span once the reader passes its last message, so that a long read doesn't pile them up.
pub fn Filter.pass(edit self, id: TransactionId, offset: Offset) {
  claim every other, last in old @aborted { @aborted.has(other) == (other != id or last != offset) }
  claim @stable_offset == old @stable_offset
  claim every history: History, end: Int {
    if (old self).knows(history, offset, end) { @knows(history, offset + 1, end) }
  }

  if @aborted.get(id) == offset { _ = @aborted.swap_remove(id) }
}
