// Reads a partition's committed messages, one segment at a time.
import io
import ./history { History }
import ./ids { Count, Offset, TransactionId }
import ./segments { Partition }
import ./spans { Filter, Index }

pub data Range { from: Offset = 0, limit: Count? = none }

// Whether each readable message has been delivered, from the offset `from` up to `end`.
spec fn has_delivered(history: History, from: Int, end: Int) -> Bool {
  every at in 0..history.records.size {
    if history.is_readable(at) and from <= history.offset(at) < end {
      any deliver(offset) returned _ { offset == history.offset(at) }
    }
  }
}

// Passes each committed message in the range to `receive`, in order, and stops at the first message
// that is undecided.
pub fn read<E>(
  folder: io.Folder,
  partition: Partition,
  range: Range,
  receive: fn(Offset, [u8]) fails E,
) {
  // It only delivers committed messages, with their own offsets, and passes no undecided one.
  claim before deliver(offset, text) {
    every history: History {
      if partition.holds(history) { history.may_deliver(offset, text) }
    }
  }

  // Offsets rise, so no message comes twice or out of order.
  claim before deliver(offset) {
    offset >= range.from and every deliver(earlier) returned _ { earlier < offset }
  }

  // It leaves none out, even if it goes on to fail, and only stops early at the limit.
  claim before deliver(offset) {
    every history: History {
      if partition.holds(history) { has_delivered(history, range.from, offset) }
    }
  }

  claim every history: History {
    if succeeds and partition.holds(history) and deliver.calls.size != range.limit {
      has_delivered(history, range.from, history.offset(history.records.size))
    }
  }

  claim if range.limit is some(limit) { deliver.calls.size <= limit }

  // A write could keep the files from holding any one history, and then the above would say
  // nothing.
  claim never uses files except [files.read, receive]

  start = find_segment(folder, partition, range.from)
  var ahead = Lookahead { filter: Filter.new(), next_segment: start }
  var offset = partition.index_before(folder, start).next_offset, received = 0
  for number in start..=partition.end.segment {
    invariant has_counted(range, received, offset)
    invariant every history: History {
      if partition.holds(history) {
        offset == history.offset(history.start(number))
          and ahead.serves(history, offset)
          and has_delivered(history, range.from, offset)
      }
    }

    if received == range.limit { return }

    contents = partition.contents(folder, number)
    for at, record in contents.records() {
      invariant has_counted(range, received, offset)
      invariant every history: History {
        if partition.holds(history) {
          offset == history.offset(history.start(number) + at)
            and ahead.serves(history, offset)
            and has_delivered(history, range.from, offset)
        }
      }

      prove every history: History {
        if partition.holds(history) { history.records.get(history.start(number) + at) == record }
      }

      :message(id, text) = record else continue
      if received == range.limit { return }

      ahead.learn_past(folder, partition, offset)
      prove every history: History {
        if partition.holds(history) { ahead.serves(history, offset) }
      }

      prove every history: History {
        if partition.holds(history) { history.offset(history.start(number) + at) == offset }
      }

      prove every history: History {
        if partition.holds(history) {
          history.records.get(history.start(number) + at) is some(:message(sender, _))
            and sender == id
        }
      }

      fate = ahead.filter.fate(id, offset)
      prove every history: History {
        if partition.holds(history) and fate != :wait {
          (fate == :deliver) == history.is_readable(history.start(number) + at)
        }
      }

      match fate {
        :wait => return
        :skip => {}
        :deliver => if offset >= range.from {
          deliver(offset, text, receive)
          received += 1
        }
      }

      ahead.pass(id, offset)
      prove every history: History {
        if partition.holds(history) { ahead.serves(history, offset + 1) }
      }

      offset += 1
    }
  }
}

// Whether `count` messages have been delivered, within the limit and all before the offset `end`.
spec fn has_counted(range: Range, count: Int, end: Int) -> Bool {
  count == deliver.calls.size
    and (range.limit is not some(limit) or count <= limit)
    and every deliver(offset) returned _ { offset < end }
}

// The filter has learned the indexes up to `next_segment`.
type Lookahead { filter: Filter, next_segment: Count }

// Whether it's right about the messages from this offset on.
spec fn Lookahead.serves(self, history: History, from: Int) -> Bool {
  opaque
  segments = history.starts.size - 1
  @filter.knows(history, from, history.start(@next_segment))
    and (@next_segment < segments or @filter.is_final(history))
}

// Learns indexes until the offset is stable, or there are no more. A transaction's marker may be
// many segments ahead of its messages.
fn Lookahead.learn_past(edit self, folder: io.Folder, partition: Partition, offset: Offset) {
  claim if succeeds {
    offset < @filter.stable_offset or @next_segment > partition.end.segment
  }

  claim every history: History, from: Int {
    if succeeds and partition.holds(history) and (old self).serves(history, from) {
      @serves(history, from)
    }
  }

  while offset >= @filter.stable_offset and @next_segment <= partition.end.segment {
    @learn(partition.index_after(folder, @next_segment))
  }
}

fn Lookahead.learn(edit self, index: Index) {
  claim every history: History, from: Int {
    if (old self).serves(history, from) and index.ends_segment(history, old @next_segment) {
      @serves(history, from)
    }
  }

  @filter.learn(index)
  @next_segment += 1
}

fn Lookahead.pass(edit self, id: TransactionId, offset: Offset) {
  claim every history: History {
    if (old self).serves(history, offset) { @serves(history, offset + 1) }
  }

  @filter.pass(id, offset)
}

// A claim can't name a closure's calls, so every call of `receive` has to go through here.
fn deliver<E>(offset: Offset, text: [u8], receive: fn(Offset, [u8]) fails E) {
  receive(offset, text)
}

// Returns the segment that has the offset, or else the active one. If the seal before that one
// can't be read, it returns an earlier segment.
fn find_segment(folder: io.Folder, partition: Partition, offset: Offset) -> Count {
  // It looks at segments that the read may not need, so no trouble with one may stop it.
  claim succeeds and result <= partition.end.segment
  claim every history: History {
    if partition.holds(history) { history.offset(history.start(result)) <= offset }
  }

  var low: Count = 0, high = partition.end.segment
  while low < high {
    invariant low <= high <= partition.end.segment
    invariant every history: History {
      if partition.holds(history) { history.offset(history.start(low)) <= offset }
    }

    middle = low + (high - low) / 2
    if find_seal(folder, partition, middle, high) is some((number, end)) and end <= offset {
      low = number + 1
    } else {
      high = middle
    }
  }

  low
}

// Returns the first segment in `low..high` whose seal can be read, and the offset that it ends at.
// One that's damaged or can't be opened is skipped, since a read that needs it will come to it
// again.
fn find_seal(folder: io.Folder, partition: Partition, low: Count, high: Count) -> (Count, Offset)? {
  claim if result is some((number, _)) { low <= number < high }
  claim every history: History {
    if partition.holds(history) and result is some((number, end)) {
      end == history.offset(history.start(number + 1))
    }
  }

  for number in low..high {
    index = partition.index_after(folder, number) catch _ { continue }
    return (number, index.next_offset)
  }

  none
}
