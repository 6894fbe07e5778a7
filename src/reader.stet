// Reads a partition's committed messages, one segment at a time.
import io
import ./ids { Count, Offset }
import ./segments { Partition }
import ./spans { Filter }

pub data Range { from: Offset = 0, limit: Count? = none }

// Passes each committed message in the range to `receive`, in order, and stops at the first message
// that is undecided.
pub fn read<E>(
  folder: io.Folder,
  partition: Partition,
  range: Range,
  receive: fn(Offset, [u8]) fails E,
) {
  start = find_segment(folder, partition, range.from)
  var filter = Filter.new(), next_to_learn = start
  var offset = partition.index_before(folder, start).next_offset, received = 0
  for number in start..=partition.end.segment {
    filter.forget_before(offset)
    contents = partition.contents(folder, number)
    for record in contents.records() {
      :message(id, text) = record else continue
      if received == range.limit { return }

      // A transaction's marker may be many segments ahead of its messages.
      while offset >= filter.stable_offset and next_to_learn <= partition.end.segment {
        filter.learn(partition.index_after(folder, next_to_learn))
        next_to_learn += 1
      }

      match filter.fate(id, offset) {
        :wait => return
        :skip => {}
        :deliver => if offset >= range.from {
          receive(offset, text)
          received += 1
        }
      }

      offset += 1
    }
  }
}

// Returns the segment that has the offset, or else the active one.
fn find_segment(folder: io.Folder, partition: Partition, offset: Offset) -> Count {
  var low: Count = 0, high = partition.end.segment
  while low < high {
    middle = low + (high - low) / 2
    if partition.index_after(folder, middle).next_offset > offset {
      high = middle
    } else {
      low = middle + 1
    }
  }

  low
}
