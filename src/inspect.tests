import system { FakeDisk }
import ./coordinator { End }
import ./damage { Damaged }
import ./segments { Segment }
import ./spans { Index }
import ./tail { Tail }

with Fs, Disk, FileInfo, FileControl = FakeDisk.new()

const id = TransactionId { producer: "shop", epoch: 1, number: 1 }

// Writes the transaction to two partitions, with these markers.
fn write_partitions(folder: io.Folder, edit state: Coordinator, a: Outcome?, b: Outcome?) {
  for (name, outcome) in [("a", a), ("b", b)] {
    var tail = Tail.load(folder, Partition { store: state.store, name, end: End {} })
    _ = tail.append_message(id, "hello")
    tail.seal(folder)
    if outcome is some(decided) { _ = tail.append_marker(id, decided) }
    tail.flush(folder)
    state.set_end(name, tail.end)
  }
}

test "check passes only if the partitions have the same outcome" (a: Outcome?, b: Outcome?) {
  folder = io.Folder.open_or_create("store")
  var state = Coordinator.new(7)
  write_partitions(folder, edit state, a, b)
  if a == b { check(folder, state) } else { expect check(folder, state) fails Damaged { .. } }
}

const states: List<Outcome?> = [none, :committed, :aborted]

test "check passes only if the partitions have the coordinator's outcome" {
  folder = io.Folder.open_or_create("store")
  var state = Coordinator.new(7)
  marked = each(states)
  write_partitions(folder, edit state, marked, marked)

  _ = state.register("shop")
  for at, name in ["a", "b"] { _ = state.send(id, at + 1, name) }
  decided = each(states)
  if decided is some(outcome) {
    state.decide(id, if outcome == :aborted { :abort } else { :commit(2) })
  }

  if marked == decided {
    check(folder, state)
  } else {
    expect check(folder, state) fails Damaged {
      problem: "it disagrees with the rest of the store about shop/1/1",
      ..,
    }
  }
}

test "check finds a seal that leaves out a message" {
  folder = io.Folder.open_or_create("store")
  segment = Segment(7, "a", 0)
  var file = List<u8>(), state = Coordinator.new(7)
  segment.append_record(edit file, 0, :message(id, "hello".bytes))
  segment.append_seal(edit file, 0, Index.new())
  folder.save(segment.file_name, file)
  state.set_end("a", End { segment: 1 })
  expect check(folder, state) fails Damaged { problem: "its seal doesn't match its records", .. }
}
