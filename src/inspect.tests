import system { FakeDisk }
import ./coordinator { End }
import ./damage { Damaged }
import ./segments { Segment }
import ./spans { Index }
import ./tail { Tail }

with Fs, Disk, FileInfo, FileControl = FakeDisk.new()

const id = TransactionId { producer: "shop", epoch: 1, number: 1 }

test "check passes only if the partitions have the same outcome" (a: Outcome?, b: Outcome?) {
  folder = io.Folder.open_or_create("store")
  var state = Coordinator.new()
  for (name, outcome) in [("a", a), ("b", b)] {
    var tail = Tail.load(folder, Partition { name, end: End {} })
    _ = tail.append_message(id, "hello")
    tail.seal(folder)
    if outcome is some(decided) { _ = tail.append_marker(id, decided) }
    tail.flush(folder)
    state.set_end(name, tail.end)
  }

  if a == b { check(folder, state) } else { expect check(folder, state) fails Damaged { .. } }
}

test "check finds a seal that leaves out a message" {
  folder = io.Folder.open_or_create("store")
  segment = Segment("a", 0)
  var file = List<u8>(), state = Coordinator.new()
  segment.append_record(edit file, :message(id, "hello".bytes))
  segment.append_seal(edit file, file.size, Index.new())
  folder.save(segment.file_name, file)
  state.set_end("a", End { segment: 1 })
  expect check(folder, state) fails Damaged { problem: "its seal doesn't match its records", .. }
}
