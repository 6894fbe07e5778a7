import file_details
import system { FakeDisk }
import ./journal
import ./store { Writer, first, send, stable_offsets, start }

with Fs, Disk, FileInfo, FileControl = FakeDisk.new()

test "recovery delivers the markers of a logged decision" {
  var writer = Writer.new()
  folder = start(edit writer, each(1, 4096))
  file_details.chmod("store/b.00000000.segment", 0x124)  // It's now read-only.
  Fs.denied = ["store/b.00000001.segment"]
  expect writer.apply(folder, [:decide(first, :commit(2))]) fails io.Error { .. }
  expect journal.load(folder).1.undelivered.size == 1

  file_details.chmod("store/b.00000000.segment", 0x1a4)
  Fs.denied = []
  expect stable_offsets(folder) == [1, 1] and not journal.load(folder).0.has_entries()
}

test "a log that has only lost the delivery of its last markers is recovered" {
  var writer = Writer.new()
  folder = start(edit writer)
  _ = writer.apply(folder, [:decide(first, :commit(2))])
  _ = Fs.files["store/coordinator.log"].pop()
  expect stable_offsets(folder) == [1, 1]
}

test "a log that has lost its last entry has the same seals, with or without markers" {
  var writer = Writer.new()
  folder = start(edit writer, 200)
  text = List.filled(200, u8(0))
  long = send(3, "a", text)
  _ = writer.apply(
    folder,
    if each(true, false) { [long] } else { [long, :decide(first, :commit(3))] },
  )
  ends = recover(folder).ends
  expect ends["a"].segment == 1 and journal.load(folder).0.has_entries()

  _ = Fs.files["store/coordinator.log"].pop()
  expect recover(folder).ends == ends
}
