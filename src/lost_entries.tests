import system { FakeDisk }
import ./damage { Damaged }
import ./ids { TransactionId }
import ./inspect
import ./recovery { recover, recover_for_reading }
import ./segments { Segment }
import ./store { Message, Request, Step, Writer, create, first, send, stable_offsets, start }

with Fs, Disk, FileInfo, FileControl = FakeDisk.new()

const log_path = "store/coordinator.log"
const receipt_path = "store/coordinator.receipt"

// A power cut may do this. Only the segments can then show that the log has lost turns.
fn lose_receipt() { _ = Fs.files.swap_remove(receipt_path) }

fn put_back(log: [u8]) {
  Fs.files[log_path] = log
  lose_receipt()
}

test "a receipt that is changed, cut or missing stops nothing" {
  var writer = Writer.new()
  folder = start(edit writer)
  at = each(0..Fs.files[receipt_path].size)
  match each("changed", "cut", "missing") {
    "changed" => Fs.files[receipt_path][at] ^= 0x10
    "cut" => Fs.files[receipt_path].truncate(at)
    else => lose_receipt()
  }

  writer = Writer.new()
  expect writer.apply(folder, [:decide(first, :commit(2))]) == [:decided(:committed)]
  expect receipt.read(folder) is not none
}

test "once the writer has closed, a log that loses its end is damaged" {
  var writer = Writer.new()
  folder = start(edit writer)
  writer.close(folder)
  size = Fs.files["store/coordinator.log"].size
  kept = each(0..size)
  Fs.files["store/coordinator.log"].truncate(kept)
  expect recover(folder) fails Damaged { .. }
}

test "a log that is cut anywhere still has the commit, or else is damaged" {
  var writer = Writer.new()
  folder = start(edit writer, each(1, 60, 4096))
  _ = writer.apply(folder, [send(3, "a")])
  _ = writer.apply(folder, [:decide(first, :commit(3))])

  lose_receipt()
  files = copy Fs.files
  var damaged = 0
  for kept in 0..=files[log_path].size {
    Fs.files = copy files
    Fs.files[log_path].truncate(kept)
    offsets = stable_offsets(folder) catch Damaged { .. } {
      damaged += 1
      continue
    }

    expect offsets == [2, 1]
  }

  expect 0 < damaged <= files[log_path].size
}

type Steps = List<Step> where it.size <= 6

test "a cut or older log is damaged, or else has all that got a reply" (steps: Steps) {
  folder = io.Folder.open_or_create("store")
  create(folder, each(1, 4096))
  var writer = Writer.new(), logs: List<List<u8>> = [Fs.files[log_path]]
  _ = writer.apply(folder, [:create("b"), :register("shop")])
  for step in steps {
    logs.push(Fs.files[log_path])
    _ = writer.apply(folder, [step.request()])
  }

  logs.push(Fs.files[log_path])
  told = recover(folder)
  status = inspect.status(folder, told)
  files = copy Fs.files
  for log in logs {
    // No frame is shorter than 12 bytes, so each one gets cut.
    for lost in 0..log.size by 12 {
      Fs.files = copy files
      Fs.files[log_path] = log[..log.size - lost]
      state = recover(folder) catch Damaged { file: "coordinator.log", .. } { continue }
      expect state.producers == told.producers and inspect.status(folder, state) == status
    }
  }
}

test "a running writer finds a lost decision some segments on, and writes over nothing" {
  var writer = Writer.new()
  folder = start(edit writer, 1)
  older = copy Fs.files[log_path]
  for ordinal in 3..6 { _ = writer.apply(folder, [send(ordinal, "a")]) }
  _ = writer.apply(folder, [:decide(first, if each(true, false) { :abort } else { :commit(5) })])

  put_back(older)
  files = copy Fs.files
  expect writer.apply(folder, [send(3, "a")]) fails Damaged { file: "coordinator.log", .. }
  expect Fs.files == files
}

test "a forgotten name doesn't hide a lost decision of its next producer" {
  var writer = Writer.new()
  folder = start(edit writer)
  _ = writer.apply(folder, [:forget("shop")])
  older = copy Fs.files[log_path]
  next = TransactionId { ..first, epoch: 2 }
  message = Message { transaction: next, ordinal: 1, partition: "a", text: [] }
  _ = writer.apply(folder, [:register("shop"), :send(message), :decide(next, :commit(1))])

  put_back(older)
  expect recover(folder) fails Damaged { problem: "it has lost the decision on shop/2/1", .. }
}

test "a partition that can't be read doesn't hide a lost decision from readers" {
  var writer = Writer.new()
  folder = start(edit writer)
  older = copy Fs.files[log_path]
  _ = writer.apply(folder, [:decide(first, :commit(2))])

  put_back(older)
  Fs.denied = ["store/{each("a", "b")}.00000000.segment"]
  expect recover_for_reading(folder) fails Damaged { file: "coordinator.log", .. }
}

test "an unfinished message that looks like a marker isn't taken for one" {
  var writer = Writer.new(), text = List<u8>()
  folder = start(edit writer)

  // The marker is made for the very place where the message's text will be.
  state = recover(folder)
  segment = Segment(state.store, "a", 0)
  text_size = 35
  var like = List<u8>()
  segment.append_record(
    edit like,
    state.ends["a"].size,
    :message(first, List.filled(text_size, u8(0))),
  )
  text_start = state.ends["a"].size + like.size - text_size
  segment.append_record(edit text, text_start, :marker(first, :committed))
  text.extend("end")

  older = copy Fs.files[log_path]
  _ = writer.apply(folder, [send(3, "a", text)])
  expect Fs.files["store/a.00000000.segment"][text_start..] == text

  put_back(older)
  if each(true, false) { _ = Fs.files["store/a.00000000.segment"].pop() }
  expect stable_offsets(folder) == [0, 0]
}

test "a cut can't hide a commit by losing its partition too" {
  var writer = Writer.new()
  folder = start(edit writer)
  _ = writer.apply(folder, [:decide(first, :abort)])
  second = TransactionId { ..first, number: 2 }
  message = Message { transaction: second, ordinal: 1, partition: "c", text: [] }
  _ = writer.apply(folder, [:create("c"), :send(message), :decide(second, :commit(1))])

  lose_receipt()
  kept = each(0..Fs.files[log_path].size)
  Fs.files[log_path].truncate(kept)
  offsets = stable_offsets(folder) catch Damaged { .. } { return }
  expect offsets == [1, 1, 1]
}

test "a log from before a partition was made can't be used to write over it" {
  folder = io.Folder.open_or_create("store")
  create(folder, 4096)
  older = copy Fs.files[log_path]
  var writer = Writer.new()
  requests: List<Request> = [
    :create("a"),
    :register("shop"),
    send(1, "a"),
    :decide(first, :commit(1)),
  ]
  _ = writer.apply(folder, requests)

  put_back(older)
  expect writer.apply(folder, requests) fails Damaged { file: "coordinator.log", .. }
  expect recover(folder, :whole_folder) fails Damaged { file: "coordinator.log", .. }
}

// Commits a message to the partition "a", and puts back the log from before that was made.
fn lose_partition() -> io.Folder {
  folder = io.Folder.open_or_create("store")
  create(folder, 4096)
  var writer = Writer.new()
  _ = writer.apply(folder, [:create("b"), :register("shop")])
  older = copy Fs.files[log_path]
  _ = writer.apply(folder, [:create("a"), send(1, "a"), :decide(first, :commit(1))])
  put_back(older)
  folder
}

test "a partition that the log has lost isn't written over once its producer has registered again" {
  folder = lose_partition()
  var writer = Writer.new()
  expect writer.apply(folder, [:register("shop"), :create("a")]) fails Damaged {
    file: "coordinator.log",
    ..,
  }
}

test "no requests make a lost partition pass for an unfinished turn" (steps: List<Step>) {
  folder = lose_partition()
  segment = copy Fs.files["store/a.00000000.segment"]
  var writer = Writer.new()
  for step in steps {
    _ = writer.apply(folder, [step.request()]) catch Damaged { .. } { [] }
    expect Fs.files["store/a.00000000.segment"] == segment
    expect recover(folder, :whole_folder) fails Damaged { file: "coordinator.log", .. }
  }
}

test "a partition that an unfinished turn began can be made again" {
  folder = io.Folder.open_or_create("store")
  create(folder, 4096)
  older = copy Fs.files[log_path]
  var writer = Writer.new()
  requests: List<Request> = [:create("a"), :register("shop"), send(1, "a")]
  replies = writer.apply(folder, requests)

  put_back(older)
  Fs.files["store/Notes on a.txt"] = [1]
  _ = recover(folder, :whole_folder)
  expect writer.apply(folder, requests) == replies
}
