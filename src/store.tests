import file_details
import system { FakeDisk }
import ./coordinator { End }
import ./inspect
import ./recovery { recover, recover_for_reading }
import ./segments { Segment }

with Fs, Disk, FileInfo, FileControl = FakeDisk.new()

const first = TransactionId { producer: "shop", epoch: 1, number: 1 }

fn send(ordinal: Ordinal, take partition: Name, text: [u8] = "hello".bytes) -> Request {
  :send(Message { transaction: first, ordinal, partition, text })
}

// Makes a store, and leaves a transaction open in two partitions. Its message in "a" has the text.
fn start(
  edit writer: Writer,
  segment_bytes: Ordinal = 4096,
  path: Path = "store",
  has_id: Bool = true,
  text: [u8] = "hello".bytes,
) -> io.Folder {
  folder = io.Folder.open_or_create(path)
  create(folder, segment_bytes)
  if not has_id {
    _ = journal.load(folder).0.rewrite(folder, Coordinator.new(none))
  }

  requests: List<Request> = [
    :create("a"),
    :create("b"),
    :register("shop"),
    send(1, "a", text),
    send(2, "b"),
  ]
  expect writer.apply(folder, requests)
    == [:created, :created, :registered(1, 0), :stored(0), :stored(0)]
  folder
}

type Step = create_a | register | forget | send_a | send_b | advance | ask | commit | abort

// A send or an advance gets `number` as its ordinal, and a commit as its count.
fn Step.request(self, number: Ordinal = 1) -> Request {
  match self {
    :create_a => :create("a")
    :register => :register("shop")
    :forget => :forget("shop")
    :send_a => send(number, "a")
    :send_b => send(number, "b")
    :advance => {
      position = PositionId { consumer: "billing", partition: "b" }
      :advance(Advance { transaction: first, ordinal: number, position, from: 0, to: 0 })
    }
    :ask => :position(PositionId { consumer: "billing", partition: "a" })
    :commit => :decide(first, :commit(number))
    :abort => :decide(first, :abort)
  }
}

fn stable_offsets(folder: io.Folder) -> List<Int> {
  var offsets = List<Int>()
  state = recover(folder)
  for name, end in state.ends {
    offsets.push(Partition(state, name).index_after(folder, end.segment).stable_offset())
  }

  offsets
}

test "a transaction stays open across a restart, and a resent message isn't stored again" {
  var writer = Writer.new()
  folder = start(edit writer)
  expect stable_offsets(folder) == [0, 0]

  writer = Writer.new()
  expect writer.apply(folder, [send(2, "b"), send(3, "b"), :decide(first, :commit(3))])
    == [:duplicate, :stored(1), :decided(:committed)]
  expect stable_offsets(folder) == [1, 2]
}

test "a writer sees that another has replaced its producer" {
  var zombie = Writer.new(), replacement = Writer.new()
  folder = start(edit zombie)
  expect replacement.apply(folder, [:register("shop")]) == [:registered(2, 0)]
  expect zombie.apply(folder, [send(3, "a"), :decide(first, :commit(2))])
    == [:refused(:fenced), :refused(:fenced)]
  expect stable_offsets(folder) == [1, 1]
}

test "recovery delivers the markers of a logged decision" {
  var writer = Writer.new()
  folder = start(edit writer, each(1, 4096))
  file_details.chmod("store/b.00000000.segment", 0x124)  // It's now read-only.
  Fs.denied = ["store/b.00000001.segment"]
  expect writer.apply(folder, [:decide(first, :commit(2))]) fails io.Error { .. }
  expect journal.load(folder).1.undelivered.size == 1

  file_details.chmod("store/b.00000000.segment", 0x1a4)
  Fs.denied = []
  expect stable_offsets(folder) == [1, 1] and not journal.load(folder).0.has_entries()
}

test "a writer keeps nothing of a turn that failed" {
  var writer = Writer.new()
  folder = start(edit writer)
  Fs.failing_syncs = 1
  expect writer.apply(folder, [send(3, "a")]) fails io.Error { .. }
  expect writer.apply(folder, [send(3, "a")]) == [:stored(1)]
}

test "once the writer has closed, a log that loses its end is damaged" {
  var writer = Writer.new()
  folder = start(edit writer)
  writer.close(folder)
  size = Fs.files["store/coordinator.log"].size
  kept = each(0..size)
  Fs.files["store/coordinator.log"].truncate(kept)
  expect recover(folder) fails Damaged { .. }
}

test "a store isn't made over other files" {
  Fs.files["store/a.00000000.segment"] = [1]
  expect create(io.Folder.open_to_edit("store"), 4096) fails io.Error { reason: :not_empty, .. }
}

test "a seal doesn't list the transactions that its own turn decided as open" {
  var writer = Writer.new(), requests: List<Request> = [:decide(first, :abort)]
  folder = start(edit writer, 200)
  for number in 2..50 {
    id = TransactionId { ..first, number }
    requests.push(:send(Message { transaction: id, ordinal: 1, partition: "a", text: [] }))
    requests.push(:decide(id, :commit(1)))
  }

  _ = writer.apply(folder, requests)
  partition = Partition(recover(folder), "a")
  expect partition.is_sealed(0) and partition.index_after(folder, 0).open.is_empty()
}

test "deciding a transaction in a damaged partition doesn't stop the other partitions" {
  var writer = Writer.new()
  folder = start(edit writer)
  Fs.files["store/b.00000000.segment"][20] ^= 1

  writer = Writer.new()
  expect writer.apply(folder, [:decide(first, :commit(2))]) fails Damaged { .. }
  expect writer.apply(folder, [send(3, "a")]) == [:stored(1)]
}

test "a lost segment is damage to any writer, and stops only the turns that need it" {
  var writer = Writer.new()
  folder = start(edit writer)
  before = recover(folder).snapshot()
  path = "store/b.00000000.segment"
  if each(true, false) { _ = Fs.files.swap_remove(path) } else { _ = Fs.files[path].pop() }
  if each(true, false) { writer = Writer.new() }

  requests: List<Request> = [
    send(3, "b"),
    :decide(first, :commit(2)),
    :decide(first, :abort),
    :register("shop"),
    :forget("shop"),
  ]
  request = requests[each(0..requests.size)]
  expect writer.apply(folder, [request]) fails Damaged { file: "b.00000000.segment", .. }
  expect recover(folder).snapshot() == before
  expect writer.apply(folder, [send(3, "a")]) == [:stored(1)]
}

const log_path = "store/coordinator.log"
const receipt_path = "store/coordinator.receipt"

// A power cut may do this. Only the segments can then show that the log has lost turns.
fn lose_receipt() { _ = Fs.files.swap_remove(receipt_path) }

fn put_back(log: [u8]) {
  Fs.files[log_path] = log
  lose_receipt()
}

test "a receipt that is changed, cut or missing stops nothing" {
  var writer = Writer.new()
  folder = start(edit writer)
  at = each(0..Fs.files[receipt_path].size)
  match each("changed", "cut", "missing") {
    "changed" => Fs.files[receipt_path][at] ^= 0x10
    "cut" => Fs.files[receipt_path].truncate(at)
    else => lose_receipt()
  }

  writer = Writer.new()
  expect writer.apply(folder, [:decide(first, :commit(2))]) == [:decided(:committed)]
  expect receipt.read(folder) is not none
}

test "a log that has only lost the delivery of its last markers is recovered" {
  var writer = Writer.new()
  folder = start(edit writer)
  _ = writer.apply(folder, [:decide(first, :commit(2))])
  _ = Fs.files[log_path].pop()
  expect stable_offsets(folder) == [1, 1]
}

test "a log that is cut anywhere still has the commit, or else is damaged" {
  var writer = Writer.new()
  folder = start(edit writer, each(1, 60, 4096))
  _ = writer.apply(folder, [send(3, "a")])
  _ = writer.apply(folder, [:decide(first, :commit(3))])

  lose_receipt()
  files = copy Fs.files
  var damaged = 0
  for kept in 0..=files[log_path].size {
    Fs.files = copy files
    Fs.files[log_path].truncate(kept)
    offsets = stable_offsets(folder) catch Damaged { .. } {
      damaged += 1
      continue
    }

    expect offsets == [2, 1]
  }

  expect 0 < damaged <= files[log_path].size
}

test "a running writer finds a lost decision some segments on, and writes over nothing" {
  var writer = Writer.new()
  folder = start(edit writer, 1)
  older = copy Fs.files[log_path]
  for ordinal in 3..6 { _ = writer.apply(folder, [send(ordinal, "a")]) }
  _ = writer.apply(folder, [:decide(first, if each(true, false) { :abort } else { :commit(5) })])

  put_back(older)
  files = copy Fs.files
  expect writer.apply(folder, [send(3, "a")]) fails Damaged { file: "coordinator.log", .. }
  expect Fs.files == files
}

test "a forgotten name doesn't hide a lost decision of its next producer" {
  var writer = Writer.new()
  folder = start(edit writer)
  _ = writer.apply(folder, [:forget("shop")])
  older = copy Fs.files[log_path]
  next = TransactionId { ..first, epoch: 2 }
  message = Message { transaction: next, ordinal: 1, partition: "a", text: [] }
  _ = writer.apply(folder, [:register("shop"), :send(message), :decide(next, :commit(1))])

  put_back(older)
  expect recover(folder) fails Damaged { problem: "it has lost the decision on shop/2/1", .. }
}

test "a partition that can't be read doesn't hide a lost decision from readers" {
  var writer = Writer.new()
  folder = start(edit writer)
  older = copy Fs.files[log_path]
  _ = writer.apply(folder, [:decide(first, :commit(2))])

  put_back(older)
  Fs.denied = ["store/{each("a", "b")}.00000000.segment"]
  expect recover_for_reading(folder) fails Damaged { file: "coordinator.log", .. }
}

test "an unfinished message that looks like a marker isn't taken for one" {
  var writer = Writer.new(), text = List<u8>()
  folder = start(edit writer)

  // The marker is made for the very place where the message's text will be.
  state = recover(folder)
  segment = Segment(state.store, "a", 0)
  text_size = 35
  var like = List<u8>()
  segment.append_record(
    edit like,
    state.ends["a"].size,
    :message(first, List.filled(text_size, u8(0))),
  )
  text_start = state.ends["a"].size + like.size - text_size
  segment.append_record(edit text, text_start, :marker(first, :committed))
  text.extend("end")

  older = copy Fs.files[log_path]
  _ = writer.apply(folder, [send(3, "a", text)])
  expect Fs.files["store/a.00000000.segment"][text_start..] == text

  put_back(older)
  if each(true, false) { _ = Fs.files["store/a.00000000.segment"].pop() }
  expect stable_offsets(folder) == [0, 0]
}

test "a cut can't hide a commit by losing its partition too" {
  var writer = Writer.new()
  folder = start(edit writer)
  _ = writer.apply(folder, [:decide(first, :abort)])
  second = TransactionId { ..first, number: 2 }
  message = Message { transaction: second, ordinal: 1, partition: "c", text: [] }
  _ = writer.apply(folder, [:create("c"), :send(message), :decide(second, :commit(1))])

  lose_receipt()
  kept = each(0..Fs.files[log_path].size)
  Fs.files[log_path].truncate(kept)
  offsets = stable_offsets(folder) catch Damaged { .. } { return }
  expect offsets == [1, 1, 1]
}

test "a log from before a partition was made can't be used to write over it" {
  folder = io.Folder.open_or_create("store")
  create(folder, 4096)
  older = copy Fs.files[log_path]
  var writer = Writer.new()
  requests: List<Request> = [
    :create("a"),
    :register("shop"),
    send(1, "a"),
    :decide(first, :commit(1)),
  ]
  _ = writer.apply(folder, requests)

  put_back(older)
  expect writer.apply(folder, requests) fails Damaged { file: "coordinator.log", .. }
  expect recover(folder, :whole_folder) fails Damaged { file: "coordinator.log", .. }
}

// Commits a message to the partition "a", and puts back the log from before that was made.
fn lose_partition() -> io.Folder {
  folder = io.Folder.open_or_create("store")
  create(folder, 4096)
  var writer = Writer.new()
  _ = writer.apply(folder, [:create("b"), :register("shop")])
  older = copy Fs.files[log_path]
  _ = writer.apply(folder, [:create("a"), send(1, "a"), :decide(first, :commit(1))])
  put_back(older)
  folder
}

test "a partition that the log has lost isn't written over once its producer has registered again" {
  folder = lose_partition()
  var writer = Writer.new()
  expect writer.apply(folder, [:register("shop"), :create("a")]) fails Damaged {
    file: "coordinator.log",
    ..,
  }
}

type Steps = List<Step> where it.size <= 6

test "a cut or older log is damaged, or else has all that got a reply" (steps: Steps) {
  folder = io.Folder.open_or_create("store")
  create(folder, each(1, 4096))
  var writer = Writer.new(), logs: List<List<u8>> = [Fs.files[log_path]]
  _ = writer.apply(folder, [:create("b"), :register("shop")])
  for step in steps {
    logs.push(Fs.files[log_path])
    _ = writer.apply(folder, [step.request()])
  }

  logs.push(Fs.files[log_path])
  told = recover(folder)
  status = inspect.status(folder, told)
  files = copy Fs.files
  for log in logs {
    // No frame is shorter than 12 bytes, so each one gets cut.
    for lost in 0..log.size by 12 {
      Fs.files = copy files
      Fs.files[log_path] = log[..log.size - lost]
      state = recover(folder) catch Damaged { file: "coordinator.log", .. } { continue }
      expect state.producers == told.producers and inspect.status(folder, state) == status
    }
  }
}

test "no requests make a lost partition pass for an unfinished turn" (steps: List<Step>) {
  folder = lose_partition()
  segment = copy Fs.files["store/a.00000000.segment"]
  var writer = Writer.new()
  for step in steps {
    _ = writer.apply(folder, [step.request()]) catch Damaged { .. } { [] }
    expect Fs.files["store/a.00000000.segment"] == segment
    expect recover(folder, :whole_folder) fails Damaged { file: "coordinator.log", .. }
  }
}

test "a partition that an unfinished turn began can be made again" {
  folder = io.Folder.open_or_create("store")
  create(folder, 4096)
  older = copy Fs.files[log_path]
  var writer = Writer.new()
  requests: List<Request> = [:create("a"), :register("shop"), send(1, "a")]
  replies = writer.apply(folder, requests)

  put_back(older)
  Fs.files["store/Notes on a.txt"] = [1]
  _ = recover(folder, :whole_folder)
  expect writer.apply(folder, requests) == replies
}

test "a decision isn't delivered to a partition that lacks its messages" {
  var writer = Writer.new()
  folder = start(edit writer)
  var (log, state) = journal.load(folder)
  state.set_end("b", End {})
  log.record(folder, edit state)
  expect writer.apply(folder, [:decide(first, :commit(2))]) fails Damaged { file: "b", .. }
}

test "a log that has lost its last entry has the same seals, with or without markers" {
  var writer = Writer.new()
  folder = start(edit writer, 200)
  text = List.filled(200, u8(0))
  long = send(3, "a", text)
  _ = writer.apply(
    folder,
    if each(true, false) { [long] } else { [long, :decide(first, :commit(3))] },
  )
  ends = recover(folder).ends
  expect ends["a"].segment == 1 and journal.load(folder).0.has_entries()

  _ = Fs.files[log_path].pop()
  expect recover(folder).ends == ends
}

test "another store's segment stops just the turns that would write to it, until it's put right" (
  turn: List<Step>,
  has_id: Bool,
  other_has_id: Bool,
  extra_text: List<u8>,
) {
  var writer = Writer.new(), other = Writer.new(), sent: Ordinal = 2, requests = List<Request>()
  folder = start(edit writer, 1 << 20, "store", has_id, "ours")
  _ = start(edit other, 1 << 20, "other", other_has_id, concat(["else", extra_text]))
  for step in turn {
    if step is :send_a | :send_b | :advance { sent += 1 }
    requests.push(step.request(sent))
  }

  // The turn is first tried without the harm.
  path = "store/a.00000000.segment"
  files = copy Fs.files
  before = recover(folder).snapshot()
  var unharmed = copy writer
  replies = unharmed.apply(folder, requests)
  writes_there = Fs.files[path] != files[path]
  after = inspect.status(folder, recover(folder))

  foreign = files["other/a.00000000.segment"]
  Fs.files = copy files
  Fs.files[path] = foreign
  if writes_there {
    expect writer.apply(folder, requests) fails Damaged { file: "a.00000000.segment", .. }
    expect recover(folder).snapshot() == before
  } else {
    expect writer.apply(folder, requests) == replies
  }

  expect Fs.files[path] == foreign
  Fs.files[path] = files[path]
  if writes_there { expect writer.apply(folder, requests) == replies }
  expect inspect.status(folder, recover(folder)) == after
  inspect.check(folder, recover(folder))
}
