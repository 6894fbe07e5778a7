// The turn itself. The tests of recovery, lost_entries and ownership share these helpers.
import system { FakeDisk }
import ./coordinator { End }
import ./recovery { recover }

with Fs, Disk, FileInfo, FileControl = FakeDisk.new()

pub const first = TransactionId { producer: "shop", epoch: 1, number: 1 }

pub fn send(ordinal: Ordinal, take partition: Name, text: [u8] = "hello".bytes) -> Request {
  :send(Message { transaction: first, ordinal, partition, text })
}

// Makes a store, and leaves a transaction open in two partitions. Its message in "a" has the text.
pub fn start(
  edit writer: Writer,
  segment_bytes: Ordinal = 4096,
  path: Path = "store",
  has_id: Bool = true,
  text: [u8] = "hello".bytes,
) -> io.Folder {
  folder = io.Folder.open_or_create(path)
  create(folder, segment_bytes)
  if not has_id {
    _ = journal.load(folder).0.rewrite(folder, Coordinator.new(none))
  }

  requests: List<Request> = [
    :create("a"),
    :create("b"),
    :register("shop"),
    send(1, "a", text),
    send(2, "b"),
  ]
  expect writer.apply(folder, requests)
    == [:created, :created, :registered(1, 0), :stored(0), :stored(0)]
  folder
}

pub type Step = create_a | register | forget | send_a | send_b | advance | ask | commit | abort

// A send or an advance gets `number` as its ordinal, and a commit as its count.
pub fn Step.request(self, number: Ordinal = 1) -> Request {
  match self {
    :create_a => :create("a")
    :register => :register("shop")
    :forget => :forget("shop")
    :send_a => send(number, "a")
    :send_b => send(number, "b")
    :advance => {
      position = PositionId { consumer: "billing", partition: "b" }
      :advance(Advance { transaction: first, ordinal: number, position, from: 0, to: 0 })
    }
    :ask => :position(PositionId { consumer: "billing", partition: "a" })
    :commit => :decide(first, :commit(number))
    :abort => :decide(first, :abort)
  }
}

pub fn stable_offsets(folder: io.Folder) -> List<Int> {
  var offsets = List<Int>()
  state = recover(folder)
  for name, end in state.ends {
    offsets.push(Partition(state, name).index_after(folder, end.segment).stable_offset())
  }

  offsets
}

test "a transaction stays open across a restart, and a resent message isn't stored again" {
  var writer = Writer.new()
  folder = start(edit writer)
  expect stable_offsets(folder) == [0, 0]

  writer = Writer.new()
  expect writer.apply(folder, [send(2, "b"), send(3, "b"), :decide(first, :commit(3))])
    == [:duplicate, :stored(1), :decided(:committed)]
  expect stable_offsets(folder) == [1, 2]
}

test "a writer sees that another has replaced its producer" {
  var zombie = Writer.new(), replacement = Writer.new()
  folder = start(edit zombie)
  expect replacement.apply(folder, [:register("shop")]) == [:registered(2, 0)]
  expect zombie.apply(folder, [send(3, "a"), :decide(first, :commit(2))])
    == [:refused(:fenced), :refused(:fenced)]
  expect stable_offsets(folder) == [1, 1]
}

test "a writer keeps nothing of a turn that failed" {
  var writer = Writer.new()
  folder = start(edit writer)
  Fs.failing_syncs = 1
  expect writer.apply(folder, [send(3, "a")]) fails io.Error { .. }
  expect writer.apply(folder, [send(3, "a")]) == [:stored(1)]
}

test "a store isn't made over other files" {
  Fs.files["store/a.00000000.segment"] = [1]
  expect create(io.Folder.open_to_edit("store"), 4096) fails io.Error { reason: :not_empty, .. }
}

test "a seal doesn't list the transactions that its own turn decided as open" {
  var writer = Writer.new(), requests: List<Request> = [:decide(first, :abort)]
  folder = start(edit writer, 200)
  for number in 2..50 {
    id = TransactionId { ..first, number }
    requests.push(:send(Message { transaction: id, ordinal: 1, partition: "a", text: [] }))
    requests.push(:decide(id, :commit(1)))
  }

  _ = writer.apply(folder, requests)
  partition = Partition(recover(folder), "a")
  expect partition.is_sealed(0) and partition.index_after(folder, 0).open.is_empty()
}

test "deciding a transaction in a damaged partition doesn't stop the other partitions" {
  var writer = Writer.new()
  folder = start(edit writer)
  Fs.files["store/b.00000000.segment"][20] ^= 1

  writer = Writer.new()
  expect writer.apply(folder, [:decide(first, :commit(2))]) fails Damaged { .. }
  expect writer.apply(folder, [send(3, "a")]) == [:stored(1)]
}

test "a decision isn't delivered to a partition that lacks its messages" {
  var writer = Writer.new()
  folder = start(edit writer)
  var (log, state) = journal.load(folder)
  state.set_end("b", End {})
  log.record(folder, edit state)
  expect writer.apply(folder, [:decide(first, :commit(2))]) fails Damaged { file: "b", .. }
}
