const first = TransactionId { producer: "shop", epoch: 1, number: 1 }

fn with_open_transaction() -> Coordinator {
  var coordinator = Coordinator.new(7)
  for name in ["orders", "stock", "unused"] { coordinator.create(name) }
  _ = coordinator.register("shop")
  _ = coordinator.send(first, 1, "orders")
  _ = coordinator.send(first, 2, "stock")
  coordinator
}

fn decision(outcome: Outcome) -> Decision {
  Decision { transaction: first, outcome, partitions: Set.of<Name>(["orders", "stock"]) }
}

test "a commit is owed once to each partition that was written to" {
  var coordinator = with_open_transaction()
  for _ in 0..2 { coordinator.decide(first, :commit(2)) }
  expect coordinator.undelivered == [decision(:committed)]
}

test "registering again aborts the open transaction, and shuts its producer out" {
  var coordinator = with_open_transaction()
  expect coordinator.register("shop").epoch == 2
  expect coordinator.send(first, 3, "orders") fails Refusal.fenced
  expect coordinator.decide(first, :commit(2)) fails Refusal.fenced
  expect coordinator.undelivered == [decision(:aborted)]
}

test "unknown names are refused" {
  var coordinator = with_open_transaction()
  stranger = TransactionId { ..first, producer: "bank" }
  expect coordinator.send(first, 3, "refunds") fails Refusal.unknown_partition
  expect coordinator.send(stranger, 1, "orders") fails Refusal.unknown_producer
  expect coordinator.decide(stranger, :abort) fails Refusal.unknown_producer
}

const billing = PositionId { consumer: "billing", partition: "unused" }

fn advance(take transaction: TransactionId, ordinal: Ordinal, from: Offset, to: Offset) -> Advance {
  Advance { transaction, ordinal, position: billing, from, to }
}

test "an advance counts as a message, moves with the commit, and is owed no marker" {
  var coordinator = with_open_transaction()
  expect coordinator.advance(advance(first, 2, 0, 4), 9) == :repeated
  expect coordinator.advance(advance(first, 3, 0, 4), 9) == :applied
  expect coordinator.decide(first, :commit(2)) fails Refusal.wrong_count
  expect coordinator.position(billing) == 0

  coordinator.decide(first, :commit(3))
  expect coordinator.position(billing) == 4 and coordinator.undelivered == [decision(:committed)]
}

test "a hold survives a reload, until an abort or a replacement frees it unmoved" {
  var live = with_open_transaction(), loaded = Coordinator.new(7)
  _ = live.register("bank")
  _ = live.advance(advance(first, 3, 0, 4), 9)
  loaded.replay(live.snapshot())

  rival = advance(TransactionId { ..first, producer: "bank" }, 1, 0, 1)
  expect loaded.advance(rival, 9) fails Refusal.held
  if each(true, false) { loaded.decide(first, :abort) } else { _ = loaded.register("shop") }
  expect loaded.advance(rival, 9) == :applied
}

test "a refused advance doesn't start its transaction" {
  var coordinator = with_open_transaction()
  coordinator.decide(first, :abort)
  before = coordinator.snapshot()
  second = TransactionId { ..first, number: 2 }
  expect coordinator.advance(advance(second, 1, 1, 1), 9) fails Refusal.wrong_position
  expect coordinator.advance(advance(second, 1, 0, 10), 9) fails Refusal.past_stable
  expect coordinator.snapshot() == before
}

test "forgetting aborts the open transaction once, and frees its positions unmoved" {
  var coordinator = with_open_transaction()
  _ = coordinator.advance(advance(first, 3, 0, 4), 9)
  for _ in 0..2 { coordinator.forget("shop") }
  expect coordinator.undelivered == [decision(:aborted)] and coordinator.is_past(first)
  expect coordinator.positions.by_id.is_empty()
}

test "a forgotten name is unknown, whatever the epoch or the partition" {
  var coordinator = with_open_transaction()
  coordinator.forget("shop")
  before = coordinator.snapshot()
  id = TransactionId { ..first, epoch: each(1..=3) }
  position = PositionId { ..billing, partition: each("orders", "refunds") }
  expect coordinator.send(id, 1, position.partition) fails Refusal.unknown_producer
  expect coordinator.advance(
    Advance { ..advance(id, 1, 0, 0), position },
    9,
  ) fails Refusal.unknown_producer
  expect coordinator.decide(id, each(Verdict.abort, :commit(2))) fails Refusal.unknown_producer

  coordinator.forget(each("shop", "nobody"))
  expect coordinator.snapshot() == before
}

test "a forgotten name's next producer starts afresh, but not with the same ids" {
  var live = with_open_transaction(), loaded = Coordinator.new(7)
  live.decide(first, :commit(2))
  live.forget("shop")
  loaded.replay(live.snapshot())

  producer = loaded.register("shop")
  expect producer.epoch == 2 and producer.last_committed == 0
  expect loaded.send(first, 1, "orders") fails Refusal.fenced
  expect loaded.send(TransactionId { ..first, epoch: 2 }, 1, "orders") == :applied
}

test "a new producer is listed last, and the others keep their order" {
  var live = Coordinator.new(7), loaded = Coordinator.new(7)
  for name in ["a", "b", "c", "d"] { _ = live.register(name) }
  loaded.replay(live.take_changes())

  for name in ["a", "b", "c"] { live.forget(name) }
  for name in ["e", "b", "a", "d"] { _ = live.register(name) }
  loaded.replay(live.take_changes())
  expect live.list_producers().map(each => each.name) == ["d", "e", "b", "a"]

  _ = loaded.register("c")
  expect loaded.list_producers().map(each => each.name) == ["d", "e", "b", "a", "c"]
}

type Step =
  | create
  | grow
  | register
  | forget
  | send
  | advance
  | commit
  | commit_more
  | abort
  | deliver

test "replaying the entries gives the same state" (steps: List<Step>) {
  var live = with_open_transaction(), replayed = Coordinator.new(7)
  for at, step in steps {
    {
      match step {
        :create => live.create("refunds")
        :grow => live.set_end("orders", End { size: at })
        :register => _ = live.register("shop")
        :forget => live.forget("shop")
        :send => _ = live.send(first, 3, "refunds")
        :advance => _ = live.advance(advance(first, 3, 0, 4), 9)
        :commit => live.decide(first, :commit(2))
        :commit_more => live.decide(first, :commit(3))
        :abort => live.decide(first, :abort)
        :deliver => live.mark_delivered()
      }
    } catch Refusal(_) {}

    replayed.replay(live.take_changes())
    expect replayed.snapshot() == live.snapshot()
  }
}
