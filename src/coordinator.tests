const first = TransactionId { producer: "shop", epoch: 1, number: 1 }

fn with_open_transaction() -> Coordinator {
  var coordinator = Coordinator.new(7)
  for name in ["orders", "stock", "unused"] { coordinator.create(name) }
  _ = coordinator.register("shop")
  _ = coordinator.send(first, 1, "orders")
  _ = coordinator.send(first, 2, "stock")
  coordinator
}

fn decision(outcome: Outcome) -> Decision {
  Decision { transaction: first, outcome, partitions: Set.of<Name>(["orders", "stock"]) }
}

test "a commit is owed once to each partition that was written to" {
  var coordinator = with_open_transaction()
  for _ in 0..2 { coordinator.decide(first, :commit(2)) }
  expect coordinator.undelivered == [decision(:committed)]
}

test "registering again aborts the open transaction, and shuts its producer out" {
  var coordinator = with_open_transaction()
  expect coordinator.register("shop").epoch == 2
  expect coordinator.send(first, 3, "orders") fails Refusal.fenced
  expect coordinator.decide(first, :commit(2)) fails Refusal.fenced
  expect coordinator.undelivered == [decision(:aborted)]
}

test "unknown names are refused" {
  var coordinator = with_open_transaction()
  stranger = TransactionId { ..first, producer: "bank" }
  expect coordinator.send(first, 3, "refunds") fails Refusal.unknown_partition
  expect coordinator.send(stranger, 1, "orders") fails Refusal.unknown_producer
  expect coordinator.decide(stranger, :abort) fails Refusal.unknown_producer
}

type Step = create | grow | register | send | commit | abort | deliver

test "replaying the entries gives the same state" (steps: List<Step>) {
  var live = with_open_transaction(), replayed = Coordinator.new(7)
  for at, step in steps {
    {
      match step {
        :create => live.create("refunds")
        :grow => live.set_end("orders", End { size: at })
        :register => _ = live.register("shop")
        :send => _ = live.send(first, 3, "refunds")
        :commit => live.decide(first, :commit(2))
        :abort => live.decide(first, :abort)
        :deliver => live.mark_delivered()
      }
    } catch Refusal(_) {}

    replayed.replay(live.take_changes())
    expect replayed.snapshot() == live.snapshot()
  }
}
