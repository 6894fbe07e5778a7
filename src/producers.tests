fn shop(epoch: Ordinal, number: Ordinal) -> TransactionId {
  TransactionId { producer: "shop", epoch, number }
}

test "messages are taken in order, and each only once" {
  var producer = Producer.new()
  expect producer.send(shop(1, 7), 2, "orders") fails Refusal.gap
  expect producer.send(shop(1, 7), 1, "orders") == :applied
  expect producer.send(shop(1, 7), 1, "orders") == :repeated
  expect producer.send(shop(1, 7), 2, "stock") == :applied
  expect producer.send(shop(1, 8), 1, "orders") fails Refusal.still_open
  expect producer.latest?.partitions == Set.of<Name>(["orders", "stock"])
}

test "a commit needs every message, and is final" {
  var producer = Producer.new()
  _ = producer.send(shop(1, 7), 1, "orders")
  expect producer.decide(shop(1, 7), :commit(each(0, 2))) fails Refusal.wrong_count
  expect producer.decide(shop(1, 7), :commit(1)) == :applied
  expect producer.decide(shop(1, 7), :commit(1)) == :repeated
  expect producer.decide(shop(1, 7), :abort) fails Refusal.already_committed
  expect producer.send(shop(1, 7), 2, "orders") fails Refusal.already_committed
  expect producer.send(shop(1, 6), 1, "orders") fails Refusal.stale
}

test "an abort shuts out a message that it overtook" {
  var producer = Producer.new()
  expect producer.decide(shop(1, 7), :abort) == :applied
  expect producer.send(shop(1, 7), 1, "orders") fails Refusal.already_aborted
  expect producer.decide(shop(1, 7), :commit(0)) fails Refusal.already_aborted
}

test "a replacement can redo the open transaction, but not a committed one" {
  var producer = Producer.new()
  _ = producer.decide(shop(1, 7), :commit(0))
  _ = producer.send(shop(1, 8), 1, "orders")
  expect producer.replace()?.number == 8

  expect producer.send(shop(1, 8), 2, "orders") fails Refusal.fenced
  expect producer.decide(shop(1, 8), :commit(1)) fails Refusal.fenced
  expect producer.send(shop(3, 8), 1, "orders") fails Refusal.unknown_producer
  expect producer.send(shop(2, 7), 1, "orders") fails Refusal.stale
  expect producer.send(shop(2, 8), 1, "orders") == :applied
}
