import ./producers { Refusal }

const id = TransactionId { producer: "shop", epoch: 2, number: 7 }

expect parse_request("create orders") == :create("orders")
expect parse_request("register shop") == :register("shop")
expect parse_request("forget shop") == :forget("shop")
expect parse_request("commit shop/2/7 0") == :decide(id, :commit(0))
expect parse_request("abort shop/2/7") == :decide(id, :abort)
expect parse_request("send shop/2/7 1 orders") is some(:send(message)) and message.text.is_empty()

const billing = PositionId { consumer: "billing", partition: "orders" }

expect parse_request("position billing orders") == :position(billing)

test "an advance may stay where it is, but not go back" (
  from: Offset,
  to: Offset,
  ordinal: Ordinal,
) {
  request = parse_request("advance {id} {ordinal} billing orders {from} {to}")
  if to < from {
    expect request is none
  } else {
    expect request == :advance(Advance { transaction: id, ordinal, position: billing, from, to })
  }
}

test "each refusal of an advance is explained" {
  var out = ""
  for reason in [Refusal.held, :wrong_position, :past_stable] {
    add_reply(edit out, :refused(reason))
  }

  expect out.lines() == [
    "refused held: another transaction is moving that position",
    "refused wrong-position: the consumer is at a different offset",
    "refused past-stable: the offset is past the partition's stable offset",
  ]
}

test "a message's text is kept byte for byte" (text: List<u8>, ordinal: Ordinal) {
  line = concat(["send {id} {ordinal} orders ", text])
  expect parse_request(line)
    == :send(Message { transaction: id, ordinal, partition: "orders", text })
}

test "lines that are nearly requests aren't taken for one" {
  line = each(
    "create",
    "create ../orders",
    "create a b",
    "forget ",
    "forget shop ",
    "forget {"a".repeat(201)}",
    "commit shop/2/7",
    "commit shop/2/7 -1",
    "commit shop/2/7 1 more",
    "abort shop/0/7",
    "abort shop/2",
    "abort shop/2/7/1",
    "abort shop/2/9223372036854775808",
    "send shop/2/7 0 orders hi",
    "send shop/2/7 orders hi",
    "position billing",
    "position Billing orders",
    "position billing orders 0",
    "advance shop/2/7 1 billing orders 0",
    "advance shop/2/7 1 billing orders 0 1 2",
    "advance shop/2/7 0 billing orders 0 1",
    "advance shop/2/7 1 a.b orders 0 1",
    "advance shop/2/7 1 billing orders -1 1",
    "advance shop/2/7 1 billing orders 0 9223372036854775808",
    "begin shop/2/7",
  )
  expect parse_request(line) is none
}
