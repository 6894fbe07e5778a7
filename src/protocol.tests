const id = TransactionId { producer: "shop", epoch: 2, number: 7 }

expect parse_request("create orders") == :create("orders")
expect parse_request("register shop") == :register("shop")
expect parse_request("commit shop/2/7 0") == :decide(id, :commit(0))
expect parse_request("abort shop/2/7") == :decide(id, :abort)
expect parse_request("send shop/2/7 1 orders") is some(:send(message)) and message.text.is_empty()

test "a message's text is kept byte for byte" (text: List<u8>, position: Ordinal) {
  line = concat(["send {id} {position} orders ", text])
  expect parse_request(line)
    == :send(Message { transaction: id, position, partition: "orders", text })
}

test "lines that are nearly requests aren't taken for one" {
  line = each(
    "create",
    "create ../orders",
    "create a b",
    "commit shop/2/7",
    "commit shop/2/7 -1",
    "commit shop/2/7 1 more",
    "abort shop/0/7",
    "abort shop/2",
    "abort shop/2/7/1",
    "abort shop/2/9223372036854775808",
    "send shop/2/7 0 orders hi",
    "send shop/2/7 orders hi",
    "begin shop/2/7",
  )
  expect parse_request(line) is none
}
