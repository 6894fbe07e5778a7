const shop = TransactionId { producer: "shop", epoch: 1, number: 1 }
const bank = TransactionId { producer: "bank", epoch: 1, number: 1 }

test "the stable offset stays at the earliest undecided message" {
  var index = Index.new()
  expect [shop, bank, shop].map(id => index.add_message(id)) == [0, 1, 2]
  expect index.add_marker(bank, :committed) and index.stable_offset() == 0
  expect index.add_marker(shop, :committed) and index.stable_offset() == 3
  expect not index.add_marker(shop, :aborted) and index.aborted.is_empty()
}

test "a span that is aborted in a later segment hides only its own messages" {
  var index = Index.new(), filter = Filter.new()
  for id in [shop, bank, shop] { _ = index.add_message(id) }
  _ = index.add_marker(bank, :committed)
  filter.learn(index)
  expect filter.fate(shop, 0) == :wait and filter.fate(bank, 1) == :wait

  index.start_segment()
  _ = index.add_marker(shop, :aborted)
  expect index.aborted == [Span { transaction: shop, first: 0, last: 2 }]
  filter.learn(index)
  expect filter.fate(shop, 0) == :skip and filter.fate(bank, 1) == :deliver

  filter.pass(shop, 0)
  expect filter.fate(shop, 2) == :skip
  filter.pass(shop, 2)
  expect filter.aborted.is_empty()
}
