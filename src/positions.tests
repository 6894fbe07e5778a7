const bill = TransactionId { producer: "bill", epoch: 1, number: 1 }
const spare = TransactionId { producer: "spare", epoch: 1, number: 1 }
const billing = PositionId { consumer: "billing", partition: "orders" }

fn move(take transaction: TransactionId, from: Offset, to: Offset) -> Advance {
  Advance { transaction, ordinal: 1, position: billing, from, to }
}

test "a position moves to its latest advance, but only at the commit" {
  var positions = Positions.new()
  positions.advance(move(bill, 0, 2), 9)
  expect positions.advance(move(bill, 0, 5), 9) fails Refusal.wrong_position
  positions.advance(move(bill, 2, 5), 9)
  expect positions.get(billing).offset() == 0

  positions.settle(bill, :committed)
  expect positions.get(billing) == Position { committed: 5 } and positions.held_by.is_empty()
}

test "held comes before wrong-position, and that before past-stable" {
  var positions = Positions.new()
  expect positions.advance(move(spare, 1, 10), 9) fails Refusal.wrong_position
  expect positions.advance(move(spare, 0, 10), 9) fails Refusal.past_stable
  expect positions.by_id.is_empty()

  positions.advance(move(bill, 0, 9), 9)
  expect positions.advance(move(spare, each(0, 1, 9), 10), 9) fails Refusal.held
}

test "an abort frees a position unmoved, and leaves no trace of a new consumer" {
  var positions = Positions.new()
  positions.advance(move(bill, 0, 2), 9)
  positions.settle(bill, :aborted)
  expect positions.by_id.is_empty()

  positions.advance(move(spare, 0, 0), 0)
  positions.settle(spare, :committed)
  next = TransactionId { ..bill, number: 2 }
  positions.advance(move(next, 0, 2), 9)
  positions.settle(next, :aborted)
  expect positions.by_id.values() == [Position { committed: 0 }]
}

test "a decision leaves other transactions' holds alone" {
  var positions = Positions.new()
  positions.advance(move(bill, 0, 2), 9)
  positions.settle(spare, each(Outcome.all))
  expect positions.get(billing) == Position { hold: Hold { transaction: bill, to: 2 } }
}
