import ./ids { Name }

type Who = ann | bob | cat
type Action = send | commit | abort | replace | forget | look | end_turn

fn next_id(state: Coordinator, take producer: Name, step: Int) -> (TransactionId, Int) {
  known = state.producers[producer]
  (number, messages) = match known.latest {
    some(latest) if latest.outcome is none => (latest.number, latest.messages)
    else => (step + 1, 0)
  }

  (TransactionId { producer, epoch: known.epoch, number }, messages)
}

fn with_markers(take index: Index, state: Coordinator) -> Index {
  for decision in state.undelivered { _ = index.add_marker(decision.transaction, decision.outcome) }
  index
}

test "it gives the stable offset that the turn's markers will" (steps: List<(Who, Action)>) {
  var state = Coordinator.new(7), index = Index.new(), backlog: Backlog? = none
  state.create("orders")
  for who in Who.all { _ = state.register(who.name) }
  for at, (who, action) in steps {
    (id, messages) = next_id(state, who.name, at)
    match action {
      :send => {
        _ = state.send(id, messages + 1, "orders")
        offset = index.add_message(id)
        if edit backlog is some(started) { started.add_message(id, offset) }
      }
      :commit => state.decide(id, :commit(messages))
      :abort => state.decide(id, :abort)
      :replace => _ = state.register(who.name)
      :forget => {
        state.forget(who.name)
        _ = state.register(who.name)
      }
      :look => if backlog is none { backlog = Backlog.new(index) }
      :end_turn => {
        index = with_markers(index, state)
        state.mark_delivered()
        backlog = none
      }
    }

    if edit backlog is some(started) {
      expect started.stable_offset(index, state) == with_markers(index, state).stable_offset()
    }
  }
}
