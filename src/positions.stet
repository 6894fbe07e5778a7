// The consumers' positions, and the rules for moving them. An advance only puts a hold on a
// position, which moves when the holder commits.
import bytes { Bytes }
import ./ids { Offset, Ordinal, Outcome, PositionId, TransactionId }
import ./producers { Refusal }

// `ordinal` is its number among the transaction's messages.
pub data Advance {
  transaction: TransactionId,
  ordinal: Ordinal,
  position: PositionId,
  from: Offset,
  to: Offset,
} where from <= to

// `to` is from the transaction's latest advance.
pub data Hold { transaction: TransactionId, to: Offset }

// `committed` is none until an advance has been committed.
pub data Position { committed: Offset? = none, hold: Hold? = none }
  where hold is not some(held) or held.to >= (committed else 0)

pub Position is Bytes

pub fn Position.offset(self) -> Offset { @committed else 0 }

pub spec fn Position.is_held_by(self, id: TransactionId) -> Bool { @hold?.transaction == id }

// Whether the advance starts just where the ones before it end, and nobody else's is in its way.
pub spec fn Position.is_continued_by(self, advance: Advance) -> Bool {
  match @hold {
    some(hold) => hold.transaction == advance.transaction and hold.to == advance.from
    none => advance.from == (@committed else 0)
  }
}

// What the position is once this transaction has this outcome.
pub spec fn Position.after(self, id: TransactionId, outcome: Outcome) -> Position {
  hold = @hold else return self
  if hold.transaction != id { return self }
  Position { committed: if outcome == :committed { hold.to } else { @committed } }
}

pub fn Position.check(self, advance: Advance) {
  claim succeeds == @is_continued_by(advance)
  claim (fails Refusal.held) == (@hold is not none and not @is_held_by(advance.transaction))

  if @hold is some(hold) and hold.transaction != advance.transaction { fail Refusal.held }
  if advance.from != (@hold?.to else @offset()) { fail Refusal.wrong_position }
}

pub type Positions {
  // This leaves out a position that isn't held and has never been committed.
  pub readonly by_id: Map<PositionId, Position> = Map(),

  // This saves a search at each decision. After a replay it may also list holds that have ended.
  held_by: Map<TransactionId, Set<PositionId>> = Map(),
  changed: Set<PositionId> = Set(),

  // What the changes that have been taken or replayed add up to.
  pub readonly logged: ProofOnly<Map<PositionId, Position>> = proof_only(Map()),
}
  // A decision misses none of its transaction's holds.
  claim lists_holds(@held_by, @by_id)

  // No change is left out of the next entry.
  claim every id: PositionId {
    @changed.has(id) or look_up(@by_id, id) == look_up(@logged, id)
  }

pub spec fn look_up(by_id: Map<PositionId, Position>, id: PositionId) -> Position {
  by_id.get(id) else Position {}
}

spec fn lists_holds(
  held_by: Map<TransactionId, Set<PositionId>>,
  by_id: Map<PositionId, Position>,
) -> Bool {
  every id, position in by_id {
    if position.hold is some(hold) { held_by.get(hold.transaction) is some(ids) and ids.has(id) }
  }
}

pub fn Positions.new() -> Positions { Positions {} }

pub fn Positions.get(self, id: PositionId) -> Position { @by_id.get(id) else Position {} }

// Holds the position for the advance's transaction. `stable` is the partition's stable offset.
pub fn Positions.advance(edit self, advance: Advance, stable: Offset) {
  claim succeeds
    == ((old self).get(advance.position).is_continued_by(advance) and advance.to <= stable)
  claim every id: PositionId {
    @get(id)
      == if succeeds and id == advance.position {
        Position {
          ..(old self).get(id),
          hold: Hold { transaction: advance.transaction, to: advance.to },
        }
      } else {
        (old self).get(id)
      }
  }

  position = @get(advance.position)
  position.check(advance)
  if advance.to > stable { fail Refusal.past_stable }

  hold = Hold { transaction: advance.transaction, to: advance.to }
  @put(advance.position, Position { ..position, hold })
}

// Frees the transaction's positions, and moves them if it has committed.
pub fn Positions.settle(edit self, transaction: TransactionId, outcome: Outcome) {
  claim every id: PositionId { @get(id) == (old self).get(id).after(transaction, outcome) }

  ids = @held_by.get(transaction) else return
  for id in ids {
    invariant every other: PositionId {
      was = (old self).get(other)
      @get(other) == if _rest.has(other) { was } else { was.after(transaction, outcome) }
    }

    position = @get(id)
    if position.hold is some(hold) and hold.transaction == transaction {
      committed = if outcome == :committed { hold.to } else { position.committed }
      @put(id, Position { committed })
    }
  }

  _ = @held_by.swap_remove(transaction)
}

// Returns the positions that have changed since the last call.
pub fn Positions.take_changes(edit self) -> Map<PositionId, Position> {
  claim every id: PositionId { @get(id) == (result.get(id) else look_up(old @logged, id)) }
  claim identical(@by_id, old @by_id) and identical(@logged, @by_id)

  changes = Map.of(@changed.keys(), id => (id, @get(id)))
  @changed.clear()
  @logged = proof_only(@by_id)
  changes
}

pub fn Positions.replay(edit self, changes: Map<PositionId, Position>) {
  claim every id: PositionId { @get(id) == (changes.get(id) else (old self).get(id)) }
  claim identical(@logged, @by_id)

  for id, position in changes { @put(id, position) }
  @changed.clear()
  @logged = proof_only(@by_id)
}

fn Positions.put(edit self, id: PositionId, take position: Position) {
  claim every other: PositionId {
    @get(other) == if other == id { old position } else { (old self).get(other) }
  }

  _ = @changed.add(id)
  if position.hold is some(hold) { _ = @held_by.get_or_insert(hold.transaction, Set()).add(id) }
  if position == (Position {}) { _ = @by_id.swap_remove(id) } else { @by_id[id] = position }
}
