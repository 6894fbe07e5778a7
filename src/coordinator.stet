// The coordinator's state: the producers, the consumers' positions, where each partition ends, and
// the decisions whose markers are still to be delivered. It uses no files, and hands its changes
// over as entries.
import bytes { Bytes }
import ./ids { Count, Name, Offset, Ordinal, Outcome, PositionId, StoreId, TransactionId }
import ./positions { Advance, Hold, Position, Positions, look_up }
import ./producers {
  Effect, Producer, Refusal, Transaction, Verdict, accepted, follows, is_writable,
}

// A partition's active segment, and how many of its bytes count. Every earlier segment is sealed.
// Whatever lies past the end is left over from a turn that didn't finish.
pub data End { segment: Count = 0, size: Size = 0 }

pub data Decision { transaction: TransactionId, outcome: Outcome, partitions: Set<Name> }

// A record in the coordinator's log. The maps hold only what has changed, and the list is whole.
// A position moves in the same entry as its batch's decision, so no crash can come between them.
pub data Entry {
  producers: Map<Name, Producer>,
  ends: Map<Name, End>,
  undelivered: List<Decision>,
  positions: Map<PositionId, Position> = Map(),
  // The log sets this to the entry's first byte. Earlier versions didn't.
  written_at: Size? = none,
}

pub Entry is Bytes { is_saved = true }

pub type Coordinator {
  pub readonly store: StoreId?,
  pub readonly producers: Map<Name, Producer> = Map(),
  pub readonly ends: Map<Name, End> = Map(),
  pub readonly undelivered: List<Decision> = [],
  pub readonly positions: Positions = Positions.new(),
  last_rank: Count = 0,
  changed_producers: Set<Name> = Set(),
  changed_ends: Set<Name> = Set(),

  // What the entries that have been taken or replayed add up to.
  logged_producers: ProofOnly<Map<Name, Producer>> = proof_only(Map()),
  logged_ends: ProofOnly<Map<Name, End>> = proof_only(Map()),
}
  // No change is left out of the next entry.
  claim differs_only_at(@changed_producers, @logged_producers, @producers)
  claim differs_only_at(@changed_ends, @logged_ends, @ends)

  claim every _, producer in @producers { producer.rank <= @last_rank }

  // No request drops a producer's record, or takes back its decision.
  claim every method except [replay] {
    every name, was in old @producers { @producers.get(name) is some(now) and follows(was, now) }
  }

  claim every method except [replay] {
    every id: TransactionId {
      if (old self).is_past(id) { @is_past(id) }
    }
  }

  // No other request forgets a producer, or brings one back.
  claim every method except [replay, register, forget] {
    every name: Name { @is_registered(name) == (old self).is_registered(name) }
  }

  // A queued decision stays as it is until it's marked as delivered.
  claim every method except [replay, mark_delivered] {
    every at, decision in old @undelivered { identical(@undelivered.get(at), some(decision)) }
  }

  // Only deciding, registering and forgetting queue a decision, and never a second one beside it.
  claim every method except [replay] { @undelivered.size <= old @undelivered.size + 1 }
  claim every method except [replay, decide, register, forget] {
    @undelivered.size <= old @undelivered.size
  }

  // Only a decision moves a position, and only these requests touch one.
  claim every method except [replay, decide] {
    every id: PositionId {
      @positions.get(id).committed == (old @positions).get(id).committed
    }
  }

  claim every method except [replay, advance, decide, register, forget] {
    identical(@positions.by_id, old @positions.by_id)
  }

  // No consumer is sent back over what it has done.
  claim every method except [replay] {
    every id: PositionId {
      @positions.get(id).offset() >= (old @positions).get(id).offset()
    }
  }

  // Nobody else can take or change a hold, and none outlasts its transaction.
  claim every method except [replay] {
    every id: PositionId {
      if (old @positions).get(id).hold is some(hold) and not @is_past(hold.transaction) {
        @positions.get(id).is_held_by(hold.transaction)
      }
    }
  }

  claim every method except [replay] {
    if holds_are_open(old self) { holds_are_open(self) }
  }

spec fn holds_are_open(coordinator: Coordinator) -> Bool {
  every id: PositionId {
    if coordinator.positions.get(id).hold is some(hold) { is_open(coordinator, hold.transaction) }
  }
}

spec fn is_open(coordinator: Coordinator, id: TransactionId) -> Bool {
  coordinator.producers.get(id.producer)?.epoch == id.epoch
    and open_transaction(coordinator, id.producer)?.number == id.number
}

spec fn differs_only_at<T>(names: Set<Name>, was: Map<Name, T>, now: Map<Name, T>) -> Bool {
  every name: Name {
    if names.has(name) { now.has(name) } else { identical(now.get(name), was.get(name)) }
  }
}

// Whether `now` is `was` with the changes put in.
spec fn is_updated<T>(was: Map<Name, T>, changes: Map<Name, T>, now: Map<Name, T>) -> Bool {
  every name: Name {
    identical(now.get(name), if changes.has(name) { changes.get(name) } else { was.get(name) })
  }
}

spec fn is_same<T>(a: Map<Name, T>, b: Map<Name, T>) -> Bool {
  every name: Name { identical(a.get(name), b.get(name)) }
}

spec fn has_positions(coordinator: Coordinator, by_id: Map<PositionId, Position>) -> Bool {
  every id: PositionId { coordinator.positions.get(id) == look_up(by_id, id) }
}

spec fn has_same_state(a: Coordinator, b: Coordinator) -> Bool {
  is_same(a.producers, b.producers)
    and is_same(a.ends, b.ends)
    and identical(a.undelivered, b.undelivered)
    and has_positions(a, b.positions.by_id)
}

// Whether `loaded` has all that `live` has handed over, and nothing else.
spec fn has_caught_up(loaded: Coordinator, live: Coordinator) -> Bool {
  is_same(loaded.producers, live.logged_producers)
    and is_same(loaded.ends, live.logged_ends)
    and has_positions(loaded, live.positions.logged)
}

spec fn is_replaced(coordinator: Coordinator, id: TransactionId) -> Bool {
  coordinator.is_registered(id.producer) and id.epoch < coordinator.producers[id.producer].epoch
}

spec fn open_transaction(coordinator: Coordinator, name: Name) -> Transaction? {
  producer = coordinator.producers.get(name) else return none
  if producer.latest is some(latest) and latest.outcome is none { latest } else { none }
}

spec fn is_owed(
  coordinator: Coordinator,
  id: TransactionId,
  outcome: Outcome,
  decided: Transaction,
) -> Bool {
  coordinator.undelivered.last() is some(decision)
    and decision.transaction == id
    and decision.outcome == outcome
    and identical(decision.partitions, decided.partitions)
}

// Whether the producer's open transaction has been aborted, and other producers left alone. A
// position may only change by losing a hold of this producer's.
spec fn has_dismissed(before: Coordinator, after: Coordinator, name: Name) -> Bool {
  has_aborted = if open_transaction(before, name) is some(abandoned) {
    epoch = before.producers[name].epoch
    id = TransactionId { producer: name, epoch, number: abandoned.number }
    is_owed(after, id, :aborted, abandoned)
  } else {
    identical(after.undelivered, before.undelivered)
  }

  keeps_others = every other: Name {
    other == name or identical(after.producers.get(other), before.producers.get(other))
  }

  has_aborted and keeps_others and every id: PositionId {
    was = before.positions.get(id)
    after.positions.get(id) == was
      or (was.hold?.transaction.producer == name and after.positions.get(id).hold is none)
  }
}

pub fn Coordinator.new(store: StoreId?) -> Coordinator {
  claim every id: PositionId { result.positions.get(id) == (Position {}) }

  Coordinator { store }
}

// This is true of every transaction that has been decided, and of none that still can be.
pub fn Coordinator.is_past(self, id: TransactionId) -> Bool {
  @producers.get(id.producer) is some(producer) and producer.is_past(id)
}

fn Coordinator.is_registered(self, name: Name) -> Bool {
  @producers.get(name) is some(producer) and not producer.is_forgotten
}

pub data Listed { name: Str, producer: read Producer }

// Lists the producers that haven't been forgotten, from the oldest to the newest.
pub fn Coordinator.list_producers(self) -> List<Listed> {
  var listed = List<Listed>()
  for name, producer in @producers {
    if not producer.is_forgotten { listed.push(Listed { name, producer }) }
  }

  listed.sort_by_int(each => each.producer.rank)
  listed
}

// Does nothing if the partition exists.
pub fn Coordinator.create(edit self, partition: Name) {
  if not @ends.has(partition) { @set_end(partition, End {}) }
}

pub fn Coordinator.set_end(edit self, partition: Name, end: End) {
  @ends[partition] = end
  _ = @changed_ends.add(partition)
}

// Gives the name to a new producer, and aborts what the one before it left open.
pub fn Coordinator.register(edit self, name: Name) -> Producer {
  claim every id: TransactionId {
    if id.producer == name and (old self).is_registered(name) {
      if id.epoch <= (old @producers)[name].epoch { is_replaced(self, id) }
    }
  }

  claim @is_registered(name) and identical(result, @producers[name])

  // Even if the name has been forgotten, none of its past transactions is in the new epoch.
  claim every id: TransactionId {
    if id.producer == name and (old self).is_past(id) { is_replaced(self, id) }
  }

  // A free name gets a new producer, which comes after all of the others.
  claim if not (old self).is_registered(name) {
    result.last_committed == 0
      and result.latest is none
      and every _, other in old @producers { other.rank < result.rank }
  }

  claim has_dismissed(old self, self, name)

  is_new = not @is_registered(name)
  _ = @changed_producers.add(name)
  if is_new {
    @last_rank += 1
    producer = Producer.new(@producers.get(name)?.epoch else 1, @last_rank)
    @producers[name] = producer
    return producer
  }

  edit producer = @producers[name]
  epoch = producer.epoch
  abort_abandoned(edit @positions, edit @undelivered, name, epoch, producer.replace())
  copy producer
}

// Frees the name, and aborts what its producer left open. Does nothing if it has no producer.
pub fn Coordinator.forget(edit self, name: Name) {
  claim not @is_registered(name) and has_dismissed(old self, self, name)
  claim identical(@ends, old @ends)
  claim if not (old self).is_registered(name) { identical(self, old self) }

  // Every id that the producer could have used is past, and so stays past.
  claim every id: TransactionId {
    if id.producer == name and (old self).is_registered(name) {
      if id.epoch <= (old @producers)[name].epoch { @is_past(id) }
    }
  }

  // It holds up no consumer.
  claim every id: PositionId {
    if holds_are_open(old self) { @positions.get(id).hold?.transaction.producer != name }
  }

  if not @is_registered(name) { return }

  _ = @changed_producers.add(name)
  edit producer = @producers[name]
  epoch = producer.epoch
  abort_abandoned(edit @positions, edit @undelivered, name, epoch, producer.forget())
}

// Aborts the transaction that a producer had open when its epoch ended, if there was one.
fn abort_abandoned(
  edit positions: Positions,
  edit undelivered: List<Decision>,
  name: Name,
  epoch: Ordinal,
  take abandoned: Transaction?,
) {
  some(open) = take abandoned else return
  transaction = TransactionId { producer: name, epoch, number: open.number }
  decision = Decision { transaction, outcome: :aborted, partitions: open.partitions }
  carry_out(edit positions, edit undelivered, decision)
}

// Every decision comes through here, so a transaction's positions get the same outcome as its
// partitions. They get it at once, while the partitions have to wait for their markers.
fn carry_out(edit positions: Positions, edit undelivered: List<Decision>, take decision: Decision) {
  positions.settle(decision.transaction, decision.outcome)
  undelivered.push(decision)
}

// Returns the producer of a send or an advance, unless the request names something unknown.
fn find_sender(
  producers: Map<Name, Producer>,
  ends: Map<Name, End>,
  id: TransactionId,
  partition: Name,
) -> edit Producer fails Refusal {
  edit producer = producers.get(id.producer) else fail Refusal.unknown_producer
  if producer.is_forgotten { fail Refusal.unknown_producer }

  // A replaced producer has to be told that it's `fenced`, whatever else is wrong with its request,
  // so that it stops. `Producer` does that, and the partition is only checked for the others.
  is_fenced = id.epoch < producer.epoch
  if not is_fenced and not ends.has(partition) { fail Refusal.unknown_partition }
  producer
}

// If this returns `:applied`, the caller has to append the message.
pub fn Coordinator.send(edit self, id: TransactionId, ordinal: Ordinal, to: Name) -> Effect {
  claim if is_replaced(old self, id) { fails Refusal.fenced }
  claim if not (old self).is_registered(id.producer) { fails Refusal.unknown_producer }
  claim if succeeds and result == :applied {
    open_transaction(self, id.producer) is some(open)
      and open.number == id.number
      and open.partitions.has(to)
  }

  effect = find_sender(edit @producers, @ends, id, to).send(id, ordinal, to)
  _ = @changed_producers.add(id.producer)
  effect
}

// Returns the committed position.
pub fn Coordinator.position(self, id: PositionId) -> Offset {
  claim if @ends.has(id.partition) {
    succeeds and result == (@positions.get(id).committed else 0)
  } else {
    fails Refusal.unknown_partition
  }

  if not @ends.has(id.partition) { fail Refusal.unknown_partition }
  @positions.get(id).offset()
}

// Answers as `advance` would, except for `past_stable`, which takes the partition's files to tell.
pub fn Coordinator.check_advance(self, advance: Advance) -> Effect {
  id = advance.transaction
  producer = find_sender(@producers, @ends, id, advance.position.partition)
  if producer.check_message(id, advance.ordinal) == :repeated { return :repeated }
  @positions.get(advance.position).check(advance)
  :applied
}

// `stable` is the stable offset of the position's partition.
pub fn Coordinator.advance(edit self, advance: Advance, stable: Offset) -> Effect {
  claim if is_replaced(old self, advance.transaction) { fails Refusal.fenced }
  claim if not (old self).is_registered(advance.transaction.producer) {
    fails Refusal.unknown_producer
  }

  // It's accepted just when it's its transaction's next message, and leaves no overlap or hole.
  claim (succeeds and result == :applied)
    == ((old @producers).get(advance.transaction.producer) is some(producer)
      and is_writable(producer, advance.transaction)
      and advance.ordinal == accepted(producer, advance.transaction) + 1
      and (old @ends).has(advance.position.partition)
      and (old @positions).get(advance.position).is_continued_by(advance)
      and advance.to <= stable)
  claim if succeeds and result == :applied {
    is_open(self, advance.transaction)
      and accepted(@producers[advance.transaction.producer], advance.transaction) == advance.ordinal
      and @positions.get(advance.position).hold
        == (Hold { transaction: advance.transaction, to: advance.to })
  } else {
    identical(@snapshot(), (old self).snapshot())
  }

  claim every id: PositionId {
    id == advance.position or @positions.get(id) == (old @positions).get(id)
  }

  if @check_advance(advance) == :repeated { return :repeated }
  @positions.advance(advance, stable)

  id = advance.transaction
  _ = @changed_producers.add(id.producer)
  @producers[id.producer].count_message(id, advance.ordinal)
}

pub fn Coordinator.decide(edit self, id: TransactionId, verdict: Verdict) {
  claim if is_replaced(old self, id) { fails Refusal.fenced }
  claim if not (old self).is_registered(id.producer) { fails Refusal.unknown_producer }
  claim if fails { identical(@undelivered, old @undelivered) }
  claim if fails Refusal.wrong_count and not (old self).is_past(id) {
    open_transaction(self, id.producer) is some(open) and open.number == id.number
  }

  // Every partition that the transaction wrote to is owed a marker, with the same outcome.
  claim if succeeds and open_transaction(old self, id.producer) is some(decided) {
    is_owed(self, id, verdict.outcome(), decided)
  }

  // One that has been decided isn't queued again.
  claim if (old self).is_past(id) { identical(@undelivered, old @undelivered) }
  claim if succeeds { @is_past(id) }

  // The positions that it holds get that same outcome, and no others change.
  claim every position: PositionId {
    @positions.get(position)
      == if succeeds and not (old self).is_past(id) {
        (old @positions).get(position).after(id, verdict.outcome())
      } else {
        (old @positions).get(position)
      }
  }

  edit producer = @producers.get(id.producer) else fail Refusal.unknown_producer
  _ = @changed_producers.add(id.producer)  // Even a refusal may start the transaction.
  if producer.decide(id, verdict) == :repeated { return }

  partitions = producer.latest?.partitions else panic("a decided transaction is the latest")
  decision = Decision { transaction: id, outcome: verdict.outcome(), partitions }
  carry_out(edit @positions, edit @undelivered, decision)
}

// Only call this once every queued decision has all of its markers.
pub fn Coordinator.mark_delivered(edit self) { @undelivered.clear() }

// Returns what has changed since the last call.
pub fn Coordinator.take_changes(edit self) -> Entry {
  claim identical(result.undelivered, old @undelivered)
  claim is_updated(old @logged_producers, result.producers, @producers)
  claim is_updated(old @logged_ends, result.ends, @ends)
  claim every id: PositionId {
    @positions.get(id) == (result.positions.get(id) else look_up(old @positions.logged, id))
  }

  claim identical(@snapshot(), (old self).snapshot()) and has_caught_up(self, self)

  producers = Map.of(@changed_producers.keys(), name => (name, @producers[name]))
  ends = Map.of(@changed_ends.keys(), name => (name, @ends[name]))
  @changed_producers.clear()
  @changed_ends.clear()
  @logged_producers = proof_only(@producers)
  @logged_ends = proof_only(@ends)
  Entry { producers, ends, undelivered: @undelivered, positions: @positions.take_changes() }
}

// Returns one entry that stands for all of them so far.
pub fn Coordinator.snapshot(self) -> Entry {
  claim identical(result.undelivered, @undelivered)

  Entry {
    producers: @producers,
    ends: @ends,
    undelivered: @undelivered,
    positions: @positions.by_id,
  }
}

pub fn Coordinator.replay(edit self, entry: Entry) {
  claim is_updated(old @producers, entry.producers, @producers)
  claim is_updated(old @ends, entry.ends, @ends)
  claim every id: PositionId {
    @positions.get(id) == (entry.positions.get(id) else (old @positions).get(id))
  }

  claim identical(@undelivered, entry.undelivered) and has_caught_up(self, self)

  for name, producer in entry.producers {
    @producers[name] = producer
    @last_rank = max(@last_rank, producer.rank)
  }

  for name, end in entry.ends { @ends[name] = end }
  @undelivered = entry.undelivered
  @positions.replay(entry.positions)
  @logged_producers = proof_only(@producers)
  @logged_ends = proof_only(@ends)
}

// An advance first gets whichever refusal a send would, or is a duplicate if that would be. This
// function and the next two are only here for their claims.
pub fn advance_answers_as_send(take state: Coordinator, advance: Advance, stable: Offset) -> Bool {
  claim result

  var other = copy state
  advanced: (Effect?, Refusal?) = (other.advance(advance, stable), none) catch reason {
    (none, reason)
  }

  effect = state.send(
    advance.transaction, advance.ordinal, advance.position.partition,
  ) catch reason {
    return advanced.1 == reason
  }

  (effect == :repeated) == (advanced.0 == :repeated)
}

// Replaying a snapshot restores every outcome, end, position and queued decision.
pub fn snapshot_restores(live: Coordinator) -> ProofOnly<Bool> {
  claim result

  var loaded = Coordinator.new(live.store)
  loaded.replay(live.snapshot())
  proof_only(has_same_state(loaded, live))
}

// So does replaying each entry in turn, whatever requests came between them.
pub fn entry_restores(edit live: Coordinator, edit loaded: Coordinator) -> ProofOnly<Bool> {
  proved require has_caught_up(loaded, live)
  claim result

  loaded.replay(live.take_changes())
  proof_only(has_same_state(loaded, live) and has_caught_up(loaded, live))
}
