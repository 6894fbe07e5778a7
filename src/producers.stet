// What the coordinator knows about one producer, and the rules for that producer's requests.
import bytes { Bytes }
import ./ids { Count, Name, Ordinal, Outcome, TransactionId }

pub table Refusal   | code: Str           | explanation: Str {
  unknown_partition | "unknown-partition" | "no partition has that name"
  unknown_producer  | "unknown-producer"  | "no producer was registered with that name and epoch"
  fenced            | "fenced"            | "the producer has been replaced"
  stale             | "stale"             | "the producer is already past that transaction number"
  still_open        | "still-open"        | "the producer's previous transaction is undecided"
  already_committed | "already-committed" | "the transaction has been committed"
  already_aborted   | "already-aborted"   | "the transaction has been aborted"
  gap               | "gap"               | "an earlier message of the transaction is missing"
  wrong_count       | "wrong-count"       | "the transaction holds a different number of messages"
  held              | "held"              | "another transaction is moving that position"
  wrong_position    | "wrong-position"    | "the consumer is at a different offset"
  past_stable       | "past-stable"       | "the offset is past the partition's stable offset"
}

pub data Transaction {
  number: Ordinal,
  messages: Count = 0,
  partitions: Set<Name> = Set(),
  outcome: Outcome? = none,
}

// A commit says how many messages the producer meant to send, so that it can't commit fewer.
pub type Verdict = commit(messages: Count) | abort

// A request that repeats one that has already worked changes nothing.
pub type Effect = applied | repeated

// A producer has one transaction at a time, so only the latest one of its epoch is kept.
//
// A forgotten one is only kept for `epoch`, which is then the one that its name's next producer
// gets. Readers and markers go by a transaction's id, so that mustn't be used again.
pub type Producer {
  pub readonly epoch: Ordinal,
  pub readonly last_committed: Count,  // The number is 0 until the first commit.
  pub readonly latest: Transaction?,
  pub readonly is_forgotten: Bool = false,
  pub readonly rank: Count = 0,  // Producers are listed by rising rank. Earlier versions gave none.
}
  claim if @is_forgotten { @latest is none and @last_committed == 0 }

  // A replacement that resumes after `last_committed` neither repeats nor skips a commit.
  claim if @latest is some(latest) {
    if latest.outcome == :committed {
      latest.number == @last_committed
    } else {
      latest.number > @last_committed
    }
  }

  // A decision is final, and a transaction's id is never used for another. An open transaction
  // keeps all of its partitions.
  claim every method { follows(old self, self) }

pub Producer is Bytes

pub spec fn follows(before: Producer, after: Producer) -> Bool {
  if after.is_forgotten and not before.is_forgotten { return after.epoch > before.epoch }
  if after.epoch < before.epoch or after.last_committed < before.last_committed { return false }
  if after.epoch > before.epoch { return after.last_committed == before.last_committed }

  earlier = before.latest else return true
  later = after.latest else return false
  if earlier.outcome is none {
    return later.number == earlier.number
      and every name in earlier.partitions { later.partitions.has(name) }
  }

  later.number > earlier.number or identical(later, earlier)
}

// How many messages have been accepted for this transaction.
pub spec fn accepted(producer: Producer, id: TransactionId) -> Int {
  if producer.latest is some(latest) and latest.number == id.number { latest.messages } else { 0 }
}

// Whether the id is of the producer's open transaction, or of one that it may start now.
pub spec fn is_writable(producer: Producer, id: TransactionId) -> Bool {
  if producer.is_forgotten { return false }
  if id.epoch != producer.epoch or id.number <= producer.last_committed { return false }
  latest = producer.latest else return true
  if latest.outcome is none { id.number == latest.number } else { id.number > latest.number }
}

pub fn Producer.new(epoch: Ordinal = 1, rank: Count = 0) -> Producer {
  Producer { epoch, last_committed: 0, latest: none, rank }
}

// Whether it's too late for the transaction to get a decision, if it hasn't got one.
pub fn Producer.is_past(self, id: TransactionId) -> Bool {
  if id.epoch != @epoch { return id.epoch < @epoch }
  latest = @latest else return false
  id.number < latest.number or (id.number == latest.number and latest.outcome is not none)
}

// Starts a new epoch. Returns the transaction that the old one left open, which is now aborted.
pub fn Producer.replace(edit self) -> Transaction? {
  claim @epoch > old @epoch and @latest is none
  claim match old @latest {
    some(latest) if latest.outcome is none => identical(result, some(latest))
    else => result is none
  }

  @epoch += 1
  latest = try @latest.take()
  if latest.outcome is none { latest } else { none }
}

// Like `replace`, but nobody gets the new epoch yet.
pub fn Producer.forget(edit self) -> Transaction? {
  abandoned = @replace()
  @last_committed = 0
  @is_forgotten = true
  abandoned
}

// Accepts a message. `ordinal` is its number in the transaction, from 1 and across all partitions.
pub fn Producer.send(edit self, id: TransactionId, ordinal: Ordinal, partition: Name) -> Effect {
  claim if id.epoch < old @epoch and not old @is_forgotten { fails Refusal.fenced }
  claim (succeeds and result == :applied)
    == (is_writable(old self, id) and ordinal == accepted(old self, id) + 1)
  claim if succeeds and result == :applied {
    accepted(self, id) == ordinal
      and is_writable(self, id)
      and @latest is some(latest)
      and latest.partitions.has(partition)
  } else {
    identical(self, old self)
  }

  claim if succeeds and result == :repeated { ordinal <= accepted(self, id) }

  if @count_message(id, ordinal) == :repeated { return :repeated }

  edit transaction = get_or_start(edit @latest, id.number)
  if not transaction.partitions.has(partition) { _ = transaction.partitions.add(partition) }
  :applied
}

// Like `send`, but owes no partition a marker. That's all that an advance is to its producer.
pub fn Producer.count_message(edit self, id: TransactionId, ordinal: Ordinal) -> Effect {
  if @check_message(id, ordinal) == :repeated { return :repeated }

  get_or_start(edit @latest, id.number).messages = ordinal
  :applied
}

// Answers as `send` would, and changes nothing.
pub fn Producer.check_message(self, id: TransactionId, ordinal: Ordinal) -> Effect {
  (messages, outcome) = @progress(id)
  if outcome == :aborted { fail Refusal.already_aborted }
  if ordinal <= messages { return :repeated }
  if outcome == :committed { fail Refusal.already_committed }
  if ordinal - 1 > messages { fail Refusal.gap }
  :applied
}

pub fn Verdict.outcome(self) -> Outcome {
  claim (result == :aborted) == (self is :abort)

  if self is :abort { :aborted } else { :committed }
}

pub fn Producer.decide(edit self, id: TransactionId, verdict: Verdict) -> Effect {
  claim if id.epoch < old @epoch and not old @is_forgotten { fails Refusal.fenced }
  claim (succeeds and result == :applied)
    == (is_writable(old self, id) and (verdict is not :commit(n) or n == accepted(old self, id)))
  claim (fails Refusal.wrong_count and not (old self).is_past(id))
    == (is_writable(old self, id) and verdict is :commit(n) and n != accepted(old self, id))

  // The one refusal that changes anything is a wrong count, which starts its transaction.
  claim if fails Refusal.wrong_count and (old @latest)?.number != id.number {
    identical(self, Producer { ..old self, latest: Transaction { number: id.number } })
  } else if fails or result == :repeated {
    identical(self, old self)
  }

  claim if succeeds {
    @latest is some(latest) and latest.number == id.number and latest.outcome == verdict.outcome()
  }

  // Nobody is told that a batch is committed while part of it is missing.
  claim if succeeds and verdict is :commit(expected) { accepted(self, id) == expected }

  // Whatever the reply, a producer can't skip a batch that it has tried to end. By `follows`, that
  // lasts until the batch is decided.
  claim if is_writable(old self, id) and not @is_past(id) {
    every other: TransactionId { other.number == id.number or not is_writable(self, other) }
  }

  (messages, outcome) = @progress(id)
  if outcome == :aborted and verdict is :commit(_) { fail Refusal.already_aborted }
  if outcome == :committed and verdict is :abort { fail Refusal.already_committed }

  edit transaction = get_or_start(edit @latest, id.number)
  if verdict is :commit(expected) and expected != messages { fail Refusal.wrong_count }
  if outcome is not none { return :repeated }

  transaction.outcome = verdict.outcome()
  if verdict is :commit(_) { @last_committed = id.number }
  :applied
}

// Returns the transaction with this number, which starts now unless it's the latest one. Ask
// `progress` first whether it may.
fn get_or_start(edit latest: Transaction?, number: Ordinal) -> edit Transaction {
  if latest?.number != number { latest = Transaction { number } }
  latest else panic("the transaction has just been started")
}

// Returns the transaction's count of messages and its outcome, or fails unless it's the latest one
// or may start now.
fn Producer.progress(self, id: TransactionId) -> (Count, Outcome?) {
  if @is_forgotten { fail Refusal.unknown_producer }
  if id.epoch < @epoch { fail Refusal.fenced }
  if id.epoch > @epoch { fail Refusal.unknown_producer }
  if @latest is some(latest) {
    if id.number == latest.number { return (latest.messages, latest.outcome) }
    if id.number < latest.number { fail Refusal.stale }
    if latest.outcome is none { fail Refusal.still_open }
  }

  if id.number <= @last_committed { fail Refusal.stale }
  (0, none)
}
