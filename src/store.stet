// A store is a folder with the coordinator's log and the partitions' segments. Processes share it
// by taking turns under a lock. A turn handles any number of requests, and then:
//
// 1. appends the new messages to their partitions, seals the full segments that will get no marker,
//    and syncs them;
// 2. logs the decisions, the consumers' positions and the partitions' new ends. From here on, the
//    turn has happened, and it leaves a receipt that says so;
// 3. appends the markers, seals the other full segments, and syncs them;
// 4. logs that the markers are delivered, with the ends again.
//
// After a crash before 2 the turn's bytes lie past the recorded ends, and don't count. After a
// crash later on, the next process does 3 and 4 (src/recovery.stet). If that fails too, readers go
// by the ends from 2. No crash leaves a marker without its decision.
import file_trees
import io
import ./backlog { Backlog, is_stable }
import ./coordinator { Coordinator, Decision }
import ./damage { Damaged }
import ./ids { Count, Name, Offset, Ordinal, Outcome, PositionId, TransactionId }
import ./journal { Journal }
import ./lost_entries
import ./positions { Advance }
import ./producers { Refusal, Verdict }
import ./receipt
import ./segments { Partition }
import ./tail { Tail }
import ./turns

// `ordinal` is its number among the transaction's messages.
pub data Message { transaction: TransactionId, ordinal: Ordinal, partition: Name, text: [u8] }

pub type Request =
  | create(Name)
  | register(Name)
  | forget(Name)
  | send(Message)
  | position(PositionId)
  | advance(Advance)
  | decide(TransactionId, Verdict)

pub type Reply =
  | created
  | registered(epoch: Ordinal, last_committed: Count)
  | forgotten
  | stored(Offset)
  | position(Offset)
  | advanced
  | duplicate
  | decided(Outcome)
  | refused(Refusal)

// Makes an empty store. The folder has to be empty too, so that nothing is written over.
pub fn create(folder: io.Folder, segment_bytes: Ordinal) {
  _lock = turns.wait(folder)
  if not folder.list_names().all(name => file_trees.is_unfinished(name)) {
    fail folder.error("", :not_empty)
  }

  _ = journal.create(folder, segment_bytes)
}

// Does steps 3 and 4 of a turn that was cut short. The caller needs the store's lock.
pub fn deliver_markers(
  folder: io.Folder,
  take log: Journal,
  take state: Coordinator,
) -> Coordinator {
  claim if succeeds { result.undelivered.is_empty() }

  var session = Session { journal: log, coordinator: state }
  session.finish_turn(folder)
  session.fold_log(folder)
  take session.coordinator
}

// One process's way to change a store. It keeps the state in memory from one turn to the next,
// unless the turn fails or another process takes one in between.
pub type Writer { session: Session? = none, regular: turns.Regular }

pub fn Writer.new() -> Writer { Writer { regular: turns.Regular.new() } }

// Handles the requests in one turn, and returns a reply for each. If it fails, they have either
// all been handled or none has.
pub fn Writer.apply(edit self, folder: io.Folder, requests: [Request]) -> List<Reply> {
  claim if succeeds {
    result.size == requests.size and Session.finish_turn returned _
  }

  _lock = @regular.begin_turn(folder)
  var session = @take_session(folder) else Session.load(folder)
  var replies = List<Reply>(), backlogs = Map<Name, Backlog>()
  for request in requests {
    reply = session.handle(folder, edit backlogs, request) catch Refusal(reason) {
      :refused(reason)
    }

    replies.push(reply)
  }

  session.finish_turn(folder)
  @session = session
  @regular.end_turn()
  replies
}

// Nothing is lost without this call, but see `fold_log`. It only finishes a turn that has already
// waited, so it goes to the front of the queue.
pub fn Writer.close(edit self, folder: io.Folder) {
  if @session is none { return }
  _lock = turns.go_first(folder)
  if @take_session(folder) is some(session) { session.fold_log(folder) }
}

fn Writer.take_session(edit self, folder: io.Folder) -> Session? {
  session = try @session.take()
  if session.journal.is_still_own(folder) { session } else { none }
}

// A partition's tail is only loaded once a message, a marker or an advance needs it.
type Session { journal: Journal, coordinator: Coordinator, tails: Map<Name, Tail> = Map() }
  // The ends that get logged take in all that has been flushed, and so every marker.
  claim knows_ends(@coordinator, @tails)

spec fn knows_ends(state: Coordinator, tails: Map<Name, Tail>) -> Bool {
  every name, tail in tails { tail.name == name and state.ends.get(name) == tail.end }
}

fn Session.load(folder: io.Folder) -> Session {
  (log, state) = lost_entries.load_log(folder, :known_partitions)
  Session { journal: log, coordinator: state }
}

fn Session.load_tail(edit self, folder: io.Folder, name: Name) {
  claim identical(@coordinator, old @coordinator)

  if @tails.has(name) { return }
  @tails[name] = Tail.load(folder, Partition(@coordinator, name))
}

spec fn Session.keeps_up(self, backlogs: Map<Name, Backlog>) -> Bool {
  every name, backlog in backlogs {
    @tails.get(name) is some(tail)
      and backlog.matches(tail.index)
      and backlog.is_behind(@coordinator)
  }
}

spec fn Session.is_stable(self, name: Name, offset: Int) -> Bool {
  @tails.get(name) is some(tail) and is_stable(offset, tail.index, @coordinator)
}

// Counts every decision so far, even those of this turn.
fn Session.stable_offset(
  edit self,
  folder: io.Folder,
  edit backlogs: Map<Name, Backlog>,
  name: Name,
) -> Offset {
  proved require @keeps_up(backlogs)
  claim @keeps_up(backlogs) and identical(@coordinator, old @coordinator)
  claim if succeeds {
    @is_stable(name, result) and not @is_stable(name, result + 1)
  }

  @load_tail(folder, name)
  index = @tails[name].index
  backlogs.get_or_insert_by(name, () => Backlog.new(index)).stable_offset(index, @coordinator)
}

// A partition only has a backlog once an advance of this turn has needed its stable offset.
fn Session.handle(
  edit self,
  folder: io.Folder,
  edit backlogs: Map<Name, Backlog>,
  request: Request,
) -> Reply {
  proved require @keeps_up(backlogs)
  claim if succeeds or fails Refusal(_) { @keeps_up(backlogs) }

  // A message is only appended if the coordinator has just accepted it as new, for that partition.
  claim before Tail.append_message(tail, id, _) {
    Coordinator.send(id: id, to: tail.name) returned :applied
  }

  // And one that it has accepted is appended, with the text that was sent.
  claim before Tail.append_message(_, _, text) {
    request is :send(message) and text == message.text
  }

  claim if succeeds {
    not (Coordinator.send returned :applied) or Tail.append_message.calls.size == 1
  }

  // The coordinator is asked just what the producer asked, and a reply says just what it did.
  claim if succeeds and request is :send(message) {
    Coordinator.send(
      id: message.transaction,
      ordinal: message.ordinal,
      to: message.partition,
    ) returned _ and (result is :stored(_)) == (Coordinator.send returned :applied)
  }

  claim before Coordinator.decide(_, id, verdict) { request == :decide(id, verdict) }
  claim if succeeds and result is :decided(outcome) {
    request is :decide(_, verdict)
      and outcome == verdict.outcome()
      and Coordinator.decide returned _
  }

  claim before Coordinator.forget(_, name) { request == :forget(name) }
  claim if succeeds { (result == :forgotten) == (Coordinator.forget returned _) }

  claim before Coordinator.advance(_, advance, _) { request == :advance(advance) }
  claim if succeeds {
    (result == :advanced) == (Coordinator.advance returned :applied)
  }

  claim if succeeds and result is :position(offset) {
    request is :position(id) and offset == (@coordinator.positions.get(id).committed else 0)
  }

  // No position is taken past an undecided message or its partition's end, or stopped short of
  // them.
  claim if request is :advance(advance) {
    if succeeds and result == :advanced { @is_stable(advance.position.partition, advance.to) }
  }

  claim if request is :advance(advance) and fails Refusal.past_stable {
    not @is_stable(advance.position.partition, advance.to)
  }

  match request {
    :create(partition) => {
      lost_entries.check_name(folder, @coordinator, partition)
      @coordinator.create(partition)
      :created
    }
    :register(name) => {
      producer = @coordinator.register(name)
      :registered(producer.epoch, producer.last_committed)
    }
    :forget(name) => {
      @coordinator.forget(name)
      :forgotten
    }
    :send(message) => {
      effect = @coordinator.send(message.transaction, message.ordinal, message.partition)
      if effect == :repeated { return :duplicate }

      @load_tail(folder, message.partition)
      offset = @tails[message.partition].append_message(message.transaction, message.text)
      if edit backlogs.get(message.partition) is some(backlog) {
        backlog.add_message(message.transaction, offset)
      }

      :stored(offset)
    }
    :position(id) => :position(@coordinator.position(id))
    :advance(advance) => {
      // Only `past_stable` needs the partition, so damage there changes no other answer.
      if @coordinator.check_advance(advance) == :repeated { return :duplicate }

      stable = @stable_offset(folder, edit backlogs, advance.position.partition)
      _ = @coordinator.advance(advance, stable)
      :advanced
    }
    :decide(id, verdict) => {
      @coordinator.decide(id, verdict)
      :decided(verdict.outcome())
    }
  }
}

spec fn has_marker(partition: Name, decision: Decision) -> Bool {
  any Tail.append_marker(tail, id, outcome) returned true {
    tail.name == partition and id == decision.transaction and outcome == decision.outcome
  }
}

spec fn has_all_markers(decision: Decision) -> Bool {
  every name in decision.partitions { has_marker(name, decision) }
}

// The second entry is logged even if there were no markers. Damage to the log's last entry looks
// just like a crash, so that entry mustn't be the only record of anything that got a reply.
fn Session.finish_turn(edit self, folder: io.Folder) {
  // Every marker repeats a decision that is already in the log.
  claim before Tail.append_marker(_, id, outcome) {
    Journal.record returned _ and any decision in old @coordinator.undelivered {
      decision.transaction == id and decision.outcome == outcome
    }
  }

  // A decision is only cleared once each of its partitions has its marker.
  claim before Coordinator.mark_delivered(state) {
    every decision in state.undelivered { has_all_markers(decision) }
  }

  claim before receipt.write(_, _) { Journal.record returned _ }
  claim if succeeds { receipt.write returned _ }
  claim if succeeds {
    @coordinator.undelivered.is_empty() and Journal.record.calls.size == 2
  }

  // Finding damage now just fails this turn. Once the decision is logged, it would stop every
  // writer until the file was repaired.
  decisions = copy @coordinator.undelivered
  var owed = Set<Name>()
  for decision in decisions { owed.add_all(decision.partitions) }
  for name in owed {
    @load_tail(folder, name)
    @tails[name].check_file(folder)
  }

  @persist(folder, owed)
  receipt.write(folder, @journal.receipt())
  for at, decision in decisions {
    invariant every done in decisions[..at] { has_all_markers(done) }
    invariant identical(@coordinator.undelivered, decisions)

    @append_markers(decision)
  }

  @coordinator.mark_delivered()
  @persist(folder, owed: Set())
}

fn Session.append_markers(edit self, decision: Decision) {
  claim if succeeds { has_all_markers(decision) }
  claim identical(@coordinator, old @coordinator)

  for name in decision.partitions {
    invariant every done in decision.partitions { _rest.has(done) or has_marker(done, decision) }

    if not @tails[name].append_marker(decision.transaction, decision.outcome) {
      fail Damaged { file: name, problem: "it has no messages of {decision.transaction}" }
    }
  }
}

// A seal lists the open transactions, so it waits if its partition is `owed` markers. Before them,
// it would have to list every transaction of the turn. No other seal waits, since recovery wouldn't
// make it again.
fn Session.persist(edit self, folder: io.Folder, owed: Set<Name>) {
  // The log never speaks of bytes that aren't on the disk yet.
  claim before Tail.flush(_, _) { Journal.record never called }
  claim before Journal.record(_, _, _) { Tail.flush never failed }
  claim if succeeds {
    every _, tail in @tails { not tail.has_waiting() }
  }

  claim identical(@coordinator.undelivered, old @coordinator.undelivered)
  claim knows_ends(@coordinator, @tails)

  for name, edit tail in @tails {
    invariant every other, done in @tails { _rest.has(other) or not done.has_waiting() }

    // Each tail's end is set as soon as it moves.
    invariant knows_ends(@coordinator, @tails)

    must_seal = tail.is_full(@journal.segment_bytes()) and not owed.has(name)
    if not must_seal and not tail.has_waiting() { continue }

    if must_seal { tail.seal(folder) } else { tail.flush(folder) }
    @coordinator.set_end(name, tail.end)
  }

  @journal.record(folder, edit @coordinator)
}

// Leaves the log as just a snapshot. No crash can tear one, so from then on any harm to the file's
// end is reported, and isn't taken for an unfinished turn.
fn Session.fold_log(self, folder: io.Folder) {
  if @journal.has_entries() { _ = @journal.rewrite(folder, @coordinator) }
}
