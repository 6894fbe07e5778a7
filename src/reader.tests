// Compares the whole engine with a model that has no segments, markers or spans.
import file_details
import random
import system { FakeDisk }
import ./coordinator { Entry }
import ./damage { Damaged }
import ./helpers { Obstacle, split_frames }
import ./ids { Name, Ordinal, PositionId, TransactionId }
import ./inspect
import ./positions { Advance }
import ./recovery { recover }
import ./store { Message, Reply, Request, Writer }

with Fs, Disk, FileInfo, FileControl = FakeDisk.new()

type Who = ann | bob | cat
type Place = orders | stock

// One has a producer's name, which makes no difference.
type Consumer = billing | ann

// An advance starts at the right offset or just after it, and ends by the stable offset or past it.
type Start = right | wrong
type Stop = in_place | one_on | at_stable | past_stable

type Action =
  | send(Place)
  | advance(Consumer, Place, Start, Stop)
  | ask(Consumer, Place)
  | resend
  | commit
  | miscount
  | skip_ahead
  | abort
  | replace
  | forget
  | late_send
  | late_commit

// What comes after a step. With `same_turn`, it's handled along with the next.
type Then = same_turn | next_turn | other_process | power_cut
data Step { who: Who, action: Action, then: Then }

table Segments | bytes: Int {
  one_turn     | 1
  few_records  | 150
  all_records  | 1_000_000
}

data Appended { id: TransactionId, place: Place, text: Text }

data Client {
  id: TransactionId,
  sent: Int = 0,
  has_miscounted: Bool = false,
  last_committed: Int = 0,
}

type Model {
  appended: List<Appended> = [],
  advances: List<Advance> = [],
  committed: List<TransactionId> = [],
  aborted: List<TransactionId> = [],
  producers: List<Name> = Who.all.map(who => who.name),  // These haven't been forgotten.
}

fn Model.readable(self, place: Place) -> List<(Int, Text)> {
  var found = List<(Int, Text)>()
  for offset, message in @appended.filter(each => each.place == place) {
    if @aborted.has(message.id) { continue }
    if not @committed.has(message.id) { break }
    found.push((offset, message.text))
  }

  found
}

fn Model.is_decided(self, id: TransactionId) -> Bool { @committed.has(id) or @aborted.has(id) }

fn Model.stable(self, place: Place) -> Int {
  messages = @appended.filter(each => each.place == place)
  messages.find_where(each => not @is_decided(each.id)) else messages.size
}

fn Model.committed_advances(self, id: PositionId) -> List<Advance> {
  @advances.filter(each => each.position == id and @committed.has(each.transaction))
}

fn Model.position(self, id: PositionId) -> Int { @committed_advances(id).last()?.to else 0 }

fn Model.hold(self, id: PositionId) -> Advance? {
  @advances.last_where(each => each.position == id and not @is_decided(each.transaction))
}

fn position_id(consumer: Consumer, place: Place) -> PositionId {
  PositionId { consumer: consumer.name, partition: place.name }
}

// Returns what `status` should say after the partitions.
fn Model.producer_lines(self, clients: [Client]) -> Text {
  var out = ""
  for name in @producers {
    client = clients.first_where(each => each.id.producer == name) else panic("it has a client")
    out.add("producer {name} epoch {client.id.epoch} last-committed {client.last_committed}\n")
    if client.sent > 0 or client.has_miscounted {
      out.add("  undecided {client.id} messages {client.sent}\n")
    }
  }

  out
}

// Returns what `status` should say after the producers.
fn Model.consumer_lines(self) -> Text {
  var out = ""
  for consumer in [Consumer.ann, :billing] {
    for place in Place.all {
      id = position_id(consumer, place)
      if @hold(id) is none and @committed_advances(id).is_empty() { continue }
      out.add("consumer {consumer.name} {place.name} position {@position(id)}\n")
      if @hold(id) is some(hold) { out.add("  undecided {hold.transaction} to {hold.to}\n") }
    }
  }

  out
}

const texts = ["zero", "", "two\nlines", "three"]

fn message(take id: TransactionId, ordinal: Ordinal, place: Place) -> Request {
  :send(Message { transaction: id, ordinal, partition: place.name, text: texts[ordinal % 4].bytes })
}

// Returns the client's request, and the reply that it should get.
fn Model.act(edit self, edit client: Client, action: Action) -> (Request, Reply)? {
  id = copy client.id
  if not @producers.has(id.producer) and action is not :ask(_, _) | :replace | :forget {
    // It asks as if it had never been forgotten.
    var unaware = Model { ..self, producers: [id.producer] }, same = copy client
    (request, _) = try unaware.act(edit same, action)
    return (request, :refused(:unknown_producer))
  }

  match action {
    :send(place) => {
      offset = @appended.count(each => each.place == place)
      client.sent += 1
      @appended.push(Appended { id, place, text: texts[client.sent % 4] })
      (message(id, client.sent, place), :stored(offset))
    }
    :advance(consumer, place, start, stop) => {
      position = position_id(consumer, place)
      hold = @hold(position)
      stable = @stable(place)
      from = (hold?.to else @position(position)) + Int(start)
      to = match stop {
        :in_place => from
        :one_on => from + 1
        :at_stable => max(from, stable)
        :past_stable => max(from, stable + 1)
      }

      advance = Advance { transaction: id, ordinal: client.sent + 1, position, from, to }
      if hold is some(held) and held.transaction != id {
        return (:advance(advance), :refused(:held))
      }

      if start == :wrong { return (:advance(advance), :refused(:wrong_position)) }
      if to > stable { return (:advance(advance), :refused(:past_stable)) }

      client.sent += 1
      @advances.push(advance)
      (:advance(advance), :advanced)
    }
    :ask(consumer, place) => {
      position = position_id(consumer, place)
      (:position(position), :position(@position(position)))
    }
    :resend => if client.sent > 0 { (message(id, client.sent, :orders), :duplicate) } else { none }
    :commit => {
      sent = client.sent
      @committed.push(id)
      client = Client {
        id: TransactionId { ..id, number: id.number + 1 },
        last_committed: id.number,
      }

      (:decide(id, :commit(sent)), :decided(:committed))
    }
    :miscount => {
      client.has_miscounted = true
      (:decide(id, :commit(client.sent + 1)), :refused(:wrong_count))
    }
    :skip_ahead => {
      if client.sent == 0 and not client.has_miscounted { return none }
      (:decide(TransactionId { ..id, number: id.number + 1 }, :commit(0)), :refused(:still_open))
    }
    :abort => {
      @aborted.push(id)
      client = Client { ..client, id: TransactionId { ..id, number: id.number + 1 }, sent: 0 }
      client.has_miscounted = false
      (:decide(id, :abort), :decided(:aborted))
    }
    :replace => {
      @aborted.push(id)
      @producers.push_unique(id.producer)
      client.id = TransactionId { ..id, epoch: id.epoch + 1, number: client.last_committed + 1 }
      client.sent = 0
      client.has_miscounted = false
      (:register(id.producer), :registered(id.epoch + 1, client.last_committed))
    }
    :forget => {
      @aborted.push(id)
      @producers.retain(name => name != id.producer)
      client.last_committed = 0
      (:forget(id.producer), :forgotten)
    }
    :late_send => (message(try previous(id), client.sent + 1, :orders), :refused(:fenced))
    :late_commit => (:decide(try previous(id), :commit(client.sent)), :refused(:fenced))
  }
}

fn previous(id: TransactionId) -> TransactionId? {
  TransactionId { ..id, epoch: try Ordinal.of(id.epoch - 1) }
}

fn open_folder() -> io.Folder { io.Folder.open_or_create("store") }

fn open_partition(place: Place) -> Partition { Partition(recover(open_folder()), place.name) }

fn read_all(place: Place, range: Range = Range {}) -> List<(Int, Text)> {
  folder = open_folder()
  partition = open_partition(place)
  var found = List<(Int, Text)>()
  read(folder, partition, range, (offset, text) => found.push((offset, text.utf8_lossy())))
  found
}

// Returns the model of what the store now holds.
fn run_steps(segments: Segments, steps: [Step]) -> Model {
  store.create(open_folder(), segments.bytes)
  var writer = Writer.new(), other = Writer.new(), model = Model {}
  _ = writer.apply(open_folder(), Place.all.map(place => Request.create(place.name)))
  _ = writer.apply(open_folder(), Who.all.map(who => Request.register(who.name)))
  var clients = Who.all.map(who => {
    Client { id: TransactionId { producer: who.name, epoch: 1, number: 1 } }
  })

  var requests = List<Request>(), replies = List<Reply>()
  for at, step in steps {
    if model.act(edit clients[Int(step.who)], step.action) is some((request, reply)) {
      requests.push(request)
      replies.push(reply)
    }

    if step.then == :same_turn and at < steps.size - 1 { continue }
    expect writer.apply(open_folder(), requests) == replies
    requests.clear()
    replies.clear()

    if step.then == :other_process { swap(edit writer, edit other) }
    if step.then == :power_cut {
      (writer, other) = (Writer.new(), Writer.new())
      Disk.restart(at)
    }

    for place in Place.all { expect read_all(place) == model.readable(place) }
    status = inspect.status(open_folder(), recover(open_folder()))
    start = status.find_bytes("producer") else status.find_bytes("consumer") else status.size
    expect status[start..] == model.producer_lines(clients) + model.consumer_lines()
  }

  inspect.check(open_folder(), recover(open_folder()))
  for place in Place.all { check_records(model, place) }
  model
}

// The proofs about reading start from the records, so this checks that the right ones were written:
// every message, and one marker after the last message of each decided transaction.
fn check_records(model: Model, place: Place) {
  folder = open_folder()
  partition = open_partition(place)
  var appended = List<Appended>(), marked = Set<TransactionId>()
  for number in 0..=partition.end.segment {
    contents = partition.contents(folder, number)
    for record in contents.records() {
      match record {
        :message(id, text) => {
          expect not marked.has(id)
          appended.push(Appended { id, place, text: text.utf8_lossy() })
        }
        :marker(id, outcome) => {
          expect marked.add(id)
          expect if outcome == :committed { model.committed.has(id) } else { model.aborted.has(id) }
        }
      }
    }
  }

  expect appended == model.appended.filter(each => each.place == place)
  decided = model.committed + model.aborted
  expect appended.all(each => marked.has(each.id) == decided.has(each.id))
}

fn check_ranges(model: Model) {
  whole = model.readable(:orders)
  for from in 0..=model.appended.size + 1 {
    rest = whole.filter(((offset, _)) => offset >= from)
    expect read_all(:orders, Range { from }) == rest
    expect read_all(:orders, Range { from, limit: from % 3 }) == rest.first_items(from % 3)
  }
}

type Steps = List<Step> where it.size <= 30

test "replies and reads agree with the model" (segments: Segments, steps: Steps) {
  set_time_limit(120s)
  check_ranges(run_steps(segments, steps))
}

fn random_step(edit rng: random.Rng) -> Step {
  consumer = Consumer.all[rng.below(2)]
  place = Place.all[rng.below(2)]
  action: Action = match rng.below(12) {
    0..=2 => :send(place)
    3..=5 => :advance(consumer, place, :right, Stop.all[rng.below(4)])
    6 => :advance(consumer, place, :wrong, Stop.all[rng.below(4)])
    7..=9 => :commit
    10 => :abort
    else => :replace
  }

  then = if rng.below(4) == 0 { Then.all[rng.below(4)] } else { Then.same_turn }
  Step { who: Who.all[rng.below(3)], action, then }
}

// Generated steps seldom get a position far, so these are long, and mostly advance and commit.
test "racing workers' committed advances join end to end from 0" {
  set_time_limit(120s)
  var rng = random.new(u64(each(0..20))), steps = List<Step>()
  for _ in 0..1000 { steps.push(random_step(edit rng)) }
  model = run_steps(:few_records, steps)
  for place in Place.all {
    var reached = 0
    for advance in model.committed_advances(position_id(:billing, place)) {
      expect advance.from == reached
      reached = advance.to
    }

    expect 0 < reached <= model.stable(place)
  }
}

test "names that are forgotten and used again many times agree with the model" {
  set_time_limit(120s)
  var rng = random.new(u64(each(0..20))), steps = List<Step>()
  for _ in 0..500 {
    step = random_step(edit rng)
    steps.push(if rng.below(20) == 0 { Step { ..step, action: :forget } } else { step })
  }

  expect not run_steps(Segments.all[rng.below(3)], steps).readable(:orders).is_empty()
}

test "a log that loses its end is damaged, or else changes no read" (
  segments: Segments,
  steps: Steps,
) {
  set_time_limit(120s)
  model = run_steps(segments, steps)
  _ = Fs.files.swap_remove("store/coordinator.receipt")  // The markers have to be enough.
  files = copy Fs.files
  path = "store/coordinator.log"

  // No frame is shorter than 12 bytes, so each one gets cut.
  for kept in 0..files[path].size by 12 {
    Fs.files = copy files
    Fs.files[path].truncate(kept)
    for place in Place.all {
      found = read_all(place) catch Damaged { file: "coordinator.log", .. } { continue }
      expect found == model.readable(place)
    }
  }
}

// Returns the file with each frame left out, and with each repeated at or moved to each place.
fn misplacements(file: [u8]) -> List<List<u8>> {
  pieces = split_frames(file)
  var found = List<List<u8>>()
  for from, piece in pieces {
    others = pieces[..from] + pieces[from + 1..]
    found.push(others.join(""))
    for rest in [pieces[..], others[..]] {
      for to in 0..=rest.size {
        found.push(concat([rest[..to].join(""), piece, rest[to..].join("")]))
      }
    }
  }

  found
}

// Returns the state that every reply and read goes by, and what `status` and `dump` print.
fn answers() -> (Entry, List<u8>) {
  folder = open_folder()
  state = recover(folder)
  inspect.check(folder, state)
  var printed = inspect.status(folder, state).into_bytes()
  for place in Place.all {
    inspect.dump(folder, open_partition(place), part => printed.extend(part))
  }

  (state.snapshot(), printed)
}

type FewSteps = List<Step> where it.size <= 6

test "a misplaced entry of the log changes no answer, or is damage that changes no file" (
  segments: Segments,
  steps: FewSteps,
  has_receipt: Bool,
) {
  set_time_limit(300s)

  // Another process would start a new log, which leaves fewer entries to misplace.
  _ = run_steps(segments, steps.map(step => {
    if step.then == :same_turn { step } else { Step { ..step, then: :next_turn } }
  }))

  if not has_receipt { _ = Fs.files.swap_remove("store/coordinator.receipt") }

  files = copy Fs.files
  right = answers()
  for log in misplacements(files["store/coordinator.log"]) {
    var harmed = copy files
    harmed["store/coordinator.log"] = log
    Fs.files = copy harmed
    found = answers() catch Damaged { file: "coordinator.log", .. } {
      expect Fs.files == harmed
      continue
    }

    expect found == right
  }
}

test "a transaction that is decided many segments later holds up all that follows it" {
  step = Step { who: :bob, action: :send(:orders), then: :next_turn }
  var steps: List<Step> = [Step { ..step, who: :ann }]
  for round in 0..8 {
    steps.extend([
      step,
      step,
      Step { ..step, action: if round % 3 == 0 { :abort } else { :commit } },
    ])
  }

  last: Action = each(:commit, :abort, :replace, :send(:stock))
  steps.push(Step { ..step, who: :ann, action: last })
  model = run_steps(each(Segments.all), steps)
  expect model.readable(:orders).is_empty() == (last is :send(_))
  check_ranges(model)
}

test "a read needs only the segments of its messages, and the seal before them" {
  // Segment n has message n and its marker.
  var steps = List<Step>()
  for _ in 0..8 {
    steps.push(Step { who: :ann, action: :send(:orders), then: :same_turn })
    steps.push(Step { who: :ann, action: :commit, then: :next_turn })
  }

  whole = run_steps(:one_turn, steps).readable(:orders)
  lost = [each(0..8), each(0..8)]
  for number in lost {
    _ = Fs.files.swap_remove("store/orders.0000000{number}.segment")
  }

  for from in 0..=8 {
    for limit in 1..=9 - from {
      range = Range { from, limit }
      if lost.any(number => from - 1 <= number < from + limit) {
        expect read_all(:orders, range) fails Damaged { .. }
      } else {
        expect read_all(:orders, range) == whole[from..].first_items(limit)
      }
    }
  }
}

// Returns the offsets that a read delivers from each start and with each limit, and whether it
// fails.
fn try_every_range(partition: Partition, end: Offset) -> List<(List<Offset>, Bool)> {
  var results = List<(List<Offset>, Bool)>()
  for from in 0..=end {
    for limit in 0..=end + 1 - from {
      var offsets = List<Offset>(), has_failed = false
      read(
        open_folder(),
        partition,
        Range { from, limit },
        (offset, _) => offsets.push(offset),
      ) catch _ {
        has_failed = true
      }

      results.push((offsets, has_failed))
    }
  }

  results
}

test "a sealed segment that can't be opened stops just the reads that a missing one does" (
  steps: Steps,
  obstacle: Obstacle?,
) {
  set_time_limit(300s)

  // These come first, so that there are always segments to search among.
  send = Step { who: :ann, action: :send(:orders), then: :next_turn }
  model = run_steps(:one_turn, [send, send, Step { ..send, action: :commit }] + steps)
  partition = open_partition(:orders)
  number = each(0..partition.end.segment)
  path: Path = "store/orders.{number.zero_pad(8)}.segment"

  io.rename(path, "kept")
  if_missing = try_every_range(partition, model.appended.size)
  io.rename("kept", path)
  if obstacle is some(kind) { kind.replace(path) } else { file_details.chmod(path, 0) }
  expect try_every_range(partition, model.appended.size) == if_missing
}
