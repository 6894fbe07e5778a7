// How a writer's turns fare when a segment's file is no longer ours. tail.tests tries single
// writes, and end_to_end/misplaced_segments.tests tries reading and `check`.
import system { FakeDisk }
import ./ids { Ordinal }
import ./inspect
import ./recovery { recover }
import ./store { Request, Step, Writer, first, send, start }

with Fs, Disk, FileInfo, FileControl = FakeDisk.new()

test "a lost segment is damage to any writer, and stops only the turns that need it" {
  var writer = Writer.new()
  folder = start(edit writer)
  before = recover(folder).snapshot()
  path = "store/b.00000000.segment"
  if each(true, false) { _ = Fs.files.swap_remove(path) } else { _ = Fs.files[path].pop() }
  if each(true, false) { writer = Writer.new() }

  requests: List<Request> = [
    send(3, "b"),
    :decide(first, :commit(2)),
    :decide(first, :abort),
    :register("shop"),
    :forget("shop"),
  ]
  request = requests[each(0..requests.size)]
  expect writer.apply(folder, [request]) fails Damaged { file: "b.00000000.segment", .. }
  expect recover(folder).snapshot() == before
  expect writer.apply(folder, [send(3, "a")]) == [:stored(1)]
}

test "another store's segment stops just the turns that would write to it, until it's put right" (
  turn: List<Step>,
  has_id: Bool,
  other_has_id: Bool,
  extra_text: List<u8>,
) {
  var writer = Writer.new(), other = Writer.new(), sent: Ordinal = 2, requests = List<Request>()
  folder = start(edit writer, 1 << 20, "store", has_id, "ours")
  _ = start(edit other, 1 << 20, "other", other_has_id, concat(["else", extra_text]))
  for step in turn {
    if step is :send_a | :send_b | :advance { sent += 1 }
    requests.push(step.request(sent))
  }

  // The turn is first tried without the harm.
  path = "store/a.00000000.segment"
  files = copy Fs.files
  before = recover(folder).snapshot()
  var unharmed = copy writer
  replies = unharmed.apply(folder, requests)
  writes_there = Fs.files[path] != files[path]
  after = inspect.status(folder, recover(folder))

  foreign = files["other/a.00000000.segment"]
  Fs.files = copy files
  Fs.files[path] = foreign
  if writes_there {
    expect writer.apply(folder, requests) fails Damaged { file: "a.00000000.segment", .. }
    expect recover(folder).snapshot() == before
  } else {
    expect writer.apply(folder, requests) == replies
  }

  expect Fs.files[path] == foreign
  Fs.files[path] = files[path]
  if writes_there { expect writer.apply(folder, requests) == replies }
  expect inspect.status(folder, recover(folder)) == after
  inspect.check(folder, recover(folder))
}
