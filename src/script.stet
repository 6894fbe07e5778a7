// Answers the requests on standard input. All the lines that have arrived share a turn and its
// syncs, so a producer that doesn't wait for each reply goes much faster.
import io
import tasks
import ./protocol
import ./recovery
import ./store { Writer }

const turn_bytes = 4 << 20

// A pipe holds far less than a turn can take. If this much has piled up in it, its producer isn't
// waiting for replies, so it's worth a short wait for the rest of the burst.
const burst_bytes = 32 << 10
const burst_wait = 10ms

// Returns the number of lines that were refused.
pub fn run(folder: io.Folder) -> Int {
  var writer = Writer.new()  // Its first turn then gets credit for the wait to recover.
  _ = recovery.recover(folder)

  var input = io.stdin(), refused = 0
  while await_lines(edit input) is some(size) {
    refused += answer(folder, edit writer, input.buffered()[..size])
    input.skip(size)
  }

  // Its producer may have died while writing it, and part of a message mustn't pass for the whole.
  if not input.buffered().is_empty() {
    io.write_stdout(protocol.unfinished_reply)
    refused += 1
  }

  writer.close(folder)
  refused
}

// Waits until a whole line is buffered, and returns the size of all the whole lines. Returns none
// if the input ends first.
fn await_lines(edit input: io.Reader) -> Size? {
  var searched = 0
  while input.fill(searched + 1) > searched {
    if input.buffered().size >= burst_bytes {
      _ = tasks.limit_waits(burst_wait, () => input.fill(turn_bytes)) catch io.Error {
        reason: :busy | :canceled,
        ..,
      } {
        0
      }
    }

    if input.buffered()[searched..].find_last('\n') is some(at) { return searched + at + 1 }
    searched = input.buffered().size
  }

  none
}

// Prints a reply for each line that isn't blank, and returns the number of refusals.
fn answer(folder: io.Folder, edit writer: Writer, lines: [u8]) -> Int {
  // No reply is printed until its turn is on the disk.
  claim before io.write_stdout(_) { Writer.apply returned _ }

  var requests = List<store.Request>(), parsed = List<Bool>()
  for line in lines.split('\n') {
    if line.trim().is_empty() { continue }
    request = protocol.parse_request(line)
    parsed.push(request is not none)
    if take request is some(valid) { requests.push(valid) }
  }

  replies = writer.apply(folder, requests)
  var out = "", next = 0
  for is_request in parsed {
    if is_request {
      protocol.add_reply(edit out, replies[next])
      next += 1
    } else {
      out.add(protocol.malformed_reply)
    }
  }

  io.write_stdout(out)
  parsed.size - replies.count(reply => reply is not :refused(_))
}
