// How the end-to-end tests run commands and look at files.
import io
import server/scenarios { HostProcess, becomes_true, read_file_bytes, run_command }
import ../coordinator { Coordinator }
import ../journal

// Runs the requests, none of which may be refused, and returns the replies.
pub fn run(requests: [Str], store: Str = "log") -> List<Text> {
  result = run_command("run {store}", input: requests.join("\n") + "\n")
  expect result.exit_code == 0 and result.stderr == ""
  result.stdout.lines().map(line => Text(line))
}

// Returns what the command prints. It has to succeed.
pub fn output(arguments: Str) -> Text {
  result = run_command(arguments)
  expect result.exit_code == 0 and result.stderr == ""
  result.stdout
}

// Runs the requests, some of which may be refused. Each has its reply beside it, which may leave
// out a refusal's explanation.
pub fn expect_replies(dialogue: [(Str, Str)]) {
  result = run_command("run log", input: dialogue.map(line => line.0).join("\n") + "\n")
  has_refusal = dialogue.any(line => line.1.starts_with("refused"))
  expect result.exit_code == u8(has_refusal) and result.stderr == ""

  replies = result.stdout.lines()
  expect replies.size == dialogue.size
  for at, (_, expected) in dialogue {
    expect expected == if expected.has(':') { replies[at] } else { replies[at].cut(':').0 }
  }
}

// Expects the command to print nothing but an error.
pub fn expect_failure(arguments: Str, exit_code: u8, naming: Str, input: Str = "") {
  result = run_command(arguments, input: input)
  expect result.exit_code == exit_code and result.stdout == "" and result.stderr.contains(naming)
}

// Sends a request to a running writer, and waits for this reply.
pub fn ask(process: HostProcess, request: Str, reply: Str) {
  before = process.stdout()
  process.type_text("{request}\n")
  expect becomes_true(5s, () => process.stdout() == "{before}{reply}\n")
}

// The commands whose output the tests take for the store's state.
pub const reads: List<Text> = ["read log orders", "read log stock", "status log", "check log"]

pub const log_path = "log/coordinator.log"

pub fn segment_path(partition: Str, number: Int, store: Str = "log") -> Text {
  "{store}/{partition}.{number.zero_pad(8)}.segment"
}

pub fn file_bytes(path: Str) -> List<u8> { read_file_bytes(path) else panic("{path} is missing") }

// Returns what the log says, without recovering anything.
pub fn logged_state() -> Coordinator { journal.load(io.Folder.open_to_edit("log")).1 }
