// Commands that run at the same time, while nothing fails. crashes.tests has races with failures.
import server/scenarios { check_concurrent }
import ../main { on_machine }
import ./harness { reads }
import ./stores { Ending, with_open_transaction, with_store }

test "of two inits at once, only one makes the store" with scenarios {
  on_machine(() => {
    check_concurrent("init log", "init log --segment-bytes 1", reads: ["status log"])
  })
}

// The turn's markers lie past the recorded ends for a moment, and its partition is unknown at
// first.
test "check doesn't take a turn in progress for a log that has lost its end" with scenarios {
  with_store(4096, () => {
    input = "create refunds\nsend shop/1/1 1 refunds a\ncommit shop/1/1 1\n"
    check_concurrent("check log", "run log", reads: ["status log"], second_input: input)
  })
}

// Chooses a command that can race with the shop's open transaction, and returns it with its input.
fn each_racer() -> (Str, Text) {
  match each("end", "send", "read") {
    "end" => ("run log", each(Ending.all).request("shop/1/1", 2))
    "send" => ("run log", "send bank/1/2 1 orders d\ncommit bank/1/2 1\n")
    else => ("read log orders", "")
  }
}

test "two commands at once act as if one ran after the other" with scenarios {
  set_time_limit(300s)
  (first, first_input) = each_racer()
  (second, second_input) = each_racer()
  with_open_transaction(80, () => {
    check_concurrent(
      first,
      second,
      reads: reads,
      first_input: first_input,
      second_input: second_input,
    )
  })
}
