// What survives a kill, a power cut or a failing disk, at each of a command's file operations.
import tasks
import server/scenarios { CommandResult, check_all_or_nothing, power_loss, run_command }
import ../main { on_machine }
import ./harness { logged_state, output, reads, run }
import ./stores { Ending, with_open_transaction, with_store }

test "whatever fails, init makes a whole store or none" with scenarios {
  on_machine(() => {
    first_try = simulate(() => run_command("init log"))
    power_loss()
    if run_command("check log").exit_code != 0 {
      expect first_try.exit_code != 0 and output("init log") == ""
    }

    expect run(["create orders"]) == ["created"]
  })
}

test "whatever fails, even during recovery, a decision reaches both partitions or neither"
    with scenarios {
  set_time_limit(300s)

  // The check runs the requests again, and a second `register` would give another epoch.
  ending = each(Ending.commit, :abort, :forget)
  last_send = if ending == :commit { "send shop/1/1 3 orders d\n" } else { "" }
  input = last_send + ending.request("shop/1/1", 3)
  with_open_transaction(each(1, 4096), () => {
    // The receipt counts the log's generations, and a second run adds some.
    check_all_or_nothing("run log", input: input, reads: reads, ignored_files: [
      "log/coordinator.receipt",
    ])
  })
}

test "whatever fails, a reply stays true, and a retry stores nothing twice" with scenarios {
  set_time_limit(300s)
  requests = ["send shop/1/1 3 orders d", "send shop/1/1 4 stock e", "commit shop/1/1 4"]
  with_open_transaction(each(1, 4096), () => {
    first_try = simulate(() => run_command("run log", input: requests.join("\n") + "\n"))
    seen = output("read log orders")
    expect seen == "" or seen == "0 a\n1 c\n2 d\n"
    if first_try.stdout.contains("committed") { expect seen != "" }

    // What a reader has seen isn't taken back.
    power_loss()
    if seen != "" { expect output("read log stock") == "0 b\n1 e\n" }

    expect run(requests).last() == "committed"
    power_loss()
    expect output("read log orders") == "0 a\n1 c\n2 d\n"
    expect output("read log stock") == "0 b\n1 e\n" and output("check log") == "ok\n"
  })
}

// Gives these inputs to two runs at once, while anything may fail.
fn race(first: Str, second: Str) -> List<CommandResult> {
  simulate(() => tasks.map_index(2, racer => {
    run_command("run log", input: if racer == 0 { first } else { second })
  }))
}

test "whatever fails, a replacement learns where to resume, and the old producer stays out"
    with scenarios {
  set_time_limit(300s)
  with_open_transaction(each(1, 4096), () => {
    results = race("commit shop/1/1 2\n", "register shop\n")

    power_loss()
    if results[1].stdout.contains("registered") {
      expect run_command("run log", input: "abort shop/1/1\n").stdout.starts_with("refused fenced")
    }

    has_committed = run(["register shop"])[0].ends_with("last-committed 1")
    if results[0].stdout == "committed\n" { expect has_committed }
    if results[1].stdout.ends_with("last-committed 0\n") { expect not has_committed }
    expect output("read log orders") == if has_committed { "0 a\n1 c\n" } else { "1 c\n" }
    expect output("read log stock") == if has_committed { "0 b\n" } else { "" }
    expect output("check log") == "ok\n"
  })
}

// Two orders are waiting to be billed, into stock, by the producer bank or spare.
fn with_unbilled_orders(segment_bytes: Int, scene: fn()) {
  with_store(segment_bytes, () => {
    _ = run([
      "register spare",
      "send shop/1/1 1 orders a",
      "send shop/1/1 2 orders b",
      "commit shop/1/1 2",
    ])
    scene()
  })
}

fn billing_batch(id: Str) -> Text {
  "advance {id} 1 billing orders 0 2\nsend {id} 2 stock billed\ncommit {id} 2\n"
}

// Returns whether the position has moved, and expects the batch's message to agree.
fn is_billed() -> Bool {
  unbilled = output("read log orders --consumer billing")
  expect unbilled == "" or unbilled == "0 a\n1 b\n"
  expect output("read log stock").lines().size == if unbilled == "" { 1 } else { 0 }
  unbilled == ""
}

test "whatever fails, even during recovery, a position moves with its batch or not at all"
    with scenarios {
  set_time_limit(300s)
  with_unbilled_orders(each(1, 4096), () => {
    input = if each(true, false) {
      billing_batch("bank/1/1")
    } else {
      "advance bank/1/1 1 billing orders 0 2\nadvance bank/1/1 2 audit orders 0 1\ncommit bank/1/1 2\n"
    }

    check_all_or_nothing(
      "run log",
      input: input,
      reads: reads + ["read log orders --consumer billing"],
      ignored_files: ["log/coordinator.receipt"],
    )
  })
}

test "whatever fails, a position that has been seen stays, and a replacement bills only once"
    with scenarios {
  set_time_limit(300s)
  with_unbilled_orders(4096, () => {
    _ = run(["advance bank/1/1 1 billing orders 0 2"])
    first_try = simulate(() => run_command("run log", input: billing_batch("bank/1/1")))
    was_billed = is_billed()
    if first_try.stdout.contains("committed") { expect was_billed }

    power_loss()
    expect is_billed() == was_billed
    retry = run_command("run log", input: "register bank\n" + billing_batch("bank/2/2"))
    expect retry.stdout.ends_with("committed\n") == not was_billed

    power_loss()
    expect is_billed() and output("check log") == "ok\n"
  })
}

test "whatever fails, only one of two racing workers moves the position" with scenarios {
  set_time_limit(300s)
  with_unbilled_orders(4096, () => {
    results = race(billing_batch("bank/1/1"), billing_batch("spare/1/1"))

    power_loss()
    winners = results.count(result => result.stdout.ends_with("committed\n"))
    expect winners <= Int(is_billed())
    if results.all(result => result.exit_code <= 1) { expect winners == 1 }
    expect output("check log") == "ok\n"
  })
}

// The bank has billed the first order. Its next batch holds the position, and holds up stock.
fn with_dead_worker(segment_bytes: Int, scene: fn()) {
  with_unbilled_orders(segment_bytes, () => {
    _ = run([
      "advance bank/1/1 1 billing orders 0 1",
      "send bank/1/1 2 stock billed a",
      "commit bank/1/1 2",
      "advance bank/1/2 1 billing orders 1 2",
      "send bank/1/2 2 stock billed b",
      "send shop/1/2 1 stock waiting",
      "commit shop/1/2 1",
    ])
    scene()
  })
}

test "whatever fails, nothing is held up once I'm told `forgotten`, and no commit is undone"
    with scenarios {
  set_time_limit(300s)
  with_dead_worker(each(1, 4096), () => {
    first_try = simulate(() => run_command("run log", input: "forget bank\n"))
    if first_try.stdout != "forgotten\n" { expect run(["forget bank"]) == ["forgotten"] }

    // The markers are there already, so nothing is left to recovery.
    power_loss()
    expect logged_state().undelivered.is_empty()
    expect output("read log stock") == "0 billed a\n2 waiting\n"
    expect not output("status log").contains("bank") and output("check log") == "ok\n"
    expect run([
      "position billing orders",
      "advance spare/1/1 1 billing orders 1 2",
      "register bank",
    ]) == ["position 1", "advanced", "registered epoch 2 last-committed 0"]
  })
}

test "whatever fails, a commit that races with forget happens whole or not at all" with scenarios {
  set_time_limit(300s)
  with_dead_worker(4096, () => {
    results = race("commit bank/1/2 2\n", "forget bank\n")

    power_loss()
    if results[1].stdout != "forgotten\n" { _ = run(["forget bank"]) }
    has_committed = output("read log orders --consumer billing") == ""
    if results[0].stdout != "" { expect has_committed == (results[0].stdout == "committed\n") }
    expect output("read log stock")
      == if has_committed {
        "0 billed a\n1 billed b\n2 waiting\n"
      } else {
        "0 billed a\n2 waiting\n"
      }

    expect not output("status log").contains("bank") and output("check log") == "ok\n"
  })
}
