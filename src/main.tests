// The command line, its input and its output. These tests run the real main on a simulated machine,
// and so do those in end_to_end/, which has a file for each other subject.
import server/scenarios { CommandResult, run_command, start_command, wait, write_file }
import ./end_to_end/harness { ask, log_path, output, run }
import ./end_to_end/stores { with_store }

// Runs the scene on a machine that has the command, and no store yet.
pub fn on_machine(scene: fn()) { scenarios.run(main, autostart: false, scene) }

test "each kind of failure has its exit code" with scenarios {
  with_store(4096, () => {
    expect run_command("read log refunds")
      == CommandResult { exit_code: 1, stderr: "batchlog: no partition is named refunds\n" }
    expect run_command("read log orders --from -1").exit_code == 2
    expect run_command("init other --segment-bytes 0").exit_code == 2
    expect run_command("init log").exit_code == 3 and run_command("run nowhere").exit_code == 3

    write_file(log_path, "")
    expect run_command("run log") == CommandResult {
      exit_code: 4,
      stderr: "batchlog: \"coordinator.log\" is damaged: its header can't be read\n",
    }
  })
}

test "status, dump and check show what the store holds" with scenarios {
  with_store(80, () => {
    _ = run(["send shop/1/1 1 orders a", "send bank/1/4 1 orders b", "abort shop/1/1"])
    expect output("status log").lines() == [
      "partition orders stable 1 end 2",
      "  undecided bank/1/4 1-1",
      "partition stock stable 0 end 0",
      "producer shop epoch 1 last-committed 0",
      "producer bank epoch 1 last-committed 0",
      "  undecided bank/1/4 messages 1",
    ]

    _ = run(["commit bank/1/4 1"])
    expect output("dump log orders").lines() == [
      "segment 0",
      "  message 0 shop/1/1 1 bytes",
      "  message 1 bank/1/4 1 bytes",
      "  marker shop/1/1 aborted",
      "  sealed",
      "    aborted shop/1/1 0-0",
      "segment 1",
      "  marker bank/1/4 committed",
    ]
    expect output("check log") == "ok\n"
  })
}

test "a burst is answered though the input stays open, and a split line is kept whole"
    with scenarios {
  with_store(4096, () => {
    text = "x".repeat(40_000)
    producer = start_command("run log")
    ask(producer, "send shop/1/1 1 orders {text}", "stored 0")

    producer.type_text("send shop/1/1 2 orders {text}")
    wait(1s)
    ask(producer, "end", "stored 1")
    ask(producer, "commit shop/1/1 2", "committed")
    expect output("read log orders") == "0 {text}\n1 {text}end\n"
  })
}
