// What readers get of a batch, and who may commit one.
import server/scenarios { run_command, start_command }
import ../main { on_machine }
import ./harness { ask, expect_replies, output, run }
import ./stores { with_store }

test "readers wait for an undecided transaction, and skip an aborted one" with scenarios {
  with_store(each(1, 4096), () => {
    expect run([
      "send shop/1/1 1 orders order 1 placed",
      "send bank/1/1 1 orders order 0 paid",
      "send shop/1/1 2 stock hold a pen",
      "commit bank/1/1 1",
    ]) == ["stored 0", "stored 1", "stored 0", "committed"]
    expect output("read log orders") == "" and output("read log orders --from 1") == ""

    _ = run(["commit shop/1/1 2", "send shop/1/2 1 orders oops", "abort shop/1/2"])
    _ = run(["send shop/1/3 1 orders order 3 placed", "commit shop/1/3 1"])
    expect output("read log orders") == "0 order 1 placed\n1 order 0 paid\n3 order 3 placed\n"
    expect output("read log orders --from 2 --limit 1") == "3 order 3 placed\n"
    expect output("read log orders --limit 2") == "0 order 1 placed\n1 order 0 paid\n"
    expect output("read log stock") == "0 hold a pen\n"
  })
}

test "a producer that is still running is shut out by its replacement" with scenarios {
  with_store(4096, () => {
    zombie = start_command("run log")
    ask(zombie, "send shop/1/1 1 orders first try", "stored 0")
    expect run(["register shop", "send shop/2/1 1 orders second try", "commit shop/2/1 1"])
      == ["registered epoch 2 last-committed 0", "stored 1", "committed"]

    ask(zombie, "send shop/1/1 2 stock late", "refused fenced: the producer has been replaced")
    ask(zombie, "commit shop/1/1 1", "refused fenced: the producer has been replaced")
    expect output("read log orders") == "1 second try\n" and output("read log stock") == ""

    zombie.close_input()
    expect zombie.wait_for_exit(5s) == 1
  })
}

test "a refused or cut-off message keeps its batch from committing" with scenarios {
  with_store(4096, () => {
    input = "send shop/1/1 1 orders a\n\nsned shop/1/1 2 stock b\ncommit shop/1/1 2\nsend shop/1/1 2 stock ha"
    result = run_command("run log", input: input)
    expect result.exit_code == 1
    expect result.stdout.lines() == [
      "stored 0",
      "refused malformed: the line isn't a request",
      "refused wrong-count: the transaction holds a different number of messages",
      "refused malformed: the input ended in the middle of a line",
    ]

    expect run(["send shop/1/1 2 stock half", "commit shop/1/1 2"]) == ["stored 0", "committed"]
  })
}

test "a batch whose every request was refused holds up the next, until it's decided"
    with scenarios {
  on_machine(() => {
    expect output("init log") == ""
    expect_replies([
      ("create orders", "created"),
      ("register shop", "registered epoch 1 last-committed 0"),
      ("send shop/1/1 1 stock hold a pen", "refused unknown-partition"),
      ("send shop/1/1 2 orders order 1", "refused gap"),
      ("commit shop/1/1 2", "refused wrong-count"),
      ("send shop/1/2 1 orders order 2", "refused still-open"),
      ("commit shop/1/2 1", "refused still-open"),
    ])

    expect_replies([
      ("send shop/1/2 1 orders order 2", "refused still-open"),
      ("register bank", "registered epoch 1 last-committed 0"),
      ("send bank/1/1 1 orders paid", "stored 0"),
      ("commit bank/1/1 1", "committed"),
    ])

    expect output("status log").lines() == [
      "partition orders stable 1 end 1",
      "producer shop epoch 1 last-committed 0",
      "  undecided shop/1/1 messages 0",
      "producer bank epoch 1 last-committed 1",
    ]

    expect_replies([
      ("create stock", "created"),
      ("send shop/1/1 1 stock hold a pen", "stored 0"),
      ("send shop/1/1 2 orders order 1", "stored 1"),
      ("commit shop/1/1 2", "committed"),
      ("send shop/1/2 1 orders order 2", "stored 2"),
      ("commit shop/1/2 1", "committed"),
      ("commit shop/1/2 5", "refused wrong-count"),
    ])

    expect_replies([
      ("commit shop/1/3 1", "refused wrong-count"),
      ("abort shop/1/4", "refused still-open"),
      ("abort shop/1/3", "aborted"),
      ("commit shop/1/9 1", "refused wrong-count"),
      ("register shop", "registered epoch 2 last-committed 2"),
      ("commit shop/1/9 1", "refused fenced"),
      ("commit shop/2/2 1", "refused stale"),
      ("send shop/2/8 1 nowhere lost", "refused unknown-partition"),
      ("send shop/2/7 2 orders lost", "refused gap"),
      ("send shop/2/3 1 orders order 3", "stored 3"),
      ("commit shop/2/3 1", "committed"),
      ("commit shop/2/4 1", "refused wrong-count"),
      ("commit shop/2/4 0", "committed"),
      ("commit shop/2/5 1", "refused wrong-count"),
    ])

    expect output("read log orders") == "0 paid\n1 order 1\n2 order 2\n3 order 3\n"
    expect output("check log") == "ok\n"
  })
}
