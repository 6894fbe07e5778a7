// The request `forget`, and names that are used again.
import server/scenarios { run_command, start_command }
import ../main { on_machine }
import ./harness { ask, expect_failure, expect_replies, output, run }
import ./stores { with_store }

test "a forgotten producer is gone, and what it committed stays" with scenarios {
  on_machine(() => {
    expect output("init log") == ""
    expect_replies([
      ("create orders", "created"),
      ("create invoices", "created"),
      ("register bill-1", "registered epoch 1 last-committed 0"),
      ("register shop", "registered epoch 1 last-committed 0"),
      ("register billing", "registered epoch 1 last-committed 0"),
      ("register bill-2", "registered epoch 1 last-committed 0"),
      ("register audit", "registered epoch 1 last-committed 0"),
      ("send shop/1/1 1 orders order 1", "stored 0"),
      ("send shop/1/1 2 orders order 2", "stored 1"),
      ("commit shop/1/1 2", "committed"),
      ("advance bill-1/1/1 1 billing orders 0 1", "advanced"),
      ("send bill-1/1/1 2 invoices for order 1", "stored 0"),
      ("commit bill-1/1/1 2", "committed"),
      ("advance bill-1/1/2 1 billing orders 1 2", "advanced"),
      ("send bill-1/1/2 2 invoices never finished", "stored 1"),
      ("send audit/1/1 1 invoices checked", "stored 2"),
      ("commit audit/1/1 1", "committed"),
    ])

    expect_replies([
      ("forget bill-1", "forgotten"),
      ("forget bill-1", "forgotten"),
      ("forget nobody", "forgotten"),
      ("forget billing", "forgotten"),
      ("position billing orders", "position 1"),
    ])

    expect output("status log").lines() == [
      "partition orders stable 2 end 2",
      "partition invoices stable 3 end 3",
      "producer shop epoch 1 last-committed 1",
      "producer bill-2 epoch 1 last-committed 0",
      "producer audit epoch 1 last-committed 1",
      "consumer billing orders position 1",
    ]

    expect_replies([
      ("send bill-1/1/2 3 invoices late", "refused unknown-producer"),
      ("advance bill-1/1/2 3 billing orders 2 2", "refused unknown-producer"),
      ("commit bill-1/1/2 2", "refused unknown-producer"),
      ("abort bill-1/1/2", "refused unknown-producer"),
      ("forget", "refused malformed"),
      ("forget Shop", "refused malformed"),
      ("forget shop audit", "refused malformed"),
      ("forget shop/1", "refused malformed"),
      ("register nobody", "registered epoch 1 last-committed 0"),
    ])

    expect_replies([
      ("advance bill-2/1/1 1 billing orders 1 2", "advanced"),
      ("send bill-2/1/1 2 invoices for order 2", "stored 3"),
      ("commit bill-2/1/1 2", "committed"),
      ("send bill-2/1/2 1 invoices dropped", "stored 4"),
      ("forget bill-2", "forgotten"),
      ("commit bill-2/1/2 1", "refused unknown-producer"),
      ("position billing orders", "position 2"),
      ("advance audit/1/2 1 books invoices 0 5", "advanced"),
      ("send audit/1/2 2 invoices checked again", "stored 5"),
      ("commit audit/1/2 2", "committed"),
    ])

    expect output("read log invoices")
      == "0 for order 1\n2 checked\n3 for order 2\n5 checked again\n"
    expect output("check log") == "ok\n"
  })
}

test "a name that's used again is a new producer, and no batch is taken for an earlier one's"
    with scenarios {
  with_store(each(1, 4096), () => {
    dialogue = [
      ("send shop/1/1 1 orders first", "stored 0"),
      ("commit shop/1/1 1", "committed"),
      ("send shop/1/2 1 orders dropped", "stored 1"),
      ("forget shop", "forgotten"),
      ("register shop", "registered epoch 2 last-committed 0"),
      ("register late", "registered epoch 1 last-committed 0"),
      ("send shop/2/1 1 orders a mistake", "stored 2"),
      ("commit shop/1/2 1", "refused fenced"),
      ("advance bank/1/1 1 billing orders 0 3", "refused past-stable"),
      ("advance bank/1/1 1 billing orders 0 2", "advanced"),
      ("abort shop/2/1", "aborted"),
      ("send shop/2/2 1 orders second", "stored 3"),
      ("commit shop/2/2 1", "committed"),
    ]

    size = each(1, dialogue.size)
    for turn in dialogue.chunks(size) { expect_replies(turn) }
    expect output("read log orders") == "0 first\n3 second\n" and output("check log") == "ok\n"
    expect output("dump log orders").contains("  message 0 shop/1/1 5 bytes\n")
    expect output("status log").lines().filter(line => line.starts_with("producer")) == [
      "producer bank epoch 1 last-committed 0",
      "producer shop epoch 2 last-committed 2",
      "producer late epoch 1 last-committed 0",
    ]
  })
}

test "a producer that is still running stays out once it's forgotten" with scenarios {
  with_store(4096, () => {
    zombie = start_command("run log")
    ask(zombie, "send shop/1/1 1 orders first try", "stored 0")
    expect run(["forget shop"]) == ["forgotten"]
    ask(
      zombie,
      "commit shop/1/1 1",
      "refused unknown-producer: no producer was registered with that name and epoch",
    )

    _ = run(["register shop"])
    ask(zombie, "send shop/1/2 1 orders late", "refused fenced: the producer has been replaced")
    expect output("read log orders") == ""
  })
}

test "a forget aborts what a cut-off run left open, and a late one forgets the name's new producer"
    with scenarios {
  on_machine(() => {
    expect output("init log --segment-bytes 1") == ""
    input = """
      create orders

      register shop
      register bank
      send shop/1/1 1 orders a mistake
      send bank/1/1 1 orders
      commit bank/1/1 1
      abort bank/1/1
      send shop/1/1 2 orders cut of
      """
    cut_off = run_command("run log", input: input)
    expect cut_off.exit_code == 1
      and cut_off.stdout.lines() == [
        "created",
        "registered epoch 1 last-committed 0",
        "registered epoch 1 last-committed 0",
        "stored 0",
        "stored 1",
        "committed",
        "refused already-committed: the transaction has been committed",
        "refused malformed: the input ended in the middle of a line",
      ]
    expect output("read log orders --from 1") == ""

    expect_replies([
      ("forget shop", "forgotten"),
      ("register shop", "registered epoch 2 last-committed 0"),
      ("commit shop/1/1 1", "refused fenced: the producer has been replaced"),
      ("send shop/2/1 1 orders two  words", "stored 2"),
      ("commit shop/2/1 1", "committed"),
      ("abort shop/2/2", "aborted"),
      ("commit shop/2/2 0", "refused already-aborted: the transaction has been aborted"),
      ("forget shop", "forgotten"),
      ("register shop", "registered epoch 3 last-committed 0"),
    ])

    expect output("dump log orders").lines() == [
      "segment 0",
      "  message 0 shop/1/1 9 bytes",
      "  message 1 bank/1/1 0 bytes",
      "  marker bank/1/1 committed",
      "  sealed",
      "segment 1",
      "  message 2 shop/2/1 10 bytes",
      "  marker shop/1/1 aborted",
      "  marker shop/2/1 committed",
      "  sealed",
      "    aborted shop/1/1 0-0",
      "segment 2",
    ]

    expect_failure("init log", 3, naming: "log")
    expect output("read log orders") == "1 \n2 two  words\n"
    expect_failure("dump log refunds", 1, naming: "refunds")
  })
}
