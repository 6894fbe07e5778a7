// Consumers' positions, and the advances that move them.
import server/scenarios { run_command }
import ../main { on_machine }
import ./harness { expect_replies, output, run }
import ./stores { similar_orders, with_similar_segments, with_store }

test "a position is held until its batch is decided, and moves with the commit" with scenarios {
  on_machine(() => {
    expect output("init log") == ""
    expect_replies([
      ("create orders", "created"),
      ("create invoices", "created"),
      ("register shop", "registered epoch 1 last-committed 0"),
      ("register bill", "registered epoch 1 last-committed 0"),
      ("register spare", "registered epoch 1 last-committed 0"),
      ("send shop/1/1 1 orders order 1", "stored 0"),
      ("send shop/1/1 2 orders order 2", "stored 1"),
      ("commit shop/1/1 2", "committed"),
      ("send shop/1/2 1 orders a mistake", "stored 2"),
      ("abort shop/1/2", "aborted"),
      ("send shop/1/3 1 orders order 3", "stored 3"),
      ("commit shop/1/3 1", "committed"),
      ("position billing orders", "position 0"),
      ("advance bill/1/1 1 billing orders 0 2", "advanced"),
      ("send bill/1/1 2 invoices for 1 and 2", "stored 0"),
      ("advance bill/1/1 1 billing orders 0 2", "duplicate"),
      ("position billing orders", "position 0"),
      ("advance spare/1/1 1 billing orders 0 2", "refused held"),
    ])

    expect output("status log").lines() == [
      "partition orders stable 4 end 4",
      "partition invoices stable 0 end 1",
      "  undecided bill/1/1 0-0",
      "producer shop epoch 1 last-committed 3",
      "producer bill epoch 1 last-committed 0",
      "  undecided bill/1/1 messages 2",
      "producer spare epoch 1 last-committed 0",
      "consumer billing orders position 0",
      "  undecided bill/1/1 to 2",
    ]

    expect_replies([
      ("advance spare/1/1 1 billing orders 2 9", "refused held"),
      ("register bill", "registered epoch 2 last-committed 0"),
      ("advance bill/1/1 3 billing orders 2 4", "refused fenced"),
      ("advance bill/2/1 1 billing orders 0 2", "advanced"),
      ("send bill/2/1 2 invoices for 1 and 2", "stored 1"),
      ("commit bill/2/1 1", "refused wrong-count"),
      ("commit bill/2/1 2", "committed"),
      ("commit bill/2/1 2", "committed"),
      ("send spare/1/1 1 invoices for 1 and 2 again", "stored 2"),
      ("advance spare/1/1 2 billing orders 0 2", "refused wrong-position"),
      ("commit spare/1/1 2", "refused wrong-count"),
      ("abort spare/1/1", "aborted"),
      ("position billing orders", "position 2"),
    ])

    expect output("read log orders --consumer billing") == "3 order 3\n"
    expect_replies([
      ("send shop/1/4 1 orders order 4", "stored 4"),
      ("advance bill/2/2 1 billing orders 2 5", "refused past-stable"),
      ("advance bill/2/2 1 billing orders 2 1", "refused malformed"),
      ("advance bill/2/2 1 billing nowhere 0 0", "refused unknown-partition"),
      ("advance bill/2/2 2 billing orders 3 4", "refused gap"),
      ("advance bill/2/2 1 billing orders 3 9", "refused wrong-position"),
      ("advance bill/2/2 1 billing orders 2 4", "advanced"),
      ("commit shop/1/4 1", "committed"),
      ("advance bill/2/2 2 billing orders 2 5", "refused wrong-position"),
      ("advance bill/2/2 2 billing orders 4 6", "refused past-stable"),
      ("advance bill/2/2 2 billing orders 4 5", "advanced"),
      ("advance bill/2/2 3 audit orders 0 1", "advanced"),
      ("advance bill/2/2 4 audit invoices 0 0", "advanced"),
      ("commit bill/2/2 4", "committed"),
      ("advance spare/1/2 1 ledger orders 0 5", "advanced"),
      ("advance spare/1/2 2 audit orders 1 5", "advanced"),
      ("abort spare/1/2", "aborted"),
      ("position ledger orders", "position 0"),
      ("position billing nowhere", "refused unknown-partition"),
    ])

    expect output("status log").lines() == [
      "partition orders stable 5 end 5",
      "partition invoices stable 3 end 3",
      "producer shop epoch 1 last-committed 4",
      "producer bill epoch 2 last-committed 2",
      "producer spare epoch 1 last-committed 0",
      "consumer audit invoices position 0",
      "consumer audit orders position 1",
      "consumer billing orders position 5",
    ]

    result = run_command("read log orders --consumer billing --from 0")
    expect result.exit_code == 2 and result.stdout == ""
  })
}

test "read starts at the committed position, held or not, and moves nothing" with scenarios {
  with_similar_segments(() => {
    _ = run([
      "advance bank/1/1 1 billing orders 0 2",
      "commit bank/1/1 1",
      "advance bank/1/2 1 billing orders 2 4",
    ])

    status = output("status log")
    expect output("read log orders --consumer billing") == "2 order 3\n3 order 4\n4 order 5\n"
    expect output("read log orders --consumer billing --limit 1") == "2 order 3\n"
    expect output("read log stock --consumer billing --limit 1") == "0 stock 1\n"
    expect output("read log orders --consumer bank") == similar_orders
    expect run_command("read log refunds --consumer billing").exit_code == 1
    expect run_command("read log orders --consumer Billing").exit_code == 2
    expect output("status log") == status
  })
}

test "status sorts positions by consumer and then partition, in byte order" with scenarios {
  with_store(4096, () => {
    ids = ["b orders", "a_ orders", "a stock", "a0 orders", "a-b orders", "a orders"]
    for at, id in ids { _ = run(["advance shop/1/1 {at + 1} {id} 0 0"]) }
    _ = run(["commit shop/1/1 6"])
    expect output("status log").lines()[4..].join("\n")
      == [5, 2, 4, 3, 1, 0].map(at => "consumer {ids[at]} position 0").join("\n")
  })
}

test "an advance first gets what a send would" with scenarios {
  with_store(4096, () => {
    expect_replies([
      ("advance nobody/1/1 1 billing refunds 7 9", "refused unknown-producer"),
      ("advance shop/2/1 1 billing refunds 7 9", "refused unknown-partition"),
      ("advance shop/2/1 1 billing orders 7 9", "refused unknown-producer"),
      ("send shop/1/2 1 orders a", "stored 0"),
      ("advance shop/1/2 1 billing orders 7 9", "duplicate"),
      ("advance shop/1/2 1 billing orders 9 7", "refused malformed"),
      ("advance shop/1/2 3 billing orders 7 9", "refused gap"),
      ("advance shop/1/1 1 billing orders 7 9", "refused stale"),
      ("advance shop/1/3 1 billing orders 7 9", "refused still-open"),
      ("advance shop/1/2 2 billing orders 0 1", "refused past-stable"),
      ("advance shop/1/2 2 billing orders 0 0", "advanced"),
      ("send shop/1/2 2 orders b", "duplicate"),
      ("commit shop/1/2 2", "committed"),
      ("advance shop/1/2 2 billing orders 0 0", "duplicate"),
      ("advance shop/1/2 3 billing orders 7 9", "refused already-committed"),
      ("abort shop/1/3", "aborted"),
      ("advance shop/1/3 1 billing orders 7 9", "refused already-aborted"),
      ("register shop", "registered epoch 2 last-committed 2"),
      ("advance shop/1/4 1 billing refunds 7 9", "refused fenced"),
    ])
  })
}

test "an advance counts the decisions that arrived with it, and holds up no reader" with scenarios {
  with_store(each(1, 4096), () => {
    _ = run(["register bill", "send shop/1/1 1 orders a"])
    expect_replies([
      ("advance bill/1/1 1 billing orders 0 1", "refused past-stable"),
      ("send bank/1/1 1 orders b", "stored 1"),
      ("commit shop/1/1 1", "committed"),
      ("advance bill/1/1 1 billing orders 0 2", "refused past-stable"),
      ("advance bill/1/1 1 billing orders 0 1", "advanced"),
      ("register bank", "registered epoch 2 last-committed 0"),
      ("advance bill/1/1 2 billing orders 1 3", "refused past-stable"),
      ("advance bill/1/1 2 billing orders 1 2", "advanced"),
      ("send shop/1/2 1 orders c", "stored 2"),
      ("commit shop/1/2 1", "committed"),
    ])

    expect output("read log orders") == "0 a\n2 c\n"
    expect run(["position billing orders", "commit bill/1/1 2", "position billing orders"])
      == ["position 0", "committed", "position 2"]
    expect not output("dump log orders").contains("bill") and output("check log") == "ok\n"
  })
}
