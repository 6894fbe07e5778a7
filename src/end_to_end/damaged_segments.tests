// Segments that are changed, cut, missing or can't be opened, and what they do and don't stop.
import server/scenarios { main_host, read_file_bytes, run_command, start_command, write_file }
import ../helpers { Obstacle }
import ./harness { ask, expect_failure, expect_replies, file_bytes, output, run, segment_path }
import ./stores { expect_damaged_orders, with_open_transaction, with_similar_segments, with_store }

test "a changed byte in the log or a segment is reported, and is never read as messages"
    with scenarios {
  set_time_limit(300s)
  with_open_transaction(80, () => {
    _ = run(["abort shop/1/1", "send bank/1/2 1 orders d", "commit bank/1/2 1"])
    for name in ["coordinator.log", "orders.00000000.segment", "orders.00000001.segment"] {
      path = "log/{name}"
      good = file_bytes(path)
      for at in 0..good.size {
        var bad = copy good
        bad[at] ^= 4
        write_file(path, bad)
        result = run_command("read log orders")
        expect result.exit_code == 4 and "1 c\n2 d\n".starts_with(result.stdout)
        expect run_command("check log").exit_code == 4
      }

      write_file(path, good)
    }

    expect output("read log orders") == "1 c\n2 d\n"
  })
}

test "a segment that is missing or cut anywhere is reported" with scenarios {
  set_time_limit(120s)
  with_similar_segments(() => {
    path = segment_path("orders", each(0..3))
    good = file_bytes(path)
    for kept in 0..good.size {
      write_file(path, good[..kept])
      expect_damaged_orders()
    }

    main_host().edit_disk(disk => { _ = disk.files.swap_remove(path) })
    expect read_file_bytes(path) is none
    expect_damaged_orders()
  })
}

test "a running writer doesn't commit a batch whose segment has been cut" with scenarios {
  with_store(4096, () => {
    writer = start_command("run log")
    ask(writer, "send shop/1/1 1 orders a", "stored 0")
    ask(writer, "send shop/1/1 2 stock b", "stored 0")
    write_file(segment_path("stock", 0), "")
    writer.type_text("commit shop/1/1 2\n")
    expect writer.wait_for_exit(5s) == 4
    expect output("read log orders") == ""
  })
}

test "a damaged segment only stops an advance that needs its stable offset" with scenarios {
  with_similar_segments(() => {
    _ = run(["advance bank/1/1 1 billing orders 0 5"])
    write_file(segment_path("orders", 2), "")
    expect run_command("run log", input: "advance bank/1/1 2 audit orders 0 5\n").exit_code == 4
    expect_replies([
      ("advance bank/1/1 1 billing orders 0 5", "duplicate"),
      ("advance shop/1/6 1 billing orders 0 5", "refused held"),
      ("advance shop/1/6 1 audit orders 1 5", "refused wrong-position"),
      ("commit bank/1/1 1", "committed"),
      ("position billing orders", "position 5"),
    ])
  })
}

test "the messages before a damaged segment can still be read" with scenarios {
  with_similar_segments(() => {
    write_file(segment_path("orders", 1), "")
    expect output("read log orders --limit 1") == "0 order 1\n"
  })
}

test "a sealed segment that can't be opened doesn't stop a read before or after it" with scenarios {
  with_store(1, () => {
    for n in 1..=8 {
      _ = run(["send shop/1/{n} 1 orders m{n}", "commit shop/1/{n} 1"])
    }

    each(Obstacle.all).replace("log/orders.00000004.segment")
    expect output("read log orders --from 7") == "7 m8\n"
    expect output("read log orders --limit 1") == "0 m1\n"
    for command in ["read log orders --from 4", "read log orders --from 5", "check log"] {
      expect_failure(command, 3, naming: "orders.00000004.segment")
    }
  })
}

test "a consumer reads on past a damaged segment that it has finished with" with scenarios {
  with_store(1, () => {
    _ = run(["send shop/1/1 1 orders one", "commit shop/1/1 1"])
    _ = run(["send shop/1/2 1 orders two", "send shop/1/2 2 stock two", "commit shop/1/2 2"])
    _ = run([
      "send shop/1/3 1 orders three",
      "advance shop/1/3 2 billing orders 0 2",
      "commit shop/1/3 2",
    ])
    _ = run([
      "send shop/1/4 1 orders four",
      "advance shop/1/4 2 billing orders 2 3",
      "commit shop/1/4 2",
    ])
    expect run(["register shop"]) == ["registered epoch 2 last-committed 4"]

    write_file(segment_path("orders", 1), "not a segment\n")
    expect output("read log orders --consumer billing") == "3 four\n"
    expect output("read log orders --limit 1") == "0 one\n"
    expect_failure("read log orders --from 1", 4, naming: "orders.00000001.segment")
  })
}
