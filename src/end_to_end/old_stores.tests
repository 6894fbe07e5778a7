// Stores that earlier versions wrote, with and without an id.
import server/scenarios { start_command, write_file }
import ../helpers { split_frames }
import ../main { on_machine }
import ./harness { ask, expect_failure, file_bytes, log_path, output, run }
import ./stores { write_old_store }

fn with_old_store(scene: fn()) {
  on_machine(() => {
    write_old_store("log", has_id: each(false, true))
    scene()
  })
}

test "a store that an earlier version wrote can be read and added to" with scenarios {
  with_old_store(() => {
    expect output("read log orders") == "1 paid\n" and output("read log stock") == "0 held\n"
    expect output("dump log orders").contains("  sealed\n    aborted shop/1/1 0-0\n")
    expect run(["commit shop/1/2 1", "register bank"])
      == ["committed", "registered epoch 2 last-committed 1"]
    expect output("read log orders") == "1 paid\n2 undecided\n" and output("check log") == "ok\n"

    _ = run(["advance bank/2/2 1 billing orders 0 2", "commit bank/2/2 1"])
    expect output("read log orders --consumer billing") == "2 undecided\n"
  })
}

test "a store that an earlier version wrote can forget a producer" with scenarios {
  with_old_store(() => {
    expect run(["forget shop", "register shop"])
      == ["forgotten", "registered epoch 2 last-committed 0"]
    expect output("status log").lines() == [
      "partition orders stable 3 end 3",
      "partition stock stable 1 end 1",
      "producer bank epoch 1 last-committed 1",
      "producer shop epoch 2 last-committed 0",
    ]
    expect output("read log orders") == "1 paid\n" and output("check log") == "ok\n"
  })
}

test "a store that an earlier version wrote notices a misplaced entry from its next write on"
    with scenarios {
  with_old_store(() => {
    writer = start_command("run log")
    ask(writer, "commit shop/1/2 1", "committed")
    writer.signal(:kill)

    entries = split_frames(file_bytes(log_path))
    write_file(log_path, concat([file_bytes(log_path), entries[each(1..entries.size)]]))
    expect_failure("read log orders", 4, naming: "coordinator.log")
  })
}
