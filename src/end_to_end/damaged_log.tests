// A coordinator.log that has lost entries, has them in the wrong order, or is another store's.
// src/lost_entries.tests has many more ways to lose them.
import io
import server/scenarios { CommandResult, main_host, run_command, start_command, write_file }
import ../helpers { Obstacle, split_frames }
import ../main { on_machine }
import ./harness { ask, expect_failure, file_bytes, log_path, output, reads, run, segment_path }
import ./stores { with_similar_segments, with_store, write_store }

test "a log that has lost an acknowledged commit is reported by every command" with scenarios {
  with_store(each(1, 4096), () => {
    writer = start_command("run log")
    ask(writer, "send shop/1/1 1 orders a", "stored 0")
    ask(writer, "send shop/1/1 2 stock b", "stored 0")
    before_commit = file_bytes(log_path)
    ask(writer, "commit shop/1/1 2", "committed")
    writer.signal(:kill)

    whole = file_bytes(log_path)
    write_file(log_path, before_commit)
    for command in reads + ["dump log orders", "run log"] {
      expect run_command(command, input: "register shop\n") == CommandResult {
        exit_code: 4,
        stderr: "batchlog: \"coordinator.log\" is damaged: it has lost the decision on shop/1/1\n",
      }
    }

    // None of them has harmed the segments.
    write_file(log_path, whole)
    expect output("read log orders") == "0 a\n" and output("read log stock") == "0 b\n"
  })
}

test "a log that has lost a registration doesn't let the replaced producer back in" with scenarios {
  with_store(4096, () => {
    writer = start_command("run log")
    ask(writer, "send shop/1/1 1 orders a", "stored 0")
    kept = file_bytes(log_path).size
    ask(writer, "register bank", "registered epoch 2 last-committed 0")
    writer.signal(:kill)

    write_file(log_path, file_bytes(log_path)[..kept])
    late = run_command("run log", input: "send bank/1/1 1 stock late\ncommit bank/1/1 1\n")
    expect late.stdout == "" and late.exit_code == 4
  })
}

test "check finds a partition that an older copy of the log doesn't know" with scenarios {
  with_store(4096, () => {
    older = file_bytes(log_path)
    _ = run(["create refunds", "send shop/1/1 1 refunds a", "commit shop/1/1 1"])
    write_file(log_path, older)
    for command in reads { expect run_command(command).exit_code == 4 }

    // It doesn't need the receipt for that.
    write_file("log/coordinator.receipt", "")
    expect run_command("check log").exit_code == 4
  })
}

test "a receipt that can't be opened stops every command, since it might show a cut log"
    with scenarios {
  with_store(4096, () => {
    each(Obstacle.all).replace("log/coordinator.receipt")
    for command in reads + ["dump log orders", "run log"] {
      expect_failure(command, 3, naming: "coordinator.receipt", input: "register shop\n")
    }
  })
}

test "another store's log doesn't hide the messages, or get them written over" with scenarios {
  with_similar_segments(() => {
    write_store("other", 100)
    good = file_bytes(segment_path("orders", 0))
    write_file(log_path, io.read("other/coordinator.log"))
    write_file("log/coordinator.receipt", "")
    for command in reads + ["run log"] {
      expect run_command(command, input: "send shop/1/1 1 orders over\n").exit_code == 4
    }

    expect file_bytes(segment_path("orders", 0)) == good
  })
}

// Returns the frames of the log of a writer that committed two batches and was killed.
fn commit_two_and_kill() -> List<List<u8>> {
  expect output("init log") == ""
  writer = start_command("run log")
  ask(
    writer,
    "create a\ncreate b\nregister p",
    "created\ncreated\nregistered epoch 1 last-committed 0",
  )
  ask(writer, "send p/1/1 1 a one\ncommit p/1/1 1", "stored 0\ncommitted")
  ask(
    writer,
    "send p/1/2 1 a two\nsend p/1/2 2 b two\ncommit p/1/2 2",
    "stored 1\nstored 0\ncommitted",
  )
  writer.signal(:kill)
  split_frames(file_bytes(log_path))
}

test "a repeated or swapped entry of the log doesn't lose half a batch" with scenarios {
  on_machine(() => {
    var entries = commit_two_and_kill()
    end = entries.size
    if each(true, false) { entries.push(entries[end - 3]) } else { entries.swap(end - 2, end - 4) }
    write_file(log_path, entries.join(""))

    files = main_host().edit_disk(disk => copy disk.files)
    for command in [
      "read log a", "read log b", "dump log a", "status log", "check log", "run log",
    ] {
      expect_failure(
        command,
        4,
        naming: "coordinator.log",
        input: "register p\nsend p/2/3 1 a over\n",
      )
    }

    expect main_host().edit_disk(disk => disk.files == files)
  })
}
