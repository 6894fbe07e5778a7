// These tests run the real main on a simulated machine.
import system { FakeDisk }
import server/scenarios { CommandResult, main_host, run_command, start_command, wait, write_file }
import ./end_to_end/harness {
  ask, expect_failure, file_bytes, log_path, logged_state, output, reads, run, segment_path,
}
import ./end_to_end/stores {
  Ending, with_similar_segments, with_store, write_old_store, write_store,
}
import ./helpers { Obstacle, split_frames }
import ./ids { TransactionId }

// Runs the scene on a machine that has the command, and no store yet.
pub fn on_machine(scene: fn()) { scenarios.run(main, autostart: false, scene) }

test "each kind of failure has its exit code" with scenarios {
  with_store(4096, () => {
    expect run_command("read log refunds")
      == CommandResult { exit_code: 1, stderr: "batchlog: no partition is named refunds\n" }
    expect run_command("read log orders --from -1").exit_code == 2
    expect run_command("init other --segment-bytes 0").exit_code == 2
    expect run_command("init log").exit_code == 3 and run_command("run nowhere").exit_code == 3

    write_file(log_path, "")
    expect run_command("run log") == CommandResult {
      exit_code: 4,
      stderr: "batchlog: \"coordinator.log\" is damaged: its header can't be read\n",
    }
  })
}

test "status, dump and check show what the store holds" with scenarios {
  with_store(80, () => {
    _ = run(["send shop/1/1 1 orders a", "send bank/1/4 1 orders b", "abort shop/1/1"])
    expect output("status log").lines() == [
      "partition orders stable 1 end 2",
      "  undecided bank/1/4 1-1",
      "partition stock stable 0 end 0",
      "producer shop epoch 1 last-committed 0",
      "producer bank epoch 1 last-committed 0",
      "  undecided bank/1/4 messages 1",
    ]

    _ = run(["commit bank/1/4 1"])
    expect output("dump log orders").lines() == [
      "segment 0",
      "  message 0 shop/1/1 1 bytes",
      "  message 1 bank/1/4 1 bytes",
      "  marker shop/1/1 aborted",
      "  sealed",
      "    aborted shop/1/1 0-0",
      "segment 1",
      "  marker bank/1/4 committed",
    ]
    expect output("check log") == "ok\n"
  })
}

test "a burst is answered though the input stays open, and a split line is kept whole"
    with scenarios {
  with_store(4096, () => {
    text = "x".repeat(40_000)
    producer = start_command("run log")
    ask(producer, "send shop/1/1 1 orders {text}", "stored 0")

    producer.type_text("send shop/1/1 2 orders {text}")
    wait(1s)
    ask(producer, "end", "stored 1")
    ask(producer, "commit shop/1/1 2", "committed")
    expect output("read log orders") == "0 {text}\n1 {text}end\n"
  })
}

test "a log that has lost an acknowledged commit is reported by every command" with scenarios {
  with_store(each(1, 4096), () => {
    writer = start_command("run log")
    ask(writer, "send shop/1/1 1 orders a", "stored 0")
    ask(writer, "send shop/1/1 2 stock b", "stored 0")
    before_commit = file_bytes(log_path)
    ask(writer, "commit shop/1/1 2", "committed")
    writer.signal(:kill)

    whole = file_bytes(log_path)
    write_file(log_path, before_commit)
    for command in reads + ["dump log orders", "run log"] {
      expect run_command(command, input: "register shop\n") == CommandResult {
        exit_code: 4,
        stderr: "batchlog: \"coordinator.log\" is damaged: it has lost the decision on shop/1/1\n",
      }
    }

    // None of them has harmed the segments.
    write_file(log_path, whole)
    expect output("read log orders") == "0 a\n" and output("read log stock") == "0 b\n"
  })
}

test "a log that has lost a registration doesn't let the replaced producer back in" with scenarios {
  with_store(4096, () => {
    writer = start_command("run log")
    ask(writer, "send shop/1/1 1 orders a", "stored 0")
    kept = file_bytes(log_path).size
    ask(writer, "register bank", "registered epoch 2 last-committed 0")
    writer.signal(:kill)

    write_file(log_path, file_bytes(log_path)[..kept])
    late = run_command("run log", input: "send bank/1/1 1 stock late\ncommit bank/1/1 1\n")
    expect late.stdout == "" and late.exit_code == 4
  })
}

test "check finds a partition that an older copy of the log doesn't know" with scenarios {
  with_store(4096, () => {
    older = file_bytes(log_path)
    _ = run(["create refunds", "send shop/1/1 1 refunds a", "commit shop/1/1 1"])
    write_file(log_path, older)
    for command in reads { expect run_command(command).exit_code == 4 }

    // It doesn't need the receipt for that.
    write_file("log/coordinator.receipt", "")
    expect run_command("check log").exit_code == 4
  })
}

test "a receipt that can't be opened stops every command, since it might show a cut log"
    with scenarios {
  with_store(4096, () => {
    each(Obstacle.all).replace("log/coordinator.receipt")
    for command in reads + ["dump log orders", "run log"] {
      expect_failure(command, 3, naming: "coordinator.receipt", input: "register shop\n")
    }
  })
}

test "another store's log doesn't hide the messages, or get them written over" with scenarios {
  with_similar_segments(() => {
    write_store("other", 100)
    good = file_bytes(segment_path("orders", 0))
    write_file(log_path, io.read("other/coordinator.log"))
    write_file("log/coordinator.receipt", "")
    for command in reads + ["run log"] {
      expect run_command(command, input: "send shop/1/1 1 orders over\n").exit_code == 4
    }

    expect file_bytes(segment_path("orders", 0)) == good
  })
}

// The shop's second batch is open in orders and stock, and has nothing to do with audit. Stock's
// first segment is the largest file.
fn with_three_partitions(segment_bytes: Int, scene: fn()) {
  with_store(segment_bytes, () => {
    _ = run([
      "create audit",
      "send shop/1/1 1 audit seen",
      "send shop/1/1 2 orders old",
      "commit shop/1/1 2",
      "send shop/1/2 1 orders new",
      "send shop/1/2 2 stock {"x".repeat(1000)}",
    ])
    scene()
  })
}

// Returns what the command prints in spite of the file, which it has to name.
fn output_despite(file: Str, arguments: Str) -> Text {
  result = run_command(arguments)
  expect result.exit_code == 0 and result.stderr.contains(file)
  result.stdout
}

test "readers go on while a marker can't be delivered, and then the decision stands"
    with scenarios {
  with_three_partitions(4096, () => {
    file = "stock.00000000.segment"
    good = file_bytes("log/{file}")
    main_host().edit_disk(disk => { disk.max_file_size = good.size })
    expect run_command("run log", input: "commit shop/1/2 2\n").exit_code == 3

    is_cut = each(false, true)
    if is_cut { write_file("log/{file}", good[..good.size - 1]) }
    expect output_despite(file, "read log audit") == "0 seen\n"
    expect output_despite(file, "read log orders") == "0 old\n"
    expect output_despite(file, "dump log orders").lines() == [
      "segment 0",
      "  message 0 shop/1/1 3 bytes",
      "  message 1 shop/1/2 3 bytes",
      "  marker shop/1/1 committed",
    ]

    if is_cut {
      for command in ["read log stock", "dump log stock"] {
        expect run_command(command).exit_code == 4
      }
    } else {
      expect output_despite(file, "read log stock") == ""
    }

    for command in ["run log", "status log", "check log"] {
      result = run_command(command, input: "create refunds\n")
      expect result.stdout == "" and result.exit_code == if is_cut { 4 } else { 3 }
    }

    main_host().edit_disk(disk => { disk.max_file_size = 1 << 30 })
    write_file("log/{file}", good)
    expect output("read log orders") == "0 old\n1 new\n"
    expect output("read log stock").starts_with("0 xxx") and output("check log") == "ok\n"
  })
}

test "while a marker can't be delivered, a consumer reads from the logged position" with scenarios {
  with_three_partitions(4096, () => {
    _ = run([
      "send bank/1/1 1 audit more",
      "commit bank/1/1 1",
      "advance shop/1/2 3 billing audit 0 1",
    ])

    file = "stock.00000000.segment"
    main_host().edit_disk(disk => { disk.max_file_size = disk.files["log/{file}"].size })
    requests = "commit shop/1/2 3\nadvance bank/1/2 1 billing orders 0 2\ncommit bank/1/2 1\n"
    expect run_command("run log", input: requests).exit_code == 3
    expect output_despite(file, "read log audit --consumer billing") == "1 more\n"
    expect output_despite(file, "read log orders --consumer billing") == ""
    expect output_despite(file, "read log orders --consumer other") == "0 old\n"

    main_host().edit_disk(disk => { disk.max_file_size = 1 << 30 })
    expect run(["position billing audit", "position billing orders"])
      == ["position 1", "position 2"]
    expect output("read log orders") == "0 old\n1 new\n"
  })
}

// The bank's message waits behind the shop's batch, which is then decided by a turn that fails at
// one of its changes to the disk. The scene gets the log's state, and has to leave no trouble.
fn with_failed_turn(ending: Ending, scene: fn(Coordinator)) {
  with_three_partitions(each(1, 4096), () => {
    _ = run(["send bank/1/1 1 orders later", "commit bank/1/1 1"])
    sound_changes = each(0..30)
    main_host().edit_disk(disk => { disk.failing_changes = [sound_changes] })
    if run_command("run log", input: ending.request("shop/1/2", 2)).exit_code == 0 { return }
    expect sound_changes < 29

    state = logged_state()
    scene(state)
    expect output("read log orders") == settled_orders(state, ending)
    expect output("check log") == "ok\n"
  })
}

fn orders_after(ending: Ending) -> Str {
  if ending == :commit { "0 old\n1 new\n2 later\n" } else { "0 old\n2 later\n" }
}

fn settled_orders(state: Coordinator, ending: Ending) -> Str {
  is_decided = state.is_past(TransactionId { producer: "shop", epoch: 1, number: 2 })
  if is_decided { orders_after(ending) } else { "0 old\n" }
}

type Harm = removed | cut | overwritten | denied

fn Harm.apply(self, edit disk: FakeDisk, path: Str) {
  if self == :denied { disk.denied.push(path) }
  edit contents = disk.files.get(path) else return
  match self {
    :removed => _ = disk.files.swap_remove(path)
    :cut => contents.truncate(contents.size / 4)
    :overwritten => contents = List.filled(contents.size + 50, u8(7))
    :denied => {}
  }
}

test "wherever a turn stops, no harm to one partition stops a read of another" with scenarios {
  set_time_limit(300s)
  ending = each(Ending.all)
  with_failed_turn(ending, state => {
    files = main_host().edit_disk(disk => copy disk.files)
    for harm in Harm.all {
      main_host().edit_disk(disk => {
        for number in 0..3 { harm.apply(edit disk, segment_path("stock", number)) }
      })

      for (partition, sound) in [("audit", "0 seen\n"), ("orders", settled_orders(state, ending))] {
        result = run_command("read log {partition}")
        expect result.exit_code == 0 and run_command("dump log {partition}").exit_code == 0
        if state.undelivered.is_empty() {
          expect result.stdout == sound
        } else {
          expect result.stdout.lines() == sound.lines()[..1] and result.stderr.contains("stock.0")
        }
      }

      main_host().edit_disk(disk => {
        disk.denied = []
        disk.files = copy files
      })
    }
  })
}

test "a read works whichever of its recovery's changes fails" with scenarios {
  set_time_limit(300s)
  ending = each(Ending.all)
  with_failed_turn(ending, state => {
    if state.undelivered.is_empty() { return }
    files = main_host().edit_disk(disk => copy disk.files)
    for sound_changes in 0..100 {
      main_host().edit_disk(disk => {
        disk.files = copy files
        disk.failing_changes = [sound_changes]
      })

      result = run_command("read log orders")
      is_owed = not logged_state().undelivered.is_empty()
      expect result.exit_code == 0
      expect result.stdout == if is_owed { "0 old\n" } else { orders_after(ending) }
      if is_owed { expect result.stderr.starts_with("batchlog: \"log") }
      if main_host().edit_disk(disk => disk.failing_changes.pop()) is not none { return }
    }

    panic("recovery made more changes than were tried")
  })
}

fn with_old_store(scene: fn()) {
  on_machine(() => {
    write_old_store("log", has_id: each(false, true))
    scene()
  })
}

test "a store that an earlier version wrote can be read and added to" with scenarios {
  with_old_store(() => {
    expect output("read log orders") == "1 paid\n" and output("read log stock") == "0 held\n"
    expect output("dump log orders").contains("  sealed\n    aborted shop/1/1 0-0\n")
    expect run(["commit shop/1/2 1", "register bank"])
      == ["committed", "registered epoch 2 last-committed 1"]
    expect output("read log orders") == "1 paid\n2 undecided\n" and output("check log") == "ok\n"

    _ = run(["advance bank/2/2 1 billing orders 0 2", "commit bank/2/2 1"])
    expect output("read log orders --consumer billing") == "2 undecided\n"
  })
}

test "a store that an earlier version wrote can forget a producer" with scenarios {
  with_old_store(() => {
    expect run(["forget shop", "register shop"])
      == ["forgotten", "registered epoch 2 last-committed 0"]
    expect output("status log").lines() == [
      "partition orders stable 3 end 3",
      "partition stock stable 1 end 1",
      "producer bank epoch 1 last-committed 1",
      "producer shop epoch 2 last-committed 0",
    ]
    expect output("read log orders") == "1 paid\n" and output("check log") == "ok\n"
  })
}

// Returns the frames of the log of a writer that committed two batches and was killed.
fn commit_two_and_kill() -> List<List<u8>> {
  expect output("init log") == ""
  writer = start_command("run log")
  ask(
    writer,
    "create a\ncreate b\nregister p",
    "created\ncreated\nregistered epoch 1 last-committed 0",
  )
  ask(writer, "send p/1/1 1 a one\ncommit p/1/1 1", "stored 0\ncommitted")
  ask(
    writer,
    "send p/1/2 1 a two\nsend p/1/2 2 b two\ncommit p/1/2 2",
    "stored 1\nstored 0\ncommitted",
  )
  writer.signal(:kill)
  split_frames(file_bytes(log_path))
}

test "a repeated or swapped entry of the log doesn't lose half a batch" with scenarios {
  on_machine(() => {
    var entries = commit_two_and_kill()
    end = entries.size
    if each(true, false) { entries.push(entries[end - 3]) } else { entries.swap(end - 2, end - 4) }
    write_file(log_path, entries.join(""))

    files = main_host().edit_disk(disk => copy disk.files)
    for command in [
      "read log a", "read log b", "dump log a", "status log", "check log", "run log",
    ] {
      expect_failure(
        command,
        4,
        naming: "coordinator.log",
        input: "register p\nsend p/2/3 1 a over\n",
      )
    }

    expect main_host().edit_disk(disk => disk.files == files)
  })
}

test "a store that an earlier version wrote notices a misplaced entry from its next write on"
    with scenarios {
  with_old_store(() => {
    writer = start_command("run log")
    ask(writer, "commit shop/1/2 1", "committed")
    writer.signal(:kill)

    entries = split_frames(file_bytes(log_path))
    write_file(log_path, concat([file_bytes(log_path), entries[each(1..entries.size)]]))
    expect_failure("read log orders", 4, naming: "coordinator.log")
  })
}
