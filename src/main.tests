// These tests run the real main on a simulated machine.
import system { FakeDisk }
import server/scenarios {
  CommandResult, main_host, read_file_bytes, run_command, start_command, wait, write_file,
}
import ./end_to_end/harness {
  ask, expect_failure, expect_replies, file_bytes, log_path, logged_state, output, reads, run,
  segment_path,
}
import ./end_to_end/stores {
  Ending, numbered, similar_orders, with_open_transaction, with_similar_segments, with_store,
  write_old_store, write_store,
}
import ./helpers { Obstacle, split_frames }
import ./ids { TransactionId }

// Runs the scene on a machine that has the command, and no store yet.
pub fn on_machine(scene: fn()) { scenarios.run(main, autostart: false, scene) }

test "each kind of failure has its exit code" with scenarios {
  with_store(4096, () => {
    expect run_command("read log refunds")
      == CommandResult { exit_code: 1, stderr: "batchlog: no partition is named refunds\n" }
    expect run_command("read log orders --from -1").exit_code == 2
    expect run_command("init other --segment-bytes 0").exit_code == 2
    expect run_command("init log").exit_code == 3 and run_command("run nowhere").exit_code == 3

    write_file(log_path, "")
    expect run_command("run log") == CommandResult {
      exit_code: 4,
      stderr: "batchlog: \"coordinator.log\" is damaged: its header can't be read\n",
    }
  })
}

test "status, dump and check show what the store holds" with scenarios {
  with_store(80, () => {
    _ = run(["send shop/1/1 1 orders a", "send bank/1/4 1 orders b", "abort shop/1/1"])
    expect output("status log").lines() == [
      "partition orders stable 1 end 2",
      "  undecided bank/1/4 1-1",
      "partition stock stable 0 end 0",
      "producer shop epoch 1 last-committed 0",
      "producer bank epoch 1 last-committed 0",
      "  undecided bank/1/4 messages 1",
    ]

    _ = run(["commit bank/1/4 1"])
    expect output("dump log orders").lines() == [
      "segment 0",
      "  message 0 shop/1/1 1 bytes",
      "  message 1 bank/1/4 1 bytes",
      "  marker shop/1/1 aborted",
      "  sealed",
      "    aborted shop/1/1 0-0",
      "segment 1",
      "  marker bank/1/4 committed",
    ]
    expect output("check log") == "ok\n"
  })
}

test "a changed byte in the log or a segment is reported, and is never read as messages"
    with scenarios {
  set_time_limit(300s)
  with_open_transaction(80, () => {
    _ = run(["abort shop/1/1", "send bank/1/2 1 orders d", "commit bank/1/2 1"])
    for name in ["coordinator.log", "orders.00000000.segment", "orders.00000001.segment"] {
      path = "log/{name}"
      good = file_bytes(path)
      for at in 0..good.size {
        var bad = copy good
        bad[at] ^= 4
        write_file(path, bad)
        result = run_command("read log orders")
        expect result.exit_code == 4 and "1 c\n2 d\n".starts_with(result.stdout)
        expect run_command("check log").exit_code == 4
      }

      write_file(path, good)
    }

    expect output("read log orders") == "1 c\n2 d\n"
  })
}

test "a burst is answered though the input stays open, and a split line is kept whole"
    with scenarios {
  with_store(4096, () => {
    text = "x".repeat(40_000)
    producer = start_command("run log")
    ask(producer, "send shop/1/1 1 orders {text}", "stored 0")

    producer.type_text("send shop/1/1 2 orders {text}")
    wait(1s)
    ask(producer, "end", "stored 1")
    ask(producer, "commit shop/1/1 2", "committed")
    expect output("read log orders") == "0 {text}\n1 {text}end\n"
  })
}

test "a log that has lost an acknowledged commit is reported by every command" with scenarios {
  with_store(each(1, 4096), () => {
    writer = start_command("run log")
    ask(writer, "send shop/1/1 1 orders a", "stored 0")
    ask(writer, "send shop/1/1 2 stock b", "stored 0")
    before_commit = file_bytes(log_path)
    ask(writer, "commit shop/1/1 2", "committed")
    writer.signal(:kill)

    whole = file_bytes(log_path)
    write_file(log_path, before_commit)
    for command in reads + ["dump log orders", "run log"] {
      expect run_command(command, input: "register shop\n") == CommandResult {
        exit_code: 4,
        stderr: "batchlog: \"coordinator.log\" is damaged: it has lost the decision on shop/1/1\n",
      }
    }

    // None of them has harmed the segments.
    write_file(log_path, whole)
    expect output("read log orders") == "0 a\n" and output("read log stock") == "0 b\n"
  })
}

test "a log that has lost a registration doesn't let the replaced producer back in" with scenarios {
  with_store(4096, () => {
    writer = start_command("run log")
    ask(writer, "send shop/1/1 1 orders a", "stored 0")
    kept = file_bytes(log_path).size
    ask(writer, "register bank", "registered epoch 2 last-committed 0")
    writer.signal(:kill)

    write_file(log_path, file_bytes(log_path)[..kept])
    late = run_command("run log", input: "send bank/1/1 1 stock late\ncommit bank/1/1 1\n")
    expect late.stdout == "" and late.exit_code == 4
  })
}

test "check finds a partition that an older copy of the log doesn't know" with scenarios {
  with_store(4096, () => {
    older = file_bytes(log_path)
    _ = run(["create refunds", "send shop/1/1 1 refunds a", "commit shop/1/1 1"])
    write_file(log_path, older)
    for command in reads { expect run_command(command).exit_code == 4 }

    // It doesn't need the receipt for that.
    write_file("log/coordinator.receipt", "")
    expect run_command("check log").exit_code == 4
  })
}

test "a receipt that can't be opened stops every command, since it might show a cut log"
    with scenarios {
  with_store(4096, () => {
    each(Obstacle.all).replace("log/coordinator.receipt")
    for command in reads + ["dump log orders", "run log"] {
      expect_failure(command, 3, naming: "coordinator.receipt", input: "register shop\n")
    }
  })
}

fn expect_damaged_orders() {
  result = run_command("read log orders")
  expect result.exit_code == 4 and run_command("check log").exit_code == 4
  expect similar_orders.starts_with(result.stdout)
  expect output("read log stock").lines().size == 5
}

test "one segment's file doesn't pass for another's" with scenarios {
  with_similar_segments(() => {
    from = segment_path(each("orders", "stock"), each(0..3))
    to = segment_path("orders", each(0..3))
    if from == to { return }
    write_file(to, file_bytes(from))
    expect_damaged_orders()
  })
}

fn expect_nothing_but_damage() {
  for command in ["read log orders", "check log"] {
    expect_failure(command, 4, naming: "orders.00000000.segment")
  }
}

test "another store's segment is damage, though the same requests made it" with scenarios {
  on_machine(() => {
    write_store("log", 4096, ["from a"])
    write_store("other", 4096, ["from b"])
    write_file(segment_path("orders", 0), file_bytes(segment_path("orders", 0, "other")))
    expect_nothing_but_damage()
  })
}

test "two messages that have changed places are damage" with scenarios {
  with_store(4096, () => {
    _ = run(["send shop/1/1 1 orders one", "send shop/1/1 2 orders two", "commit shop/1/1 2"])
    var pieces = split_frames(file_bytes(segment_path("orders", 0)))
    first = pieces.find_where(piece => piece.contains("one")) else panic("a message is missing")
    pieces.swap(first, first + 1)
    write_file(segment_path("orders", 0), pieces.join(""))
    expect_nothing_but_damage()
  })
}

test "whole frames that are added, dropped or replaced anywhere are damage" with scenarios {
  set_time_limit(300s)
  with_similar_segments(() => {
    write_store("other", 100, numbered("wrong", 5))
    number = each(0..3)
    good = file_bytes(segment_path("orders", number))
    own = split_frames(good)
    donor = split_frames(file_bytes(segment_path("orders", each(0..3), each("log", "other"))))

    // Each run of the segment's frames gives way to each run of the donor's. Either may be empty.
    for (start, end) in runs(own.size) {
      for (first, last) in runs(donor.size) {
        changed = concat([own[..start].join(""), donor[first..last].join(""), own[end..].join("")])

        // Whatever follows an active segment's logged end doesn't count.
        is_sound = if number == 2 { changed.starts_with(good) } else { changed == good }
        write_file(segment_path("orders", number), changed)
        result = run_command("read log orders")
        expect similar_orders.starts_with(result.stdout)
        expect result.exit_code == if is_sound { 0 } else { 4 }
        expect run_command("check log").exit_code == result.exit_code
      }
    }
  })
}

// Returns each range of up to two items.
fn runs(size: Int) -> List<(Int, Int)> {
  var found = List<(Int, Int)>()
  for start in 0..=size {
    for end in start..=min(start + 2, size) { found.push((start, end)) }
  }

  found
}

test "any segment of a shorter or longer store is damage, and only to its partition"
    with scenarios {
  with_similar_segments(() => {
    batches = each(1..=7)
    write_store("other", 100, numbered("wrong", batches))
    number = each(0..min(batches.ceil_div(2), 3))
    write_file(segment_path("orders", number), file_bytes(segment_path("orders", number, "other")))
    expect_damaged_orders()
  })
}

test "another store's segment is damage even where nothing has been logged" with scenarios {
  with_store(100, () => {
    write_store("other", 100, numbered("wrong", 5))
    write_old_store("earlier", has_id: false)
    if each(true, false) { _ = run(["create refunds"]) }
    _ = run(["create refunds", "send bank/1/1 1 refunds wrong"], "other")

    (store, file) = each(
      ("other", "orders.00000000.segment"),
      ("other", "orders.00000002.segment"),
      ("other", "refunds.00000000.segment"),
      ("earlier", "orders.00000000.segment"),
      ("earlier", "orders.00000001.segment"),
    )
    write_file("log/{file}", io.read("./{store}/{file}"))
    result = run_command("check log")
    expect result.exit_code == 4 and result.stderr.contains(file)
    expect output("read log stock") == ""
  })
}

test "another store's log doesn't hide the messages, or get them written over" with scenarios {
  with_similar_segments(() => {
    write_store("other", 100)
    good = file_bytes(segment_path("orders", 0))
    write_file(log_path, io.read("other/coordinator.log"))
    write_file("log/coordinator.receipt", "")
    for command in reads + ["run log"] {
      expect run_command(command, input: "send shop/1/1 1 orders over\n").exit_code == 4
    }

    expect file_bytes(segment_path("orders", 0)) == good
  })
}

test "a segment that is missing or cut anywhere is reported" with scenarios {
  set_time_limit(120s)
  with_similar_segments(() => {
    path = segment_path("orders", each(0..3))
    good = file_bytes(path)
    for kept in 0..good.size {
      write_file(path, good[..kept])
      expect_damaged_orders()
    }

    main_host().edit_disk(disk => { _ = disk.files.swap_remove(path) })
    expect read_file_bytes(path) is none
    expect_damaged_orders()
  })
}

test "a running writer doesn't commit a batch whose segment has been cut" with scenarios {
  with_store(4096, () => {
    writer = start_command("run log")
    ask(writer, "send shop/1/1 1 orders a", "stored 0")
    ask(writer, "send shop/1/1 2 stock b", "stored 0")
    write_file(segment_path("stock", 0), "")
    writer.type_text("commit shop/1/1 2\n")
    expect writer.wait_for_exit(5s) == 4
    expect output("read log orders") == ""
  })
}

test "a running writer doesn't commit into another store's segment" with scenarios {
  with_store(4096, () => {
    write_store("other", 4096, [each("two", "0".repeat(500))])
    foreign = file_bytes(segment_path("orders", 0, "other"))
    writer = start_command("run log")
    ask(writer, "send shop/1/1 1 orders one\ncommit shop/1/1 1", "stored 0\ncommitted")
    own = file_bytes(segment_path("orders", 0))
    expect foreign.size >= own.size

    write_file(segment_path("orders", 0), foreign)
    batch = ["send shop/1/2 1 orders two", "send shop/1/2 2 stock two", "commit shop/1/2 2"]
    writer.type_text(batch.join("\n") + "\n")
    expect writer.wait_for_exit(5s) == 4 and writer.stdout() == "stored 0\ncommitted\n"
    expect writer.stderr().contains("orders.00000000.segment")
    expect file_bytes(segment_path("orders", 0)) == foreign and output("read log stock") == ""

    write_file(segment_path("orders", 0), own)
    expect output("read log orders") == "0 one\n" and output("check log") == "ok\n"
    expect run(batch) == ["stored 1", "stored 0", "committed"]
  })
}

test "a damaged segment only stops an advance that needs its stable offset" with scenarios {
  with_similar_segments(() => {
    _ = run(["advance bank/1/1 1 billing orders 0 5"])
    write_file(segment_path("orders", 2), "")
    expect run_command("run log", input: "advance bank/1/1 2 audit orders 0 5\n").exit_code == 4
    expect_replies([
      ("advance bank/1/1 1 billing orders 0 5", "duplicate"),
      ("advance shop/1/6 1 billing orders 0 5", "refused held"),
      ("advance shop/1/6 1 audit orders 1 5", "refused wrong-position"),
      ("commit bank/1/1 1", "committed"),
      ("position billing orders", "position 5"),
    ])
  })
}

test "the messages before a damaged segment can still be read" with scenarios {
  with_similar_segments(() => {
    write_file(segment_path("orders", 1), "")
    expect output("read log orders --limit 1") == "0 order 1\n"
  })
}

test "a sealed segment that can't be opened doesn't stop a read before or after it" with scenarios {
  with_store(1, () => {
    for n in 1..=8 {
      _ = run(["send shop/1/{n} 1 orders m{n}", "commit shop/1/{n} 1"])
    }

    each(Obstacle.all).replace("log/orders.00000004.segment")
    expect output("read log orders --from 7") == "7 m8\n"
    expect output("read log orders --limit 1") == "0 m1\n"
    for command in ["read log orders --from 4", "read log orders --from 5", "check log"] {
      expect_failure(command, 3, naming: "orders.00000004.segment")
    }
  })
}

test "a consumer reads on past a damaged segment that it has finished with" with scenarios {
  with_store(1, () => {
    _ = run(["send shop/1/1 1 orders one", "commit shop/1/1 1"])
    _ = run(["send shop/1/2 1 orders two", "send shop/1/2 2 stock two", "commit shop/1/2 2"])
    _ = run([
      "send shop/1/3 1 orders three",
      "advance shop/1/3 2 billing orders 0 2",
      "commit shop/1/3 2",
    ])
    _ = run([
      "send shop/1/4 1 orders four",
      "advance shop/1/4 2 billing orders 2 3",
      "commit shop/1/4 2",
    ])
    expect run(["register shop"]) == ["registered epoch 2 last-committed 4"]

    write_file(segment_path("orders", 1), "not a segment\n")
    expect output("read log orders --consumer billing") == "3 four\n"
    expect output("read log orders --limit 1") == "0 one\n"
    expect_failure("read log orders --from 1", 4, naming: "orders.00000001.segment")
  })
}

// The shop's second batch is open in orders and stock, and has nothing to do with audit. Stock's
// first segment is the largest file.
fn with_three_partitions(segment_bytes: Int, scene: fn()) {
  with_store(segment_bytes, () => {
    _ = run([
      "create audit",
      "send shop/1/1 1 audit seen",
      "send shop/1/1 2 orders old",
      "commit shop/1/1 2",
      "send shop/1/2 1 orders new",
      "send shop/1/2 2 stock {"x".repeat(1000)}",
    ])
    scene()
  })
}

// Returns what the command prints in spite of the file, which it has to name.
fn output_despite(file: Str, arguments: Str) -> Text {
  result = run_command(arguments)
  expect result.exit_code == 0 and result.stderr.contains(file)
  result.stdout
}

test "readers go on while a marker can't be delivered, and then the decision stands"
    with scenarios {
  with_three_partitions(4096, () => {
    file = "stock.00000000.segment"
    good = file_bytes("log/{file}")
    main_host().edit_disk(disk => { disk.max_file_size = good.size })
    expect run_command("run log", input: "commit shop/1/2 2\n").exit_code == 3

    is_cut = each(false, true)
    if is_cut { write_file("log/{file}", good[..good.size - 1]) }
    expect output_despite(file, "read log audit") == "0 seen\n"
    expect output_despite(file, "read log orders") == "0 old\n"
    expect output_despite(file, "dump log orders").lines() == [
      "segment 0",
      "  message 0 shop/1/1 3 bytes",
      "  message 1 shop/1/2 3 bytes",
      "  marker shop/1/1 committed",
    ]

    if is_cut {
      for command in ["read log stock", "dump log stock"] {
        expect run_command(command).exit_code == 4
      }
    } else {
      expect output_despite(file, "read log stock") == ""
    }

    for command in ["run log", "status log", "check log"] {
      result = run_command(command, input: "create refunds\n")
      expect result.stdout == "" and result.exit_code == if is_cut { 4 } else { 3 }
    }

    main_host().edit_disk(disk => { disk.max_file_size = 1 << 30 })
    write_file("log/{file}", good)
    expect output("read log orders") == "0 old\n1 new\n"
    expect output("read log stock").starts_with("0 xxx") and output("check log") == "ok\n"
  })
}

test "while a marker can't be delivered, a consumer reads from the logged position" with scenarios {
  with_three_partitions(4096, () => {
    _ = run([
      "send bank/1/1 1 audit more",
      "commit bank/1/1 1",
      "advance shop/1/2 3 billing audit 0 1",
    ])

    file = "stock.00000000.segment"
    main_host().edit_disk(disk => { disk.max_file_size = disk.files["log/{file}"].size })
    requests = "commit shop/1/2 3\nadvance bank/1/2 1 billing orders 0 2\ncommit bank/1/2 1\n"
    expect run_command("run log", input: requests).exit_code == 3
    expect output_despite(file, "read log audit --consumer billing") == "1 more\n"
    expect output_despite(file, "read log orders --consumer billing") == ""
    expect output_despite(file, "read log orders --consumer other") == "0 old\n"

    main_host().edit_disk(disk => { disk.max_file_size = 1 << 30 })
    expect run(["position billing audit", "position billing orders"])
      == ["position 1", "position 2"]
    expect output("read log orders") == "0 old\n1 new\n"
  })
}

// The bank's message waits behind the shop's batch, which is then decided by a turn that fails at
// one of its changes to the disk. The scene gets the log's state, and has to leave no trouble.
fn with_failed_turn(ending: Ending, scene: fn(Coordinator)) {
  with_three_partitions(each(1, 4096), () => {
    _ = run(["send bank/1/1 1 orders later", "commit bank/1/1 1"])
    sound_changes = each(0..30)
    main_host().edit_disk(disk => { disk.failing_changes = [sound_changes] })
    if run_command("run log", input: ending.request("shop/1/2", 2)).exit_code == 0 { return }
    expect sound_changes < 29

    state = logged_state()
    scene(state)
    expect output("read log orders") == settled_orders(state, ending)
    expect output("check log") == "ok\n"
  })
}

fn orders_after(ending: Ending) -> Str {
  if ending == :commit { "0 old\n1 new\n2 later\n" } else { "0 old\n2 later\n" }
}

fn settled_orders(state: Coordinator, ending: Ending) -> Str {
  is_decided = state.is_past(TransactionId { producer: "shop", epoch: 1, number: 2 })
  if is_decided { orders_after(ending) } else { "0 old\n" }
}

type Harm = removed | cut | overwritten | denied

fn Harm.apply(self, edit disk: FakeDisk, path: Str) {
  if self == :denied { disk.denied.push(path) }
  edit contents = disk.files.get(path) else return
  match self {
    :removed => _ = disk.files.swap_remove(path)
    :cut => contents.truncate(contents.size / 4)
    :overwritten => contents = List.filled(contents.size + 50, u8(7))
    :denied => {}
  }
}

test "wherever a turn stops, no harm to one partition stops a read of another" with scenarios {
  set_time_limit(300s)
  ending = each(Ending.all)
  with_failed_turn(ending, state => {
    files = main_host().edit_disk(disk => copy disk.files)
    for harm in Harm.all {
      main_host().edit_disk(disk => {
        for number in 0..3 { harm.apply(edit disk, segment_path("stock", number)) }
      })

      for (partition, sound) in [("audit", "0 seen\n"), ("orders", settled_orders(state, ending))] {
        result = run_command("read log {partition}")
        expect result.exit_code == 0 and run_command("dump log {partition}").exit_code == 0
        if state.undelivered.is_empty() {
          expect result.stdout == sound
        } else {
          expect result.stdout.lines() == sound.lines()[..1] and result.stderr.contains("stock.0")
        }
      }

      main_host().edit_disk(disk => {
        disk.denied = []
        disk.files = copy files
      })
    }
  })
}

test "a read works whichever of its recovery's changes fails" with scenarios {
  set_time_limit(300s)
  ending = each(Ending.all)
  with_failed_turn(ending, state => {
    if state.undelivered.is_empty() { return }
    files = main_host().edit_disk(disk => copy disk.files)
    for sound_changes in 0..100 {
      main_host().edit_disk(disk => {
        disk.files = copy files
        disk.failing_changes = [sound_changes]
      })

      result = run_command("read log orders")
      is_owed = not logged_state().undelivered.is_empty()
      expect result.exit_code == 0
      expect result.stdout == if is_owed { "0 old\n" } else { orders_after(ending) }
      if is_owed { expect result.stderr.starts_with("batchlog: \"log") }
      if main_host().edit_disk(disk => disk.failing_changes.pop()) is not none { return }
    }

    panic("recovery made more changes than were tried")
  })
}

test "a store that is copied whole can be read and added to" with scenarios {
  with_similar_segments(() => {
    for name in io.list_names("log") { write_file("copy/{name}", io.read("log/{name}")) }
    _ = run(["send shop/1/6 1 orders more", "commit shop/1/6 1"], "copy")
    expect output("read copy orders") == "{similar_orders}5 more\n"
    expect output("check copy") == "ok\n" and output("read log orders") == similar_orders
  })
}

fn with_old_store(scene: fn()) {
  on_machine(() => {
    write_old_store("log", has_id: each(false, true))
    scene()
  })
}

test "a store that an earlier version wrote can be read and added to" with scenarios {
  with_old_store(() => {
    expect output("read log orders") == "1 paid\n" and output("read log stock") == "0 held\n"
    expect output("dump log orders").contains("  sealed\n    aborted shop/1/1 0-0\n")
    expect run(["commit shop/1/2 1", "register bank"])
      == ["committed", "registered epoch 2 last-committed 1"]
    expect output("read log orders") == "1 paid\n2 undecided\n" and output("check log") == "ok\n"

    _ = run(["advance bank/2/2 1 billing orders 0 2", "commit bank/2/2 1"])
    expect output("read log orders --consumer billing") == "2 undecided\n"
  })
}

test "a store that an earlier version wrote can forget a producer" with scenarios {
  with_old_store(() => {
    expect run(["forget shop", "register shop"])
      == ["forgotten", "registered epoch 2 last-committed 0"]
    expect output("status log").lines() == [
      "partition orders stable 3 end 3",
      "partition stock stable 1 end 1",
      "producer bank epoch 1 last-committed 1",
      "producer shop epoch 2 last-committed 0",
    ]
    expect output("read log orders") == "1 paid\n" and output("check log") == "ok\n"
  })
}

// Returns the frames of the log of a writer that committed two batches and was killed.
fn commit_two_and_kill() -> List<List<u8>> {
  expect output("init log") == ""
  writer = start_command("run log")
  ask(
    writer,
    "create a\ncreate b\nregister p",
    "created\ncreated\nregistered epoch 1 last-committed 0",
  )
  ask(writer, "send p/1/1 1 a one\ncommit p/1/1 1", "stored 0\ncommitted")
  ask(
    writer,
    "send p/1/2 1 a two\nsend p/1/2 2 b two\ncommit p/1/2 2",
    "stored 1\nstored 0\ncommitted",
  )
  writer.signal(:kill)
  split_frames(file_bytes(log_path))
}

test "a repeated or swapped entry of the log doesn't lose half a batch" with scenarios {
  on_machine(() => {
    var entries = commit_two_and_kill()
    end = entries.size
    if each(true, false) { entries.push(entries[end - 3]) } else { entries.swap(end - 2, end - 4) }
    write_file(log_path, entries.join(""))

    files = main_host().edit_disk(disk => copy disk.files)
    for command in [
      "read log a", "read log b", "dump log a", "status log", "check log", "run log",
    ] {
      expect_failure(
        command,
        4,
        naming: "coordinator.log",
        input: "register p\nsend p/2/3 1 a over\n",
      )
    }

    expect main_host().edit_disk(disk => disk.files == files)
  })
}

test "a store that an earlier version wrote notices a misplaced entry from its next write on"
    with scenarios {
  with_old_store(() => {
    writer = start_command("run log")
    ask(writer, "commit shop/1/2 1", "committed")
    writer.signal(:kill)

    entries = split_frames(file_bytes(log_path))
    write_file(log_path, concat([file_bytes(log_path), entries[each(1..entries.size)]]))
    expect_failure("read log orders", 4, naming: "coordinator.log")
  })
}
