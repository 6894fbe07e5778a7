// What commands do while a logged decision's markers can't be delivered.
import system { FakeDisk }
import server/scenarios { main_host, run_command, write_file }
import ../coordinator { Coordinator }
import ../ids { TransactionId }
import ./harness { file_bytes, logged_state, output, run, segment_path }
import ./stores { Ending, with_store }

// The shop's second batch is open in orders and stock, and has nothing to do with audit. Stock's
// first segment is the largest file.
fn with_three_partitions(segment_bytes: Int, scene: fn()) {
  with_store(segment_bytes, () => {
    _ = run([
      "create audit",
      "send shop/1/1 1 audit seen",
      "send shop/1/1 2 orders old",
      "commit shop/1/1 2",
      "send shop/1/2 1 orders new",
      "send shop/1/2 2 stock {"x".repeat(1000)}",
    ])
    scene()
  })
}

// Returns what the command prints in spite of the file, which it has to name.
fn output_despite(file: Str, arguments: Str) -> Text {
  result = run_command(arguments)
  expect result.exit_code == 0 and result.stderr.contains(file)
  result.stdout
}

test "readers go on while a marker can't be delivered, and then the decision stands"
    with scenarios {
  with_three_partitions(4096, () => {
    file = "stock.00000000.segment"
    good = file_bytes("log/{file}")
    main_host().edit_disk(disk => { disk.max_file_size = good.size })
    expect run_command("run log", input: "commit shop/1/2 2\n").exit_code == 3

    is_cut = each(false, true)
    if is_cut { write_file("log/{file}", good[..good.size - 1]) }
    expect output_despite(file, "read log audit") == "0 seen\n"
    expect output_despite(file, "read log orders") == "0 old\n"
    expect output_despite(file, "dump log orders").lines() == [
      "segment 0",
      "  message 0 shop/1/1 3 bytes",
      "  message 1 shop/1/2 3 bytes",
      "  marker shop/1/1 committed",
    ]

    if is_cut {
      for command in ["read log stock", "dump log stock"] {
        expect run_command(command).exit_code == 4
      }
    } else {
      expect output_despite(file, "read log stock") == ""
    }

    for command in ["run log", "status log", "check log"] {
      result = run_command(command, input: "create refunds\n")
      expect result.stdout == "" and result.exit_code == if is_cut { 4 } else { 3 }
    }

    main_host().edit_disk(disk => { disk.max_file_size = 1 << 30 })
    write_file("log/{file}", good)
    expect output("read log orders") == "0 old\n1 new\n"
    expect output("read log stock").starts_with("0 xxx") and output("check log") == "ok\n"
  })
}

test "while a marker can't be delivered, a consumer reads from the logged position" with scenarios {
  with_three_partitions(4096, () => {
    _ = run([
      "send bank/1/1 1 audit more",
      "commit bank/1/1 1",
      "advance shop/1/2 3 billing audit 0 1",
    ])

    file = "stock.00000000.segment"
    main_host().edit_disk(disk => { disk.max_file_size = disk.files["log/{file}"].size })
    requests = "commit shop/1/2 3\nadvance bank/1/2 1 billing orders 0 2\ncommit bank/1/2 1\n"
    expect run_command("run log", input: requests).exit_code == 3
    expect output_despite(file, "read log audit --consumer billing") == "1 more\n"
    expect output_despite(file, "read log orders --consumer billing") == ""
    expect output_despite(file, "read log orders --consumer other") == "0 old\n"

    main_host().edit_disk(disk => { disk.max_file_size = 1 << 30 })
    expect run(["position billing audit", "position billing orders"])
      == ["position 1", "position 2"]
    expect output("read log orders") == "0 old\n1 new\n"
  })
}

// The bank's message waits behind the shop's batch, which is then decided by a turn that fails at
// one of its changes to the disk. The scene gets the log's state, and has to leave no trouble.
fn with_failed_turn(ending: Ending, scene: fn(Coordinator)) {
  with_three_partitions(each(1, 4096), () => {
    _ = run(["send bank/1/1 1 orders later", "commit bank/1/1 1"])
    sound_changes = each(0..30)
    main_host().edit_disk(disk => { disk.failing_changes = [sound_changes] })
    if run_command("run log", input: ending.request("shop/1/2", 2)).exit_code == 0 { return }
    expect sound_changes < 29

    state = logged_state()
    scene(state)
    expect output("read log orders") == settled_orders(state, ending)
    expect output("check log") == "ok\n"
  })
}

fn orders_after(ending: Ending) -> Str {
  if ending == :commit { "0 old\n1 new\n2 later\n" } else { "0 old\n2 later\n" }
}

fn settled_orders(state: Coordinator, ending: Ending) -> Str {
  is_decided = state.is_past(TransactionId { producer: "shop", epoch: 1, number: 2 })
  if is_decided { orders_after(ending) } else { "0 old\n" }
}

type Harm = removed | cut | overwritten | denied

fn Harm.apply(self, edit disk: FakeDisk, path: Str) {
  if self == :denied { disk.denied.push(path) }
  edit contents = disk.files.get(path) else return
  match self {
    :removed => _ = disk.files.swap_remove(path)
    :cut => contents.truncate(contents.size / 4)
    :overwritten => contents = List.filled(contents.size + 50, u8(7))
    :denied => {}
  }
}

test "wherever a turn stops, no harm to one partition stops a read of another" with scenarios {
  set_time_limit(300s)
  ending = each(Ending.all)
  with_failed_turn(ending, state => {
    files = main_host().edit_disk(disk => copy disk.files)
    for harm in Harm.all {
      main_host().edit_disk(disk => {
        for number in 0..3 { harm.apply(edit disk, segment_path("stock", number)) }
      })

      for (partition, sound) in [("audit", "0 seen\n"), ("orders", settled_orders(state, ending))] {
        result = run_command("read log {partition}")
        expect result.exit_code == 0 and run_command("dump log {partition}").exit_code == 0
        if state.undelivered.is_empty() {
          expect result.stdout == sound
        } else {
          expect result.stdout.lines() == sound.lines()[..1] and result.stderr.contains("stock.0")
        }
      }

      main_host().edit_disk(disk => {
        disk.denied = []
        disk.files = copy files
      })
    }
  })
}

test "a read works whichever of its recovery's changes fails" with scenarios {
  set_time_limit(300s)
  ending = each(Ending.all)
  with_failed_turn(ending, state => {
    if state.undelivered.is_empty() { return }
    files = main_host().edit_disk(disk => copy disk.files)
    for sound_changes in 0..100 {
      main_host().edit_disk(disk => {
        disk.files = copy files
        disk.failing_changes = [sound_changes]
      })

      result = run_command("read log orders")
      is_owed = not logged_state().undelivered.is_empty()
      expect result.exit_code == 0
      expect result.stdout == if is_owed { "0 old\n" } else { orders_after(ending) }
      if is_owed { expect result.stderr.starts_with("batchlog: \"log") }
      if main_host().edit_disk(disk => disk.failing_changes.pop()) is not none { return }
    }

    panic("recovery made more changes than were tried")
  })
}
