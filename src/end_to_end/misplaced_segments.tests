// Sound records in the wrong place: another part of the file, another segment or another store.
import io
import server/scenarios { run_command, start_command, write_file }
import ../helpers { split_frames }
import ../main { on_machine }
import ./harness { ask, expect_failure, file_bytes, output, run, segment_path }
import ./stores {
  expect_damaged_orders, numbered, similar_orders, with_similar_segments, with_store,
  write_old_store, write_store,
}

test "one segment's file doesn't pass for another's" with scenarios {
  with_similar_segments(() => {
    from = segment_path(each("orders", "stock"), each(0..3))
    to = segment_path("orders", each(0..3))
    if from == to { return }
    write_file(to, file_bytes(from))
    expect_damaged_orders()
  })
}

fn expect_nothing_but_damage() {
  for command in ["read log orders", "check log"] {
    expect_failure(command, 4, naming: "orders.00000000.segment")
  }
}

test "another store's segment is damage, though the same requests made it" with scenarios {
  on_machine(() => {
    write_store("log", 4096, ["from a"])
    write_store("other", 4096, ["from b"])
    write_file(segment_path("orders", 0), file_bytes(segment_path("orders", 0, "other")))
    expect_nothing_but_damage()
  })
}

test "two messages that have changed places are damage" with scenarios {
  with_store(4096, () => {
    _ = run(["send shop/1/1 1 orders one", "send shop/1/1 2 orders two", "commit shop/1/1 2"])
    var pieces = split_frames(file_bytes(segment_path("orders", 0)))
    first = pieces.find_where(piece => piece.contains("one")) else panic("a message is missing")
    pieces.swap(first, first + 1)
    write_file(segment_path("orders", 0), pieces.join(""))
    expect_nothing_but_damage()
  })
}

// Returns each range of up to two items.
fn runs(size: Int) -> List<(Int, Int)> {
  var found = List<(Int, Int)>()
  for start in 0..=size {
    for end in start..=min(start + 2, size) { found.push((start, end)) }
  }

  found
}

test "whole frames that are added, dropped or replaced anywhere are damage" with scenarios {
  set_time_limit(300s)
  with_similar_segments(() => {
    write_store("other", 100, numbered("wrong", 5))
    number = each(0..3)
    good = file_bytes(segment_path("orders", number))
    own = split_frames(good)
    donor = split_frames(file_bytes(segment_path("orders", each(0..3), each("log", "other"))))

    // Each run of the segment's frames gives way to each run of the donor's. Either may be empty.
    for (start, end) in runs(own.size) {
      for (first, last) in runs(donor.size) {
        changed = concat([own[..start].join(""), donor[first..last].join(""), own[end..].join("")])

        // Whatever follows an active segment's logged end doesn't count.
        is_sound = if number == 2 { changed.starts_with(good) } else { changed == good }
        write_file(segment_path("orders", number), changed)
        result = run_command("read log orders")
        expect similar_orders.starts_with(result.stdout)
        expect result.exit_code == if is_sound { 0 } else { 4 }
        expect run_command("check log").exit_code == result.exit_code
      }
    }
  })
}

test "any segment of a shorter or longer store is damage, and only to its partition"
    with scenarios {
  with_similar_segments(() => {
    batches = each(1..=7)
    write_store("other", 100, numbered("wrong", batches))
    number = each(0..min(batches.ceil_div(2), 3))
    write_file(segment_path("orders", number), file_bytes(segment_path("orders", number, "other")))
    expect_damaged_orders()
  })
}

test "another store's segment is damage even where nothing has been logged" with scenarios {
  with_store(100, () => {
    write_store("other", 100, numbered("wrong", 5))
    write_old_store("earlier", has_id: false)
    if each(true, false) { _ = run(["create refunds"]) }
    _ = run(["create refunds", "send bank/1/1 1 refunds wrong"], "other")

    (store, file) = each(
      ("other", "orders.00000000.segment"),
      ("other", "orders.00000002.segment"),
      ("other", "refunds.00000000.segment"),
      ("earlier", "orders.00000000.segment"),
      ("earlier", "orders.00000001.segment"),
    )
    write_file("log/{file}", io.read("./{store}/{file}"))
    result = run_command("check log")
    expect result.exit_code == 4 and result.stderr.contains(file)
    expect output("read log stock") == ""
  })
}

test "a running writer doesn't commit into another store's segment" with scenarios {
  with_store(4096, () => {
    write_store("other", 4096, [each("two", "0".repeat(500))])
    foreign = file_bytes(segment_path("orders", 0, "other"))
    writer = start_command("run log")
    ask(writer, "send shop/1/1 1 orders one\ncommit shop/1/1 1", "stored 0\ncommitted")
    own = file_bytes(segment_path("orders", 0))
    expect foreign.size >= own.size

    write_file(segment_path("orders", 0), foreign)
    batch = ["send shop/1/2 1 orders two", "send shop/1/2 2 stock two", "commit shop/1/2 2"]
    writer.type_text(batch.join("\n") + "\n")
    expect writer.wait_for_exit(5s) == 4 and writer.stdout() == "stored 0\ncommitted\n"
    expect writer.stderr().contains("orders.00000000.segment")
    expect file_bytes(segment_path("orders", 0)) == foreign and output("read log stock") == ""

    write_file(segment_path("orders", 0), own)
    expect output("read log orders") == "0 one\n" and output("check log") == "ok\n"
    expect run(batch) == ["stored 1", "stored 0", "committed"]
  })
}

test "a store that is copied whole can be read and added to" with scenarios {
  with_similar_segments(() => {
    for name in io.list_names("log") { write_file("copy/{name}", io.read("log/{name}")) }
    _ = run(["send shop/1/6 1 orders more", "commit shop/1/6 1"], "copy")
    expect output("read copy orders") == "{similar_orders}5 more\n"
    expect output("check copy") == "ok\n" and output("read log orders") == similar_orders
  })
}
