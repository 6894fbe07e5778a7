import system { FakeDisk }

with Fs, Disk, FileInfo, FileControl = FakeDisk.new()

const path = "store/coordinator.log"

// Records one new producer in each entry, and returns the log's size after each.
fn write_log(folder: io.Folder, entries: Int, segment_bytes: Ordinal = 4096) -> List<Size> {
  var state = Coordinator.new(7)
  var log = create(folder, segment_bytes), sizes = List<Size>()
  for n in 0..entries {
    _ = state.register("p{n}")
    log.record(folder, edit state)
    sizes.push(log.size)
  }

  sizes
}

test "what was recorded is loaded after a power cut, with or without new snapshots" {
  _ = write_log(io.Folder.open_or_create("store"), 20, each(1, 4096))
  Disk.restart(each(0..4))
  expect load(io.Folder.open_to_edit("store")).1.producers.size == 20
}

test "the log doesn't grow while the state stays the same size" {
  folder = io.Folder.open_or_create("store")
  var state = Coordinator.new(7)
  var log = create(folder, 100)
  for _ in 0..200 {
    _ = state.register("shop")
    log.record(folder, edit state)
    expect Fs.files[path].size < 400
  }
}

test "a torn last entry is dropped, and nothing is added behind it" {
  folder = io.Folder.open_or_create("store")
  sizes = write_log(folder, 2)
  kept = each(sizes[0]..sizes[1])
  Fs.files[path].truncate(kept)

  var (log, state) = load(folder)
  _ = state.register("next")
  log.record(folder, edit state)
  expect load(folder).1.producers.keys() == ["p0", "next"]
}

test "a changed byte before the last entry is damage" {
  folder = io.Folder.open_or_create("store")
  sizes = write_log(folder, 2)
  at = each(0..sizes[0])
  Fs.files[path][at] ^= 0x10
  expect load(folder) fails Damaged { .. }
}

test "a process notices that another has taken over the log, even with the same salt and size" {
  folder = io.Folder.open_or_create("store")
  for _ in 0..2 { Random.below.answer_next(9) }
  mine = create(folder, 4096)
  var (theirs, state) = load(folder)
  expect mine.is_still_own(folder) and not theirs.is_still_own(folder)

  theirs.record(folder, edit state)
  expect theirs.header.salt == mine.header.salt and theirs.size == mine.size
  expect theirs.is_still_own(folder) and not mine.is_still_own(folder)
}

test "an entry from an earlier copy of the log isn't replayed" {
  folder = io.Folder.open_or_create("store")
  var state = Coordinator.new(7)
  var log = create(folder, 4096)
  _ = state.register("shop")
  log.record(folder, edit state)
  entry = copy Fs.files[path][log.snapshot_end..]

  _ = state.register("shop")
  _ = log.rewrite(folder, state)
  Fs.files[path].extend(entry)
  expect load(folder).1.producers["shop"].epoch == 2
}

test "a whole frame that holds no entry is damage, and not a torn write" {
  folder = io.Folder.open_or_create("store")
  log = create(folder, 4096)
  var file = copy Fs.files[path]
  frames.append(edit file, log.header.salt, [0xff])
  Fs.files[path] = file
  expect load(folder) fails Damaged { problem: "its format is unknown", .. }
}

test "a rewritten log keeps its store's id, or its lack of one" {
  folder = io.Folder.open_or_create("store")
  store: StoreId? = each(none, some(7))
  _ = save(folder, 1, 4096, Coordinator.new(store))
  var (log, state) = load(folder)
  log.record(folder, edit state)
  expect load(folder).1.store == store
}

test "a process notices that its own log has been cut" {
  folder = io.Folder.open_or_create("store")
  var state = Coordinator.new(7)
  var log = create(folder, 4096)
  log.record(folder, edit state)
  _ = Fs.files[path].pop()
  expect not log.is_still_own(folder)
}
