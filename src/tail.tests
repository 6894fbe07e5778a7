import system { FakeDisk }
import ./damage { Damaged }
import ./spans { Span }

with Fs, Disk, FileInfo, FileControl = FakeDisk.new()

const shop = TransactionId { producer: "shop", epoch: 1, number: 1 }
const bank = TransactionId { producer: "bank", epoch: 1, number: 1 }

fn orders(end: End) -> Partition { Partition { store: 7, name: "orders", end } }

// Appends four records, seals the segment after those in `seal_after`, and returns the end.
fn write_sample(folder: io.Folder, seal_after: [Int]) -> End {
  var tail = Tail.load(folder, orders(End {}))
  for offset, id in [shop, bank, shop] {
    expect tail.append_message(id, "hello") == offset
    if seal_after.has(offset) { tail.seal(folder) }
  }

  expect tail.append_marker(shop, :aborted) and not tail.append_marker(shop, :aborted)
  if seal_after.has(3) { tail.seal(folder) } else { tail.flush(folder) }
  tail.end
}

const every_record = [0, 1, 2, 3]

test "a partition is found as it was left, wherever its segments were sealed" {
  seal_after = every_record.filter(_ => each(true, false))
  end = write_sample(io.Folder.open_or_create("store"), seal_after)
  Disk.restart(each(0..3))
  tail = Tail.load(io.Folder.open_to_edit("store"), orders(end))
  expect tail.index.next_offset == 3 and tail.index.open.keys() == [bank]
}

test "the segment that has the abort marker lists the whole span" {
  folder = io.Folder.open_or_create("store")
  partition = orders(write_sample(folder, every_record))
  expect partition.end == End { segment: 4 }
  expect partition.index_after(folder, 2).aborted.is_empty()
  expect partition.index_after(folder, 3).aborted == [Span { transaction: shop, first: 0, last: 2 }]
}

test "a later segment doesn't list an aborted span again" {
  folder = io.Folder.open_or_create("store")
  var tail = Tail.load(folder, orders(write_sample(folder, [])))
  tail.seal(folder)
  expect tail.index.aborted.is_empty() and Tail.load(folder, orders(tail.end)).index == tail.index
}

test "records past the recorded end are ignored, and then written over" {
  folder = io.Folder.open_or_create("store")
  _ = write_sample(folder, every_record.first_items(each(0, 4)))

  var tail = Tail.load(folder, orders(End {}))
  expect tail.append_message(bank, "x") == 0
  if each(true, false) { tail.seal(folder) } else { tail.flush(folder) }
  contents = orders(tail.end).contents(folder, 0)
  expect contents.records() == [:message(bank, "x".bytes)]
}

test "a sealed segment that is changed or cut anywhere is damaged" {
  folder = io.Folder.open_or_create("store")
  partition = orders(write_sample(folder, every_record))
  path = "store/orders.00000000.segment"
  size = Fs.files[path].size
  at = each(0..size)
  if each(true, false) { Fs.files[path][at] ^= 1 } else { Fs.files[path].truncate(at) }
  expect partition.rebuild_index(folder, 0) fails Damaged { .. }
}

test "nothing is appended to a segment that was cut after it was loaded" {
  folder = io.Folder.open_or_create("store")
  var tail = Tail.load(folder, orders(write_sample(folder, [])))
  _ = Fs.files["store/orders.00000000.segment"].pop()
  _ = tail.append_message(bank, "x")
  expect tail.flush(folder) fails Damaged { problem: "it has been cut short", .. }
}

test "another store's segment isn't written over after a seal" {
  folder = io.Folder.open_or_create("store")
  var tail = Tail.load(folder, orders(End {})), file = List<u8>()
  _ = tail.append_message(shop, "x")
  tail.seal(folder)

  Segment(8, "orders", 1).append_record(edit file, 0, :message(bank, "y".bytes))
  folder.save("orders.00000001.segment", file)
  _ = tail.append_message(shop, "z")
  expect tail.flush(folder) fails Damaged { problem: "it's another store's", .. }
}

test "a marker for a transaction that isn't open is damage" {
  folder = io.Folder.open_or_create("store")
  var file = List<u8>()
  Segment(7, "orders", 0).append_record(edit file, 0, :marker(shop, :committed))
  folder.save("orders.00000000.segment", file)
  expect Tail.load(folder, orders(End { size: file.size })) fails Damaged { .. }
}
