import system { FakeDisk }
import ./damage { Damaged }
import ./spans { Span }

with Fs, Disk, FileInfo, FileControl = FakeDisk.new()

const shop = TransactionId { producer: "shop", epoch: 1, number: 1 }
const bank = TransactionId { producer: "bank", epoch: 1, number: 1 }

fn orders(end: End) -> Partition { Partition { name: "orders", end } }

// Returns where the partition ends.
fn write_sample(folder: io.Folder, segment_bytes: Ordinal) -> End {
  var tail = Tail.load(folder, orders(End {}), segment_bytes)
  expect [shop, bank, shop].map(id => tail.append_message(id, "hello")) == [0, 1, 2]
  tail.flush(folder)
  expect tail.append_marker(shop, :aborted) and not tail.append_marker(shop, :aborted)
  tail.flush(folder)
  tail.end
}

test "a partition is found as it was left, wherever its segments were sealed" {
  end = write_sample(io.Folder.open_or_create("store"), each(1, 60, 100, 4096))
  Disk.restart(each(0..3))
  tail = Tail.load(io.Folder.open_to_edit("store"), orders(end), 4096)
  expect tail.index.next_offset == 3 and tail.index.open.keys() == [bank]
}

test "the segment that has the abort marker lists the whole span" {
  folder = io.Folder.open_or_create("store")
  partition = orders(write_sample(folder, 1))
  expect partition.end == End { segment: 4 }
  expect partition.index_after(folder, 2).aborted.is_empty()
  expect partition.index_after(folder, 3).aborted == [Span { transaction: shop, first: 0, last: 2 }]
}

test "records past the recorded end are ignored, and then written over" {
  folder = io.Folder.open_or_create("store")
  segment_bytes = each(1, 4096)
  _ = write_sample(folder, segment_bytes)

  var tail = Tail.load(folder, orders(End {}), segment_bytes)
  expect tail.append_message(bank, "x") == 0
  tail.flush(folder)
  contents = orders(tail.end).contents(folder, 0)
  expect contents.records() == [:message(bank, "x".bytes)]
}

test "a sealed segment that is changed or cut anywhere is damaged" {
  folder = io.Folder.open_or_create("store")
  partition = orders(write_sample(folder, 1))
  path = "store/orders.00000000.segment"
  size = Fs.files[path].size
  at = each(0..size)
  if each(true, false) { Fs.files[path][at] ^= 1 } else { Fs.files[path].truncate(at) }
  expect partition.rebuild_index(folder, 0) fails Damaged { .. }
}
