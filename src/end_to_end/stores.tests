// The stores that the end-to-end tests of more than one subject start from.
import server/scenarios { run_command, write_file }
import ../main { on_machine }
import ./harness { output, run }

// Makes a store with two partitions and two producers. For each order, the shop commits a batch
// that has the order and a message in stock.
pub fn write_store(store: Str, segment_bytes: Int, orders: [Text] = []) {
  expect output("init {store} --segment-bytes {segment_bytes}") == ""
  _ = run(["create orders", "create stock", "register shop", "register bank"], store)
  for at, order in orders {
    id = "shop/1/{at + 1}"
    requests = ["send {id} 1 orders {order}", "send {id} 2 stock stock {at + 1}", "commit {id} 2"]
    _ = run(requests.map(request => request[..]), store)
  }
}

pub fn numbered(word: Str, count: Size) -> List<Text> {
  List.filled_by(count, at => "{word} {at + 1}")
}

// Runs the scene with the store "log", whose partitions are still empty.
pub fn with_store(segment_bytes: Int, scene: fn()) {
  on_machine(() => {
    write_store("log", segment_bytes)
    scene()
  })
}

// The shop's transaction is open in both partitions, and holds up one of the bank's.
pub fn with_open_transaction(segment_bytes: Int, scene: fn()) {
  with_store(segment_bytes, () => {
    _ = run([
      "send shop/1/1 1 orders a",
      "send shop/1/1 2 stock b",
      "send bank/1/1 1 orders c",
      "commit bank/1/1 1",
    ])
    scene()
  })
}

// The ways for one of the shop's transactions to end.
pub type Ending = commit | abort | replace | forget

pub fn Ending.request(self, id: Str, messages: Int) -> Text {
  match self {
    :commit => "commit {id} {messages}\n"
    :abort => "abort {id}\n"
    :replace => "register shop\n"
    :forget => "forget shop\n"
  }
}

// Each partition has two sealed segments and an active one. Their records are laid out alike, so
// only the checksums can tell one file from another.
pub fn with_similar_segments(scene: fn()) {
  on_machine(() => {
    write_store("log", 100, numbered("order", 5))
    expect output("status log").starts_with("partition orders stable 5 end 5\n")
    expect output("dump log orders").count("sealed") == 2
    scene()
  })
}

pub const similar_orders = "0 order 1\n1 order 2\n2 order 3\n3 order 4\n4 order 5\n"

// Expects that store's orders to be reported as damaged, and its stock to be unharmed.
pub fn expect_damaged_orders() {
  result = run_command("read log orders")
  expect result.exit_code == 4 and run_command("check log").exit_code == 4
  expect similar_orders.starts_with(result.stdout)
  expect output("read log stock").lines().size == 5
}

// The built program wrote these stores, and was killed. They have every kind of frame.
const sample = embed "sample/"
const sample_with_id = embed "sample_with_id/"

pub fn write_old_store(store: Str, has_id: Bool) {
  files = if has_id { sample_with_id[..] } else { sample[..] }
  for (name, contents) in files { write_file("{store}/{name}", contents) }
}
