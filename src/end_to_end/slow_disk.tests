// Everyone gets a turn, however busy the producers keep a slow disk.
import sim
import server/scenarios { HostProcess, move_clock, set_disk_fault, start_command, wait }
import ./harness { reads, run }
import ./stores { with_store }

// These producers each commit 50 batches a second over 32 partitions, and don't wait for replies.
type Load { producers: List<HostProcess>, batches: Int = 0 }

// Each sync takes 10 ms and nothing else takes any time, so a producer's turn takes 0.7 s.
fn with_busy_producers(count: Int, scene: fn(edit Load)) {
  with_store(1 << 20, () => {
    for n in 0..32 { _ = run(["create a{n}"]) }
    for n in 0..count { _ = run(["register p{n}"]) }
    set_disk_fault(:slow(10ms))
    sim.set_max_delay(0ms)
    var load = Load { producers: List.filled_by(count, _ => start_command("run log")) }
    while load.batches < 200 { load.send_batch() }
    scene(edit load)
  })
}

fn Load.send_batch(edit self) {
  @batches += 1
  partition = @batches % 16
  for n, producer in @producers {
    id = "p{n}/1/{@batches}"
    sends = "send {id} 1 a{partition} x\nsend {id} 2 a{partition + 16} y\n"
    producer.type_text("{sends}commit {id} 2\n")
  }

  wait(20ms)
}

// Keeps the producers busy until `is_done`, which mustn't take over 5 s.
fn Load.expect_soon(edit self, is_done: fn() -> Bool) {
  deadline = Clock.monotonic() + 5s
  while not is_done() {
    expect Clock.monotonic() < deadline
    @send_batch()
  }
}

// A waiting turn already has its requests, so the latest batches may need the one after.
fn Load.expect_all_answered(edit self) {
  sent = @batches
  producers = copy @producers
  seen = producers.map(producer => (producer, producer.stdout()))
  @expect_soon(() => seen.all(((producer, replies)) => producer.stdout() != replies))
  @expect_soon(() => producers.all(producer => producer.stdout().count("committed") >= sent))
}

test "busy producers on a slow disk shut out no command, nor each other" with scenarios {
  set_time_limit(300s)
  with_busy_producers(each(1..=4), (edit load) => {
    for arguments in reads + ["dump log orders", "run log"] {
      command = start_command(arguments, piped_input: "forget bank\n".bytes)
      load.expect_soon(() => command.exit_code() is not none)
      expect command.exit_code() == 0 and command.stderr() == ""
      load.expect_all_answered()
    }
  })
}

test "a process that's killed while it waits or has its turn holds nobody up" with scenarios {
  set_time_limit(120s)
  with_busy_producers(2, (edit load) => {
    killed = start_command("status log")
    load.send_batch()
    killed.signal(:kill)
    load.producers.remove(each(0, 1)).signal(:kill)

    command = start_command("read log orders")
    load.expect_soon(() => command.exit_code() == 0)
  })
}

test "a waiter keeps its place when the clock is set back or forward" with scenarios {
  set_time_limit(120s)
  with_busy_producers(3, (edit load) => {
    command = start_command("read log orders")
    load.send_batch()
    move_clock(each(-1h, 1h))
    load.expect_soon(() => command.exit_code() == 0)
    load.expect_all_answered()
  })
}
