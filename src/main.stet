// The command `batchlog`. README.md describes it.
import cli
import io
import ./coordinator { Coordinator }
import ./damage { Damaged }
import ./ids { Count, Name, Offset, Ordinal, PositionId }
import ./inspect
import ./journal { Journal }
import ./reader
import ./recovery
import ./script
import ./segments { Partition }
import ./store
import ./turns
import ./lost_entries

// Only the log may take the coordinator's changes, or set its state other than by a request.
claim never uses Coordinator.take_changes except [Journal.record]
claim never uses Coordinator.replay except [journal.load]

// Nobody goes by the log without asking whether it has lost entries.
claim never uses journal.load except [lost_entries.load_log]

// Decisions are only cleared where that's proved to come after their markers.
claim never uses Coordinator.mark_delivered except [store.Session.finish_turn]

// Nobody gets the store's lock without queuing for it.
claim never uses io.Folder.lock except [turns.wait_since]

// A partitioned message log, whose writes to several partitions commit or abort together.
type Command =
  | init(store: cli.File, InitOptions)  // make an empty store
  | run(store: cli.File)  // handle the requests on standard input
  | read(store: cli.File, partition: Name, ReadOptions)  // print committed messages
  | status(store: cli.File)  // show partitions, producers, consumers and undecided transactions
  | dump(store: cli.File, partition: Name)  // list a partition's records and seals
  | check(store: cli.File)  // look for damage and disagreement

data InitOptions {
  segment_bytes: Ordinal = 1_048_576,  // seal a segment once it has grown past this
}

data ReadOptions {
  from: Offset?,    // start at this offset, and not at 0
  consumer: Name?,  // start at this consumer's committed position
  limit: Count?,    // print at most this many
} where from is none or consumer is none, "--from can't be given with --consumer"

Command is cli.Cli
InitOptions is cli.Cli
ReadOptions is cli.Cli

const exit_refused: u8 = 1
const exit_io_error: u8 = 3
const exit_damaged: u8 = 4

data UnknownPartition { name: Name }

fn state_for_reading(folder: io.Folder) -> Coordinator {
  (state, trouble) = recovery.recover_for_reading(folder)
  if trouble is some(reason) { Log.line("batchlog: {reason}, so recovery can't finish") }
  state
}

fn find_partition(state: Coordinator, name: Name) -> Partition {
  if not state.ends.has(name) { fail UnknownPartition { name } }
  Partition(state, name)
}

fn print_messages(folder: io.Folder, name: Name, options: ReadOptions) {
  state = state_for_reading(folder)
  partition = find_partition(state, name)
  from = match options.consumer {
    some(consumer) => state.positions.get(PositionId { consumer, partition: name }).offset()
    none => options.from else 0
  }

  range = reader.Range { from, limit: options.limit }
  io.with_stdout(print => {
    reader.read(folder, partition, range, (offset, text) => {
      print("{offset} ")
      print(text)
      print("\n")
    })
  })
}

// Returns the exit code.
fn perform(command: Command) -> u8 {
  match command {
    :init(path, options) => {
      store.create(io.Folder.open_or_create(path.path()), options.segment_bytes)
    }
    :run(path) => if script.run(open(path)) > 0 { return exit_refused }
    :read(path, name, options) => print_messages(open(path), name, options)
    :status(path) => {
      folder = open(path)
      io.write_stdout(inspect.status(folder, recovery.recover(folder)))
    }
    :dump(path, name) => {
      folder = open(path)
      partition = find_partition(state_for_reading(folder), name)
      io.with_stdout(print => inspect.dump(folder, partition, print))
    }
    :check(path) => {
      folder = open(path)
      inspect.check(folder, recovery.recover(folder, :whole_folder))
      io.write_stdout("ok\n")
    }
  }

  0
}

// Even a command that only reads may have to finish a recovery.
fn open(path: cli.File) -> io.Folder { io.Folder.open_to_edit(path.path()) }

fn main() -> u8 {
  command = cli.read<Command>("batchlog") catch e { return cli.report(e) }
  perform(command) catch failure {
    match failure {
      UnknownPartition(e) => io.report(exit_refused, "batchlog: no partition is named {e.name}")
      io.Error(e) => io.report(exit_io_error, "batchlog: {e}")
      Damaged(e) => io.report(exit_damaged, "batchlog: {e}")
    }
  }
}
