// Gets a store's state for a command, and first finishes any turn that a crash or a failed write
// cut short after its decisions were logged.
import io
import ./coordinator { Coordinator }
import ./lost_entries { Search }
import ./store
import ./turns

// Delivers any markers that are owed, and returns the state that readers should go by.
pub fn recover(folder: io.Folder, search: Search = :known_partitions) -> Coordinator {
  proved require search != :readable_partitions
  claim if succeeds { result.undelivered.is_empty() }

  _lock = turns.wait(folder)
  (log, state) = lost_entries.load_log(folder, search)
  if state.undelivered.is_empty() { state } else { store.deliver_markers(folder, log, state) }
}

// Like `recover`, but only fails if the log can't be loaded, and returns any other trouble. The
// logged ends come before every owed marker, so its transaction is undecided in all partitions.
pub fn recover_for_reading(folder: io.Folder) -> (Coordinator, LogLine?) {
  // No reader is held up without being told why.
  claim if succeeds and result.1 is none { result.0.undelivered.is_empty() }

  (recover(folder), none) catch trouble {
    _lock = turns.wait(folder)
    (lost_entries.load_log(folder, :readable_partitions).1, "{trouble}")
  }
}
