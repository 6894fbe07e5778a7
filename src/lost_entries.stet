// Settles whether coordinator.log has lost entries, because it was cut or an older copy was put
// back. The log can't tell by itself, since it looks just like one whose last turn never finished.
// There are three witnesses:
//
// - A marker past a partition's logged end. It's only written once its decision is in the log, so
//   the log has to know that decision.
// - The receipt, which says how far the log had got. It covers the turns that left no marker, but
//   a power cut may set it back.
// - A marker in a partition that the log doesn't know. A partition is logged before it gets one.
import io
import ./coordinator { Coordinator, End }
import ./ids { Name }
import ./journal { Journal }
import ./receipt
import ./segments { Partition }

// Where to look for markers.
pub type Search =
  // This skips a partition that can't be read. That one might have shown a loss, so nothing may be
  // written afterwards.
  | readable_partitions
  | known_partitions
  // A folder can have a great many segments, so only `check` lists it.
  | whole_folder

// Loads the log, and fails if it has lost entries. The caller needs the store's lock.
pub fn load_log(folder: io.Folder, search: Search) -> (Journal, Coordinator) {
  (log, state) = journal.load(folder)
  segments.each_partition(state, partition => {
    check_decisions(folder, state, partition) catch io.Error(e) {
      if search != :readable_partitions { fail e }
    }
  })

  if receipt.read(folder) is some(reached) and log.receipt() < reached {
    fail journal.damaged("it has lost its latest entries")
  }

  if search == :whole_folder {
    for file in folder.list_names() {
      if segments.partition_begun_by(file) is some(name) { check_name(folder, state, name) }
    }
  }

  (log, state)
}

// Fails if what lies past the partition's end is more than an unfinished turn.
fn check_decisions(folder: io.Folder, state: Coordinator, partition: Partition) {
  for id in partition.unrecorded_markers(folder) {
    if not state.is_past(id) { fail journal.damaged("it has lost the decision on {id}") }
  }
}

// Fails if the log has lost a partition of this name. Call it before creating one, which would
// write over the lost one's messages.
pub fn check_name(folder: io.Folder, state: Coordinator, name: Name) {
  if state.ends.has(name) { return }
  markers = Partition { store: state.store, name, end: End {} }.unrecorded_markers(folder)
  if not markers.is_empty() { fail journal.damaged("it has lost the partition {name}") }
}
