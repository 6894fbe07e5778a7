// Whether the file under a segment's name is really this store's. Which check applies depends on
// who is asking, and on whether the log has recorded any of the segment's bytes:
//
//     Who                                 | Some bytes are logged | None are
//     anyone who reads its records        | check_label           | check_unlogged
//     a writer, before it decides or adds | reopen                | reopen, by check_unlogged
//     `check`, past the active segments   |                       | check_strays, by check_unlogged
//
// The label alone isn't enough. Until bytes are logged, our own file may be missing or torn, so the
// lack of our label shows nothing. And a running writer doesn't read its records again, so their
// checksums can't protect it, and a store with no id has no label for it to look at.
//
// None of these can tell a store from its copy, which has the same id.
part of segments

// `framed` is the start of the file. In a store with no id, any file passes.
fn Segment.check_label(self, framed: [u8]) {
  if not framed.starts_with(@label) { fail @damaged("it lacks this store's label") }
}

// Fails only if the file begins with a whole frame of another store's. Nothing in it is needed, so
// it may be missing, torn or unreadable.
fn Segment.check_unlogged(self, folder: io.Folder) {
  file = folder.read(@file_name) catch io.Error { .. } { return }
  first = frames.read_at(file, 0, @name_salt) else return
  if bytes.try_decode<Label>(first.payload)?.store != @store {
    fail @damaged("it's another store's")
  }
}

// Fails if the folder has another store's segment that no partition has reached yet.
pub fn check_strays(folder: io.Folder, state: Coordinator) {
  var reached = Set<Text>()
  for name, end in state.ends {
    for number in 0..=end.segment { _ = reached.add(file_name_of(name, number)) }
  }

  for file_name in folder.list_names() {
    if file_name.ends_with(".segment") and not reached.has(file_name) {
      Segment.named(state.store, file_name).check_unlogged(folder)
    }
  }
}

// The header of a file's first frame, by which a writer knows the file again. Its checksum covers
// the label, or the first record if there's no label.
pub type Fingerprint { header: List<u8> }

// Returns none if the segment has no bytes yet.
pub fn fingerprint_of(start: [u8]) -> Fingerprint? {
  if start.is_empty() {
    none
  } else {
    Fingerprint { header: start.first_items(frames.header_bytes) }
  }
}

// Returns none if none of the segment's bytes are logged.
pub fn Segment.read_fingerprint(self, folder: io.Folder, logged: Size) -> Fingerprint? {
  if logged == 0 { none } else { @fingerprint_in(@open(folder)) }
}

fn Segment.fingerprint_in(self, file: io.File) -> Fingerprint {
  header = file.read_exact(0, frames.header_bytes) else fail @damaged("it has been cut short")
  Fingerprint { header }
}

pub type Access = read | write

// Opens the file that a writer has left with this size and fingerprint, and fails if it has since
// been removed, cut or replaced. The handle that's checked is the one that's returned, so no other
// file can slip in before a write. With no fingerprint there's no file to open yet, so it returns
// none, unless another store's is in the way.
pub fn Segment.reopen(
  self,
  folder: io.Folder,
  size: Size,
  fingerprint: Fingerprint?,
  access: Access,
) -> io.File? {
  if fingerprint is none {
    @check_unlogged(folder)
    return none
  }

  stat = folder.stat(@file_name) else fail @damaged("it's missing")
  if stat.size < size { fail @damaged("it has been cut short") }

  file = match access {
    :read => @open(folder)
    :write => folder.open_to_write(@file_name, create: false)
  }

  if @fingerprint_in(file) != fingerprint { fail @damaged("it has been replaced") }
  file
}
