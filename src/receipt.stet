// A note of how far the coordinator's log had got when the last turn happened. Without it, a log
// that has lost its end would look like one whose last turn never finished.
//
// It's written after the log is synced, so it's never ahead, and needs no sync of its own. If a
// power cut leaves it behind, torn or missing, it just vouches for less.
import bytes { Bytes }
import io
import ./frames
import ./ids { Ordinal }

// src/turns.stet locks bytes of this file, so it has to be written in place.
pub const file_name = "coordinator.receipt"
const salt: frames.Salt = 0

// The log has at least `size` bytes, or else is of a later generation.
pub data Receipt { generation: Ordinal, size: Size }

Receipt is Bytes { is_saved = true }
pub Receipt is Ordered

pub fn write(folder: io.Folder, receipt: Receipt) {
  var frame = List<u8>()
  frames.append(edit frame, salt, bytes.encode(receipt))
  folder.open_to_write(file_name, durable: false).write_at(0, frame)
}

pub fn read(folder: io.Folder) -> Receipt? {
  file = folder.read(file_name) catch io.Error { reason: :missing, .. } { return none }
  frame = try frames.read_at(file, 0, salt)
  bytes.try_decode<Receipt>(frame.payload)
}
