import file_details
import io
import ./frames

// Splits a file into its frames, and then any trailer.
pub fn split_frames(file: [u8]) -> List<List<u8>> {
  var pieces = List<List<u8>>(), at = 0
  while at <= file.size - frames.header_bytes {
    end = at + frames.header_bytes + Int(file.load_le64(at))
    pieces.push(file[at..end])
    at = end
  }

  if at < file.size { pieces.push(file[at..]) }
  pieces
}

// What may take a file's place, so that it can't be opened.
pub type Obstacle = link | folder | pipe

pub fn Obstacle.replace(self, path: Path) {
  io.rename(path, "archived")
  match self {
    :link => file_details.make_symlink("../archived", path)
    :folder => io.make_folders(path)
    :pipe => file_details.make_pipe(path, 0x1a4)
  }
}
