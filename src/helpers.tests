import ./frames

// Splits a file into its frames, and then any trailer.
pub fn split_frames(file: [u8]) -> List<List<u8>> {
  var pieces = List<List<u8>>(), at = 0
  while at <= file.size - frames.header_bytes {
    end = at + frames.header_bytes + Int(file.load_le64(at))
    pieces.push(file[at..end])
    at = end
  }

  if at < file.size { pieces.push(file[at..]) }
  pieces
}
