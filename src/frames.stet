// Every file of a store is a run of frames, and each frame can tell whether it's whole:
//
//     size of the payload (8 bytes) | checksum (4 bytes) | payload
//
// The checksum starts from a salt that belongs to the file, or to one place in it. So a frame from
// elsewhere, which a crash or a careless copy can leave here, doesn't pass.
must only panic explicitly

import crc

const size_bytes = 8
pub const header_bytes = 12

pub type Salt = u32

// `end` is where the next frame starts.
pub data Frame { payload: [u8], end: Size }

fn checksum(salt: Salt, size: [u8], payload: [u8]) -> u32 {
  crc.crc32c(crc.crc32c(salt, size), payload)
}

pub fn append(edit out: List<u8>, salt: Salt, payload: [u8]) {
  size = u64(payload.size).le_bytes()
  out.extend(size)
  out.put_le32(checksum(salt, size, payload))
  out.extend(payload)
}

// Returns none unless a whole frame starts at `at`.
pub fn read_at(file: [u8], at: Size, salt: Salt) -> Frame? {
  claim if result is some(frame) { at < frame.end <= file.size }

  if at > file.size - header_bytes { return none }
  start = at + header_bytes
  size = try Size.of(file.load_le64(at))
  if size > file.size - start { return none }

  payload = file[start..start + size]
  if file.load_le32(at + size_bytes) != checksum(salt, file[at..at + size_bytes], payload) {
    return none
  }

  Frame { payload, end: start + size }
}
