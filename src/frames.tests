fn framed(salt: Salt, payloads: [List<u8>]) -> List<u8> {
  var file = List<u8>()
  for payload in payloads { append(edit file, salt, payload) }
  file
}

test "frames read back in order" (salt: u32, payloads: List<List<u8>>) {
  file = framed(salt, payloads)
  var at: Size = 0
  for payload in payloads {
    frame = read_at(file, at, salt) else panic("a frame is missing")
    expect frame.payload == payload
    at = frame.end
  }

  expect at == file.size and read_at(file, at, salt) is none
}

test "a frame that is cut short or has a changed bit doesn't pass" {
  var file = framed(7, ["order placed".bytes])
  at = each(0..file.size)
  expect read_at(file[..at], 0, 7) is none

  file[at] ^= u8(1) << each(0..8)
  expect read_at(file, 0, 7) is none
}

test "another file's frame doesn't pass, and nor do zeros" {
  expect read_at(framed(7, ["order placed".bytes]), 0, 8) is none
  expect read_at([u8(0); 64], 0, each(0, 7)) is none
}
