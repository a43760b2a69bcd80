// A frame is a four-byte big-endian size, and then a body of that many bytes.

pub const header_size = 4
pub const max_body_size = 4_096

pub type Front = whole(body: [u8]) | partial | too_long

// Returns the frame at the front of the input.
pub fn front(input: [u8]) -> Front {
  size = Int(input.be32(0) else return :partial)
  if size > max_body_size { return :too_long }
  :whole(input.slice(header_size, header_size + size) else return :partial)
}

pub fn wrap(body: [u8]) -> List<u8> {
  require body.size <= max_body_size

  concat([u32(body.size).be_bytes(), body])
}

expect wrap("hi") == [0, 0, 0, 2, 'h', 'i']
expect front([0, 0, 16, 0]) is :partial
expect front([0, 0, 16, 1]) is :too_long
expect front([255, 255, 255, 255]) is :too_long

type Body = List<u8> where it.size <= max_body_size

test "a frame is read back whole, whatever follows it, and not before its last byte" (
  body: Body,
  rest: List<u8>,
) {
  frame = wrap(body)
  expect front(concat([frame, rest])) is :whole(found) and found == body
  for size in 0..frame.size { expect front(frame[..size]) is :partial }
}
