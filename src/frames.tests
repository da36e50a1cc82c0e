const sample_payload = List.filled_by(payload_size, i => u8(i % 251))
const sample_marker = Marker { file_id: 0x0403_0201, position: 0x0a09_0807_0605, is_last: false }

test "the marker's layout, worked by hand" {
  frame = seal(7, sample_marker, sample_payload)
  expect frame[4..16] == ['F', '1', 1, 2, 3, 4, 5, 6, 7, 8, 9, 10]
  expect frame[16..] == sample_payload
  expect frame.load_le32(0) == crc.crc32c(0, concat([[7, 0, 0, 0, 0, 0, 0, 0], frame[4..]]))
  expect seal(7, Marker { ..sample_marker, is_last: true }, sample_payload)[4..6] == "F.".bytes
}

test "a sealed frame opens to the same marker and payload" (number: Size, marker: Marker) {
  frame = seal(number, marker, sample_payload)
  (opened, payload) = open(number, frame) else panic("the frame didn't open")
  expect opened == marker and payload == sample_payload
}

test "any flipped bit is noticed" {
  var frame = seal(7, sample_marker, sample_payload)
  for bit in 0..frame_size * 8 {
    frame[bit / 8] ^= u8(1) << (bit % 8)
    expect open(7, frame) is none
    frame[bit / 8] ^= u8(1) << (bit % 8)
  }
}

test "a frame that's out of place, cut short or blank doesn't open" {
  frame = seal(7, sample_marker, sample_payload)
  expect open(each(0, 6, 8, 7 + (1 << 32)), frame) is none
  expect open(7, frame[..frame_size - 1]) is none
  expect open(0, List.filled(frame_size, each(u8(0), u8(0xff)))) is none
}

test "a frame's number is found from its checksum" (number: u32, marker: Marker) {
  expect identify(seal(number, marker, sample_payload)) == (number, marker)
}

test "every bit of a frame's number is found" {
  for number in List.filled_by(32, bit => u32(1) << bit) + [0, u32.max_value()] {
    expect identify(seal(number, sample_marker, sample_payload)) == (number, sample_marker)
  }
}

test "a damaged frame is intact as some other number, unless it has lost its tag" {
  var frame = seal(7, sample_marker, sample_payload)
  for bit in 0..frame_size * 8 {
    frame[bit / 8] ^= u8(1) << (bit % 8)
    match identify(frame) {
      some((number, _)) => expect number != 7 and open(number, frame) is not none
      none => expect bit / 8 is 4 | 5
    }

    frame[bit / 8] ^= u8(1) << (bit % 8)
  }

  expect identify(frame[..frame_size - 1]) is none and identify([]) is none
}
