import ./samples { forged_frame }

fn unpacked(packed: [u8]) -> List<u8> {
  var decoder = Decoder(), output = List<u8>()
  for frame in packed.chunks(frame_size) { decoder.add_whole(frame, bytes => output.extend(bytes)) }
  if not decoder.has_ended { fail Refusal.cut_short }
  output
}

test "unpacking undoes packing" (seed: u32, size: u16, limit: u8) {
  input = samples.repetitive(seed, size)
  expect unpacked(samples.packed(input, limit)) == input
}

test "copies still find their sources after the window slides" {
  input = samples.repetitive(1, 1_200_000)
  expect unpacked(samples.packed(input, 8)) == input
}

test "a changed byte is refused" (at: u16, change: u8) {
  var packed = samples.packed(samples.repetitive(2, 9000))
  index = Int(at) % packed.size
  packed[index] ^= max(change, 1)
  expect unpacked(packed) fails :damaged(number) and number == index / frame_size
}

test "frames that are missing, swapped, extra or another file's are refused" {
  input = samples.repetitive(2, 9000)
  packed = samples.packed(input)
  expect unpacked([]) fails :cut_short
  expect unpacked(packed[..1024]) fails :cut_short
  expect unpacked(packed[..1025]) fails :damaged(2)
  expect unpacked(concat([packed[..512], packed[1024..]])) fails :damaged(1)
  expect unpacked(concat([packed[512..1024], packed[..512], packed[1024..]])) fails :damaged(0)
  expect unpacked(concat([packed, [0]])) fails :trailing(_)
  other = samples.packed(input, file_id: 2)
  expect unpacked(concat([packed[..512], other[512..]])) fails :mixed(1, 0xaaaa_0001, 2)
}

test "a good checksum doesn't excuse impossible contents" {
  first = forged_frame(0, 0, [0x20, 'a', 'b'], is_last: false)
  expect unpacked(first + forged_frame(1, 2, [0x01, 2, 0], is_last: true)) == "ababab".bytes
  expect unpacked(first + forged_frame(1, 2, [0x01, 3, 0], is_last: true)) fails :impossible(1)
  expect unpacked(first + forged_frame(1, each(1, 3), [], is_last: true)) fails :impossible(1)
}

test "a frame that would end past the last position is refused" {
  var decoder = Decoder { window: Window(), position: (1 << 48) - 3 }
  decoder.add_whole(forged_frame(0, (1 << 48) - 3, [0x20, 'a', 'b'], is_last: false), _ => {})
  last = forged_frame(1, (1 << 48) - 1, [0x10, 'c'], is_last: true)
  expect decoder.add_whole(last, _ => {}) fails :impossible(1)
}
