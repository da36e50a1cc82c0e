import ./model
import ./samples

test "an empty input is one frame" {
  packed = Packer(1, 4).add([], is_last: true)
  expect packed.size == frame_size and model.read_frames(packed).flatten().is_empty()
}

test "the frames stand for the input, however it arrives" (seed: u32, sizes: [u16; 3], limit: u8) {
  var packer = Packer(seed, limit), input = List<u8>(), packed = List<u8>()
  for i, size in sizes {
    piece = samples.repetitive(seed, Int(size) / 8 + Int(i < 2))
    input.extend(piece)
    packed.append(packer.add(piece, is_last: i == 2))
  }

  origins = model.read_frames(packed).flatten()
  expect model.bytes_of(origins) == input
  expect model.longest_chain(origins) <= limit
  for number in 0..packed.size / frame_size {
    expect frames.open(number, packed.chunk(number, frame_size)) is some((marker, _))
      and marker.file_id == seed
  }
}

test "an input that ends at a segment's edge, or just past it" {
  input = samples.repetitive(5, segment_size + each(0, 1))
  origins = model.read_frames(Packer(1, 3).add(input, is_last: true)).flatten()
  expect model.bytes_of(origins) == input
  expect model.longest_chain(origins) == 3
}

test "a position that a marker can't hold is refused" {
  var packer = Packer { file_id: 1, chain_limit: 4, position: (1 << 48) - 3 }
  expect packer.add("ab", is_last: false).size == frame_size
  expect packer.add("c", is_last: true) fails TooLarge {}
}
