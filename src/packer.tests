import random
import ./model
import ./pieces { min_span }
import ./samples

test "an empty input is one frame" {
  packed = Packer(1, 4).add([], is_last: true)
  expect packed.size == frame_size and model.read_frames(packed).flatten().is_empty()
}

test "the frames stand for the input, however it arrives" (seed: u32, sizes: [u16; 3], limit: u8) {
  var packer = Packer(seed, limit), input = List<u8>(), packed = List<u8>()
  for i, size in sizes {
    batch = samples.repetitive(seed, Int(size) / 8 + Int(i < 2))
    input.extend(batch)
    packed.append(packer.add(batch, is_last: i == 2))
  }

  origins = model.read_frames(packed).flatten()
  expect model.bytes_of(origins) == input
  expect model.longest_chain(origins) <= limit
  for number in 0..packed.size / frame_size {
    expect frames.open(number, packed.chunk(number, frame_size)) is some((marker, _))
      and marker.file_id == seed
  }
}

test "an input that ends at a segment's edge, or just past it" {
  input = samples.repetitive(5, segment_size + each(0, 1))
  origins = model.read_frames(Packer(1, 3).add(input, is_last: true)).flatten()
  expect model.bytes_of(origins) == input
  expect model.longest_chain(origins) == 3
}

test "a position that a marker can't hold is refused" {
  var packer = Packer { file_id: 1, chain_limit: 4, position: (1 << 48) - 3 }
  expect packer.add("ab", is_last: false).size == frame_size
  expect packer.add("c", is_last: true) fails TooLarge {}
}

// Scan and gather would drop or refuse a file's own frames if these were false.
fn expect_spaced_out(packed: [u8]) {
  positions = packed.chunks(frame_size).map(frame => Int(frame.load_le32(10)))
  for number, position in positions {
    expect position >= min_span * number
    expect every earlier in 0..number {
      position - positions[earlier] > min_span * (number - earlier - 1)
    }
  }
}

test "frames are as far apart as gather needs" (seed: u32, limit: u8, gap: u8) {
  // The shortest copies, with any number of literals between, use up a payload fastest.
  var rng = random.new(seed), input = rng.bytes(64)
  while input.size < 6000 {
    source = rng.below(58)
    input.append(input[source..source + 4 + rng.below(3)] + rng.bytes(gap))
  }

  expect_spaced_out(samples.packed(input, limit))
  expect_spaced_out(samples.packed(samples.repetitive(seed, 6000), limit))
}

test "frames are that far apart even where a segment ends in a frame of one byte" {
  // A run of zeros at the start moves the end of the segment's last full frame.
  noise = random.new(1).bytes(segment_size + 2000)
  var shortest = frame_size
  for zeros in 100..600 {
    packed = samples.packed(List.filled(zeros, u8(0)) + noise)
    positions = packed.chunks(frame_size).map(frame => Int(frame.load_le32(10)))
    span = segment_size - (positions.last_where(at => at < segment_size) else 0)
    if span == 1 { expect_spaced_out(packed) }
    shortest = min(shortest, span)
  }

  expect shortest == 1
}
