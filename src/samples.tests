// Inputs that several modules' tests use.
import random
import ./frames { Marker, Position }
import ./packer { Packer }

// Returns a mix of noise, runs and repeats, both near and far. It has few zeros, so that a hole's
// filling seldom passes for the original.
pub fn repetitive(seed: Int, size: Int) -> List<u8> {
  var rng = random.new(seed), bytes = rng.bytes(8)
  while bytes.size < size {
    if rng.chance(0.4) {
      bytes.append(rng.bytes(1 + rng.below(if rng.chance(0.03) { 400 } else { 12 })))
    } else {
      reach = rng.choice([3, 40, 2000, 80_000]) else panic("there's a choice")
      distance = 1 + rng.below(min(bytes.size, reach))
      for _ in 0..rng.below(if rng.chance(0.05) { 700 } else { 30 }) {
        bytes.push(bytes[bytes.size - distance])
      }
    }
  }

  bytes.truncate(size)
  bytes
}

// Returns records that are each a new byte and then the whole record before. So each can be a copy
// of the last, and together they'd make a longer chain than any limit allows.
pub fn nested_records() -> List<u8> {
  var rng = random.new(1), record = rng.bytes(8), bytes = List<u8>()
  for _ in 0..400 {
    record = rng.bytes(1) + record
    bytes.extend(record)
  }

  bytes
}

pub fn packed(input: [u8], chain_limit: u8 = 4, file_id: u32 = 0xaaaa_0001) -> List<u8> {
  Packer(file_id, chain_limit).add(input, is_last: true)
}

// Returns a frame with a good checksum, whatever its tokens and position are.
pub fn forged_frame(
  number: Size,
  position: Position,
  tokens: [u8] = [],
  is_last: Bool = false,
  file_id: u32 = 0xaaaa_0001,
) -> List<u8> {
  var payload = copy tokens
  payload.grow_to(frames.payload_size, 0)
  copy frames.seal(number, Marker { file_id, position, is_last }, payload)[..]
}
