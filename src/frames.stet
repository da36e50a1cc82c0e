// A packed file is a series of 512-byte frames, so that a frame never crosses a disk sector. Each
// begins with a restart marker, which says all that's needed to resume decoding there:
//
//   4 bytes  CRC-32C of the frame's number in the file (8 bytes), and then the rest of the frame
//   2 bytes  "F1", or "F." in the file's last frame
//   4 bytes  the file's id, which is the same in all its frames
//   6 bytes  the position in the original of the first byte that this frame stands for
//
// Numbers are little-endian. The other 496 bytes are the payload, which holds whole tokens.
import codec
import crc
import ./format { id_of, is_intact, is_last_frame, payload_of, position_of }

part proofs/frames

must not panic

pub const frame_size = 512
const marker_size = 16
pub const payload_size = frame_size - marker_size

const middle_tag: u16 = 0x3146  // "F1"
const last_tag: u16 = 0x2e46    // "F."

pub type Position = Int where 0 <= it < 1 << 48

pub data Marker { file_id: u32, position: Position, is_last: Bool }

pub spec fn Marker.is_in(self, frame: [u8]) -> Bool {
  @file_id == id_of(frame) and @position == position_of(frame) and @is_last == is_last_frame(frame)
}

// A file's id as messages and scan show it, and as --id takes it.
pub fn id_text(file_id: u32) -> Text { codec.hex(file_id.be_bytes()) }

// Returns the frame that belongs at this number in the file.
pub fn seal(number: Size, marker: Marker, payload: [u8]) -> [u8; frame_size] {
  require payload.size == payload_size
  claim is_intact(number, result), marker.is_in(result), payload_of(result) == payload

  var frame = [u8(0); frame_size]
  frame.store_le16(4, if marker.is_last { last_tag } else { middle_tag })
  frame.store_le32(6, marker.file_id)
  frame.store_le32(10, u32(marker.position % (1 << 32)))
  frame.store_le16(14, u16(marker.position / (1 << 32)))
  frame[marker_size..].copy_from(payload)
  frame.store_le32(0, checksum(number, frame[4..]))
  frame
}

// Returns the marker and the payload, or none if the frame is cut short, damaged or out of place.
pub fn open(number: Size, frame: [u8]) -> (Marker, [u8])? {
  claim if result is some((_, payload)) { payload.size == payload_size }
  claim (result is not none) == is_intact(number, frame)
  claim if result is some((marker, payload)) {
    marker.is_in(frame) and payload == payload_of(frame)
  }

  if not has_tag(frame) or frame.load_le32(0) != checksum(number, frame[4..]) { return none }

  tag = frame.load_le16(4)
  position = Int(frame.load_le32(10)) + Int(frame.load_le16(14)) * (1 << 32)
  (Marker { file_id: frame.load_le32(6), position, is_last: tag == last_tag }, frame[marker_size..])
}

// Returns the number and the marker of a frame whose place isn't known. Every checksum fits exactly
// one number below 2^32, so a damaged frame gets one too, as long as it has its tag.
pub fn identify(frame: [u8]) -> (u32, Marker)? {
  claim if result is some((number, marker)) { is_intact(number, frame) and marker.is_in(frame) }
  claim every number in 0..1 << 32 {
    if is_intact(number, frame) { result is some((found, _)) and found == number }
  }

  if not has_tag(frame) { return none }
  number = single_bits.number_behind(frame.load_le32(0) ^ checksum(0, frame[4..]))
  prove every other in 0..1 << 32 {
    if is_intact(other, frame) { other == number }
  } by {
    number_changes_checksum(u32(other), frame[4..])
    shifts_differ(u32(other), number, checked_bits)
  }

  (marker, _) = try open(number, frame)
  (number, marker)
}

fn has_tag(frame: [u8]) -> Bool {
  frame.size == frame_size and (frame.load_le16(4) == middle_tag or frame.load_le16(4) == last_tag)
}

// It covers the frame's number, so that a sector that was written to the wrong place is damaged.
fn checksum(number: Size, rest: [u8]) -> u32 {
  crc.crc32c(crc.crc32c(0, u64(number).le_bytes()), rest)
}

const polynomial: u32 = 0x82f6_3b78
const checked_bits = 8 * (8 + frame_size - 4)
const single_bits = SingleBits()

// For each bit of a checksum, the number that changes just that bit.
type SingleBits { numbers: [u32; 32] }
  claim every bit in 0..32 { shifted(@numbers[bit], checked_bits) == u32(1) << bit }

fn SingleBits.new() -> SingleBits {
  var numbers = [u32(0); 32]
  for bit in 0..32 {
    invariant every done in 0..bit { shifted(numbers[done], checked_bits) == u32(1) << done }

    numbers[bit] = rewind(u32(1) << bit)
  }

  SingleBits { numbers }
}

// A CRC is linear, so a number changes the checksum by the same bits whatever the frame holds. This
// finds the number from that change, as the xor of the numbers that cause each of its bits.
fn SingleBits.number_behind(self, change: u32) -> u32 {
  claim shifted(result, checked_bits) == change

  var number: u32 = 0
  proof crc.shift_bits_zero(polynomial, checked_bits)
  for bit in 0..32 {
    // The number so far accounts for the change's low bits.
    invariant shifted(number, checked_bits) == low_bits(change, bit)

    proof bit_is_added(number, @numbers[bit], change, bit)
    number ^= @numbers[bit] *% ((change >> bit) & 1)
  }

  number
}

// Runs the CRC's register backward, from the frame's end to the start of its number.
fn rewind(register: u32) -> u32 {
  claim shifted(result, checked_bits) == register

  var earlier = register
  for count in 0..checked_bits {
    // Running it forward again would undo the steps so far.
    invariant shifted(earlier, count) == register

    earlier = rewind_one_bit(earlier)
    proof crc.shift_bits_add(earlier, polynomial, 1, count)
  }

  earlier
}

// The top bit is only set if the polynomial was xored in, which is when a 1 was shifted out.
fn rewind_one_bit(register: u32) -> u32 {
  claim shifted(result, 1) == register

  shifted_out = register >> 31
  ((register ^ (polynomial *% shifted_out)) <<% 1) | shifted_out
}
