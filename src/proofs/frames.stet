part of frames

// The CRC's register after this many zero bits.
spec fn shifted(register: u32, count: Int) -> u32 {
  crc.Crc.shift_bits(register, polynomial, count)
}

// The same, after the first bytes of the data.
spec fn fed(register: u32, data: [u8], count: Int) -> u32 {
  require count <= data.size

  crc.Crc.register_after(register, polynomial, data, count)
}

proof fn shifts_differ(a: u32, b: u32, count: Int) {
  decreases count
  claim if shifted(a, count) == shifted(b, count) { a == b }

  if count > 0 {
    shifts_differ(a, b, count - 1)
    one_shift_differs(shifted(a, count - 1), shifted(b, count - 1))
  }
}

proof fn one_shift_differs(a: u32, b: u32) {
  claim if crc.Crc.shift_one_bit(a, polynomial) == crc.Crc.shift_one_bit(b, polynomial) {
    a == b
  } by bits
}

// What a number does to a checksum doesn't depend on the rest of the frame.
proof fn number_changes_checksum(number: u32, rest: [u8]) {
  require rest.size == frame_size - 4
  claim crc.crc32c_of(crc.crc32c_of(0, u64(number).le_bytes()), rest)
      ^ crc.crc32c_of(crc.crc32c_of(0, u64(0).le_bytes()), rest)
    == shifted(number, checked_bits)

  spec start = fed(0xffff_ffff, u64(0).le_bytes(), 8)
  spec own_start = fed(0xffff_ffff, u64(number).le_bytes(), 8)
  prove own_start == start ^ shifted(number, 64)
  change_is_carried(start, shifted(number, 64), rest, rest.size)
  crc.shift_bits_add(number, polynomial, 64, 8 * rest.size)
  inversions_cancel(fed(start, rest, rest.size), shifted(number, checked_bits))
}

proof fn inversions_cancel(register: u32, change: u32) {
  claim ~(register ^ change) ^ ~register == change by bits
}

proof fn change_is_carried(register: u32, change: u32, data: [u8], count: Int) {
  require 0 <= count <= data.size
  decreases count
  claim fed(register ^ change, data, count)
    == fed(register, data, count) ^ shifted(change, 8 * count)

  if count > 0 {
    change_is_carried(register, change, data, count - 1)
    byte_carries_change(
      fed(register, data, count - 1),
      shifted(change, 8 * (count - 1)),
      u32(data[count - 1]),
    )
    crc.shift_bits_add(change, polynomial, 8 * (count - 1), 8)
  }
}

proof fn byte_carries_change(register: u32, change: u32, byte: u32) {
  claim shifted(register ^ change ^ byte, 8) == shifted(register ^ byte, 8) ^ shifted(change, 8)
}

spec fn low_bits(bits: u32, count: Int) -> u32 {
  if count <= 0 { 0 } else if count >= 32 { bits } else { bits & ((u32(1) << count) - 1) }
}

proof fn one_more_bit(bits: u32, at: Int) {
  require 0 <= at < 32
  claim low_bits(bits, at + 1)
    == if ((bits >> at) & 1) == 1 {
      low_bits(bits, at) ^ (u32(1) << at)
    } else {
      low_bits(bits, at)
    } by bits
}

proof fn bit_is_added(number: u32, addition: u32, change: u32, at: Int) {
  require 0 <= at < 32, shifted(number, checked_bits) == low_bits(change, at)
  require shifted(addition, checked_bits) == u32(1) << at
  claim shifted(number ^ (addition *% ((change >> at) & 1)), checked_bits)
    == low_bits(change, at + 1)

  one_more_bit(change, at)
  crc.shift_bits_xor(number, addition, polynomial, checked_bits)
  prove addition *% ((change >> at) & 1)
    == if ((change >> at) & 1) == 1 { addition } else { 0 } by bits
}
