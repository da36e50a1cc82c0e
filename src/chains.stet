// Keeps chains of copies within the limit. A byte's depth is the number of copies between it and
// the literal that it began as, so a literal's is 0.
import masks
import ./tokens { BackReference, Distance, Length, max_length }

const lanes = 32

// Bytes are handled a vector at a time, so a copy has to end this far before the input does.
pub const margin = lanes

// The depth of each byte of an input. Those that no copy has reached yet count as literals.
pub type Chains { pub readonly limit: u8, pub readonly depths: List<u8> }
  claim every depth in @depths { depth <= @limit }

pub fn Chains.new(size: Size, limit: u8) -> Chains {
  Chains { limit, depths: List.filled(size, 0) }
}

pub inline fn Chains.may_copy(self, source: Size) -> Bool { @depths[source] < @limit }

// Records and returns the longest copy to `at` that's allowed, unless it's shorter than `least`.
// This is the only way to make a copy, so a search can propose whatever it likes, from left to
// right.
pub inline fn Chains.try_copy(
  edit self,
  input: [u8],
  at: Size,
  distance: Distance,
  least: Length,
) -> BackReference? {
  require input.size == @depths.size, distance <= at, at + margin <= input.size

  claim @limit == old @limit, @depths.size == old @depths.size
  claim every i in 0..at { @depths[i] == (old @depths)[i] }
  claim if result is none { @depths == old @depths }

  // Each byte of a copy equals its source, and is counted as one step further from its literal.
  claim if result is some(made) {
    made.distance == distance
      and made.length >= least
      and at + made.length <= input.size
      and every i in at..at + made.length {
        input[i] == input[i - distance]
          and @depths[i] == Int(@depths[i - distance]) + Int(i - distance < at)
      }
  }

  length = @allowed_length(input, at - distance, at, min(max_length, input.size - margin - at))
  if length < least { return none }
  reference = BackReference { distance, length }
  @add_copy(at, reference)
  reference
}

// Returns how many bytes from `source` on may be copied to `at`, up to `most`. It stops at the
// first one that differs, or whose chain is already as long as the limit.
inline fn Chains.allowed_length(self, input: [u8], source: Size, at: Size, most: Size) -> Size {
  require input.size == @depths.size, source < at, at + most + margin <= input.size
  claim result <= most
  claim every i in source..source + result {
    input[i] == input[i + at - source] and @depths[i] < @limit
  }

  var length: Size = 0
  while length < most {
    from = input[source + length..][..lanes]
    to = input[at + length..][..lanes]
    depths = @depths[source + length..][..lanes]
    stops = masks.bitmask_x32(k => (from[k] != to[k]) | (depths[k] >= @limit))
    if stops != 0 { return min(length + stops.trailing_zeros(), most) }
    length += lanes
  }

  most
}

inline fn Chains.add_copy(edit self, at: Size, reference: BackReference) {
  require reference.distance <= at, at + reference.length + margin <= @depths.size
  proved require every i in at - reference.distance..at - reference.distance + reference.length {
    @depths[i] < @limit
  }

  claim @limit == old @limit, @depths.size == old @depths.size
  claim every i in 0..at { @depths[i] == (old @depths)[i] }
  claim every i in at..at + reference.length {
    @depths[i] == Int(@depths[i - reference.distance]) + Int(i - reference.distance < at)
  }

  BackReference { distance, length } = reference
  source = at - distance
  if distance < length {
    for i in 0..distance { @depths[at + i] = @depths[source + i] + 1 }

    // The rest repeats the same source, so it's no deeper.
    for i in distance..length { @depths[at + i] = @depths[at + i - distance] }
    return
  }

  for done in 0..length by lanes {
    // The lanes past the copy's end stay literals. Only their sums can wrap, and those are dropped.
    used = u8(min(length - done, lanes))
    var row = [u8(0); lanes]
    for k in 0..lanes { row[k] = @depths[source + done + k] +% 1 }
    for k in 0..lanes {
      row[k] = if u8(k) < used { row[k] } else { 0 }
    }

    for k in 0..lanes { @depths[at + done + k] = row[k] }
  }
}
