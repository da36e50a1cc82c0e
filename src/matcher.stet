// Finds the repeats in an input, and turns it into tokens.
import ./chains { Chains, margin }
import ./tokens { BackReference, Payload, Writer, max_length, min_length }

const hash_bits = 15
const ways = 4

// For each hash of four bytes, the low 16 bits of the last four positions that had it, newest
// lowest. Those bits are enough to find a position in the window. An entry that has slid out of the
// window points somewhere else in it, which does no harm, since every candidate is compared.
type Recent { buckets: List<u64> } where buckets.size == 1 << hash_bits

// The payloads copy nothing from outside this input, and no chain in them is longer than the limit.
pub simd fn tokenize(input: [u8], chain_limit: u8) -> List<Payload> {
  var writer = Writer(), chains = Chains(input.size, chain_limit)
  var recent = Recent { buckets: List.filled(1 << hash_bits, 0) }
  var at: Size = 0, literals_start: Size = 0
  copies_end = input.size - margin
  while at + min_length <= copies_end {
    reference = longest_copy(input, chains, at, recent.buckets[hash(input, at)]) else {
      recent.add(input, at)

      // The longer it is since the last copy, the less likely the next, so look less often.
      at += 1 + (at - literals_start) / 64
      continue
    }

    writer.add_copy(input[literals_start..at], reference)
    chains.add_copy(at, reference)

    // A position that can't be copied again would only push out one that can.
    if chains.may_copy(at) { recent.add(input, at) }
    at += reference.length
    literals_start = at
  }

  writer.add_literals(input[literals_start..])
  writer.finish()
}

inline fn Recent.add(edit self, input: [u8], at: Size) {
  edit bucket = @buckets[hash(input, at)]
  bucket = (bucket <<% 16) | u64(u16.wrap(at))
}

inline fn hash(input: [u8], at: Size) -> u32 {
  (input.load_le32(at) *% 0x9e37_79b1) >> (32 - hash_bits)
}

inline fn longest_copy(input: [u8], chains: Chains, at: Size, candidates: u64) -> BackReference? {
  most = min(max_length, input.size - margin - at)
  var best_length = 0, best_distance = 0
  for way in 0..ways {
    distance = Int(u16.wrap(at) -% u16.wrap(candidates >> (16 * way)))
    if distance == 0 { continue }
    length = chains.allowed_length(input, at - distance, at, most)
    if length > best_length { (best_length, best_distance) = (length, distance) }
  }

  if best_length < min_length { return none }
  BackReference { distance: best_distance, length: best_length }
}
