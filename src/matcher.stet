// Finds the repeats in an input, and turns it into tokens.
//
// Taking every match would soon leave the window full of bytes that can't be copied again. So it
// only looks for repeats of six bytes or more, and mostly remembers literals and not their copies.
import ./chains { Chains, margin }
import ./format { are_counted, is_packing, spells }
import ./tokens { Distance, Payload, Writer, all_sources, have_true_spans, max_length, min_length }

const hashed_bytes = 6
const hash_bits = 15

// The payloads copy nothing from outside this input, and no chain in them is longer than the limit.
pub simd fn tokenize(input: [u8], chain_limit: u8) -> List<Payload> {
  claim is_packing(all_sources(result), input, chain_limit)
  claim result.size > 0, have_true_spans(result)

  var writer = Writer(), chains = Chains(input.size, chain_limit)

  // The low 16 bits of a recent position with each hash. One that has slid out of the window points
  // somewhere else in it, which does no harm, since every candidate is compared.
  var recent = [u16(0); 1 << hash_bits]
  var at: Size = 0, literals_start: Size = 0
  while at + min_length + margin <= input.size {
    invariant writer.is_between_tokens(),
      writer.sources().size == literals_start,
      literals_start <= at
    invariant spells(writer.sources(), input, 0), are_counted(writer.sources(), chains.depths)

    word = input.load_le64(at)
    slot = hash(word)
    distance = Int(u16.wrap(at) -% recent[slot])
    if distance > 0 and input.load_le32(at - distance) == u32.wrap(word) {
      start = match_start(input, chains, at, distance, literals_start)
      if chains.try_copy(input, start, distance, at + min_length - start) is some(reference) {
        writer.add_copy(input[literals_start..start], reference)

        // A copy that's remembered takes its source's slot. It stays in the window longer, but
        // later matches are then deeper, and the limit cuts them short. So it has to leave most of
        // the limit unused. A quarter is no exact rule: on source code, a half packed worse at
        // small limits, and an eighth at large ones. Changing it needs a new `packing_version`.
        if chains.depths[at] < chain_limit / 4 { recent[slot] = u16.wrap(at) }
        at = start + reference.length
        literals_start = at
        continue
      }
    }

    recent[slot] = u16.wrap(at)

    // The longer it is since the last copy, the less likely the next, so look less often.
    at += 1 + (at - literals_start) / 64
  }

  writer.add_literals(input[literals_start..])
  prove every i in 0..input.size { format.chain_length(writer.sources(), i) <= chain_limit } by {
    format.depth_bounds_chain(writer.sources(), chains.depths, i)
  }

  writer.finish()
}

inline fn hash(word: u64) -> Size {
  Int(((word <<% (64 - 8 * hashed_bytes)) *% 0x9e37_79b9_7f4a_7c15) >> (64 - hash_bits))
}

// Follows a match that was found at `at` back into the literals before it.
inline fn match_start(
  input: [u8],
  chains: Chains,
  at: Size,
  distance: Distance,
  literals_start: Size,
) -> Size {
  earliest = max(max(literals_start, distance), at - (max_length - min_length))
  var start = at
  while start > earliest
      and input[start - 1] == input[start - 1 - distance]
      and chains.may_copy(start - 1 - distance) {
    start -= 1
  }

  start
}
