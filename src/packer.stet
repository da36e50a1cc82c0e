// Turns an input into the frames of a packed file.
import parallel
import ./format { Source, file_sources, has_markers, is_packed, is_packing }
import ./frames { Marker, Position, frame_size }
import ./matcher
import ./tokens { all_sources }

// Segments are packed side by side, so none copies from another. The format doesn't know of them.
pub const segment_size = 1 << 20

// The input has more bytes than a marker can count.
pub data TooLarge {}

// For proofs, `input` has all the batches so far, and `output` all the frames that were returned.
pub type Packer {
  pub readonly file_id: u32,
  pub readonly chain_limit: u8,
  frame_count: Size = 0,
  position: Position = 0,
  pub readonly input: ProofOnly<List<u8>> = proof_only([]),
  pub readonly output: ProofOnly<List<u8>> = proof_only([]),
}

// Whether the output is the input so far, packed, and lacks only its last frame.
pub spec fn Packer.takes_more(self) -> Bool {
  @has_written([], is_finished: false) and is_packing(@sources_with([]), @input, @chain_limit)
}

// These two are about the output followed by some frames that haven't been returned yet.
spec fn Packer.sources_with(self, more: [u8]) -> [Source] {
  file_sources(@output + more, @frame_count)
}

spec fn Packer.has_written(self, more: [u8], is_finished: Bool) -> Bool {
  @output.size + more.size == @frame_count * frame_size
    and has_markers(@output + more, @file_id, is_finished)
    and @sources_with(more).size == @position
}

pub fn Packer.new(file_id: u32, chain_limit: u8) -> Packer {
  claim result.takes_more(), result.input.size == 0, result.output.size == 0
  claim result.file_id == file_id, result.chain_limit == chain_limit

  Packer { file_id, chain_limit }
}

// Returns the frames for the next batch of the input. Only the last batch may be empty.
pub fn Packer.add(edit self, batch: [u8], is_last: Bool) -> List<u8> uses nothing {
  require is_last or not batch.is_empty()
  proved require @takes_more()
  claim @file_id == old @file_id, @chain_limit == old @chain_limit
  claim fails == (old @input.size + batch.size >= 1 << 48)
  claim if succeeds {
    @input == old @input + batch and @output == old @output + result
  }

  claim if succeeds {
    if is_last { is_packed(@output, @input, @file_id, @chain_limit) } else { @takes_more() }
  }

  segments = if batch.is_empty() { [batch].list() } else { batch.chunks(segment_size).list() }
  chain_limit = @chain_limit
  tokenized = parallel.map(segments, segment => matcher.tokenize(segment, chain_limit))
  end = @frame_count + tokenized.sum(payloads => payloads.size)

  var packed = List<u8>()
  packed.reserve((end - @frame_count) * frame_size)
  for i, payloads in tokenized {
    invariant @frame_count + tokenized[i..].sum(later => later.size) == end
    invariant @has_written(packed, is_finished: is_last and @frame_count == end)
    invariant is_packing(@sources_with(packed), @input + joined(segments[..i]), chain_limit)

    spec earlier = @sources_with(packed)
    spec done = @input + joined(segments[..i])
    proof format.packings_join(earlier, done, all_sources(payloads), segments[i], chain_limit)
    prove done.size + segments[i].size <= @input.size + batch.size by {
      flat_map_join(segments[..i + 1], segments[i + 1..], segment => segment)
    }

    for j, payload in payloads {
      invariant @frame_count + payloads.size - j + tokenized[i + 1..].sum(later => later.size)
        == end
      invariant @has_written(packed, is_finished: is_last and @frame_count == end)
      invariant @sources_with(packed) == earlier + all_sources(payloads[..j])

      ends_file = is_last and @frame_count + 1 == end
      marker = Marker { file_id: @file_id, position: @position, is_last: ends_file }
      frame = frames.seal(@frame_count, marker, payload.bytes)
      proof format.one_more_frame(@output + packed, frame, @file_id)
      proof tokens.one_more_payload(payloads, j)
      prove @position + payload.span <= done.size + segments[i].size
      packed.extend(frame)
      @position = Position.of(@position + payload.span) else fail TooLarge {}
      @frame_count += 1
    }
  }

  @input = proof_only(@input + batch)
  @output = proof_only(@output + packed)
  packed
}

spec fn joined(segments: [[u8]]) -> [u8] { segments.flat_map(segment => segment) }
