// Turns an input into the frames of a packed file.
import parallel
import ./frames { Marker, Position, frame_size }
import ./matcher

// Segments are packed side by side, so none copies from another. The format doesn't know of them.
pub const segment_size = 1 << 20

// The input has more bytes than a marker can count.
pub data TooLarge {}

pub type Packer { file_id: u32, chain_limit: u8, frame_count: Size = 0, position: Position = 0 }

pub fn Packer.new(file_id: u32, chain_limit: u8) -> Packer { Packer { file_id, chain_limit } }

// Returns the frames for the next piece of the input. Only the last piece may be empty.
pub fn Packer.add(edit self, piece: [u8], is_last: Bool) -> List<u8> {
  require is_last or not piece.is_empty()

  segments = if piece.is_empty() { [piece].list() } else { piece.chunks(segment_size).list() }
  chain_limit = @chain_limit
  tokenized = parallel.map(segments, segment => matcher.tokenize(segment, chain_limit))
  end = @frame_count + tokenized.sum(payloads => payloads.size)

  var packed = List<u8>()
  packed.reserve((end - @frame_count) * frame_size)
  for payloads in tokenized {
    for payload in payloads {
      ends_file = is_last and @frame_count + 1 == end
      marker = Marker { file_id: @file_id, position: @position, is_last: ends_file }
      packed.extend(frames.seal(@frame_count, marker, payload.bytes))
      @position = Position.of(@position + payload.span) else fail TooLarge {}
      @frame_count += 1
    }
  }

  packed
}
