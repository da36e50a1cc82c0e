// What a packed file means, for claims to use. It's read plainly from the descriptions at the top
// of frames.stet and tokens.stet, shares no code or constants with them, and is never built.
import crc

part proofs/format

// Where a byte of the original comes from. If a copy is longer than its distance, the bytes past
// that are repeats. A token that runs past its payload's end is malformed, and a byte whose frame
// is gone is lost.
pub spec type Source = literal(u8) | copied(distance: Int, is_repeat: Bool) | malformed | lost

// `next` is where the following token starts. If there's no copy, `length` is 0.
pub spec data Token { first_literal: Int, count: Int, distance: Int, length: Int, next: Int }

pub spec fn byte_at(bytes: [u8], at: Int) -> Int {
  if 0 <= at < bytes.size { bytes[at] } else { 0 }
}

pub spec fn token_at(payload: [u8], from: Int) -> Token {
  high = byte_at(payload, from) / 16
  low = byte_at(payload, from) % 16
  first_literal = from + if high == 15 { 2 } else { 1 }
  count = high + if high == 15 { byte_at(payload, from + 1) } else { 0 }
  rest = first_literal + count
  if low == 0 {
    return Token { first_literal, count, distance: 0, length: 0, next: rest }
  }

  Token {
    first_literal,
    count,
    distance: byte_at(payload, rest) + 256 * byte_at(payload, rest + 1),
    length: 3 + low + if low == 15 { byte_at(payload, rest + 2) } else { 0 },
    next: rest + if low == 15 { 3 } else { 2 },
  }
}

pub spec fn literal_sources(bytes: [u8]) -> [Source] { bytes.map(byte => Source.literal(byte)) }

pub spec fn copy_sources(distance: Int, length: Int) -> [Source] {
  range_list(0, length).map(i => Source.copied(distance, i >= distance))
}

pub spec fn token_sources(payload: [u8], token: Token) -> [Source] {
  literals = payload.slice(token.first_literal, token.first_literal + token.count) else []
  literal_sources(literals) + copy_sources(token.distance, token.length)
}

// The source of each byte that a payload's tokens stand for, starting with the token at `from`.
pub spec fn payload_sources(payload: [u8], from: Int) -> [Source] {
  decreases payload.size - from

  if byte_at(payload, from) == 0 { return [] }
  token = token_at(payload, from)
  if token.next > payload.size { return [:malformed] }
  token_sources(payload, token) + payload_sources(payload, token.next)
}

// Whether all the sources are literals, or copies from no further back than `history` bytes before
// the first.
pub spec fn are_in_reach(sources: [Source], history: Int) -> Bool {
  every i, source in sources {
    source is :literal(_)
      or (source is :copied(distance, _) and 1 <= distance <= min(history + i, 65_535))
  }
}

// Whether the source gives the original's byte at `at`.
pub spec fn yields(source: Source, original: [u8], at: Int) -> Bool {
  0 <= at < original.size and match source {
    :literal(byte) => original[at] == byte
    :copied(distance, _) =>
      1 <= distance <= min(at, 65_535) and original[at] == original[at - distance]
    :malformed | :lost => false
  }
}

// Whether the sources give the original's bytes from `start` on.
pub spec fn spells(sources: [Source], original: [u8], start: Int) -> Bool {
  every i, source in sources { yields(source, original, start + i) }
}

// The number of copies between a byte and the literal that it began as. A repeat has the same
// source as the byte that it repeats.
pub spec fn chain_length(sources: [Source], at: Int) -> Int {
  decreases at

  if 0 <= at < sources.size
      and sources[at] is :copied(distance, is_repeat)
      and 1 <= distance <= at {
    chain_length(sources, at - distance) + Int(not is_repeat)
  } else {
    0
  }
}

// Whether the sources give the whole original, with no chain that's longer than the limit.
pub spec fn is_packing(sources: [Source], original: [u8], limit: Int) -> Bool {
  sources.size == original.size
    and spells(sources, original, 0)
    and every at in 0..sources.size { chain_length(sources, at) <= limit }
}

// The parts of a frame. Numbers are little-endian.
spec fn le16_at(frame: [u8], at: Int) -> Int { byte_at(frame, at) + 256 * byte_at(frame, at + 1) }

spec fn le32_at(frame: [u8], at: Int) -> Int {
  le16_at(frame, at) + 65_536 * le16_at(frame, at + 2)
}

pub spec fn id_of(frame: [u8]) -> Int { le32_at(frame, 6) }
pub spec fn position_of(frame: [u8]) -> Int { le32_at(frame, 10) + (le16_at(frame, 14) << 32) }
pub spec fn is_last_frame(frame: [u8]) -> Bool { byte_at(frame, 5) == '.' }
pub spec fn payload_of(frame: [u8]) -> [u8] { frame[min(16, frame.size)..] }
pub spec fn frame_sources(frame: [u8]) -> [Source] { payload_sources(payload_of(frame), 0) }

// Whether the frame is whole, and has the right checksum for this place in a file.
pub spec fn is_intact(number: Int, frame: [u8]) -> Bool {
  0 <= number < 1 << 64
    and frame.size == 512
    and frame[4] == 'F'
    and frame[5] is '1' | '.'
    and le32_at(frame, 0) == crc.crc32c_of(crc.crc32c_of(0, u64(number).le_bytes()), frame[4..])
}

// The last frame is short if the file ends partway through it.
pub spec fn frame_at(file: [u8], number: Int) -> [u8] {
  file[(number * 512).clamp(0, file.size)..(number * 512 + 512).clamp(0, file.size)]
}

// The source of each byte that a file's first `count` frames stand for.
pub spec fn file_sources(file: [u8], count: Int) -> [Source] {
  decreases count

  if count <= 0 { return [] }
  file_sources(file, count - 1) + frame_sources(frame_at(file, count - 1))
}

// Whether every frame is intact, has this id, and says where its bytes go. Only the last one says
// that it ends the file, and only if the file is finished.
pub spec fn has_markers(file: [u8], file_id: Int, is_finished: Bool) -> Bool {
  file.size % 512 == 0 and every number in 0..file.size / 512 {
    is_intact(number, frame_at(file, number))
      and id_of(frame_at(file, number)) == file_id
      and position_of(frame_at(file, number)) == file_sources(file, number).size
      and is_last_frame(frame_at(file, number)) == (is_finished and number == file.size / 512 - 1)
  }
}

// Whether this is a whole packed file of the original, with no chain that's longer than the limit.
pub spec fn is_packed(file: [u8], original: [u8], file_id: Int, limit: Int) -> Bool {
  file.size > 0
    and original.size < 1 << 48
    and has_markers(file, file_id, is_finished: true)
    and is_packing(file_sources(file, file.size / 512), original, limit)
}

pub spec data Packing { file: List<u8>, original: List<u8>, file_id: Int, limit: Int }

pub spec fn Packing.is_valid(self) -> Bool { is_packed(@file, @original, @file_id, @limit) }

pub spec data Contents { file_id: Int, position: Int, is_last: Bool, sources: [Source] }

pub spec fn contents_of(frame: [u8]) -> Contents {
  Contents {
    file_id: id_of(frame),
    position: position_of(frame),
    is_last: is_last_frame(frame),
    sources: frame_sources(frame),
  }
}

pub spec fn lost_sources(count: Int) -> [Source] { range_list(0, count).map(_ => Source.lost) }

// The source of each byte, if only some of a file's frames are left. Each says where it goes.
pub spec fn placed_sources(frames: [Contents?]) -> [Source] {
  last = frames.last() else return []
  earlier = placed_sources(frames[..frames.size - 1])
  frame = last else return earlier
  earlier + lost_sources(frame.position - earlier.size) + frame.sources
}

// The byte that its chain of copies leads to, or none if that ends at a lost one.
pub spec fn value_of(sources: [Source], at: Int) -> u8? {
  decreases at

  match try sources.get(at) {
    :literal(byte) => byte
    :copied(distance, _) if distance >= 1 => value_of(sources, at - distance)
    else => none
  }
}
