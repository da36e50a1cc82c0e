// Disk images for tests, and a slow and plain reading of what's in one, by README.md's rules for
// scan and gather. That reading shares no code with the program.
import crc
import random
import ./samples { forged_frame }

pub const blank = List.filled(512, u8(0))

pub type Few = Int where 0 <= it < 8

// Something that's written over a disk. Each file has 8 frames.
pub type Stroke =
  | own_frames(is_other_file: Bool, first: Few, count: Few)
  | odd_frame(number: Few, position: Few, is_last: Bool)
  | noise
  | damage

// Returns a small disk that's so crowded that fragments overwrite, repeat and contradict each
// other.
pub fn crowded(seed: Int, strokes: [(Few, Stroke)]) -> List<u8> {
  var rng = random.new(seed), image = List.filled(24 * 512 + rng.below(512), u8(0))
  for (shift, stroke) in strokes {
    match stroke {
      :own_frames(is_other_file, first, count) => for number in first..min(first + count + 1, 8) {
        file_id: u32 = if is_other_file { 0xb2 } else { 0xaaaa_0001 }
        own = forged_frame(number, 300 * number, is_last: number == 7, file_id: file_id)
        image.chunk(number + 2 * shift, 512).copy_from(own)
      }
      :odd_frame(number, position, is_last) => {
        odd = forged_frame(number, max(256 * number + 128 * (position - 2), 0), "odd", is_last)
        image.chunk(number + 2 * shift, 512).copy_from(odd)
      }
      :noise => image.chunk(rng.below(24), 512).copy_from(rng.bytes(512))
      :damage => image.chunk(rng.below(24), 512)[100..108].copy_from(rng.bytes(8))
    }
  }

  image
}

// Cuts a file into fragments of two or more frames, and shuffles them among other data.
pub fn scattered(seed: Int, file: [u8]) -> List<u8> {
  var rng = random.new(seed), parts = List<List<u8>>(), rest = file
  while not rest.is_empty() {
    wanted = 512 * (2 + rng.below(if rng.chance(0.1) { 300 } else { 3 }))
    size = if rest.size - wanted < 1024 { rest.size } else { wanted }
    parts.push(rest[..size])
    rest = rest[size..]
    if rng.chance(0.5) {
      parts.push(if rng.chance(0.5) { blank } else { rng.bytes(1024) })
    }
  }

  rng.shuffle(edit parts)
  parts.flatten() + rng.bytes(rng.below(512))
}

pub data Found { block: Int, number: Int, id: Int, position: Int, is_last: Bool, bytes: List<u8> }

// This only tries the low numbers that the tests' files have.
fn candidate(block: Int, bytes: [u8]) -> Found? {
  if bytes[4..6] != "F1".bytes and bytes[4..6] != "F.".bytes { return none }
  position = Int(concat([bytes[10..16], [0, 0]]).load_le64(0))
  for number in 0..=min(position / 256, 200) {
    if bytes.load_le32(0) == crc.crc32c(0, concat([u64(number).le_bytes(), bytes[4..]])) {
      id = Int(bytes.load_le32(6))
      return Found { block, number, id, position, is_last: bytes[5] == '.', bytes }
    }
  }

  none
}

// Returns each block that counts, in order.
pub fn counted(image: [u8], listed: [Int]) -> List<Found> {
  var candidates = List<Found>()
  for block in 0..image.size / 512 {
    if not listed.has(block) and candidate(block, image.chunk(block, 512)) is some(found) {
      candidates.push(found)
    }
  }

  candidates.filter(one => {
    piece = candidates.filter(
      other => other.id == one.id and other.block - other.number == one.block - one.number
    )
    piece.size >= 2 or piece.any(other => other.number == 0)
  })
}

fn distinct(numbers: [Int]) -> List<Int> { Set.of(numbers).keys() }

// Returns what scan should print.
pub fn listing(found: [Found]) -> Text {
  var text = "# id offset pieces found total\n"
  for id in distinct(found.map(one => one.id)) {
    own = found.filter(one => one.id == id)
    pieces = distinct(own.map(one => one.block - one.number)).size
    numbers = distinct(own.map(one => one.number)).size
    last = own.filter(one => one.is_last).map(one => one.number).min()
    total = if last is some(number) { "{number + 1}" } else { "?" }
    text.add("{id.hex(8)} {own[0].block * 512} {pieces} {numbers} {total}\n")
  }

  text
}

// Whether the two are among the frames found of one file, and can't both be right.
pub fn disagree(own: [Found], one: Found, other: Found) -> Bool {
  if one.number == other.number { return one.bytes != other.bytes }
  if one.number > other.number { return false }
  is_next = not own.any(between => one.number < between.number < other.number)
  missing = other.number - one.number - 1
  one.is_last or (is_next and other.position - one.position <= 256 * missing)
}

// Returns what gather should write, if the frames agree.
pub fn gathered(own: [Found]) -> List<u8> {
  var file = List<u8>()
  for one in own {
    file.grow_to(max(file.size, (one.number + 1) * 512), 0)
    file.chunk(one.number, 512).copy_from(one.bytes)
  }

  file
}
