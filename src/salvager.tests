import random
import ./frames { frame_size }
import ./model { Salvaged }
import ./samples { forged_frame }
import ./sectors { SectorRange }
import ./tokens { max_distance, max_length, max_span }

fn salvaged(image: [u8], listed: [Int], only_id: u32? = none) -> Salvaged {
  ranges = listed.map(number => SectorRange { first: number, last: number })
  var salvager = Salvager(LostSectors(ranges, frame_size), only_id)
  var data = List<u8>(), map = List<u8>()
  for frame in image.chunks(frame_size) {
    salvager.add(frame, bytes => data.extend(bytes), line => map.extend(line))
  }

  result = Salvaged { data, map: map.utf8_lossy() + salvager.map_ending() }
  expect salvager.has_holes() == (result.map.lines().size > 1)
  result
}

// Returns the start and end of each hole whose size is known.
fn holes_in(map: Str) -> List<(Int, Int)> {
  map.lines().filter_map(line => {
    [start, size, _] = line.words().list() else return none
    (try start.to_int(), try start.to_int() + try size.to_int())
  })
}

// This reads the map as a user would, and knows nothing of the format.
fn expect_truthful(result: Salvaged, original: [u8]) {
  var expected = copy original[..result.data.size]
  for (start, end) in holes_in(result.map) { expected[start..end].fill(0) }
  expect result.data == expected
  expect result.map.ends_with("end {original.size}\n")
    or result.map.ends_with("{result.data.size} ? lost\nend ?\n")
}

type Harm = untouched | blank | noise | one_bit | misplaced

test "salvage recovers exactly what didn't depend on the loss" (
  seed: u32,
  limit: u8,
  harms: List<(u8, Harm, Bool)>,
) {
  var rng = random.new(seed)
  original = samples.repetitive(seed, rng.below(40_000))
  packed = samples.packed(original, limit)
  count = packed.size / frame_size
  var image = copy packed, listed = List<Int>(), lost = List<Int>()
  for (choice, harm, is_listed) in harms {
    number = Int(choice) % count
    if lost.has(number) { continue }
    edit frame = image.chunk(number, frame_size)
    match harm {
      :untouched => {}
      :blank => frame.fill(0)
      :noise => frame.copy_from(rng.bytes(frame_size))
      :one_bit => frame[rng.below(frame_size)] ^= 16
      :misplaced => frame.copy_from(packed.chunk(rng.below(count), frame_size))
    }

    if is_listed { listed.push(number) }
    if is_listed or frame != packed.chunk(number, frame_size) { lost.push(number) }
  }

  result = salvaged(image, listed)
  expect_truthful(result, original)
  expect result == model.salvaged(packed, lost)
}

test "every choice of lost frames in a small file" {
  original = samples.repetitive(4, 12_000)
  packed = samples.packed(original)
  count = packed.size / frame_size
  expect count >= 4
  for choice in 0..1 << count {
    lost = List.filled_by(count, i => i).filter(i => (choice >> i) & 1 == 1)
    result = salvaged(packed, lost)
    expect_truthful(result, original)
    expect result == model.salvaged(packed, lost)
  }
}

test "losses that are far apart, or longer than the window" {
  original = samples.repetitive(6, 900_000)
  packed = samples.packed(original, 8)
  lost = [0, 300] + List.filled_by(60, i => 500 + i)
  result = salvaged(packed, lost)
  expect_truthful(result, original)
  expect result == model.salvaged(packed, lost)
}

test "the chain limit bounds how far a loss spreads" {
  limit = each<u8>(0, 1, 2)
  var rng = random.new(7)
  original = rng.bytes(20_000).repeat(20)
  result = salvaged(samples.packed(original, limit), [0])
  expect_truthful(result, original)
  holes = holes_in(result.map)
  expect holes[holes.size - 1].1 <= holes[0].1 + Int(limit) * (max_distance + max_length)
  expect (holes.size > 1) == (limit > 0)
}

test "a file that's cut short has an open end" (cut: u16) {
  packed = samples.packed(samples.repetitive(8, 12_000))
  size = Int(cut) % packed.size
  lost = List.filled_by(packed.size / frame_size, i => i).filter(i => i >= size / frame_size)
  expect salvaged(packed[..size], []) == model.salvaged(packed, lost)
}

test "a listed sector isn't believed, even with a good checksum" {
  packed = samples.packed(samples.repetitive(8, 12_000))
  image = forged_frame(0, 0, [0x10, '!'], is_last: false) + copy packed[frame_size..]
  expect salvaged(image, [0]) == model.salvaged(packed, [0])
}

test "a sector of another version of the file is never taken for this one's" {
  original = samples.repetitive(9, 12_000)
  packed = samples.packed(original, file_id: 1)
  other = samples.packed(original.map(byte => byte ^ 1), file_id: 2)
  number = each(0, 2, packed.size / frame_size - 1)
  var image = copy packed
  image.chunk(number, frame_size).copy_from(other.chunk(number, frame_size))
  expect salvaged(image, []) fails :mixed(_, _, _)
  expect salvaged(image, [], only_id: 1) == model.salvaged(packed, [number])
  expect salvaged(image, [number]) == model.salvaged(packed, [number])
}

type State = own | listed | broken | foreign

test "the summary says what became of each frame" (states: List<State>) {
  var image = List<List<u8>>(), ranges = List<SectorRange>()
  for number, state in states {
    var frame = forged_frame(number, 0, file_id: if state is :foreign { 2 } else { 1 })
    if state is :broken { frame[99] = 1 }
    if state is :listed { ranges.push(SectorRange { first: number, last: number }) }
    image.push(frame)
  }

  var salvager = Salvager(LostSectors(ranges, frame_size), only_id: 1)
  for frame in image {
    salvager.add(frame, _ => {}, _ => {})
  }

  broken = states.count(state => state is :broken).with_noun("frame", "frames")
  foreign = states.count(state => state is :foreign).with_noun("frame", "frames")
  var expected = "recovered 0 of 0 bytes\n"
  expected.add(
    if states.has(:own) {
      "the end is lost, so the original was longer than that\n"
    } else if states.has(:foreign) {
      "no intact frame has that id\n"
    } else {
      "no frame is intact, so this may not be a packed file\n"
    }
  )

  if states.find(:broken) is some(first) {
    expected.add("found damage that wasn't listed in {broken}, the first at byte {first * 512}\n")
  }

  if states.has(:foreign) {
    expected.add("left out {foreign} with another id, such as 00000002\n")
  }

  expect salvager.summary() == expected
}

test "a short file that was written over the start doesn't hide the rest" {
  packed = samples.packed(samples.repetitive(9, 12_000), file_id: 1)
  image = samples.packed("short", file_id: 2) + copy packed[frame_size..]
  expect salvaged(image, []) fails :mixed(1, 2, 1)
}

test "slack after the file's end is ignored" {
  packed = samples.packed("text")
  expect salvaged(packed + List.filled(700, u8(0)), [1]) == model.salvaged(packed, [])
}

test "a marker can't go back, come after the end, or skip more than the lost frames could hold" {
  start = forged_frame(0, 0, [0x20, 'a', 'b'], is_last: false) + List.filled(frame_size, u8(0))
  expect salvaged(start + forged_frame(2, 2 + max_span, [], is_last: true), []).map
    == "2 {max_span} lost\nend {2 + max_span}\n"
  position = each(1, 3 + max_span, (1 << 48) - 1)
  expect salvaged(start + forged_frame(2, position, [], is_last: true), []) fails :impossible(2)
  ended = forged_frame(0, 0, [], is_last: true)
  expect salvaged(ended + forged_frame(1, 0, [], is_last: true), []) fails :impossible(1)
}
