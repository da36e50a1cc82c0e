import ./disks { Few, Stroke, blank }
import ./samples { forged_frame }
import ./sectors { SectorRange }

fn surveyed(image: [u8], listed: [Int] = []) -> List<Fragment> {
  ranges = listed.map(block => SectorRange { first: block, last: block })
  var survey = Survey(LostSectors(ranges, frame_size))
  for block in image.chunks(frame_size) { survey.add(block) }
  survey.finish()
}

// Returns the block and the frame number of each candidate that counts.
fn places(image: [u8], listed: [Int] = []) -> List<(Int, Int)> {
  surveyed(image, listed).flat_map(
    fragment => List.filled_by(
      fragment.end - fragment.first,
      i => (fragment.first + i + fragment.piece.shift, fragment.first + i),
    )
  )
}

test "the blocks that count are the model's" (
  seed: u32,
  strokes: List<(Few, Stroke)>,
  listed: List<Few>,
) {
  image = disks.crowded(seed, strokes)
  blocks = listed.map(block => 3 * block)
  expect places(image, blocks) == disks.counted(image, blocks).map(one => (one.block, one.number))
}

test "a frame needs a witness, unless it's frame 0" {
  expect places(concat([blank, forged_frame(0, 0)])) == [(1, 0)]
  expect places(forged_frame(5, 2000, is_last: each(false, true))) == []
  expect places(concat([forged_frame(5, 2000), forged_frame(6, 2400)])) == [(0, 5), (1, 6)]
}

test "a witness may be far away, with other pieces between" {
  later = forged_frame(9, 4000)
  image = concat([forged_frame(5, 2000), forged_frame(0, 0), later, blank, later])
  expect places(image) == [(0, 5), (1, 0), (4, 9)]
}

test "a block is no witness if it's another file's, out of step, listed or short" {
  one = forged_frame(5, 2000)
  other = each(forged_frame(6, 2400, file_id: 2), forged_frame(7, 2800), forged_frame(5, 2000))
  expect places(one + other) == []
  expect places(concat([one, forged_frame(6, 2400)]), listed: [each(0, 1)]) == []
  expect places(concat([one, forged_frame(6, 2400)[..511]])) == []
}

test "a candidate's position is at least 256 times its number" {
  number = each(1, 1000, (1 << 32) - 2)
  next = forged_frame(number + 1, 256 * (number + 1))
  expect places(forged_frame(number, 256 * number) + next) == [(0, number), (1, number + 1)]
  expect places(forged_frame(number, 256 * number - 1) + next) == []
}

test "frames that touch are kept as one fragment, whatever their markers say" {
  image = List.filled_by(50, number => forged_frame(number, 20_000, is_last: number >= 7)).flatten()
  piece = Piece { file_id: 0xaaaa_0001, shift: 1 }
  expect surveyed(blank + image) == [Fragment { piece, first: 0, end: 50, last_frame: 7 }]
}
