// The list of lost sectors. They're counted from 0 at the start of the input.
import ./frames { frame_size }

pub type SectorSize = Int where it >= 1

pub data SectorRange { first: Int, last: Int } where 0 <= first <= last

pub data BadSector { item: Text }

const line_endings = ascii_set("\n\r")
const separators = ascii_set(", \t")

// Reads numbers and ranges such as "3,17-20", between commas, spaces or lines. # starts a comment.
pub fn parse(text: Str) -> List<SectorRange> fails BadSector {
  var ranges = List<SectorRange>()
  for line in text.split_in(line_endings) {
    for item in line.cut('#').0.split_in(separators) {
      if not item.is_empty() { ranges.push(parse_range(item) else fail BadSector { item }) }
    }
  }

  ranges
}

fn parse_range(item: Str) -> SectorRange? {
  (low, high) = item.cut('-')
  first = try low.parse_digits(10)
  last = try (high else low).parse_digits(10)
  if first <= last { SectorRange { first, last } } else { none }
}

// Says of each frame in turn whether it's lost. The ranges before `passed` lie behind it.
pub type LostSectors {
  ranges: List<SectorRange>,
  sector_size: SectorSize,
  passed: Size = 0,
  pub readonly next_frame: Size = 0,
} where passed <= ranges.size
  claim every i in 0..@ranges.size {
    every j in i..@ranges.size { @ranges[i].first <= @ranges[j].first }
  }
  claim every i in 0..@passed {
    (@ranges[i].last + 1) * @sector_size <= @next_frame * frame_size
  }

// Whether any byte of the frame is in one of the range's sectors.
spec fn overlaps(range: SectorRange, sector_size: Int, frame: Int) -> Bool {
  range.first * sector_size < (frame + 1) * frame_size
    and frame * frame_size < (range.last + 1) * sector_size
}

pub spec fn is_listed(ranges: [SectorRange], sector_size: Int, frame: Int) -> Bool {
  any range in ranges { overlaps(range, sector_size, frame) }
}

pub spec fn LostSectors.lists(self, frame: Int) -> Bool { is_listed(@ranges, @sector_size, frame) }

// The ranges may overlap, and be in any order.
pub fn LostSectors.new(ranges: [SectorRange], sector_size: SectorSize) -> LostSectors {
  claim is_permutation(result.ranges, ranges),
    result.sector_size == sector_size,
    result.next_frame == 0
  claim every frame: Int { result.lists(frame) == is_listed(ranges, sector_size, frame) }

  LostSectors { ranges: ranges.sorted_by(range => range.first), sector_size }
}

// Moves past a frame, and returns whether any of it lies in a lost sector.
pub fn LostSectors.next_is_lost(edit self) -> Bool {
  claim result == any range in @ranges { overlaps(range, @sector_size, old @next_frame) }
  claim @next_frame == old @next_frame + 1, @ranges == old @ranges, @sector_size == old @sector_size

  first = @next_frame * frame_size / @sector_size
  last = (@next_frame * frame_size + frame_size - 1) / @sector_size
  while @passed < @ranges.size and @ranges[@passed].last < first { @passed += 1 }
  @next_frame += 1
  @passed < @ranges.size and @ranges[@passed].first <= last
}

// Whether the list names a sector that comes after all the frames so far.
pub fn LostSectors.has_later(self) -> Bool {
  sector_count = (@next_frame * frame_size).ceil_div(@sector_size)
  @ranges.any(range => range.last >= sector_count)
}
