// Puts one packed file together from its fragments. It keeps no frames, but reads them again from
// the image: once to check that they agree, and once to write them.
import io
import ./decoder { id_text }
import ./frames { Marker, frame_size }
import ./pieces { Fragment, Piece, min_span }
import ./transcripts { Transcript }

// How many frames are read at a time.
const batch_size = 128

const blank = [u8(0); frame_size]

// Why no file can be gathered. The offsets are in the image.
pub type Obstacle =
  | no_choice(only_id: u32?, found: List<u32>)
  | disagreement(offset: Int, other_offset: Int)

Obstacle is Shown {
  fn text(self) -> Text {
    match self {
      :no_choice(_, []) => "the image has no packed file"
      :no_choice(some(id), found) => "the image has no file {id_text(id)}, only {id_list(found)}"
      :no_choice(none, found) => "the image has the files {id_list(found)} (--id chooses one)"
      :disagreement(offset, other_offset) =>
        "the frames at bytes {offset} and {other_offset} disagree (list the wrong one as lost)"
    }
  }
}

fn id_list(ids: [u32]) -> Text { ids.map(id => id_text(id)).join(", ") }

// Returns fragments that have each of the chosen file's frames once, in order.
pub fn plan(image: io.File, fragments: [Fragment], only_id: u32?) -> List<Fragment> {
  file_id = choose(fragments, only_id)
  own = fragments.filter(fragment => fragment.piece.file_id == file_id)
  distinct = without_repeats(image, own.sorted_by(fragment => fragment.first))
  check_order(image, distinct)
  distinct
}

fn choose(fragments: [Fragment], only_id: u32?) -> u32 {
  found = Set.of(fragments.map(fragment => fragment.piece.file_id)).keys()
  match only_id {
    some(id) if found.has(id) => id
    none if found.size == 1 => found[0]
    else => fail Obstacle.no_choice(only_id, found)
  }
}

// The fragments are sorted by their first frames. So whatever one repeats is all in the earlier
// fragment that reaches furthest, and only has to be compared with that.
fn without_repeats(image: io.File, sorted: [Fragment]) -> List<Fragment> {
  var distinct = List<Fragment>()
  for fragment in sorted {
    var first = fragment.first
    if distinct.last() is some(furthest) and first < furthest.end {
      first = min(fragment.end, furthest.end)
      compare(image, furthest.piece, fragment.piece, fragment.first, first)
    }

    if first < fragment.end { distinct.push(Fragment { ..fragment, first }) }
  }

  distinct
}

// Fails unless two pieces have the same frames from `first` to just before `end`.
fn compare(image: io.File, piece: Piece, other: Piece, first: Size, end: Size) {
  var number = first
  while number < end {
    ours = read_batch(image, piece, number, end)
    theirs = read_batch(image, other, number, end)
    for i in 0..ours.size / frame_size {
      if ours.chunk(i, frame_size) != theirs.chunk(i, frame_size) {
        fail Obstacle.disagreement(piece.offset_of(number), other.offset_of(number))
      }

      number += 1
    }
  }
}

data Sighting { piece: Piece, number: Size, marker: Marker }

fn check_order(image: io.File, distinct: [Fragment]) {
  var previous: Sighting? = none
  for fragment in distinct {
    var number = fragment.first
    while number < fragment.end {
      batch = read_batch(image, fragment.piece, number, fragment.end)
      for i in 0..batch.size / frame_size {
        marker = reopen(image, fragment.piece, number, batch.chunk(i, frame_size))
        next = Sighting { piece: fragment.piece, number, marker }
        if previous is some(earlier) and not may_follow(earlier, next) {
          fail Obstacle.disagreement(earlier.offset(), next.offset())
        }

        previous = next
        number += 1
      }
    }
  }
}

fn Sighting.offset(self) -> Int { @piece.offset_of(@number) }

fn may_follow(earlier: Sighting, next: Sighting) -> Bool {
  missing = next.number - earlier.number - 1
  not earlier.marker.is_last and next.marker.position - earlier.marker.position > min_span * missing
}

// Writes each frame of a plan at its own place, and zeros for those that are missing before it.
pub fn write_frames(
  image: io.File,
  distinct: [Fragment],
  write: fn([u8]) fails io.Error,
) -> Transcript {
  var output = Transcript(), number: Size = 0
  for fragment in distinct {
    while number < fragment.first {
      output.send(blank, write)
      number += 1
    }

    while number < fragment.end {
      batch = read_batch(image, fragment.piece, number, fragment.end)
      for i in 0..batch.size / frame_size {
        frame = batch.chunk(i, frame_size)
        _ = reopen(image, fragment.piece, number, frame)
        output.send(frame, write)
        number += 1
      }
    }
  }

  output
}

// Reads a piece's frames from `first` on, stopping at `end` if that's within a batch.
fn read_batch(image: io.File, piece: Piece, first: Size, end: Size) -> List<u8> {
  size = min(end - first, batch_size) * frame_size
  image.read_exact(piece.offset_of(first), size) else fail image.error(:changed)
}

// The frame was intact when it was found, so this only fails if the image has changed since.
fn reopen(image: io.File, piece: Piece, number: Size, frame: [u8]) -> Marker {
  if frames.open(number, frame) is some((marker, _)) and marker.file_id == piece.file_id {
    return marker
  }

  fail image.error(:changed)
}
