// Puts one packed file together from its fragments. It keeps no frames, but reads them again from
// the image: once to check that they agree, and once to write them.
import io
import ./format { frame_at }
import ./frames { Marker, frame_size, id_text }
import ./images { Place, agree, all_agree, counts, has_frame, is_blank, is_gathered, is_meant }
import ./pieces { Fragment, Piece, are_found_in, is_in, min_span }
import ./sectors { LostSectors }
import ./transcripts { Transcript }

part proofs/gatherer

// How many frames are read from the image at a time.
const frames_per_batch = 128

const blank = [u8(0); frame_size]

// Why no file can be gathered. The offsets are in the image.
pub type Obstacle =
  | no_choice(only_id: u32?, found: List<u32>)
  | disagreement(offset: Int, other_offset: Int)

Obstacle is Shown {
  fn text(self) -> Text {
    match self {
      :no_choice(_, []) => "the image has no packed file"
      :no_choice(some(id), found) => "the image has no file {id_text(id)}, only {id_list(found)}"
      :no_choice(none, found) => "the image has the files {id_list(found)} (--id chooses one)"
      :disagreement(offset, other_offset) =>
        "the frames at bytes {offset} and {other_offset} disagree (list the wrong one as lost)"
    }
  }
}

fn id_list(ids: [u32]) -> Text { ids.map(id => id_text(id)).join(", ") }

pub spec fn are_in_order(fragments: [Fragment]) -> Bool {
  every i in 0..fragments.size {
    every j in i + 1..fragments.size { fragments[i].end <= fragments[j].first }
  }
}

// Whether the fragments have only frames of this file that count, and have a copy of each.
pub spec fn is_plan(distinct: [Fragment], image: [u8], lost: LostSectors, file_id: Int) -> Bool {
  distinct.size > 0
    and (every fragment in distinct {
      fragment.piece.file_id == file_id and every number in fragment.first..fragment.end {
        counts(image, lost, fragment.piece.place(number))
      }
    })
    and every place: Place {
      if counts(image, lost, place) and place.file_id == file_id {
        include_frame(distinct, place.number, frame_at(image, place.block), image)
      }
    }
}

// Returns fragments that have each of the chosen file's frames once, in order.
pub fn plan(image: io.File, fragments: [Fragment], only_id: u32?) -> List<Fragment> {
  claim if succeeds { are_in_order(result) and result.size > 0 }
  claim every bytes: List<u8> {
    every lost: LostSectors {
      if succeeds and io.holds(image.name, bytes) and are_found_in(fragments, bytes, lost) {
        is_meant(bytes, lost, only_id, result[0].piece.file_id)
          and is_plan(result, bytes, lost, result[0].piece.file_id)
      }
    }
  }

  claim every bytes: List<u8> {
    every lost: LostSectors {
      every id: Int {
        if io.holds(image.name, bytes)
            and are_found_in(fragments, bytes, lost)
            and is_meant(bytes, lost, only_id, id)
            and all_agree(bytes, lost, id) {
          never fails Obstacle(_)
        }
      }
    }
  }

  proof chosen_file_is_meant(fragments, only_id)
  file_id = choose(fragments, only_id)
  own = fragments.filter(fragment => fragment.piece.file_id == file_id)
  sorted = own.sorted_by(fragment => fragment.first)
  proof own_fragments_agree(fragments, sorted, file_id)
  distinct = without_repeats(image, sorted)
  proof tails_are_a_plan(fragments, sorted, distinct, file_id)
  check_order(image, distinct)
  distinct
}

fn choose(fragments: [Fragment], only_id: u32?) -> u32 {
  claim if succeeds { is_chosen_file(fragments, only_id, result) }
  claim every file_id: Int {
    if is_chosen_file(fragments, only_id, file_id) { succeeds }
  }

  found = Set.of(fragments.map(fragment => fragment.piece.file_id)).keys()
  match only_id {
    some(id) if found.has(id) => id
    none if found.size == 1 => found[0]
    else => fail Obstacle.no_choice(only_id, found)
  }
}

// The fragments are sorted by their first frames. So whatever one repeats is all in the earlier
// fragment that reaches furthest, and only has to be compared with that.
fn without_repeats(image: io.File, sorted: [Fragment]) -> List<Fragment> {
  proved require every i in 0..sorted.size {
    every j in i..sorted.size { sorted[i].first <= sorted[j].first }
  }

  claim if succeeds { are_in_order(result) and are_tails_of(result, sorted) }
  claim every bytes: List<u8> {
    if succeeds and io.holds(image.name, bytes) { include_all_frames_of(result, sorted, bytes) }
  }

  claim every bytes: List<u8> {
    if io.holds(image.name, bytes) and all_frames_agree(sorted, bytes) { never fails Obstacle(_) }
  }

  var distinct = List<Fragment>()
  for i, fragment in sorted {
    invariant are_in_order(distinct), are_tails_of(distinct, sorted)
    invariant if distinct.last() is some(furthest) {
      any whole in sorted[..i] { whole.piece == furthest.piece and whole.end == furthest.end }
    }

    invariant every bytes: List<u8> {
      if io.holds(image.name, bytes) { include_all_frames_of(distinct, sorted[..i], bytes) }
    }

    var first = fragment.first
    if distinct.last() is some(furthest) and first < furthest.end {
      first = min(fragment.end, furthest.end)
      compare(image, furthest.piece, fragment.piece, fragment.first, first)
    }

    if first < fragment.end { distinct.push(Fragment { ..fragment, first }) }
  }

  distinct
}

// Fails unless two pieces have the same frames from `first` to just before `end`.
fn compare(image: io.File, piece: Piece, other: Piece, first: Size, end: Size) {
  claim every bytes: List<u8> {
    if io.holds(image.name, bytes) and have_same_frames(piece, other, first, end, bytes) {
      never fails Obstacle(_)
    }
  }

  claim every bytes: List<u8> {
    if succeeds and io.holds(image.name, bytes) {
      have_same_frames(piece, other, first, end, bytes)
    }
  }

  var number = first
  while number < end {
    invariant first <= number
    invariant every bytes: List<u8> {
      if io.holds(image.name, bytes) { have_same_frames(piece, other, first, number, bytes) }
    }

    spec start = number
    ours = read_batch(image, piece, number, end)
    theirs = read_batch(image, other, number, end)
    for i in 0..ours.size / frame_size {
      invariant number == start + i
      invariant every bytes: List<u8> {
        if io.holds(image.name, bytes) { have_same_frames(piece, other, first, number, bytes) }
      }

      prove ours.chunk(i, frame_size) == frame_at(ours, i)
        and theirs.chunk(i, frame_size) == frame_at(theirs, i)
      if ours.chunk(i, frame_size) != theirs.chunk(i, frame_size) {
        fail Obstacle.disagreement(piece.offset_of(number), other.offset_of(number))
      }

      number += 1
    }
  }
}

data Sighting { piece: Piece, number: Size, marker: Marker }

fn check_order(image: io.File, distinct: [Fragment]) {
  proved require are_in_order(distinct)
  claim every bytes: List<u8> {
    if io.holds(image.name, bytes) and all_frames_agree(distinct, bytes) { never fails Obstacle(_) }
  }

  var previous: Sighting? = none
  for index, fragment in distinct {
    invariant every bytes: List<u8> {
      if io.holds(image.name, bytes) { is_sighting_from(previous, distinct, bytes) }
    }

    invariant if previous is some(earlier) { earlier.number < end_of_last(distinct[..index]) }

    var number = fragment.first
    while number < fragment.end {
      invariant fragment.first <= number <= fragment.end
      invariant every bytes: List<u8> {
        if io.holds(image.name, bytes) { is_sighting_from(previous, distinct, bytes) }
      }

      invariant if previous is some(earlier) { earlier.number < number }

      spec start = number
      batch = read_batch(image, fragment.piece, number, fragment.end)
      for i in 0..batch.size / frame_size {
        invariant number == start + i
        invariant every bytes: List<u8> {
          if io.holds(image.name, bytes) { is_sighting_from(previous, distinct, bytes) }
        }

        invariant if previous is some(earlier) { earlier.number < number }

        prove batch.chunk(i, frame_size) == frame_at(batch, i)
        marker = reopen(image, fragment.piece, number, batch.chunk(i, frame_size))
        next = Sighting { piece: fragment.piece, number, marker }
        if previous is some(earlier) and not may_follow(earlier, next) {
          fail Obstacle.disagreement(earlier.offset(), next.offset())
        }

        previous = next
        number += 1
      }
    }
  }
}

fn Sighting.offset(self) -> Int { @piece.offset_of(@number) }

fn may_follow(earlier: Sighting, next: Sighting) -> Bool {
  missing = next.number - earlier.number - 1
  not earlier.marker.is_last and next.marker.position - earlier.marker.position > min_span * missing
}

// Writes each frame of a plan at its own place, and zeros for those that are missing before it.
pub fn write_frames(
  image: io.File,
  distinct: [Fragment],
  write: fn([u8]) fails io.Error,
) -> Transcript {
  proved require are_in_order(distinct)
  claim every bytes: List<u8> {
    every lost: LostSectors {
      every file_id: Int {
        if succeeds and io.holds(image.name, bytes) and is_plan(distinct, bytes, lost, file_id) {
          is_gathered(result.bytes, bytes, lost, file_id)
        }
      }
    }
  }

  var output = Transcript(), number: Size = 0
  for index, fragment in distinct {
    invariant number == end_of_last(distinct[..index])
    invariant output.bytes.size == number * frame_size
    invariant every bytes: List<u8> {
      if io.holds(image.name, bytes) { is_right_output(output.bytes, distinct, bytes) }
    }

    while number < fragment.first {
      invariant end_of_last(distinct[..index]) <= number <= fragment.first
      invariant output.bytes.size == number * frame_size
      invariant every bytes: List<u8> {
        if io.holds(image.name, bytes) { is_right_output(output.bytes, distinct, bytes) }
      }

      proof output_stays_right(output.bytes, blank, distinct)
      output.send(blank, write)
      number += 1
    }

    while number < fragment.end {
      invariant fragment.first <= number <= fragment.end
      invariant output.bytes.size == number * frame_size
      invariant every bytes: List<u8> {
        if io.holds(image.name, bytes) { is_right_output(output.bytes, distinct, bytes) }
      }

      spec start = number
      batch = read_batch(image, fragment.piece, number, fragment.end)
      for i in 0..batch.size / frame_size {
        invariant number == start + i
        invariant output.bytes.size == number * frame_size
        invariant every bytes: List<u8> {
          if io.holds(image.name, bytes) { is_right_output(output.bytes, distinct, bytes) }
        }

        frame = batch.chunk(i, frame_size)
        prove frame == frame_at(batch, i)
        proof output_stays_right(output.bytes, frame, distinct)
        _ = reopen(image, fragment.piece, number, frame)
        output.send(frame, write)
        number += 1
      }
    }
  }

  proof right_output_is_gathered(output.bytes, distinct)
  output
}

// Reads a piece's frames from `first` on, stopping at `end` if that's within a batch.
fn read_batch(image: io.File, piece: Piece, first: Size, end: Size) -> List<u8> {
  claim if succeeds {
    result.size == min(end - first, frames_per_batch) * frame_size
  }

  claim every bytes: List<u8> {
    if succeeds and io.holds(image.name, bytes) {
      every i in 0..result.size / frame_size {
        frame_at(result, i) == frame_in_piece(piece, first + i, bytes)
      }
    }
  }

  size = min(end - first, frames_per_batch) * frame_size
  image.read_exact(piece.offset_of(first), size) else fail image.error(:changed)
}

// The frame was intact when it was found, so this only fails if the image has changed since.
fn reopen(image: io.File, piece: Piece, number: Size, frame: [u8]) -> Marker {
  claim if succeeds { result.is_in(frame) }

  if frames.open(number, frame) is some((marker, _)) and marker.file_id == piece.file_id {
    return marker
  }

  fail image.error(:changed)
}
