// Finds the frames of packed files among the 512-byte blocks of a disk image.
//
// Even a damaged block's checksum fits some frame number, so a block is only a candidate until
// another one bears it out, by having the same id and lying the same distance from its own place.
import ./frames { frame_size }
import ./images { Place, counts }
import ./sectors { LostSectors }

part proofs/pieces

// A packed file's frames stand for more bytes than this on average, so a frame whose position is
// too low for its number is damaged.
pub const min_span = 256

// What all the candidates in a piece share. The shift is a block's number less its frame's.
pub data Piece { file_id: u32, shift: Int }

// Candidates of one piece that touch, which are the frames from `first` to just before `end`.
pub data Fragment {
  piece: Piece,
  first: Size,
  end: Size,
  last_frame: Size? = none,  // the lowest number of those that say that they end the file
} where first < end

pub spec fn Fragment.has(self, place: Place) -> Bool {
  @first <= place.number < @end
    and place.file_id == @piece.file_id
    and place.block == place.number + @piece.shift
}

pub spec fn is_in(fragments: [Fragment], place: Place) -> Bool {
  any fragment in fragments { fragment.has(place) }
}

// Whether the fragments have just the image's blocks that count.
pub spec fn are_found_in(fragments: [Fragment], image: [u8], lost: LostSectors) -> Bool {
  every place: Place { is_in(fragments, place) == counts(image, lost, place) }
}

pub spec fn is_borne_out(fragments: [Fragment], place: Place) -> Bool {
  place.number == 0 or any other: Place { place.is_witnessed_by(other) and is_in(fragments, other) }
}

pub spec fn Piece.place(self, number: Int) -> Place {
  Place { block: number + @shift, file_id: @file_id, number }
}

// Where a frame of this piece starts in the image.
pub fn Piece.offset_of(self, number: Size) -> Int { (number + @shift) * frame_size }

// The candidates so far, in the image's order.
pub type Survey { pub readonly lost: LostSectors, pub readonly fragments: List<Fragment> = [] }

pub fn Survey.new(take lost: LostSectors) -> Survey { Survey { lost } }

// Takes the image's next block.
pub fn Survey.add(edit self, block: [u8]) {
  claim @lost.next_frame == old @lost.next_frame + 1
  claim every at: Int { @lost.lists(at) == (old @lost).lists(at) }
  claim every place: Place {
    is_in(@fragments, place)
      == (is_in(old @fragments, place)
        or (place.block == old @lost.next_frame
          and not @lost.lists(place.block)
          and place.fits(block)))
  }

  at = @lost.next_frame
  if @lost.next_is_lost() { return }
  (number, marker) = frames.identify(block) else return
  if marker.position < min_span * Int(number) { return }
  piece = Piece { file_id: marker.file_id, shift: at - Int(number) }
  add_candidate(edit @fragments, piece, number, marker.is_last)
}

fn add_candidate(edit fragments: List<Fragment>, piece: Piece, number: u32, is_last: Bool) {
  claim every place: Place {
    is_in(fragments, place) == (is_in(old fragments, place) or place == piece.place(number))
  }

  last_frame: Size? = if is_last { Int(number) } else { none }
  if edit fragments.last() is some(latest) and latest.piece == piece and latest.end == number {
    latest.end += 1
    latest.last_frame = latest.last_frame else last_frame
  } else {
    fragments.push(Fragment { piece, first: number, end: Int(number) + 1, last_frame })
  }
}

// Returns the fragments of the pieces that count, in the image's order.
pub fn Survey.finish(take self) -> List<Fragment> {
  claim every place: Place {
    is_in(result, place) == (is_in(old @fragments, place) and is_borne_out(old @fragments, place))
  }

  counted = counted_pieces(@fragments)
  prove every fragment in @fragments {
    every place: Place {
      if fragment.has(place) {
        has_witness(@fragments, fragment) == is_borne_out(@fragments, place)
      }
    }
  } by {
    witnesses_agree(@fragments, fragment)
  }

  var fragments = take @fragments
  fragments.retain(fragment => counted.has(fragment.piece))
  fragments
}

// A piece counts if it has frame 0, or two different frames.
fn counted_pieces(fragments: [Fragment]) -> Set<Piece> {
  claim every fragment in fragments {
    result.has(fragment.piece) == has_witness(fragments, fragment)
  }

  var firsts = Map<Piece, Size>(), counted = Set<Piece>()
  for i, fragment in fragments {
    invariant every piece, first in firsts {
      any earlier in fragments[..i] { earlier.piece == piece and earlier.first == first }
    }

    invariant every earlier in fragments[..i] {
      counted.has(earlier.piece)
        or (firsts.get(earlier.piece) == earlier.first
          and earlier.first != 0
          and earlier.end == earlier.first + 1)
    }

    invariant every other in fragments {
      if counted.has(other.piece) { has_witness(fragments, other) }
    }

    first = firsts.get_or_insert(fragment.piece, fragment.first)
    if fragment.first == 0 or fragment.first != first or fragment.end > first + 1 {
      counted.add(fragment.piece)
    }
  }

  counted
}
