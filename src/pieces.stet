// Finds the frames of packed files among the 512-byte blocks of a disk image.
//
// Even a damaged block's checksum fits some frame number, so a block is only a candidate until
// another one bears it out, by having the same id and lying the same distance from its own place.
import ./frames { frame_size }
import ./sectors { LostSectors }

// A packed file's frames stand for more bytes than this on average, so a frame whose position is
// too low for its number is damaged.
pub const min_span = 256

// What all the candidates in a piece share. The shift is a block's number less its frame's.
pub data Piece { file_id: u32, shift: Int }

// Candidates of one piece that touch, which are the frames from `first` to just before `end`.
pub data Fragment {
  piece: Piece,
  first: Size,
  end: Size,
  last_frame: Size? = none,  // the lowest number of those that say that they end the file
} where first < end

// Where a frame of this piece starts in the image.
pub fn Piece.offset_of(self, number: Size) -> Int { (number + @shift) * frame_size }

// The candidates so far, in the image's order.
pub type Survey { lost: LostSectors, fragments: List<Fragment> = [] }

pub fn Survey.new(take lost: LostSectors) -> Survey { Survey { lost } }

// Takes the image's next block.
pub fn Survey.add(edit self, block: [u8]) {
  at = @lost.next_frame
  if @lost.next_is_lost() { return }
  (number, marker) = frames.identify(block) else return
  if marker.position < min_span * Int(number) { return }
  piece = Piece { file_id: marker.file_id, shift: at - Int(number) }
  add_candidate(edit @fragments, piece, number, marker.is_last)
}

fn add_candidate(edit fragments: List<Fragment>, piece: Piece, number: u32, is_last: Bool) {
  last_frame: Size? = if is_last { Int(number) } else { none }
  if edit fragments.last() is some(latest) and latest.piece == piece and latest.end == number {
    latest.end += 1
    latest.last_frame = latest.last_frame else last_frame
  } else {
    fragments.push(Fragment { piece, first: number, end: Int(number) + 1, last_frame })
  }
}

// Returns the fragments of the pieces that count, in the image's order.
pub fn Survey.finish(take self) -> List<Fragment> {
  counted = counted_pieces(@fragments)
  var fragments = take @fragments
  fragments.retain(fragment => counted.has(fragment.piece))
  fragments
}

// A piece counts if it has frame 0, or two different frames.
fn counted_pieces(fragments: [Fragment]) -> Set<Piece> {
  var firsts = Map<Piece, Size>(), counted = Set<Piece>()
  for fragment in fragments {
    first = firsts.get_or_insert(fragment.piece, fragment.first)
    if fragment.first == 0 or fragment.first != first or fragment.end > first + 1 {
      counted.add(fragment.piece)
    }
  }

  counted
}
