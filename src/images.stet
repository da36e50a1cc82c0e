// What's in a disk image, for claims to use. It's read plainly from README.md, shares no code or
// constants with pieces.stet or gatherer.stet, and is never built.
import ./format { frame_at, id_of, is_intact, position_of }
import ./sectors { LostSectors }

// A block of the image, taken as one frame of one file.
pub spec data Place { block: Int, file_id: Int, number: Int }

pub spec fn Place.fits(self, block: [u8]) -> Bool {
  @number < 1 << 32
    and is_intact(@number, block)
    and position_of(block) >= 256 * @number
    and id_of(block) == @file_id
}

pub spec fn is_candidate(image: [u8], lost: LostSectors, place: Place) -> Bool {
  place.block >= 0 and not lost.lists(place.block) and place.fits(frame_at(image, place.block))
}

// Whether these are different frames of one piece.
pub spec fn Place.is_witnessed_by(self, other: Place) -> Bool {
  other.file_id == @file_id
    and other.block - other.number == @block - @number
    and other.number != @number
}

pub spec fn counts(image: [u8], lost: LostSectors, place: Place) -> Bool {
  is_candidate(image, lost, place)
    and (place.number == 0 or any other: Place {
      place.is_witnessed_by(other) and is_candidate(image, lost, other)
    })
}
