// What's in a disk image, for claims to use. It's read plainly from README.md, shares no code or
// constants with pieces.stet or gatherer.stet, and is never built.
import ./format { frame_at, id_of, is_intact, is_last_frame, position_of }
import ./sectors { LostSectors }

// A block of the image, taken as one frame of one file.
pub spec data Place { block: Int, file_id: Int, number: Int }

pub spec fn Place.fits(self, block: [u8]) -> Bool {
  @number < 1 << 32
    and is_intact(@number, block)
    and position_of(block) >= 256 * @number
    and id_of(block) == @file_id
}

pub spec fn is_candidate(image: [u8], lost: LostSectors, place: Place) -> Bool {
  place.block >= 0 and not lost.lists(place.block) and place.fits(frame_at(image, place.block))
}

// Whether these are different frames of one piece.
pub spec fn Place.is_witnessed_by(self, other: Place) -> Bool {
  other.file_id == @file_id
    and other.block - other.number == @block - @number
    and other.number != @number
}

pub spec fn counts(image: [u8], lost: LostSectors, place: Place) -> Bool {
  is_candidate(image, lost, place)
    and (place.number == 0 or any other: Place {
      place.is_witnessed_by(other) and is_candidate(image, lost, other)
    })
}

// Whether the file is the one with the chosen id, or else the image's only one.
pub spec fn is_meant(image: [u8], lost: LostSectors, only_id: u32?, file_id: Int) -> Bool {
  (any place: Place { counts(image, lost, place) and place.file_id == file_id }) and match only_id {
    some(id) => id == file_id
    none => every place: Place {
      if counts(image, lost, place) { place.file_id == file_id }
    }
  }
}

// Whether two frames can be in one file at these numbers. A pair only has to pass in rising order.
pub spec fn agree(number: Int, frame: [u8], later: Int, later_frame: [u8]) -> Bool {
  (if number == later { frame == later_frame })
    and if number < later {
      not is_last_frame(frame)
        and position_of(later_frame) - position_of(frame) > 256 * (later - number - 1)
    }
}

pub spec fn all_agree(image: [u8], lost: LostSectors, file_id: Int) -> Bool {
  every one: Place {
    every other: Place {
      if counts(image, lost, one)
          and counts(image, lost, other)
          and one.file_id == file_id == other.file_id {
        agree(one.number, frame_at(image, one.block), other.number, frame_at(image, other.block))
      }
    }
  }
}

pub spec fn has_frame(image: [u8], lost: LostSectors, file_id: Int, number: Int) -> Bool {
  any place: Place {
    counts(image, lost, place) and place.file_id == file_id and place.number == number
  }
}

pub spec fn is_blank(frame: [u8]) -> Bool {
  every byte in frame { byte == 0 }
}

// Whether the output has each of the file's frames that counts, exactly as found and at its own
// place, has only zeros otherwise, and ends with one of those frames.
pub spec fn is_gathered(output: [u8], image: [u8], lost: LostSectors, file_id: Int) -> Bool {
  (every place: Place {
    if counts(image, lost, place) and place.file_id == file_id {
      frame_at(output, place.number) == frame_at(image, place.block)
    }
  })
    and (every number in 0..output.size / 512 {
      has_frame(image, lost, file_id, number) or is_blank(frame_at(output, number))
    })
    and output.size % 512 == 0
    and has_frame(image, lost, file_id, output.size / 512 - 1)
}
