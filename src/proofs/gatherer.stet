part of gatherer

spec fn frame_of(piece: Piece, number: Int, image: [u8]) -> [u8] {
  frame_at(image, number + piece.shift)
}

spec fn is_chosen(fragments: [Fragment], only_id: u32?, file_id: Int) -> Bool {
  (any fragment in fragments { fragment.piece.file_id == file_id }) and match only_id {
    some(id) => id == file_id
    none => every fragment in fragments { fragment.piece.file_id == file_id }
  }
}

spec fn end_of(fragments: [Fragment]) -> Int {
  if fragments.size == 0 { 0 } else { fragments[fragments.size - 1].end }
}

spec fn are_parts_of(parts: [Fragment], wholes: [Fragment]) -> Bool {
  every part in parts {
    any whole in wholes {
      whole.piece == part.piece and whole.first <= part.first and whole.end == part.end
    }
  }
}

spec fn are_same(piece: Piece, other: Piece, first: Int, end: Int, image: [u8]) -> Bool {
  every number in first..end {
    frame_of(piece, number, image) == frame_of(other, number, image)
  }
}

// Whether one of the fragments has this very frame at this number.
spec fn give(fragments: [Fragment], number: Int, frame: [u8], image: [u8]) -> Bool {
  any fragment in fragments {
    fragment.first <= number < fragment.end and frame_of(fragment.piece, number, image) == frame
  }
}

spec fn have_frames_of(fragments: [Fragment], others: [Fragment], image: [u8]) -> Bool {
  every other in others {
    every number in other.first..other.end {
      give(fragments, number, frame_of(other.piece, number, image), image)
    }
  }
}

spec fn are_agreed(fragments: [Fragment], image: [u8]) -> Bool {
  every one in fragments {
    every other in fragments {
      every number in one.first..one.end {
        every later in other.first..other.end {
          agree(
            number,
            frame_of(one.piece, number, image),
            later,
            frame_of(other.piece, later, image),
          )
        }
      }
    }
  }
}

spec fn is_sighted(sighting: Sighting?, fragments: [Fragment], image: [u8]) -> Bool {
  seen = sighting else return true
  any fragment in fragments {
    fragment.first <= seen.number < fragment.end
      and seen.marker.is_in(frame_of(fragment.piece, seen.number, image))
  }
}

// Whether the frame is the fragments' one for this number, or is blank and they have none.
spec fn belongs(number: Int, frame: [u8], fragments: [Fragment], image: [u8]) -> Bool {
  give(fragments, number, frame, image)
    or (is_blank(frame)
      and every fragment in fragments { not fragment.first <= number < fragment.end })
}

spec fn is_laid_out(output: [u8], fragments: [Fragment], image: [u8]) -> Bool {
  every number in 0..output.size / 512 {
    belongs(number, frame_at(output, number), fragments, image)
  }
}

proof fn frame_is_added(output: [u8], frame: [u8], fragments: [Fragment]) {
  require output.size % 512 == 0, frame.size == 512
  claim every image: List<u8> {
    if is_laid_out(output, fragments, image)
        and belongs(output.size / 512, frame, fragments, image) {
      is_laid_out(output + frame, fragments, image)
    }
  }
}

proof fn choice_is_meant(fragments: [Fragment], only_id: u32?) {
  claim every image: List<u8> {
    every lost: LostSectors {
      every file_id: Int {
        if are_found_in(fragments, image, lost) {
          is_chosen(fragments, only_id, file_id) == is_meant(image, lost, only_id, file_id)
        }
      }
    }
  }

  prove every fragment in fragments { is_in(fragments, fragment.piece.place(fragment.first)) }
}

spec fn are_own(own: [Fragment], fragments: [Fragment], file_id: Int) -> Bool {
  (every fragment in own {
    fragments.has(fragment) and fragment.piece.file_id == file_id
  })
    and every fragment in fragments {
      if fragment.piece.file_id == file_id { own.has(fragment) }
    }
}

proof fn own_fragments_agree(fragments: [Fragment], own: [Fragment], file_id: Int) {
  require are_own(own, fragments, file_id)
  claim every image: List<u8> {
    every lost: LostSectors {
      if are_found_in(fragments, image, lost) and all_agree(image, lost, file_id) {
        are_agreed(own, image)
      }
    }
  }

  prove every fragment in own {
    every number in fragment.first..fragment.end { is_in(fragments, fragment.piece.place(number)) }
  }
}

proof fn parts_are_a_plan(fragments: [Fragment], own: [Fragment], parts: [Fragment], file_id: Int) {
  require are_own(own, fragments, file_id), are_parts_of(parts, own), parts.size > 0
  claim every image: List<u8> {
    if are_agreed(own, image) { are_agreed(parts, image) }
  }

  claim every image: List<u8> {
    every lost: LostSectors {
      if are_found_in(fragments, image, lost) and have_frames_of(parts, own, image) {
        is_plan(parts, image, lost, file_id)
      }
    }
  }
}

proof fn layout_is_gathered(output: [u8], distinct: [Fragment]) {
  require are_in_order(distinct), output.size == end_of(distinct) * 512
  claim every image: List<u8> {
    every lost: LostSectors {
      every file_id: Int {
        if is_laid_out(output, distinct, image) and is_plan(distinct, image, lost, file_id) {
          is_gathered(output, image, lost, file_id)
        }
      }
    }
  }
}
