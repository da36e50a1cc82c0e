part of gatherer

spec fn frame_in_piece(piece: Piece, number: Int, image: [u8]) -> [u8] {
  frame_at(image, number + piece.shift)
}

spec fn is_chosen_file(fragments: [Fragment], only_id: u32?, file_id: Int) -> Bool {
  (any fragment in fragments { fragment.piece.file_id == file_id }) and match only_id {
    some(id) => id == file_id
    none => every fragment in fragments { fragment.piece.file_id == file_id }
  }
}

// The frame number that comes after the last fragment's, or 0 if there's none.
spec fn end_of_last(fragments: [Fragment]) -> Int {
  if fragments.size == 0 { 0 } else { fragments[fragments.size - 1].end }
}

// Whether each tail is one of the wholes, perhaps without some of its first frames.
spec fn are_tails_of(tails: [Fragment], wholes: [Fragment]) -> Bool {
  every tail in tails {
    any whole in wholes {
      whole.piece == tail.piece and whole.first <= tail.first and whole.end == tail.end
    }
  }
}

spec fn have_same_frames(piece: Piece, other: Piece, first: Int, end: Int, image: [u8]) -> Bool {
  every number in first..end {
    frame_in_piece(piece, number, image) == frame_in_piece(other, number, image)
  }
}

// Whether one of the fragments has this very frame at this number.
spec fn include_frame(fragments: [Fragment], number: Int, frame: [u8], image: [u8]) -> Bool {
  any fragment in fragments {
    fragment.first <= number < fragment.end
      and frame_in_piece(fragment.piece, number, image) == frame
  }
}

spec fn include_all_frames_of(fragments: [Fragment], others: [Fragment], image: [u8]) -> Bool {
  every other in others {
    every number in other.first..other.end {
      include_frame(fragments, number, frame_in_piece(other.piece, number, image), image)
    }
  }
}

spec fn all_frames_agree(fragments: [Fragment], image: [u8]) -> Bool {
  every one in fragments {
    every other in fragments {
      every number in one.first..one.end {
        every later in other.first..other.end {
          agree(
            number,
            frame_in_piece(one.piece, number, image),
            later,
            frame_in_piece(other.piece, later, image),
          )
        }
      }
    }
  }
}

// Whether it has the true marker of one of the fragments' frames, or is none.
spec fn is_sighting_from(sighting: Sighting?, fragments: [Fragment], image: [u8]) -> Bool {
  seen = sighting else return true
  any fragment in fragments {
    fragment.first <= seen.number < fragment.end
      and seen.marker.is_in(frame_in_piece(fragment.piece, seen.number, image))
  }
}

// Whether the frame is the fragments' one for this number, or is blank and they have none.
spec fn is_right_output_frame(
  number: Int,
  frame: [u8],
  fragments: [Fragment],
  image: [u8],
) -> Bool {
  include_frame(fragments, number, frame, image)
    or (is_blank(frame)
      and every fragment in fragments { not fragment.first <= number < fragment.end })
}

spec fn is_right_output(output: [u8], fragments: [Fragment], image: [u8]) -> Bool {
  every number in 0..output.size / 512 {
    is_right_output_frame(number, frame_at(output, number), fragments, image)
  }
}

proof fn output_stays_right(output: [u8], frame: [u8], fragments: [Fragment]) {
  require output.size % 512 == 0, frame.size == 512
  claim every image: List<u8> {
    if is_right_output(output, fragments, image)
        and is_right_output_frame(output.size / 512, frame, fragments, image) {
      is_right_output(output + frame, fragments, image)
    }
  }
}

proof fn chosen_file_is_meant(fragments: [Fragment], only_id: u32?) {
  claim every image: List<u8> {
    every lost: LostSectors {
      every file_id: Int {
        if are_found_in(fragments, image, lost) {
          is_chosen_file(fragments, only_id, file_id) == is_meant(image, lost, only_id, file_id)
        }
      }
    }
  }

  prove every fragment in fragments { is_in(fragments, fragment.piece.place(fragment.first)) }
}

// Whether `own` has just those of the fragments that have this id.
spec fn are_fragments_of_file(own: [Fragment], fragments: [Fragment], file_id: Int) -> Bool {
  (every fragment in own {
    fragments.has(fragment) and fragment.piece.file_id == file_id
  })
    and every fragment in fragments {
      if fragment.piece.file_id == file_id { own.has(fragment) }
    }
}

proof fn own_fragments_agree(fragments: [Fragment], own: [Fragment], file_id: Int) {
  require are_fragments_of_file(own, fragments, file_id)
  claim every image: List<u8> {
    every lost: LostSectors {
      if are_found_in(fragments, image, lost) and all_agree(image, lost, file_id) {
        all_frames_agree(own, image)
      }
    }
  }

  prove every fragment in own {
    every number in fragment.first..fragment.end { is_in(fragments, fragment.piece.place(number)) }
  }
}

proof fn tails_are_a_plan(fragments: [Fragment], own: [Fragment], tails: [Fragment], file_id: Int) {
  require are_fragments_of_file(own, fragments, file_id), are_tails_of(tails, own), tails.size > 0
  claim every image: List<u8> {
    if all_frames_agree(own, image) { all_frames_agree(tails, image) }
  }

  claim every image: List<u8> {
    every lost: LostSectors {
      if are_found_in(fragments, image, lost) and include_all_frames_of(tails, own, image) {
        is_plan(tails, image, lost, file_id)
      }
    }
  }
}

proof fn right_output_is_gathered(output: [u8], distinct: [Fragment]) {
  require are_in_order(distinct), output.size == end_of_last(distinct) * 512
  claim every image: List<u8> {
    every lost: LostSectors {
      every file_id: Int {
        if is_right_output(output, distinct, image) and is_plan(distinct, image, lost, file_id) {
          is_gathered(output, image, lost, file_id)
        }
      }
    }
  }
}
