// The brief's promises, from end to end. In commands.stet, pack claims to write a file that
// `is_packed`, and salvage to leave a salvager that `is_sound` and was given all of its input.
// These say what such a salvager has made of such a file. None of this is built.
import ./decoder { Decoder }
import ./format {
  Contents, Packing, Source, contents_of, file_sources, frame_at, frame_sources, id_of, is_intact,
  is_packed, lost_sources, payload_sources, placed_sources, value_of,
}
import ./holes { is_in_hole }
import ./salvager { Salvager }
import ./tokens { max_length, max_span }

part proofs/promises

// Whether each frame of the image is the file's own, or else was listed as lost, fails its
// checksum, or has an id that wasn't chosen. So this only rules out damage that can't be noticed.
pub spec fn has_image_of(salvager: Salvager, file: [u8]) -> Bool {
  every number, frame in salvager.image {
    frame == frame_at(file, number) or not salvager.believes(number, frame)
  }
}

// The same, of an image that the salvager has yet to be given.
pub spec fn notices_all_damage(salvager: Salvager, image: [u8], file: [u8]) -> Bool {
  every number in 0..image.size.ceil_div(512) {
    frame_at(image, number) == frame_at(file, number)
      or not salvager.believes(number, frame_at(image, number))
  }
}

// Whether the map has a hole here. That may be the open one at its end.
spec fn is_given_up(salvager: Salvager, at: Int) -> Bool {
  is_in_hole(salvager.map.holes(), at)
    or (at >= salvager.decoder.position and not salvager.decoder.has_ended)
}

// Whether the original's byte at `at` belongs to a frame that's missing or wasn't believed.
spec fn is_in_lost_frame(salvager: Salvager, file: [u8], at: Int) -> Bool {
  any number in 0..file.size / 512 {
    file_sources(file, number).size <= at < file_sources(file, number + 1).size
      and not (number < salvager.image.size and salvager.believes(number, salvager.image[number]))
  }
}

// A byte that's reported as recovered equals the original, and sits at its original position. If
// the map gives a size, that's the original's, and if salvage says that it's all there, it is.
pub proof fn recovered_bytes_are_original(
  salvager: Salvager,
  file: [u8],
  original: [u8],
  file_id: Int,
  limit: Int,
) {
  require is_packed(file, original, file_id, limit),
    salvager.is_sound(),
    has_image_of(salvager, file)

  spec data = salvager.decoder.output.bytes
  claim data.size == salvager.decoder.position <= original.size
  claim every at in 0..original.size { is_given_up(salvager, at) or data.get(at) == original[at] }
  claim if salvager.decoder.has_ended { data.size == original.size }
  claim if not salvager.has_holes() { data == original }

  decoder_is_truthful(salvager.decoder, file, original, file_id, limit)
}

// A byte is given up if its own frame is lost, or it's a copy of a byte that's given up, and never
// otherwise.
pub proof fn holes_are_what_depended_on_the_loss(
  salvager: Salvager,
  file: [u8],
  original: [u8],
  file_id: Int,
  limit: Int,
) {
  require is_packed(file, original, file_id, limit),
    salvager.is_sound(),
    has_image_of(salvager, file)
  claim every at, source in file_sources(file, file.size / 512) {
    is_given_up(salvager, at)
      == (is_in_lost_frame(salvager, file, at)
        or (source is :copied(distance, _) and is_given_up(salvager, at - distance)))
  }

  believed_frames_are_own(salvager, file)
  decoder_is_truthful(salvager.decoder, file, original, file_id, limit)
  spec surviving = surviving_sources(file, salvager.decoder.frames, file.size / 512)
  prove every at in 0..original.size {
    is_given_up(salvager, at) == (value_of(surviving, at) is none)
  }

  prove every at in 0..original.size {
    surviving[at]
      == if is_in_lost_frame(salvager, file, at) {
        :lost
      } else {
        file_sources(file, file.size / 512)[at]
      }
  } by {
    surviving_source(file, salvager.decoder.frames, file.size / 512, at)
  }
}

// Frames of two files are never mixed, so a stale sector with another id can't be reported as
// recovered beside this file's. `Salvager.add` refuses such an image, unless an id was chosen.
pub proof fn files_are_never_mixed(salvager: Salvager, first: Int, second: Int) {
  require salvager.is_sound(), 0 <= first <= second < salvager.image.size
  require salvager.believes(first, salvager.image[first]),
    salvager.believes(second, salvager.image[second])
  claim id_of(salvager.image[first]) == id_of(salvager.image[second])
}

// A file's own frame is never refused, whichever of the earlier ones were lost.
pub proof fn own_frames_are_taken(
  salvager: Salvager,
  file: [u8],
  original: [u8],
  file_id: Int,
  limit: Int,
) {
  require is_packed(file, original, file_id, limit),
    salvager.is_sound(),
    has_image_of(salvager, file)
  require salvager.image.size < file.size / 512
  claim salvager.decoder.can_take(
    salvager.image.size,
    contents_of(frame_at(file, salvager.image.size)),
  )

  decoder_takes_own_frame(salvager.decoder, file, original, file_id, limit, salvager.image.size)
}

// Whether each frame of the image is the file's own, or else fails its checksum.
pub spec fn has_no_hidden_damage(image: [u8], file: [u8]) -> Bool {
  every number in 0..image.size / 512 {
    frame_at(image, number) == frame_at(file, number)
      or not is_intact(number, frame_at(image, number))
  }
}
