// The brief's promises, from end to end. In commands.stet, pack claims to write a file that
// `is_packed`, and salvage to leave a salvager that `is_sound` and was given all of its input.
// These say what such a salvager has made of such a file. None of this is built.
import ./decoder { Decoder }
import ./format {
  Contents, Packing, Source, contents_of, file_sources, frame_at, frame_sources, has_markers, id_of,
  is_intact, is_packed, lost_sources, payload_sources, placed_sources, position_of, value_of,
}
import ./holes { is_in_hole }
import ./images { Place, all_agree, counts, is_candidate, is_gathered, is_meant }
import ./salvager { Salvager }
import ./sectors { LostSectors }
import ./tokens { max_length, max_span }

part proofs/promises

// Whether each frame of the image is the file's own, or else was listed as lost, fails its
// checksum, or has an id that wasn't chosen. So this only rules out damage that can't be noticed.
pub spec fn has_image_of(salvager: Salvager, file: [u8]) -> Bool {
  every number, frame in salvager.image {
    frame == frame_at(file, number) or not salvager.believes(number, frame)
  }
}

// The same, of an image that the salvager has yet to be given.
pub spec fn notices_all_damage(salvager: Salvager, image: [u8], file: [u8]) -> Bool {
  every number in 0..image.size.ceil_div(512) {
    frame_at(image, number) == frame_at(file, number)
      or not salvager.believes(number, frame_at(image, number))
  }
}

// Whether the map has a hole here. That may be the open one at its end.
spec fn is_given_up(salvager: Salvager, at: Int) -> Bool {
  is_in_hole(salvager.map.holes(), at)
    or (at >= salvager.decoder.position and not salvager.decoder.has_ended)
}

// Whether the original's byte at `at` belongs to a frame that's missing or wasn't believed.
spec fn is_in_lost_frame(salvager: Salvager, file: [u8], at: Int) -> Bool {
  any number in 0..file.size / 512 {
    file_sources(file, number).size <= at < file_sources(file, number + 1).size
      and not (number < salvager.image.size and salvager.believes(number, salvager.image[number]))
  }
}

// A byte that's reported as recovered equals the original, and sits at its original position. If
// the map gives a size, that's the original's, and if salvage says that it's all there, it is.
pub proof fn recovered_bytes_are_original(
  salvager: Salvager,
  file: [u8],
  original: [u8],
  file_id: Int,
  limit: Int,
) {
  require is_packed(file, original, file_id, limit),
    salvager.is_sound(),
    has_image_of(salvager, file)

  spec data = salvager.decoder.output.bytes
  claim data.size == salvager.decoder.position <= original.size
  claim every at in 0..original.size { is_given_up(salvager, at) or data.get(at) == original[at] }
  claim if salvager.decoder.has_ended { data.size == original.size }
  claim if not salvager.has_holes() { data == original }

  decoder_is_truthful(salvager.decoder, file, original, file_id, limit)
}

// A byte is given up if its own frame is lost, or it's a copy of a byte that's given up, and never
// otherwise.
pub proof fn holes_are_what_depended_on_the_loss(
  salvager: Salvager,
  file: [u8],
  original: [u8],
  file_id: Int,
  limit: Int,
) {
  require is_packed(file, original, file_id, limit),
    salvager.is_sound(),
    has_image_of(salvager, file)
  claim every at, source in file_sources(file, file.size / 512) {
    is_given_up(salvager, at)
      == (is_in_lost_frame(salvager, file, at)
        or (source is :copied(distance, _) and is_given_up(salvager, at - distance)))
  }

  believed_frames_are_own(salvager, file)
  decoder_is_truthful(salvager.decoder, file, original, file_id, limit)
  spec surviving = surviving_sources(file, salvager.decoder.frames, file.size / 512)
  prove every at in 0..original.size {
    is_given_up(salvager, at) == (value_of(surviving, at) is none)
  }

  prove every at in 0..original.size {
    surviving[at]
      == if is_in_lost_frame(salvager, file, at) {
        :lost
      } else {
        file_sources(file, file.size / 512)[at]
      }
  } by {
    surviving_source(file, salvager.decoder.frames, file.size / 512, at)
  }
}

// Frames of two files are never mixed, so a stale sector with another id can't be reported as
// recovered beside this file's. `Salvager.add` refuses such an image, unless an id was chosen.
pub proof fn files_are_never_mixed(salvager: Salvager, first: Int, second: Int) {
  require salvager.is_sound(), 0 <= first <= second < salvager.image.size
  require salvager.believes(first, salvager.image[first]),
    salvager.believes(second, salvager.image[second])
  claim id_of(salvager.image[first]) == id_of(salvager.image[second])
}

// A file's own frame is never refused, whichever of the earlier ones were lost.
pub proof fn own_frames_are_taken(
  salvager: Salvager,
  file: [u8],
  original: [u8],
  file_id: Int,
  limit: Int,
) {
  require is_packed(file, original, file_id, limit),
    salvager.is_sound(),
    has_image_of(salvager, file)
  require salvager.image.size < file.size / 512
  claim salvager.decoder.can_take(
    salvager.image.size,
    contents_of(frame_at(file, salvager.image.size)),
  )

  decoder_takes_own_frame(salvager.decoder, file, original, file_id, limit, salvager.image.size)
}

// Whether each frame of the image is the file's own, or else fails its checksum.
pub spec fn has_no_hidden_damage(image: [u8], file: [u8]) -> Bool {
  every number in 0..image.size / 512 {
    frame_at(image, number) == frame_at(file, number)
      or not is_intact(number, frame_at(image, number))
  }
}

// Whether a file's positions rise as fast as scan and gather expect. That pack's do is only tested.
spec fn is_spaced_out(file: [u8]) -> Bool {
  every number in 0..file.size / 512 {
    position_of(frame_at(file, number)) >= 256 * number and every earlier in 0..number {
      position_of(frame_at(file, number)) - position_of(frame_at(file, earlier))
        > 256 * (number - earlier - 1)
    }
  }
}

// Whether this block isn't listed, and has the file's frame with this number.
spec fn lies_at(file: [u8], number: Int, image: [u8], lost: LostSectors, block: Int) -> Bool {
  0 <= number < file.size / 512
    and block >= 0
    and not lost.lists(block)
    and frame_at(image, block) == frame_at(file, number)
}

// Whether this frame is at this block, in a fragment of two or more, or is all of the file.
spec fn is_in_fragment(
  file: [u8],
  number: Int,
  image: [u8],
  lost: LostSectors,
  block: Int,
) -> Bool {
  lies_at(file, number, image, lost, block)
    and (file.size == 512
      or lies_at(file, number - 1, image, lost, block - 1)
      or lies_at(file, number + 1, image, lost, block + 1))
}

// However an undamaged file is scattered, in fragments of two or more frames, gather gives it back
// exactly. In commands.stet, gather claims not to refuse a file that `is_meant` if its frames
// `all_agree`, and to write what `is_gathered`.
pub proof fn scattered_files_come_back(
  file: [u8],
  file_id: u32,
  image: [u8],
  lost: LostSectors,
  only_id: u32?,
) {
  require 0 < file.size <= 1 << 41,
    has_markers(file, file_id, is_finished: true),
    is_spaced_out(file)
  require every number in 0..file.size / 512 {
    any block: Int { is_in_fragment(file, number, image, lost, block) }
  }

  // Nothing else passes for one of its frames, and if no id is chosen, no other file counts.
  require only_id is none or only_id == file_id
  require every place: Place {
    if counts(image, lost, place) and (place.file_id == file_id or only_id is none) {
      lies_at(file, place.number, image, lost, place.block)
    }
  }

  claim is_meant(image, lost, only_id, file_id), all_agree(image, lost, file_id)
  claim every output: List<u8> {
    if is_gathered(output, image, lost, file_id) { output == file }
  }

  prove every number in 0..file.size / 512 { images.has_frame(image, lost, file_id, number) } by {
    fragments_count(file, file_id, image, lost, number)
  }

  prove images.has_frame(image, lost, file_id, 0)
    and images.has_frame(image, lost, file_id, file.size / 512 - 1)
  prove every output: List<u8> {
    if is_gathered(output, image, lost, file_id) { output == file }
  } by {
    prove output.size == file.size
    prove every number in 0..file.size / 512 { frame_at(output, number) == frame_at(file, number) }
    same_frames_are_same_file(output, file)
  }
}
