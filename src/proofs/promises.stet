part of promises

// Whether each frame that's left is the file's own.
pub spec fn are_from(frames: [Contents?], file: [u8]) -> Bool {
  every number, each in frames {
    if each is some(frame) {
      number < file.size / 512 and frame == contents_of(frame_at(file, number))
    }
  }
}

spec fn is_left(frames: [Contents?], number: Int) -> Bool { frames.get(number) is some(some(_)) }

// The sources of the file's first `count` frames, where those of a frame that's gone are lost.
spec fn surviving_sources(file: [u8], frames: [Contents?], count: Int) -> [Source] {
  decreases count
  claim result.size == file_sources(file, count).size

  if count <= 0 { return [] }
  own = frame_sources(frame_at(file, count - 1))
  surviving_sources(file, frames, count - 1)
    + if is_left(frames, count - 1) { own } else { lost_sources(own.size) }
}

proof fn believed_frames_are_own(salvager: Salvager, file: [u8]) {
  require salvager.is_sound(), has_image_of(salvager, file), file.size % 512 == 0
  claim are_from(salvager.decoder.frames, file)
  claim every number in 0..file.size / 512 {
    is_left(salvager.decoder.frames, number)
      == (number < salvager.image.size and salvager.believes(number, salvager.image[number]))
  }
}

// Since the markers are true, each frame that's left is placed just where it was.
proof fn placing_keeps_positions(file: [u8], file_id: Int, frames: [Contents?], count: Int) {
  require format.has_markers(file, file_id, true),
    are_from(frames, file),
    0 <= count <= file.size / 512
  decreases count

  spec placed = placed_sources(frames[..min(count, frames.size)])
  claim placed.size <= file_sources(file, count).size
  claim surviving_sources(file, frames, count)
    == placed + lost_sources(file_sources(file, count).size - placed.size)
  claim if is_left(frames, count - 1) { placed.size == file_sources(file, count).size }

  if count > 0 { placing_keeps_positions(file, file_id, frames, count - 1) }
}

proof fn surviving_source(file: [u8], frames: [Contents?], count: Int, at: Int) {
  require 0 <= at < file_sources(file, count).size
  decreases count
  claim surviving_sources(file, frames, count)[at]
    == if any number in 0..count {
      file_sources(file, number).size <= at < file_sources(file, number + 1).size
        and not is_left(frames, number)
    } {
      :lost
    } else {
      file_sources(file, count)[at]
    }

  prove every number in 0..count {
    file_sources(file, number).size <= file_sources(file, count - 1).size
  } by {
    sources_only_grow(file, number, count - 1)
  }

  if at < file_sources(file, count - 1).size { surviving_source(file, frames, count - 1, at) }
}

proof fn sources_only_grow(file: [u8], fewer: Int, more: Int) {
  require 0 <= fewer <= more
  decreases more
  claim file_sources(file, fewer).is_prefix_of(file_sources(file, more))

  if fewer < more { sources_only_grow(file, fewer, more - 1) }
}

// Losing some sources can make a byte unknown, but never wrong.
proof fn value_is_original(sources: [Source], original: [u8], at: Int) {
  require every i, source in sources { source is :lost or format.yields(source, original, i) }
  require 0 <= at < sources.size
  decreases at
  claim value_of(sources, at) is none or value_of(sources, at) == original.get(at)

  if sources[at] is :copied(distance, _) { value_is_original(sources, original, at - distance) }
}

pub proof fn decoder_is_truthful(
  decoder: Decoder,
  file: [u8],
  original: [u8],
  file_id: Int,
  limit: Int,
) {
  require is_packed(file, original, file_id, limit),
    decoder.is_sound(),
    are_from(decoder.frames, file)

  spec surviving = surviving_sources(file, decoder.frames, file.size / 512)
  claim decoder.position <= original.size
  claim if decoder.has_ended { decoder.position == original.size }
  claim every at in 0..original.size { decoder.recovered(at) == value_of(surviving, at) }
  claim every at in 0..original.size {
    decoder.recovered(at) is none or decoder.recovered(at) == original[at]
  }

  claim if decoder.has_ended and decoder.holes.size == 0 { decoder.output.bytes == original }

  placing_keeps_positions(file, file_id, decoder.frames, file.size / 512)
  spec placed = placed_sources(decoder.frames)
  prove every at in 0..placed.size { value_of(surviving, at) == value_of(placed, at) } by {
    format.later_sources_are_ignored(placed, lost_sources(original.size - placed.size), at)
  }

  prove every at, source in surviving {
    source is :lost or format.yields(source, original, at)
  } by {
    surviving_source(file, decoder.frames, file.size / 512, at)
  }

  prove every at in 0..original.size {
    value_of(surviving, at) is none or value_of(surviving, at) == original[at]
  } by {
    value_is_original(surviving, original, at)
  }
}

pub proof fn decoder_takes_own_frame(
  decoder: Decoder,
  file: [u8],
  original: [u8],
  file_id: Int,
  limit: Int,
  number: Int,
) {
  require is_packed(file, original, file_id, limit),
    decoder.is_sound(),
    are_from(decoder.frames, file)
  require decoder.frames.size <= number < file.size / 512
  claim decoder.can_take(number, contents_of(frame_at(file, number)))

  placing_keeps_positions(file, file_id, decoder.frames, decoder.frames.size)
  spans_are_bounded(file, decoder.frames.size, number)
  sources_only_grow(file, number + 1, file.size / 512)
}

proof fn spans_are_bounded(file: [u8], fewer: Int, more: Int) {
  require 0 <= fewer <= more
  decreases more
  claim 0
    <= file_sources(file, more).size - file_sources(file, fewer).size
    <= (more - fewer) * max_span

  if fewer < more {
    spans_are_bounded(file, fewer, more - 1)
    span_is_bounded(format.payload_of(frame_at(file, more - 1)), 0)
  }
}

proof fn span_is_bounded(payload: [u8], from: Int) {
  require 0 <= from <= payload.size
  decreases payload.size - from
  claim 4 * payload_sources(payload, from).size <= max_length * (payload.size - from)

  next = format.token_at(payload, from).next
  if next <= payload.size { span_is_bounded(payload, next) }
}

// Whether the decoder has taken the image's first frames, and skipped none.
pub spec fn has_read(decoder: Decoder, image: [u8]) -> Bool {
  decoder.frames.size * 512 <= image.size and every number, frame in decoder.frames {
    is_intact(number, frame_at(image, number)) and frame == contents_of(frame_at(image, number))
  }
}

// All that unpack's loop needs, for whichever file it may be reading.
pub proof fn unpacking_is_exact(decoder: Decoder) {
  require decoder.is_sound(), decoder.holes.size == 0

  spec count = decoder.frames.size
  claim every packing: Packing {
    if packing.is_valid() and has_read(decoder, packing.file) {
      if count * 512 == packing.file.size {
        decoder.has_ended
      } else {
        is_intact(count, frame_at(packing.file, count))
          and decoder.can_take(count, contents_of(frame_at(packing.file, count)))
      }
    }
  } by {
    if count * 512 < packing.file.size {
      decoder_takes_own_frame(
        decoder, packing.file, packing.original, packing.file_id, packing.limit, count,
      )
    }
  }

  claim every image: List<u8> {
    every packing: Packing {
      if packing.is_valid()
          and has_read(decoder, image)
          and has_no_hidden_damage(image, packing.file)
          and decoder.has_ended
          and count * 512 == image.size {
        image == packing.file and decoder.output.bytes == packing.original
      }
    }
  } by {
    whole_image_is_file(decoder, image, packing)
  }
}

proof fn whole_image_is_file(decoder: Decoder, image: [u8], packing: Packing) {
  require decoder.is_sound(), decoder.holes.size == 0, decoder.has_ended, packing.is_valid()
  require has_read(decoder, image),
    has_no_hidden_damage(image, packing.file),
    decoder.frames.size * 512 == image.size
  claim image == packing.file, decoder.output.bytes == packing.original

  decoder_is_truthful(decoder, packing.file, packing.original, packing.file_id, packing.limit)
  prove every at in 0..image.size { image[at] == packing.file[at] } by {
    prove frame_at(image, at / 512) == frame_at(packing.file, at / 512)
  }
}

// What salvage's loop needs, for whichever file it may be reading.
pub proof fn next_frame_is_taken(salvager: Salvager, start: Salvager) {
  require salvager.is_sound(), salvager.has_settings_of(start)

  spec count = salvager.image.size
  claim every image: List<u8> {
    every packing: Packing {
      if packing.is_valid()
          and notices_all_damage(start, image, packing.file)
          and salvager.was_given(image)
          and salvager.believes(count, frame_at(image, count)) {
        salvager.decoder.can_take(count, contents_of(frame_at(image, count)))
      }
    }
  } by {
    own_frames_are_taken(salvager, packing.file, packing.original, packing.file_id, packing.limit)
  }
}

proof fn fragments_count(file: [u8], file_id: u32, image: [u8], lost: LostSectors, number: Int) {
  require file.size <= 1 << 41, has_markers(file, file_id, is_finished: true), is_spaced_out(file)
  require any block: Int { is_in_fragment(file, number, image, lost, block) }
  claim images.has_frame(image, lost, file_id, number)

  prove every block: Int {
    if is_in_fragment(file, number, image, lost, block) {
      counts(image, lost, Place { block, file_id, number })
    }
  } by {
    own_frame_is_candidate(file, image, lost, Place { block, file_id, number })
    own_frame_is_candidate(file, image, lost, Place {
      block: block - 1,
      file_id,
      number: number - 1,
    })

    own_frame_is_candidate(file, image, lost, Place {
      block: block + 1,
      file_id,
      number: number + 1,
    })
  }
}

proof fn own_frame_is_candidate(file: [u8], image: [u8], lost: LostSectors, place: Place) {
  require file.size <= 1 << 41,
    has_markers(file, place.file_id, is_finished: true),
    is_spaced_out(file)
  claim if lies_at(file, place.number, image, lost, place.block) {
    is_candidate(image, lost, place)
  }
}

proof fn same_frames_are_same_file(a: [u8], b: [u8]) {
  require a.size == b.size, a.size % 512 == 0
  require every number in 0..a.size / 512 { frame_at(a, number) == frame_at(b, number) }
  claim a == b

  prove every at in 0..a.size { a[at] == b[at] } by {
    prove frame_at(a, at / 512) == frame_at(b, at / 512)
  }
}
