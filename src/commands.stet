// What each command does with its streams. A path of none is standard output.
import io
import system
import ./decoder { Decoder, Refusal }
import ./fingerprints { Fingerprint, hash_of, seed_of }
import ./format { Packing, frame_at, is_packed }
import ./frames { frame_size }
import ./gatherer { Obstacle }
import ./holes
import ./images { Place, all_agree, is_candidate, is_gathered, is_meant }
import ./inputs { Input }
import ./inventory { Holding }
import ./old_maps { OldMap }
import ./packer { Packer, segment_size }
import ./pieces { Fragment, Survey, are_found_in, is_in }
import ./promises { has_no_hidden_damage, has_read, notices_all_damage }
import ./safety { Clash }
import ./salvager { NoFrame, Salvager }
import ./sectors { LostSectors }
import ./transcripts { Transcript }
import ./destinations

// Enough segments to keep many cores busy.
const bytes_per_batch = 16 * segment_size

// Whether a reader that was new at `start` could be reading these contents, as far as it has seen.
spec fn reads(start: io.Reader, contents: [u8]) -> Bool {
  start.position() == 0 and contents.size <= start.end and io.holds(start.name, contents)
}

pub fn pack(edit input: Input, out: Path?, chain_limit: u8) {
  proved require input.is_unread()
  claim if succeeds { pack_batches returned _ }
  claim never uses Stdin except [pack_batches]
  claim before pack_batches(_, id, limit, _, _) {
    limit == chain_limit
      and any Random.below(choices) returned drawn { choices == 1 << 32 and drawn == id }
  }

  // It's random so that even two versions of one file can be told apart.
  file_id = u32(Random.below(1 << 32))
  io.save_or_print(out, write => {
    _ = pack_batches(edit input, file_id, chain_limit, check: (_, _) => {}, write)
  })
}

// Every frame has the id, which depends on all of the input. So that's read twice.
pub fn pack_repeatably(edit input: Input, out: Path?, chain_limit: u8) {
  proved require input.is_unread(), input.file is not none
  claim if succeeds { pack_batches returned _ }
  claim pack_batches.calls.size <= 1

  // It packs all of the input, with an id that depends only on that and the limit.
  claim before pack_batches(again, _, limit, _, _) {
    again.reader.name == old input.reader.name and limit == chain_limit
  }

  claim before pack_batches(again, id, _, _, _) {
    every original: List<u8> {
      if io.holds(old input.reader.name, original) and original.size <= system.no_limit {
        reads(again.reader, original)
          and id == u32.wrap(hash_of(original, bytes_per_batch, seed_of(chain_limit)))
      }
    }
  }

  io.save_or_print(out, write => {
    first = fingerprint_of(edit input, chain_limit)
    input.rewind()
    var second = Fingerprint(chain_limit)
    changed = input.changed()

    // New bytes under the old id could later pass for part of the old version's packed file.
    _ = pack_batches(edit input, first.file_id(), chain_limit, (batch, is_last) => {
      second.add(batch)
      if not second.agrees_with(first, is_last) { fail changed }
    }, write)
  })
}

fn fingerprint_of(edit input: Input, chain_limit: u8) -> Fingerprint {
  claim every original: List<u8> {
    if succeeds and reads(old input.reader, original) {
      result.hash == hash_of(original, bytes_per_batch, seed_of(chain_limit))
        and input.size_read() == original.size
    }
  }

  var fingerprint = Fingerprint(chain_limit)
  while input.fill(bytes_per_batch + 1) > bytes_per_batch {
    invariant every original: List<u8> {
      if reads(old input.reader, original) {
        input.reader.position() <= original.size
          and hash_of(original[input.reader.position()..], bytes_per_batch, fingerprint.hash)
            == hash_of(original, bytes_per_batch, seed_of(chain_limit))
      }
    }

    fingerprint.add(input.buffered()[..bytes_per_batch])
    input.skip(bytes_per_batch)
  }

  fingerprint.add(input.buffered())
  fingerprint
}

// Each batch goes to `check` before it's packed, with whether it's the last.
fn pack_batches(
  edit input: Input,
  file_id: u32,
  chain_limit: u8,
  check: fn([u8], Bool) fails io.Error,
  write: fn([u8]) fails io.Error,
) -> Transcript {
  claim every original: List<u8> {
    if succeeds and reads(old input.reader, original) {
      is_packed(result.bytes, original, file_id, chain_limit)
    }
  }

  // Where the batches are cut doesn't depend on how the reads fell.
  claim before Packer.add(packer, batch, is_last) {
    every original: List<u8> {
      if reads(old input.reader, original) {
        batch == original[packer.input.size..].first_items(bytes_per_batch)
          and is_last == (original.size - packer.input.size <= bytes_per_batch)
      }
    }
  }

  var packer = Packer(file_id, chain_limit), output = Transcript()
  while input.fill(bytes_per_batch + 1) > bytes_per_batch {
    invariant packer.takes_more(),
      packer.output == output.bytes,
      packer.file_id == file_id,
      packer.chain_limit == chain_limit
    invariant every original: List<u8> {
      if reads(old input.reader, original) {
        input.reader.position() == packer.input.size and packer.input.is_prefix_of(original)
      }
    }

    check(input.buffered()[..bytes_per_batch], false)
    output.send(packer.add(input.buffered()[..bytes_per_batch], is_last: false), write)
    input.skip(bytes_per_batch)
  }

  check(input.buffered(), true)
  output.send(packer.add(input.buffered(), is_last: true), write)
  output
}

pub fn unpack(edit input: Input, out: Path?) {
  proved require input.is_unread()
  claim if succeeds { unpack_frames returned _ }
  claim if fails Refusal(_) { unpack_frames failed Refusal(_) }
  claim never uses Stdin except [unpack_frames]

  io.save_or_print(out, write => { _ = unpack_frames(edit input, write) })
}

fn unpack_frames(edit input: Input, write: fn([u8]) fails io.Error) -> Transcript {
  // A packed file is never refused.
  claim every image: List<u8> {
    every packing: Packing {
      if packing.is_valid() and reads(old input.reader, image) and image == packing.file {
        never fails Refusal(_)
      }
    }
  }

  // Success means that the input was undamaged, and that the original was written.
  claim every image: List<u8> {
    every packing: Packing {
      if succeeds
          and packing.is_valid()
          and reads(old input.reader, image)
          and has_no_hidden_damage(image, packing.file) {
        image == packing.file and result.bytes == packing.original
      }
    }
  }

  var decoder = Decoder()
  while input.fill(frame_size) > 0 {
    invariant decoder.is_sound(), decoder.holes.size == 0
    invariant input.reader.name == old input.reader.name, input.reader.end == old input.reader.end
    invariant every image: List<u8> {
      if reads(old input.reader, image) {
        input.reader.position() == decoder.frames.size * frame_size and has_read(decoder, image)
      }
    }

    frame = input.buffered().first_items(frame_size)
    prove every image: List<u8> {
      if reads(old input.reader, image) { frame == frame_at(image, decoder.frames.size) }
    }

    proof promises.unpacking_is_exact(decoder)
    decoder.add_whole(frame, write)
    input.skip(frame.size)
  }

  proof promises.unpacking_is_exact(decoder)
  if not decoder.has_ended { fail Refusal.cut_short }
  decoder.output
}

// An old map must never sit beside new data, where it would vouch for the wrong bytes. So it's
// withdrawn before the data is saved, and the new map only gets its last line after that. In
// between, the map is locked against other runs.
pub fn salvage(edit input: Input, out: Path?, map: Path?, edit salvager: Salvager) {
  proved require input.is_unread(), salvager.frame_count == 0

  // The salvager is given all of the input, in order.
  claim every image: List<u8> {
    if succeeds and reads(old input.reader, image) {
      salvager.image.size == image.size.ceil_div(512) and salvager.was_given(image)
    }
  }

  claim if succeeds {
    salvager.is_sound() and salvager.has_settings_of(old salvager)
  }

  claim never uses Stdin except [salvage_frames]
  claim never uses Salvager.add except [salvage_frames]

  var old_map = OldMap(map)
  io.save_or_print(map, write_map => {
    // A stream is written as the input is decoded, and a file only once that has succeeded.
    old_map.withdraw_if_streamed(out)
    write_map(holes.heading)
    io.save_or_print(out, write_data => {
      salvage_frames(edit input, edit salvager, write_data, write_map)
      withdraw_map_or_refuse(out, edit old_map, salvager.why_no_frame())
    })

    // Two new names can turn out to be one file, as a link and its missing target do.
    if (out, map) is (some(a), some(b)) and io.is_same_file(a, b) { fail Clash.output_is_map }
    write_map(salvager.map_ending())
  })

  _ = take old_map
}

// Withdraws the old map just before the output is saved. But if there was no frame to use, and the
// save would only empty the output, this fails with the reason.
fn withdraw_map_or_refuse(out: Path?, edit old_map: OldMap, no_frame: NoFrame?) {
  claim if succeeds and no_frame is not none {
    last destinations.would_replace_data(out) returned false
  }

  if no_frame is some(reason) and destinations.would_replace_data(out) { fail reason }
  old_map.withdraw()

  // Another run may have saved the output while this one waited for its turn.
  if no_frame is some(reason) and destinations.would_replace_data(out) { fail reason }
}

// The last frame is short if the input ends partway through it.
fn salvage_frames(
  edit input: Input,
  edit salvager: Salvager,
  write_data: fn([u8]) fails io.Error,
  write_map: fn([u8]) fails io.Error,
) {
  proved require salvager.frame_count == 0
  claim if succeeds {
    salvager.is_sound() and salvager.has_settings_of(old salvager)
  }

  // An image of a packed file is never refused, however much of it is lost.
  claim every image: List<u8> {
    every packing: Packing {
      if packing.is_valid()
          and reads(old input.reader, image)
          and notices_all_damage(old salvager, image, packing.file) {
        never fails Refusal(_)
      }
    }
  }

  // The salvager is given all of the input, in order.
  claim every image: List<u8> {
    if succeeds and reads(old input.reader, image) {
      salvager.image.size == image.size.ceil_div(512) and salvager.was_given(image)
    }
  }

  while input.fill(frame_size) > 0 {
    invariant salvager.is_sound(), salvager.has_settings_of(old salvager)
    invariant input.reader.name == old input.reader.name, input.reader.end == old input.reader.end
    invariant every image: List<u8> {
      if reads(old input.reader, image) {
        input.reader.position() == min(salvager.image.size * frame_size, image.size)
          and salvager.image.size <= image.size.ceil_div(512)
          and salvager.was_given(image)
      }
    }

    frame = input.buffered().first_items(frame_size)
    prove every image: List<u8> {
      if reads(old input.reader, image) { frame == frame_at(image, salvager.image.size) }
    }

    proof promises.next_frame_is_taken(salvager, old salvager)
    salvager.add(frame, write_data, write_map)
    input.skip(frame.size)
  }
}

// Returns whether it listed any file.
pub fn scan(edit image: Input, lost: LostSectors) -> Bool {
  proved require image.is_unread(), lost.next_frame == 0
  claim never uses Stdin except [find_fragments]
  claim before inventory.listing(fragments) {
    every bytes: List<u8> {
      if reads(old image.reader, bytes) { are_found_in(fragments, bytes, lost) }
    }
  }

  claim if succeeds { inventory.listing returned _ }

  fragments = find_fragments(edit image, lost)
  io.save_or_print(none, write => write(inventory.listing(fragments)))
  not fragments.is_empty()
}

// The output isn't opened until there's known to be a file to write.
pub fn gather(edit image: Input, out: Path?, lost: LostSectors, only_id: u32?) -> Holding {
  proved require image.is_unread(), image.file is not none, lost.next_frame == 0
  claim before io.save_or_print(_, _) { gatherer.plan returned _ }
  claim gatherer.write_frames.calls.size <= 1

  // What it writes is the file that was meant.
  claim if succeeds {
    any gatherer.write_frames(_, _, _) returned output {
      every bytes: List<u8> {
        if io.holds(old image.reader.name, bytes) and bytes.size <= system.no_limit {
          any file_id: Int {
            is_meant(bytes, lost, only_id, file_id)
              and is_gathered(output.bytes, bytes, lost, file_id)
          }
        }
      }
    }
  }

  // It never refuses a file whose frames agree.
  claim every bytes: List<u8> {
    every file_id: Int {
      if io.holds(old image.reader.name, bytes)
          and bytes.size <= system.no_limit
          and is_meant(bytes, lost, only_id, file_id)
          and all_agree(bytes, lost, file_id) {
        never fails Obstacle(_)
      }
    }
  }

  fragments = find_fragments(edit image, lost)
  file = image.file else panic("only a file is gathered")
  plan = gatherer.plan(file, fragments, only_id)
  io.save_or_print(out, write => { _ = gatherer.write_frames(file, plan, write) })
  inventory.holding(plan)
}

fn find_fragments(edit image: Input, lost: LostSectors) -> List<Fragment> {
  proved require lost.next_frame == 0
  claim every bytes: List<u8> {
    if succeeds and reads(old image.reader, bytes) { are_found_in(result, bytes, lost) }
  }

  var survey = Survey(lost)
  while image.fill(frame_size) >= frame_size {
    invariant image.reader.name == old image.reader.name, image.reader.end == old image.reader.end
    invariant every at: Int { survey.lost.lists(at) == lost.lists(at) }
    invariant every bytes: List<u8> {
      if reads(old image.reader, bytes) {
        image.reader.position() == survey.lost.next_frame * frame_size and every place: Place {
          is_in(survey.fragments, place)
            == (place.block < survey.lost.next_frame and is_candidate(bytes, lost, place))
        }
      }
    }

    prove every bytes: List<u8> {
      if reads(old image.reader, bytes) {
        image.buffered()[..frame_size] == frame_at(bytes, survey.lost.next_frame)
      }
    }

    survey.add(image.buffered()[..frame_size])
    image.skip(frame_size)
  }

  survey.finish()
}
