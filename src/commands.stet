// What each command does with its streams. A path of none is standard output.
import io
import ./decoder { Decoder, Refusal }
import ./frames { frame_size }
import ./holes
import ./packer { Packer, segment_size }
import ./salvager { Salvager }

// Enough segments to keep many cores busy.
const batch_size = 16 * segment_size

pub data Misuse { message: LogLine }

pub const one_output = Misuse { message: "the output and the map have to differ" }

pub fn pack(edit input: io.Reader, out: Path?, chain_limit: u8) {
  // It's random so that even two versions of one file can be told apart.
  var packer = Packer(u32(Random.below(1 << 32)), chain_limit)
  io.save_or_print(out, write => {
    while input.fill(batch_size + 1) > batch_size {
      write(packer.add(input.buffered()[..batch_size], is_last: false))
      input.skip(batch_size)
    }

    write(packer.add(input.buffered(), is_last: true))
  })
}

pub fn unpack(edit input: io.Reader, out: Path?) {
  io.save_or_print(out, write => unpack_frames(edit input, write))
}

fn unpack_frames(edit input: io.Reader, write: fn([u8]) fails io.Error) {
  var decoder = Decoder()
  while input.fill(frame_size) > 0 {
    invariant decoder.is_sound()

    frame = input.buffered().first_items(frame_size)
    decoder.add_whole(frame, write)
    input.skip(frame.size)
  }

  if not decoder.has_ended { fail Refusal.cut_short }
}

// An old map must never sit beside new data, where it would vouch for the wrong bytes. So it's
// withdrawn before the data is saved, and the new map only gets its last line after that.
pub fn salvage(edit input: io.Reader, out: Path?, map: Path?, edit salvager: Salvager) {
  proved require salvager.is_sound()

  old_map = if map is some(path) { io.stat(path) } else { none }
  is_streamed = may_be_stream(out)
  io.save_or_print(map, write_map => {
    write_map(holes.heading)

    // A stream gets its data as it's decoded, and a file only once that has succeeded.
    if is_streamed { withdraw(map, old_map) }
    io.save_or_print(out, write_data => {
      salvage_frames(edit input, edit salvager, write_data, write_map)
      if not is_streamed { withdraw(map, old_map) }
    })

    // Two new names can turn out to be one file, as a link and its missing target do.
    if (out, map) is (some(a), some(b)) and io.is_same_file(a, b) { fail one_output }
    write_map(salvager.map_ending())
  })
}

// The last frame is short if the input ends partway through it.
fn salvage_frames(
  edit input: io.Reader,
  edit salvager: Salvager,
  write_data: fn([u8]) fails io.Error,
  write_map: fn([u8]) fails io.Error,
) {
  proved require salvager.is_sound()
  claim if succeeds { salvager.is_sound() }

  while input.fill(frame_size) > 0 {
    invariant salvager.is_sound()

    frame = input.buffered().first_items(frame_size)
    salvager.add(frame, write_data, write_map)
    input.skip(frame.size)
  }
}

// An empty file may be one that the shell opened, and that's named by a path such as /dev/fd/3.
fn may_be_stream(output: Path?) -> Bool {
  path = output else return true
  stat = io.stat(path) else return false
  stat.kind is not :file or stat.size == 0 or is_standard_output(stat)
}

// Whether standard output leads to this file or pipe. A terminal or /dev/null doesn't count, since
// it holds nothing that could be spoiled.
pub fn is_standard_output(stat: io.Stat) -> Bool {
  stat.kind is not :char_device and io.stat("/dev/stdout") is some(own) and own.is_same_file(stat)
}

// A file that has changed since the run began is a stream, such as /dev/stderr, with the new map.
fn withdraw(map: Path?, before: io.Stat?) {
  (some(path), some(stat)) = (map, before) else return
  if stat.kind is :file
      and stat.size > 0
      and io.stat(path) == stat
      and not is_standard_output(stat) {
    io.save(path, holes.withdrawn)
  }
}
