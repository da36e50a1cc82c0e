// What each command does with its streams. A path of none is standard output.
import io
import ./decoder { Decoder, Refusal }
import ./frames { frame_size }
import ./holes
import ./packer { Packer, segment_size }
import ./salvager { Salvager }

// Enough segments to keep many cores busy.
const batch_size = 16 * segment_size

pub fn pack(edit input: io.Reader, out: Path?, chain_limit: u8) {
  // It's random so that even two versions of one file can be told apart.
  var packer = Packer(u32(Random.below(1 << 32)), chain_limit)
  io.save_or_print(out, write => {
    while input.fill(batch_size + 1) > batch_size {
      write(packer.add(input.buffered()[..batch_size], is_last: false))
      input.skip(batch_size)
    }

    write(packer.add(input.buffered(), is_last: true))
  })
}

pub fn unpack(edit input: io.Reader, out: Path?) {
  var decoder = Decoder()
  io.save_or_print(out, write => {
    for_each_frame(edit input, frame => decoder.add_whole(frame, write))
    if not decoder.has_ended { fail Refusal.cut_short }
  })
}

// An old map must never sit beside new data, where it would vouch for the wrong bytes. So it's
// withdrawn before the data is saved, and the new map only gets its last line after that.
pub fn salvage(edit input: io.Reader, out: Path?, map: Path?, edit salvager: Salvager) {
  old_map = if map is some(path) { io.stat(path) } else { none }
  io.save_or_print(map, write_map => {
    write_map(holes.heading)
    io.save_or_print(out, write_data => {
      for_each_frame(edit input, frame => salvager.add(frame, write_data, write_map))
      if map is some(path) and old_map is some(stat) { withdraw(path, stat) }
    })

    write_map(salvager.map_ending())
  })
}

// A file that has changed since the run began is a stream, such as /dev/stdout, with the new map.
fn withdraw(map: Path, before: io.Stat) {
  if before.kind is :file and before.size > 0 and io.stat(map) == before {
    io.save(map, holes.withdrawn)
  }
}

// The last frame is short if the input ends partway through it.
fn for_each_frame<E>(edit input: io.Reader, visit: fn([u8]) fails E) {
  while input.fill(frame_size) > 0 {
    size = min(input.buffered().size, frame_size)
    visit(input.buffered()[..size])
    input.skip(size)
  }
}
