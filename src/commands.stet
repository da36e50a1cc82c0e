// What each command does with its streams. A path of none is standard output.
import io
import ./decoder { Decoder, Refusal }
import ./frames { frame_size }
import ./packer { Packer, segment_size }

// Enough segments to keep many cores busy.
const batch_size = 16 * segment_size

pub fn pack(edit input: io.Reader, out: Path?, chain_limit: u8) {
  // It's random so that even two versions of one file can be told apart.
  var packer = Packer(u32(Random.below(1 << 32)), chain_limit)
  io.save_or_print(out, write => {
    while input.fill(batch_size + 1) > batch_size {
      write(packer.add(input.buffered()[..batch_size], is_last: false))
      input.skip(batch_size)
    }

    write(packer.add(input.buffered(), is_last: true))
  })
}

pub fn unpack(edit input: io.Reader, out: Path?) {
  var decoder = Decoder()
  io.save_or_print(out, write => {
    for_each_frame(edit input, frame => decoder.add_whole(frame, write))
    if not decoder.has_ended { fail Refusal.cut_short }
  })
}

// The last frame is short if the input ends partway through it.
fn for_each_frame<E>(edit input: io.Reader, visit: fn([u8]) fails E) {
  while input.fill(frame_size) > 0 {
    size = min(input.buffered().size, frame_size)
    visit(input.buffered()[..size])
    input.skip(size)
  }
}
