// Decides which frames of a damaged file to believe, and decodes those.
import ./decoder { Decoder, Refusal }
import ./format { contents_of, frame_at, id_of, is_intact }
import ./frames { Marker, frame_size, id_text }
import ./holes { HoleMap, hole_lines, is_in_hole, last_lines }
import ./sectors { LostSectors }

// Why there's no frame to use: none is intact and unlisted, or all that are have another id than
// the chosen one, such as this.
pub type NoFrame = none_intact | only_foreign(u32)

pub NoFrame is Shown {
  fn text(self) -> Text {
    match self {
      :none_intact => "no frame is intact, apart from any that are listed as lost"
      :only_foreign(id) => "no intact frame has that id, but one has {id_text(id)}"
    }
  }
}

// What became of the frames that weren't decoded.
data Tally {
  damaged: Size = 0,  // not listed, but failed their checksums
  first_damaged: Size? = none,
  foreign: Size = 0,  // intact, but with another id than the chosen one
  foreign_id: u32? = none,
  has_trailing: Bool = false,  // whether any come after the file's last frame
}

// For proofs, `image` has each frame that it was given.
pub type Salvager {
  pub readonly decoder: Decoder,
  pub readonly lost: LostSectors,
  pub readonly map: HoleMap,
  tally: Tally = Tally {},
  pub readonly only_id: u32?,
  pub readonly frame_count: Size = 0,
  pub readonly image: ProofOnly<List<List<u8>>> = proof_only([]),
}
  claim if @frame_count == 0 { @is_sound() }  // So a new one only has to show its count.

pub spec fn Salvager.believes(self, number: Int, frame: [u8]) -> Bool {
  not @lost.lists(number)
    and is_intact(number, frame)
    and if @only_id is some(id) { id == id_of(frame) }
}

// Whether it has decoded just the frames that it believes, and mapped just the decoder's holes. A
// failure may end this.
pub spec fn Salvager.is_sound(self) -> Bool {
  opaque

  @decoder.is_sound()
    and @decoder.frames.size <= @image.size
    and @image.size == @frame_count == @lost.next_frame
    and (every number, frame in @image {
      @decoder.frame(number) == if @believes(number, frame) { contents_of(frame) } else { none }
    })
    and (every at: Int {
      is_in_hole(@map.holes(), at) == is_in_hole(@decoder.holes, at)
    })
    and (@map.lost_bytes + @map.copied_bytes > 0) == (@decoder.holes.size > 0)
}

pub spec fn Salvager.was_given(self, bytes: [u8]) -> Bool {
  every number, frame in @image { frame == frame_at(bytes, number) }
}

pub spec fn Salvager.has_settings_of(self, other: Salvager) -> Bool {
  opaque

  @only_id == other.only_id
    and every number: Int { @lost.lists(number) == other.lost.lists(number) }
}

// With `only_id`, another file's frames count as lost. Without it, nothing says which of two
// files is wanted, so a mix is refused.
pub fn Salvager.new(take lost: LostSectors, only_id: u32?) -> Salvager {
  proved require lost.next_frame == 0
  claim result.is_sound(),
    result.image.size == 0,
    result.only_id == only_id,
    result.lost == old lost

  Salvager { decoder: Decoder(), lost, map: HoleMap(), only_id }
}

// Takes the input's next frame, whatever state it's in.
pub fn Salvager.add<E>(
  edit self,
  frame: [u8],
  write_data: fn([u8]) fails E,
  write_map: fn([u8]) fails E,
) {
  proved require @is_sound()
  claim if succeeds { @is_sound() and @image == old @image + [frame] }
  claim @has_settings_of(old self)
  claim if fails Refusal(_) {
    (old self).believes(old @image.size, frame)
      and not (old @decoder).can_take(old @image.size, contents_of(frame))
  }

  // A frame that's listed as lost never reaches the decoder.
  claim before Decoder.add { last LostSectors.next_is_lost returned false }

  number = @frame_count
  @frame_count += 1
  @image = proof_only(@image + [frame])
  is_listed = @lost.next_is_lost()
  opened = if is_listed { none } else { frames.open(number, frame) }
  if opened is some((marker, payload)) and @wants(marker) {
    @map.add_all(@decoder.add(number, marker, payload, write_data), write_map)
  } else if @decoder.has_ended {
    @tally.has_trailing = true
  } else if opened is some((marker, _)) {
    @tally.foreign += 1
    @tally.foreign_id = marker.file_id
  } else if not is_listed {
    @tally.damaged += 1
    @tally.first_damaged = @tally.first_damaged else number
  }
}

pub fn Salvager.map_ending(self) -> Text {
  claim @map.output.bytes + result
    == hole_lines(@map.holes()) + last_lines(@decoder.position, @decoder.has_ended)

  @map.ending(@decoder.position, @decoder.has_ended)
}

pub fn Salvager.has_holes(self) -> Bool {
  claim if @is_sound() {
    result == (@decoder.holes.size > 0 or not @decoder.has_ended)
  }

  @map.lost_bytes > 0 or @map.copied_bytes > 0 or not @decoder.has_ended
}

// Returns none once it has used a frame.
pub fn Salvager.why_no_frame(self) -> NoFrame? {
  claim if @is_sound() {
    (result is none) == any number, frame in @image { @believes(number, frame) }
  }

  // The decoder's latest frame is never one that it skipped.
  prove if @is_sound() and @decoder.has_begun() {
    latest = @decoder.frames.size - 1
    @believes(latest, @image[latest])
  }

  if @decoder.has_begun() { return none }
  if @tally.foreign_id is some(id) { :only_foreign(id) } else { :none_intact }
}

// Describes the outcome in a few lines, for the person who runs the command.
pub fn Salvager.summary(self) -> Text {
  unknown = @map.lost_bytes + @map.copied_bytes
  var text = "recovered {(@decoder.position - unknown).with_commas()} of "
  text.add("{@decoder.position.with_commas()} bytes")
  if unknown > 0 {
    text.add(
      " ({@map.lost_bytes.with_commas()} lost, {@map.copied_bytes.with_commas()} copied from those)"
    )
  }

  text.add("\n")
  match @why_no_frame() {
    some(:only_foreign(_)) => text.add("no intact frame has that id\n")
    some(:none_intact) => text.add("no frame is intact, so this may not be a packed file\n")
    none if @decoder.has_ended => {}
    none => text.add("the end is lost, so the original was longer than that\n")
  }

  if @tally.first_damaged is some(number) {
    count = @tally.damaged.with_noun("frame", "frames")
    text.add(
      "found damage that wasn't listed in {count}, the first at byte {number * frame_size}\n"
    )
  }

  if @tally.foreign_id is some(id) {
    count = @tally.foreign.with_noun("frame", "frames")
    text.add("left out {count} with another id, such as {id_text(id)}\n")
  }

  if @tally.has_trailing { text.add("ignored what came after the file's end\n") }
  if @lost.has_later() { text.add("the list has sectors beyond the input's end\n") }
  text
}

fn Salvager.wants(self, marker: Marker) -> Bool { @only_id is none or @only_id == marker.file_id }
