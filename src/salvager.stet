// Decides which frames of a damaged file to believe, and decodes those.
import ./decoder { Decoder }
import ./frames { Marker, frame_size }
import ./holes { HoleMap }
import ./sectors { LostSectors }

// What became of the input's frames.
data Tally {
  intact: Size = 0,
  damaged: Size = 0,  // not listed, but failed their checksums or are another file's
  first_damaged: Size? = none,
  has_trailing: Bool = false,  // whether any come after the file's last frame
}

pub type Salvager {
  decoder: Decoder,
  lost: LostSectors,
  map: HoleMap,
  tally: Tally = Tally {},
  only_id: u32?,
  frame_count: Size = 0,
}

pub spec fn Salvager.is_sound(self) -> Bool { @decoder.is_sound() }

// With `only_id`, another file's frames count as damaged. Without it, nothing says which of two
// files is wanted, so a mix is refused.
pub fn Salvager.new(take lost: LostSectors, only_id: u32?) -> Salvager {
  claim result.is_sound()

  Salvager { decoder: Decoder(), lost, map: HoleMap(), only_id }
}

// Takes the input's next frame, whatever state it's in.
pub fn Salvager.add<E>(
  edit self,
  frame: [u8],
  write_data: fn([u8]) fails E,
  write_map: fn([u8]) fails E,
) {
  proved require @is_sound()
  claim if succeeds { @is_sound() }

  // A frame that's listed as lost never reaches the decoder.
  claim before Decoder.add { last LostSectors.next_is_lost returned false }

  number = @frame_count
  @frame_count += 1
  is_listed = @lost.next_is_lost()
  if not is_listed and frames.open(number, frame) is some((marker, payload)) and @wants(marker) {
    for hole in @decoder.add(number, marker, payload, write_data) { @map.add(hole, write_map) }
    @tally.intact += 1
  } else if @decoder.has_ended {
    @tally.has_trailing = true
  } else if not is_listed {
    @tally.damaged += 1
    @tally.first_damaged = @tally.first_damaged else number
  }
}

pub fn Salvager.map_ending(self) -> Text { @map.ending(@decoder.position, @decoder.has_ended) }

pub fn Salvager.has_holes(self) -> Bool { @map.lost_bytes > 0 or not @decoder.has_ended }

// Describes the outcome in a few lines, for the person who runs the command.
pub fn Salvager.summary(self) -> Text {
  unknown = @map.lost_bytes + @map.copied_bytes
  var text = "recovered {(@decoder.position - unknown).with_commas()} of "
  text.add("{@decoder.position.with_commas()} bytes")
  if unknown > 0 {
    text.add(
      " ({@map.lost_bytes.with_commas()} lost, {@map.copied_bytes.with_commas()} copied from those)"
    )
  }

  text.add("\n")
  if @tally.intact == 0 {
    text.add("no frame is intact, so this may not be a packed file\n")
  } else if not @decoder.has_ended {
    text.add("the end is lost, so the original was longer than that\n")
  }

  if @tally.first_damaged is some(number) {
    count = @tally.damaged.with_noun("frame", "frames")
    text.add(
      "found damage that wasn't listed in {count}, the first at byte {number * frame_size}\n"
    )
  }

  if @tally.has_trailing { text.add("ignored what came after the file's end\n") }
  if @lost.has_later() { text.add("the list has sectors beyond the input's end\n") }
  text
}

fn Salvager.wants(self, marker: Marker) -> Bool { @only_id is none or @only_id == marker.file_id }
