// Decides which frames of a damaged file to believe, and decodes those.
import ./decoder { Decoder }
import ./frames
import ./holes { HoleMap }
import ./sectors { LostSectors }

// What became of the input's frames.
pub data Tally {
  intact: Size = 0,
  listed: Size = 0,
  damaged: Size = 0,  // not listed, but failed their checksums or are another file's
  first_damaged: Size? = none,
  trailing: Size = 0,  // come after the file's last frame
}

pub type Salvager {
  pub readonly decoder: Decoder,
  pub readonly lost: LostSectors,
  pub readonly map: HoleMap,
  pub readonly tally: Tally = Tally {},
  only_id: u32?,
  frame_count: Size = 0,
}

// With `only_id`, another file's frames count as damaged. Without it, nothing says which of two
// files is wanted, so a mix is refused.
pub fn Salvager.new(take lost: LostSectors, only_id: u32?) -> Salvager {
  Salvager { decoder: Decoder(), lost, map: HoleMap(), only_id }
}

// Takes the input's next frame, whatever state it's in.
pub fn Salvager.add<E>(
  edit self,
  frame: [u8],
  write_data: fn([u8]) fails E,
  write_map: fn([u8]) fails E,
) {
  number = @frame_count
  @frame_count += 1
  is_listed = @lost.next_is_lost()
  if not is_listed and frames.open(number, frame) is some((marker, payload)) and @wants(marker) {
    @decoder.add(number, marker, payload, write_data, hole => @map.add(hole, write_map))
    @tally.intact += 1
  } else if @decoder.has_ended {
    @tally.trailing += 1
  } else if is_listed {
    @tally.listed += 1
  } else {
    @tally.damaged += 1
    @tally.first_damaged = @tally.first_damaged else number
  }
}

pub fn Salvager.map_ending(self) -> Text { @map.ending(@decoder.position, @decoder.has_ended) }

pub fn Salvager.has_holes(self) -> Bool { @map.lost_bytes > 0 or not @decoder.has_ended }

fn Salvager.wants(self, marker: frames.Marker) -> Bool {
  @only_id is none or @only_id == marker.file_id
}
