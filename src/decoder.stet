// Puts the original together from a packed file's frames, in one pass.
import codec
import ./frames { Marker, Position, frame_size, payload_size }
import ./holes { Hole }
import ./tokens { max_span }
import ./window { Window }

// Why a file can't be decoded. Each number is that of a frame.
pub type Refusal =
  | damaged(Size)
  | cut_short
  | trailing(Size)
  | impossible(Size)
  | mixed(number: Size, expected: u32, found: u32)

Refusal is Shown {
  fn text(self) -> Text {
    match self {
      :damaged(0) => "it isn't a packed file, or its first sector is damaged"
      :damaged(number) => "it's damaged at byte {number * frame_size}"
      :cut_short => "it's cut short"
      :trailing(number) => "there's more data after its end, at byte {number * frame_size}"
      :impossible(number) =>
        "the frame at byte {number * frame_size} has a good checksum, but impossible contents"
      :mixed(number, expected, found) =>
        "it starts as file {id_text(expected)}, but has a frame of file {id_text(found)}"
          + " at byte {number * frame_size} (salvage --id chooses one)"
    }
  }
}

fn id_text(file_id: u32) -> Text { codec.hex(file_id.be_bytes()) }

pub type Decoder {
  window: Window,
  file_id: u32? = none,
  next_number: Size = 0,
  pub readonly position: Position = 0,   // how much of the original has been written
  pub readonly has_ended: Bool = false,  // whether the file's last frame has been decoded
}

pub fn Decoder.new() -> Decoder { Decoder { window: Window() } }

// Decodes the next frame of a file that has to be whole.
pub fn Decoder.add_whole<E>(edit self, frame: [u8], write: fn([u8]) fails E) {
  number = @next_number
  if @has_ended { fail Refusal.trailing(number) }
  (marker, payload) = frames.open(number, frame) else fail Refusal.damaged(number)
  if not @add(number, marker, payload, write).is_empty() { panic("no frame was skipped") }
}

// Decodes a frame that has been opened, and returns the holes in what it wrote. Any frames that
// were skipped since the last one are lost, and the marker says how many bytes they stood for.
pub fn Decoder.add<E>(
  edit self,
  number: Size,
  marker: Marker,
  payload: [u8],
  write: fn([u8]) fails E,
) -> List<Hole> {
  require number >= @next_number, payload.size == payload_size

  if @file_id is some(expected) and expected != marker.file_id {
    fail Refusal.mixed(number, expected, marker.file_id)
  }

  // Bounding the gap keeps a forged marker from filling the disk with zeros.
  gap = marker.position - @position
  if @has_ended or gap < 0 or gap.ceil_div(max_span) > number - @next_number {
    fail Refusal.impossible(number)
  }

  var found = List<Hole>()
  if gap > 0 {
    found.push(Hole { start: @position, size: gap, cause: :lost })
  }

  for done in 0..gap by max_span {
    @window.add_unknown(min(gap - done, max_span))
    write(@window.added())
  }

  runs = @window.add_payload(payload) else fail Refusal.impossible(number)
  for run in runs {
    found.push(Hole { start: marker.position + run.offset, size: run.size, cause: :copied })
  }

  end = marker.position + @window.added().size
  @position = Position.of(end) else fail Refusal.impossible(number)
  write(@window.added())
  @file_id = marker.file_id
  @next_number = number + 1
  @has_ended = marker.is_last
  found
}
