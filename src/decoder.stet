// Puts the original together from a packed file's frames, in one pass.
import ./format {
  Contents, Source, are_in_reach, contents_of, is_intact, lost_sources, payload_sources,
  placed_sources, value_of,
}
import ./frames { Marker, Position, frame_size, id_text, payload_size }
import ./holes { Hole, is_in_hole }
import ./tokens { max_distance, max_span }
import ./transcripts { Transcript }
import ./window { Run, Window }

part proofs/decoder

// Why a file can't be decoded. Each number is that of a frame.
pub type Refusal =
  | damaged(Size)
  | cut_short
  | trailing(Size)
  | impossible(Size)
  | mixed(number: Size, expected: u32, found: u32)

Refusal is Shown {
  fn text(self) -> Text {
    match self {
      :damaged(0) => "it isn't a packed file, or its first sector is damaged"
      :damaged(number) => "it's damaged at byte {number * frame_size}"
      :cut_short => "it's cut short"
      :trailing(number) => "there's more data after its end, at byte {number * frame_size}"
      :impossible(number) =>
        "the frame at byte {number * frame_size} has a good checksum, but impossible contents"
      :mixed(number, expected, found) =>
        "it starts as file {id_text(expected)}, but has a frame of file {id_text(found)}"
          + " at byte {number * frame_size} (salvage --id chooses one)"
    }
  }
}

// For proofs, `frames` has what it has decoded, with none for each frame that was skipped, and
// `holes` has all that it has returned.
pub type Decoder {
  window: Window,
  file_id: u32? = none,
  next_number: Size = 0,
  pub readonly position: Position = 0,   // how much of the original has been written
  pub readonly has_ended: Bool = false,  // whether the file's last frame has been decoded
  pub readonly output: Transcript = Transcript(),
  pub readonly frames: ProofOnly<List<Contents?>> = proof_only([]),
  pub readonly holes: ProofOnly<List<Hole>> = proof_only([]),
}

// The byte that it wrote at this position, unless it reported a hole there.
pub spec fn Decoder.recovered(self, at: Int) -> u8? {
  if is_in_hole(@holes, at) { none } else { @output.bytes.get(at) }
}

pub spec fn Decoder.frame(self, number: Int) -> Contents? { try @frames.get(number) }

// Whether it has recovered all that its frames give, and nothing else. A failure may end this.
pub spec fn Decoder.is_sound(self) -> Bool {
  sources = placed_sources(@frames)
  sources.size == @position
    and @output.bytes.size == @position
    and (every at in 0..@position { @recovered(at) == value_of(sources, at) })
    and (every hole in @holes { hole.size > 0 and hole.start + hole.size <= @position })
    and holds_latest(@window, sources)
    and @frames.size == @next_number
    and (every each in @frames {
      if each is some(frame) { @file_id is some(id) and id == frame.file_id }
    })
    and match @frames.last() {
      none => @file_id is none and not @has_ended
      some(last) => last is some(frame) and @has_ended == frame.is_last
    }
}

// Whether a frame could be at this number in the same file as those so far.
pub spec fn Decoder.can_take(self, number: Int, frame: Contents) -> Bool {
  not @has_ended
    and (if @file_id is some(id) { id == frame.file_id })
    and 0 <= frame.position - @position <= (number - @next_number) * max_span
    and are_in_reach(frame.sources, frame.position)
    and frame.position + frame.sources.size < 1 << 48
}

pub spec fn with_frame(frames: [Contents?], number: Int, frame: Contents) -> [Contents?] {
  frames + range_list(frames.size, number).map(_ => none) + [frame]
}

pub fn Decoder.new() -> Decoder {
  claim result.is_sound(), result.frames.size == 0, result.holes.size == 0

  Decoder { window: Window() }
}

// Whether it has decoded any frame, even one that stands for no bytes.
pub fn Decoder.has_begun(self) -> Bool { @next_number > 0 }

// Decodes the next frame of a file that has to be whole.
pub fn Decoder.add_whole<E>(edit self, frame: [u8], write: fn([u8]) fails E) {
  require @next_number < 1 << 54
  proved require @is_sound(), @holes.size == 0
  claim never panics
  claim if succeeds {
    @is_sound()
      and is_intact((old @frames).size, frame)
      and @frames == old @frames + [contents_of(frame)]
      and @holes == old @holes
  }

  claim if fails Refusal(_) {
    not (is_intact((old @frames).size, frame)
      and (old self).can_take((old @frames).size, contents_of(frame)))
  }

  number = @next_number
  if @has_ended { fail Refusal.trailing(number) }
  (marker, payload) = frames.open(number, frame) else fail Refusal.damaged(number)
  found = @add(number, marker, payload, write)
  proof nothing_is_lost(old self, self, contents_of(frame))
  if not found.is_empty() { panic("no frame was skipped") }
}

// Decodes a frame that has been opened, and returns the holes in what it wrote. Any frames that
// were skipped since the last one are lost, and the marker says how many bytes they stood for.
pub fn Decoder.add<E>(
  edit self,
  number: Size,
  marker: Marker,
  payload: [u8],
  write: fn([u8]) fails E,
) -> List<Hole> {
  require number >= @next_number, payload.size == payload_size
  require number < 1 << 54  // A later frame would start past 8 EiB, which no offset can express.
  proved require @is_sound()
  spec frame = Contents {
    file_id: marker.file_id,
    position: marker.position,
    is_last: marker.is_last,
    sources: payload_sources(payload, 0),
  }

  claim if succeeds {
    @is_sound() and @frames == with_frame(old @frames, number, frame)
  }

  claim if succeeds {
    @holes == old @holes + result and (old self).can_take(number, frame)
  }

  claim if fails Refusal(_) { not (old self).can_take(number, frame) }
  claim never panics

  if @file_id is some(expected) and expected != marker.file_id {
    fail Refusal.mixed(number, expected, marker.file_id)
  }

  // Bounding the gap keeps a forged marker from filling the disk with zeros.
  gap = marker.position - @position
  if @has_ended or gap < 0 or gap.ceil_div(max_span) > number - @next_number {
    fail Refusal.impossible(number)
  }

  spec earlier = placed_sources(@frames)
  fill_gap(edit @window, edit @output, gap, proof_only(earlier), write)

  spec before = @window
  runs = @window.add_payload(payload) else fail Refusal.impossible(number)
  proof payload_is_held(before, @window, earlier + lost_sources(gap), payload)
  found = holes_of(@position, gap, runs)
  end = marker.position + @window.added().size
  @position = Position.of(end) else fail Refusal.impossible(number)
  @output.send(@window.added(), write)
  @file_id = marker.file_id
  @next_number = number + 1
  @has_ended = marker.is_last

  @frames = proof_only(with_frame(@frames, number, frame))
  @holes = proof_only(@holes + found)
  proof frame_is_placed(old @frames, number, frame)
  prove every at in 0..earlier.size {
    value_of(placed_sources(@frames), at) == value_of(earlier, at)
  } by {
    format.later_sources_are_ignored(earlier, lost_sources(gap) + frame.sources, at)
  }

  found
}

// Adds bytes that were lost to the window, and writes them.
fn fill_gap<E>(
  edit latest: Window,
  edit output: Transcript,
  gap: Size,
  earlier: ProofOnly<List<Source>>,
  write: fn([u8]) fails E,
) {
  proved require holds_latest(latest, earlier)
  claim if succeeds { holds_latest(latest, earlier + lost_sources(gap)) }
  claim if succeeds {
    output.bytes.size == old output.bytes.size + gap
      and (old output.bytes).is_prefix_of(output.bytes)
  }

  var done: Size = 0
  while done < gap {
    // The window always ends with the part of the gap that has been written.
    invariant done <= gap, holds_latest(latest, earlier + lost_sources(done))

    count = min(gap - done, max_span)
    spec before = latest
    latest.add_unknown(count)
    proof gap_is_held(before, latest, earlier, done, count)
    output.send(latest.added(), write)
    done += count
  }
}

// The holes from `start` on: a gap, and then the unknown runs in the frame that follows it.
fn holes_of(start: Position, gap: Size, runs: [Run]) -> List<Hole> {
  claim every at: Int {
    is_in_hole(result, at) == (start <= at < start + gap or window.covers(runs, at - start - gap))
  }

  var found =
    runs.map(run => Hole { start: start + gap + run.offset, size: run.size, cause: :copied })
  if gap > 0 { found.insert(0, Hole { start, size: gap, cause: :lost }) }
  found
}
