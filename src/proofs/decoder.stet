part of decoder

// Whether the window has the value of each of the latest sources.
spec fn holds_latest(latest: Window, sources: [Source]) -> Bool {
  latest.reach() == min(sources.size, max_distance) and every distance in 1..=max_distance {
    latest.recent(distance) == value_of(sources, sources.size - distance)
  }
}

proof fn gap_is_held(before: Window, after: Window, earlier: [Source], filled: Int, count: Int) {
  require filled >= 0, count > 0, holds_latest(before, earlier + lost_sources(filled))
  require after.continues(before, count),
    every distance in 1..=count { after.recent(distance) is none }
  claim holds_latest(after, earlier + lost_sources(filled + count))

  spec sources = earlier + lost_sources(filled)
  prove every distance in count + 1..=max_distance {
    after.recent(distance)
      == value_of(sources + lost_sources(count), sources.size + count - distance)
  } by {
    format.later_sources_are_ignored(sources, lost_sources(count), sources.size + count - distance)
  }
}

proof fn payload_is_held(before: Window, after: Window, earlier: [Source], payload: [u8]) {
  spec sources = payload_sources(payload, 0)

  require holds_latest(before, earlier), after.has_decoded(before, payload, sources.size)
  require after.continues(before, sources.size),
    are_in_reach(sources, before.reach()),
    sources.size <= max_span

  claim holds_latest(after, earlier + sources)

  prove every at in earlier.size + sources.size - max_distance..earlier.size + sources.size {
    after.recent(earlier.size + sources.size - at) == value_of(earlier + sources, at)
  } by {
    byte_is_held(before, after, earlier, payload, at)
  }
}

proof fn byte_is_held(before: Window, after: Window, earlier: [Source], payload: [u8], at: Int) {
  spec sources = payload_sources(payload, 0)
  spec end = earlier.size + sources.size

  require holds_latest(before, earlier), after.has_decoded(before, payload, sources.size)
  require after.continues(before, sources.size),
    are_in_reach(sources, before.reach()),
    sources.size <= max_span
  require end - max_distance <= at < end
  decreases at

  claim after.recent(end - at) == value_of(earlier + sources, at)

  if at < earlier.size {
    format.later_sources_are_ignored(earlier, sources, at)
  } else {
    tokens.origin_is_source(payload, 0, at - earlier.size)
    if sources[at - earlier.size] is :copied(distance, _) {
      if at - distance >= earlier.size {
        byte_is_held(before, after, earlier, payload, at - distance)
      }
    }
  }
}

proof fn frame_is_placed(frames: [Contents?], number: Int, frame: Contents) {
  spec earlier = placed_sources(frames)
  claim placed_sources(with_frame(frames, number, frame))
    == earlier + lost_sources(frame.position - earlier.size) + frame.sources

  skipped_frames_add_nothing(frames, range_list(frames.size, number).map(_ => none))
}

proof fn skipped_frames_add_nothing(frames: [Contents?], skipped: [Contents?]) {
  require every frame in skipped { frame is none }
  decreases skipped.size
  claim placed_sources(frames + skipped) == placed_sources(frames)

  if skipped.size > 0 {
    skipped_frames_add_nothing(frames, skipped[..skipped.size - 1])
  }
}

// Only a skipped frame can start a hole.
proof fn nothing_is_lost(before: Decoder, after: Decoder, frame: Contents) {
  require before.is_sound(), before.holes.size == 0, before.can_take(before.frames.size, frame)
  require after.is_sound(), after.frames == before.frames + [frame]
  claim after.holes.size == 0

  spec earlier = placed_sources(before.frames)
  prove placed_sources(after.frames) == earlier + frame.sources
  if after.holes.size > 0 {
    copies_are_known(earlier, frame.sources, after.holes[0].start)
  }
}

proof fn copies_are_known(earlier: [Source], sources: [Source], at: Int) {
  require every i in 0..earlier.size { value_of(earlier, i) is not none }
  require are_in_reach(sources, earlier.size), 0 <= at < earlier.size + sources.size
  decreases at
  claim value_of(earlier + sources, at) is not none

  if at >= earlier.size and sources[at - earlier.size] is :copied(distance, _) {
    copies_are_known(earlier, sources, at - distance)
  }
}
