part of format

// Whether each copy is counted as deep as its source, and one more unless it's a repeat.
pub spec fn are_counted(sources: [Source], depths: [u8]) -> Bool {
  sources.size <= depths.size and every at, source in sources {
    if source is :copied(distance, is_repeat) {
      1 <= distance <= at and depths[at] == Int(depths[at - distance]) + Int(not is_repeat)
    }
  }
}

pub proof fn depth_bounds_chain(sources: [Source], depths: [u8], at: Int) {
  require are_counted(sources, depths), 0 <= at < sources.size
  decreases at
  claim chain_length(sources, at) <= depths[at]

  if sources[at] is :copied(distance, _) { depth_bounds_chain(sources, depths, at - distance) }
}

// Packings of two inputs can be joined, since neither copies from outside itself.
pub proof fn packings_join(a: [Source], a_bytes: [u8], b: [Source], b_bytes: [u8], limit: Int) {
  require is_packing(a, a_bytes, limit), is_packing(b, b_bytes, limit)
  claim is_packing(a + b, a_bytes + b_bytes, limit)

  prove every at in 0..a.size + b.size { chain_length(a + b, at) <= limit } by {
    chain_stays_in_part(a, b, b_bytes, at)
  }
}

proof fn chain_stays_in_part(a: [Source], b: [Source], b_bytes: [u8], at: Int) {
  require spells(b, b_bytes, 0), 0 <= at < a.size + b.size
  decreases at
  claim chain_length(a + b, at)
    == if at < a.size { chain_length(a, at) } else { chain_length(b, at - a.size) }

  if (a + b)[at] is :copied(distance, _) and 1 <= distance <= at {
    chain_stays_in_part(a, b, b_bytes, at - distance)
  }
}

proof fn later_frames_are_ignored(file: [u8], more: [u8], count: Int) {
  require count * 512 <= file.size
  decreases count
  claim file_sources(file + more, count) == file_sources(file, count)

  if count > 0 { later_frames_are_ignored(file, more, count - 1) }
}

pub proof fn one_more_frame(file: [u8], frame: [u8], file_id: Int) {
  require has_markers(file, file_id, is_finished: false)
  require is_intact(file.size / 512, frame), id_of(frame) == file_id
  require position_of(frame) == file_sources(file, file.size / 512).size
  claim has_markers(file + frame, file_id, is_last_frame(frame))
  claim file_sources(file + frame, file.size / 512 + 1)
    == file_sources(file, file.size / 512) + frame_sources(frame)

  prove every count in 0..=file.size / 512 {
    file_sources(file + frame, count) == file_sources(file, count)
  } by {
    later_frames_are_ignored(file, frame, count)
  }
}

pub proof fn later_sources_are_ignored(sources: [Source], more: [Source], at: Int) {
  require at < sources.size
  decreases at
  claim value_of(sources + more, at) == value_of(sources, at)

  if at >= 0 and sources[at] is :copied(distance, _) and distance >= 1 {
    later_sources_are_ignored(sources, more, at - distance)
  }
}
