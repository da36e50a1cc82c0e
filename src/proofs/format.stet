part of format

// Whether each copy is counted as deep as its source, and one more unless it's a repeat.
pub spec fn are_counted(sources: [Source], depths: [u8]) -> Bool {
  sources.size <= depths.size and every at, source in sources {
    if source is :copied(distance, is_repeat) {
      1 <= distance <= at and depths[at] == Int(depths[at - distance]) + Int(not is_repeat)
    }
  }
}

pub proof fn depth_bounds_chain(sources: [Source], depths: [u8], at: Int) {
  require are_counted(sources, depths), 0 <= at < sources.size
  decreases at
  claim chain_length(sources, at) <= depths[at]

  if sources[at] is :copied(distance, _) { depth_bounds_chain(sources, depths, at - distance) }
}
