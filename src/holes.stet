// The map of holes. It has a line such as "4096 17 copied" for each run of unknown bytes, in order,
// and a last line with the original's size.
import ./transcripts { Transcript }

pub type Cause =
  | lost    // The bytes' own frame is gone.
  | copied  // Their frame is intact, but they're copies of unknown bytes.

pub data Hole { start: Size, size: Size, cause: Cause }

pub spec fn is_in_hole(holes: [Hole], at: Int) -> Bool {
  any hole in holes { hole.start <= at < hole.start + hole.size }
}

spec fn has_cause(holes: [Hole], at: Int, cause: Cause) -> Bool {
  any hole in holes {
    hole.cause == cause and hole.start <= at < hole.start + hole.size
  }
}

// The map as a user reads it.
pub spec fn hole_lines(holes: [Hole]) -> [u8] {
  holes.flat_map(
    hole => signed_decimal(hole.start)
      + " "
      + signed_decimal(hole.size)
      + if hole.cause is :lost { " lost\n" } else { " copied\n" }
  )
}

pub spec fn last_lines(size: Int, is_size_known: Bool) -> [u8] {
  if is_size_known {
    "end " + signed_decimal(size) + "\n"
  } else {
    signed_decimal(size) + " ? lost\nend ?\n"
  }
}

pub const heading = "# start size cause\n"

// This has no last line, so it vouches for nothing.
pub const withdrawn = "# salvage didn't finish\n"

// Holds the latest hole back, in case the next one carries on from it.
pub type HoleMap {
  latest: Hole? = none,
  pub readonly lost_bytes: Size = 0,
  pub readonly copied_bytes: Size = 0,
  pub readonly output: Transcript = Transcript(),
  written: ProofOnly<List<Hole>> = proof_only([]),
}
  claim @output.bytes == hole_lines(@written)

// The holes that have been written, and the one that's held back.
pub spec fn HoleMap.holes(self) -> [Hole] {
  if @latest is some(hole) { @written + [hole] } else { @written }
}

pub fn HoleMap.new() -> HoleMap {
  claim result.holes().size == 0, result.lost_bytes == 0, result.copied_bytes == 0

  HoleMap {}
}

pub fn HoleMap.add<E>(edit self, hole: Hole, write: fn([u8]) fails E) {
  // Joining holes never changes which bytes are in one, or why.
  claim if succeeds {
    every at: Int {
      every cause: Cause {
        has_cause(@holes(), at, cause) == has_cause((old self).holes() + [hole], at, cause)
      }
    }
  }

  claim if succeeds {
    every at: Int {
      is_in_hole(@holes(), at)
        == (is_in_hole((old self).holes(), at) or hole.start <= at < hole.start + hole.size)
    }
  }

  claim @lost_bytes + @copied_bytes == old @lost_bytes + old @copied_bytes + hole.size

  match hole.cause {
    :lost => @lost_bytes += hole.size
    :copied => @copied_bytes += hole.size
  }

  if edit @latest is some(latest) {
    if latest.cause == hole.cause and latest.start + latest.size == hole.start {
      latest.size += hole.size
      return
    }

    @output.send(latest.line(), write)
    @written = proof_only(@written + [latest])
  }

  @latest = hole
}

pub fn HoleMap.add_all<E>(edit self, found: [Hole], write: fn([u8]) fails E) {
  claim if succeeds {
    every at: Int {
      is_in_hole(@holes(), at) == (is_in_hole((old self).holes(), at) or is_in_hole(found, at))
    }
  }

  claim if succeeds {
    @lost_bytes + @copied_bytes
      == old @lost_bytes + old @copied_bytes + found.sum(hole => hole.size)
  }

  for hole in found { @add(hole, write) }
}

// Returns the rest of the map. If the file's last frame is gone, then so is the original's size,
// and everything from `written` on is one more hole.
pub fn HoleMap.ending(self, written: Size, has_last_frame: Bool) -> Text {
  claim @output.bytes + result == hole_lines(@holes()) + last_lines(written, has_last_frame)

  held = @latest?.line() else ""
  held + if has_last_frame { "end {written}\n" } else { "{written} ? lost\nend ?\n" }
}

fn Hole.line(self) -> Text {
  claim result == hole_lines([self])

  "{@start} {@size} {@cause.name}\n"
}
