// The map of holes. It has a line such as "4096 17 copied" for each run of unknown bytes, in order,
// and a last line with the original's size.

pub type Cause =
  | lost    // The bytes' own frame is gone.
  | copied  // Their frame is intact, but they're copies of unknown bytes.

pub data Hole { start: Size, size: Size, cause: Cause }

pub spec fn is_in_hole(holes: [Hole], at: Int) -> Bool {
  any hole in holes { hole.start <= at < hole.start + hole.size }
}

pub const heading = "# start size cause\n"

// This has no last line, so it vouches for nothing.
pub const withdrawn = "# salvage didn't finish\n"

// Holds the latest hole back, in case the next one carries on from it.
pub type HoleMap {
  latest: Hole? = none,
  pub readonly lost_bytes: Size = 0,
  pub readonly copied_bytes: Size = 0,
}

pub fn HoleMap.new() -> HoleMap { HoleMap {} }

pub fn HoleMap.add<E>(edit self, hole: Hole, write: fn([u8]) fails E) {
  match hole.cause {
    :lost => @lost_bytes += hole.size
    :copied => @copied_bytes += hole.size
  }

  if edit @latest is some(latest) {
    if latest.cause == hole.cause and latest.start + latest.size == hole.start {
      latest.size += hole.size
      return
    }

    write(latest.line())
  }

  @latest = hole
}

// Returns the rest of the map. If the file's last frame is gone, then so is the original's size,
// and everything from `written` on is one more hole.
pub fn HoleMap.ending(self, written: Size, has_last_frame: Bool) -> Text {
  held = @latest?.line() else ""
  held + if has_last_frame { "end {written}\n" } else { "{written} ? lost\nend ?\n" }
}

fn Hole.line(self) -> Text { "{@start} {@size} {@cause.name}\n" }
