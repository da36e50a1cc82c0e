// The decoder's sliding window: the latest bytes of the original, and which of them are unknown.
import ./format { are_in_reach, payload_sources }
import ./frames { payload_size }
import ./tokens { max_distance, max_span, replay_room }

must only panic explicitly

// It's several windows long, so that it seldom has to slide, and small enough to stay in the cache.
const capacity = 1 << 19

const known: u8 = 0
const unknown: u8 = 1
const literal_marks = [known; payload_size]

// The bytes before `end` are the latest, and those from `start` on came from the last addition. An
// unknown byte is 0.
//
// `marks` says which bytes are unknown. It's only kept up while a copy could reach one, which is
// for the next `at_risk` bytes. So the undamaged parts of a file decode at full speed.
pub type Window {
  bytes: List<u8>,
  marks: List<u8>,
  start: Size = 0,
  end: Size = 0,
  at_risk: Size = 0,
} where bytes.size == capacity, marks.size == capacity, start <= end <= capacity
  claim @at_risk <= max_distance
  claim if @at_risk > 0 {
    every i in max(@end - max_distance + @at_risk, 0)..@end { @marks[i] != unknown }
  }

// Some of an addition's bytes, counted from its start.
pub data Run { offset: Size, size: Size }

// The byte that's this far back from the end, or none if it's unknown.
pub spec fn Window.recent(self, distance: Int) -> u8? {
  at = @end - distance
  if not (0 <= at < @end) or (@at_risk > 0 and @marks[at] == unknown) { none } else { @bytes[at] }
}

// How far back a copy can start.
pub spec fn Window.reach(self) -> Int { min(@end, max_distance) }

// Whether `count` bytes were added, and no earlier one that's still in reach has changed.
pub spec fn Window.continues(self, before: Window, count: Int) -> Bool {
  @reach() == min(before.reach() + count, max_distance)
    and every distance in 1..=max_distance - count {
      @recent(distance + count) == before.recent(distance)
    }
}

// Whether the last `count` bytes are the payload's. A literal is known. A copy has its source's
// value, and is unknown exactly if its source is.
pub spec fn Window.has_decoded(self, before: Window, payload: [u8], count: Int) -> Bool {
  every offset in 0..count {
    @recent(count - offset) == match tokens.origin(payload, 0, offset) {
      :literal(at) => payload.get(at)
      :copied(distance) if distance > offset => before.recent(distance - offset)
      :copied(distance) => @recent(count - offset + distance)
      :nowhere => none
    }
  }
}

pub fn Window.new() -> Window {
  claim result.reach() == 0

  Window { bytes: List.filled(capacity, 0), marks: List.filled(capacity, known) }
}

// Adds bytes that were lost.
pub fn Window.add_unknown(edit self, count: Size) {
  require 0 < count <= max_span
  claim @end - @start == count, @continues(old self, count)
  claim every distance in 1..=count { @recent(distance) is none }

  @make_room()
  if @at_risk == 0 { @marks[..@start].last_items(max_distance).fill(known) }
  @end = @start + count
  @bytes[@start..@end].fill(0)
  @marks[@start..@end].fill(unknown)
  @at_risk = max_distance
}

// Decodes a payload, and returns the runs of its bytes that were copied from unknown ones. It adds
// nothing and returns none if the payload is malformed.
pub fn Window.add_payload(edit self, payload: [u8]) -> List<Run>? {
  require payload.size == payload_size
  claim never panics
  claim @continues(old self, @end - @start), @has_decoded(old self, payload, @end - @start)

  // It refuses only what it has to, and adds a byte for each source.
  claim (result is not none) == are_in_reach(payload_sources(payload, 0), (old self).reach())
  claim if result is not none {
    @end - @start == payload_sources(payload, 0).size <= max_span
  }

  // The runs cover the unknown bytes, and no others.
  claim if result is some(runs) {
    every run in runs { run.size > 0 and run.offset + run.size <= @end - @start }
  }

  claim if result is some(runs) {
    every offset in 0..@end - @start {
      (@recent(@end - @start - offset) is none) == covers(runs, offset)
    }
  }

  @make_room()
  end = try tokens.replay(payload, payload, edit @bytes, @start)
  if @at_risk == 0 {
    @end = end
    return []
  }

  if tokens.replay(payload, literal_marks, edit @marks, @start) != end {
    panic("the same tokens ended in two places")
  }

  runs = unknown_runs(@marks[@start..end])
  reach = if runs.last() is some(run) { run.offset + run.size + max_distance } else { @at_risk }
  @at_risk = max(reach - (end - @start), 0)
  @end = end
  runs
}

pub spec fn covers(runs: [Run], offset: Int) -> Bool {
  any run in runs { run.offset <= offset < run.offset + run.size }
}

fn unknown_runs(marks: [u8]) -> List<Run> {
  claim every i in 0..marks.size { (marks[i] == unknown) == covers(result, i) }
  claim every run in result { run.size > 0 and run.offset + run.size <= marks.size }
  claim if result.last() is some(last) {
    last.offset + last.size <= marks.size
      and every i in last.offset + last.size..marks.size { marks[i] != unknown }
  }

  var runs = List<Run>(), done: Size = 0
  while marks[done..].find(unknown) is some(gap) {
    invariant done <= marks.size, done == (runs.last().map(run => run.offset + run.size) else 0)
    invariant every run in runs { run.size > 0 and run.offset + run.size <= done }
    invariant every i in 0..done { (marks[i] == unknown) == covers(runs, i) }

    offset = done + gap
    size = marks[offset..].find_where(mark => mark != unknown) else (marks.size - offset)
    runs.push(Run { offset, size })
    done = offset + size
  }

  runs
}

// The bytes of the last addition.
pub fn Window.added(self) -> [u8] { @bytes[@start..@end] }

// Begins an addition, and slides the window if that might not fit.
fn Window.make_room(edit self) {
  claim @start == @end, @end + replay_room <= capacity
  claim @continues(old self, 0)

  if @end + replay_room > capacity {
    @bytes.copy_items(@end - max_distance, 0, max_distance)
    if @at_risk > 0 { @marks.copy_items(@end - max_distance, 0, max_distance) }
    @end = max_distance
  }

  @start = @end
}
