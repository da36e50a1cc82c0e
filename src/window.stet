// The decoder's sliding window: the latest bytes of the original, and which of them are unknown.
import ./frames { payload_size }
import ./tokens { max_distance, max_span, replay_room }

// It's several windows long, so that it seldom has to slide, and small enough to stay in the cache.
const capacity = 1 << 19

const known: u8 = 0
const unknown: u8 = 1
const literal_marks = [known; payload_size]

// The bytes before `end` are the latest, and those from `start` on came from the last addition. An
// unknown byte is 0.
//
// `marks` says which bytes are unknown. It's only kept up while a copy could reach one, which is
// for the next `at_risk` bytes. So the undamaged parts of a file decode at full speed.
pub type Window {
  bytes: List<u8>,
  marks: List<u8>,
  start: Size = 0,
  end: Size = 0,
  at_risk: Size = 0,
} where bytes.size == capacity, marks.size == capacity, start <= end <= capacity

pub fn Window.new() -> Window {
  Window { bytes: List.filled(capacity, 0), marks: List.filled(capacity, known) }
}

// Adds bytes that were lost.
pub fn Window.add_unknown(edit self, count: Size) {
  require 0 < count <= max_span

  @make_room()
  if @at_risk == 0 { @marks[..@start].last_items(max_distance).fill(known) }
  @end = @start + count
  @bytes[@start..@end].fill(0)
  @marks[@start..@end].fill(unknown)
  @at_risk = max_distance
}

// Decodes a payload, and calls `report` with the offset and size of each run of its bytes that was
// copied from unknown ones. It adds nothing and returns false if the payload is malformed.
pub fn Window.add_payload<E>(edit self, payload: [u8], report: fn(Size, Size) fails E) -> Bool {
  require payload.size == payload_size

  @make_room()
  @end = tokens.replay(payload, payload, edit @bytes, @start) else return false
  if @at_risk == 0 { return true }

  // These are the same tokens, so they end at the same place.
  _ = tokens.replay(payload, literal_marks, edit @marks, @start)
  marks = @marks[@start..@end]
  var done: Size = 0
  while marks[done..].find(unknown) is some(gap) {
    size = marks[done + gap..].find_or_end(known)
    report(done + gap, size)
    done += gap + size
  }

  reach = if done == 0 { @at_risk } else { done + max_distance }
  @at_risk = max(reach - marks.size, 0)
  true
}

// The bytes of the last addition.
pub fn Window.added(self) -> [u8] { @bytes[@start..@end] }

// Begins an addition, and slides the window if that might not fit.
fn Window.make_room(edit self) {
  claim @start == @end, @end + replay_room <= capacity

  if @end + replay_room > capacity {
    @bytes.copy_items(@end - max_distance, 0, max_distance)
    if @at_risk > 0 { @marks.copy_items(@end - max_distance, 0, max_distance) }
    @end = max_distance
  }

  @start = @end
}
