// The decoder's sliding window: the latest bytes of the original.
import ./frames { payload_size }
import ./tokens { max_distance, replay_room }

// It's several windows long, so that it seldom has to slide, and small enough to stay in the cache.
const capacity = 1 << 19

// The bytes before `end` are the latest, and those from `start` on came from the last addition.
pub type Window { bytes: List<u8>, start: Size = 0, end: Size = 0 }
  where bytes.size == capacity, start <= end <= capacity

pub fn Window.new() -> Window { Window { bytes: List.filled(capacity, 0) } }

// Decodes a payload. It adds nothing and returns false if the payload is malformed.
pub fn Window.add_payload(edit self, payload: [u8]) -> Bool {
  require payload.size == payload_size

  @make_room()
  @end = tokens.replay(payload, payload, edit @bytes, @start) else return false
  true
}

// The bytes of the last addition.
pub fn Window.added(self) -> [u8] { @bytes[@start..@end] }

// Begins an addition, and slides the window if that might not fit.
fn Window.make_room(edit self) {
  claim @start == @end, @end + replay_room <= capacity

  if @end + replay_room > capacity {
    @bytes.copy_items(@end - max_distance, 0, max_distance)
    @end = max_distance
  }

  @start = @end
}
