// Takes an old map out of use before salvage writes new data, and locks it against other runs.
import io
import ./destinations { is_ordinary_file, may_show_partial_data }
import ./holes

// The longest wait for another run's map. That run may be streaming to this one, and never finish.
const max_wait = 1m

// Whatever is at the map's path. Once it's withdrawn, other runs are kept out until this is
// dropped.
pub type OldMap { path: Path?, is_withdrawn: Bool = false, lock: io.File? = none }

pub fn OldMap.new(take path: Path?) -> OldMap { OldMap { path } }

pub fn OldMap.withdraw_if_streamed(edit self, out: Path?) {
  claim if succeeds and out is none { @is_withdrawn }

  if may_show_partial_data(out) or may_show_partial_data(@path) { @withdraw() }
}

pub fn OldMap.withdraw(edit self) {
  claim if succeeds { @is_withdrawn }

  if not @is_withdrawn { @lock = withdraw_and_lock(@path) }
  @is_withdrawn = true
}

// Leaves a map that vouches for nothing, and returns it locked, unless it's a stream. Nothing may
// have been streamed to it yet.
//
// A run only replaces a map whose lock it holds. That puts a new file at the name, which isn't
// locked, so this goes round until the file that it has locked is still there and is withdrawn.
fn withdraw_and_lock(map: Path?) -> io.File? {
  path = try map
  if io.stat(path) is some(stat) and not is_ordinary_file(stat) { return none }
  loop {
    file = io.open_to_write(path)
    file.lock(max_wait) catch io.Error { reason: :unsupported, .. } {}
    if not (io.stat(path) is some(stat) and stat.is_same_file(file.stat())) { continue }
    if vouches_for_nothing(file) { return file }
    io.save(path, holes.withdrawn)
  }
}

fn vouches_for_nothing(map: io.File) -> Bool {
  map.size() <= holes.withdrawn.size and holes.withdrawn.bytes.starts_with(map.read_all())
}
