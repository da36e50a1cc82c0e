// Keeps messages out of the inputs.
import exec
import io
import unix { Stderr }
import ./destinations

// Whether standard error leads to this input's file or disk. None is standard input.
pub fn would_reach(input: Path?) -> Bool {
  // An input that can't be looked up can't be opened either, and the user has to be told why.
  is_standard_error(input else "/dev/stdin") catch io.Error(_) { false }
}

fn is_standard_error(path: Path) -> Bool {
  io.stat(path) is some(stat)
    and stat.kind is :file | :block_device
    and destinations.is_standard_error(stat)
}

// Drops all that's printed to standard error.
pub data Muted {}

pub Muted is Stderr {
  fn write(self, _bytes: [u8]) -> Stderr.write { :done }
}

// The runtime prints a few lines of its own, which no provider can mute, as when it won't follow an
// output's link. This puts /dev/null in standard error's place, though it can't in a disk's. After
// that, a name such as /dev/stderr no longer leads to the input.
pub fn close_standard_error() {
  if Exec.standard_stream(:error) is :ok(stream) { _ = stream.into_owner() }
}
