// Tells streams from files, and takes an old map out of use. A path of none is standard output.
import io
import ./holes

// The longest wait for another run's map. That run may be streaming to this one, and never finish.
const max_wait = 1m

// An empty file may be one that the shell opened, and that's named by a path such as /dev/fd/3.
fn may_be_stream(output: Path?) -> Bool {
  path = output else return true
  stat = io.stat(path) else return false
  is_stream(stat) or stat.size == 0
}

fn is_stream(stat: io.Stat) -> Bool {
  stat.kind is not :file or is_standard_output(stat) or is_standard_error(stat)
}

// Whether a new file will take this output's place. One that a standard stream leads to is only
// written as a stream if it's named by a link, such as /dev/stdout.
pub fn is_saved_whole(output: Path) -> Bool {
  stat = io.stat(output) else return true
  not is_stream(stat) or io.stat_no_follow(output)?.kind == :file
}

// Whether writing this output would replace a file that holds something.
pub fn would_replace_data(output: Path?) -> Bool {
  output is some(path) and io.stat(path) is some(stat) and stat.size > 0 and is_saved_whole(path)
}

pub fn is_standard_output(stat: io.Stat) -> Bool { leads_to("/dev/stdout", stat) }
pub fn is_standard_error(stat: io.Stat) -> Bool { leads_to("/dev/stderr", stat) }

// Whether a message would end up among this output's bytes.
pub fn gets_messages(output: Path?) -> Bool {
  io.stat(output else "/dev/stdout") is some(stat) and is_standard_error(stat)
}

// Whether a stream leads to this file or pipe. A terminal or /dev/null doesn't count, since it
// holds nothing that could be spoiled.
fn leads_to(stream: Path, stat: io.Stat) -> Bool {
  stat.kind is not :char_device and io.stat(stream) is some(own) and own.is_same_file(stat)
}

// Whatever is at the map's path. Once it's withdrawn, other runs are kept out until this is
// dropped.
pub type OldMap { path: Path?, is_withdrawn: Bool = false, lock: io.File? = none }

pub fn OldMap.new(take path: Path?) -> OldMap { OldMap { path } }

pub fn OldMap.withdraw_if_streamed(edit self, out: Path?) {
  claim if succeeds and out is none { @is_withdrawn }

  if may_be_stream(out) or may_be_stream(@path) { @withdraw() }
}

pub fn OldMap.withdraw(edit self) {
  claim if succeeds { @is_withdrawn }

  if not @is_withdrawn { @lock = withdraw_and_lock(@path) }
  @is_withdrawn = true
}

// Leaves a map that vouches for nothing, and returns it locked, unless it's a stream. Nothing may
// have been streamed to it yet.
//
// A run only replaces a map whose lock it holds. That puts a new file at the name, which isn't
// locked, so this goes round until the file that it has locked is still there and is withdrawn.
fn withdraw_and_lock(map: Path?) -> io.File? {
  path = try map
  if io.stat(path) is some(stat) and is_stream(stat) { return none }
  loop {
    file = io.open_to_write(path)
    file.lock(max_wait) catch io.Error { reason: :unsupported, .. } {}
    if not (io.stat(path) is some(stat) and stat.is_same_file(file.stat())) { continue }
    if vouches_for_nothing(file) { return file }
    io.save(path, holes.withdrawn)
  }
}

fn vouches_for_nothing(map: io.File) -> Bool {
  map.size() <= holes.withdrawn.size and holes.withdrawn.bytes.starts_with(map.read_all())
}
