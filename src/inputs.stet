// Reads an input in order, and never takes one that has been cut short to have ended.
//
// A plain `io.Reader` would, if it's a disk or a standard input that can only be read in order.
import io
import system

pub unique type Input {
  pub readonly reader: io.Reader,
  pub readonly file: io.File?,  // none if standard input can only be read in order
  at_start: io.Stat?,           // none unless it's a file or a disk
}
  claim if @file is some(file) { file.name == @reader.name }

// Whether it keeps its bytes, so that it can be read again or be overwritten, as a pipe can't.
pub fn is_file_or_disk(stat: io.Stat) -> Bool { stat.kind is :file | :block_device }

// Whether it's at its start, and won't stop before the end.
pub spec fn Input.is_unread(self) -> Bool {
  @reader.position() == 0 and @reader.end == system.no_limit
}

pub fn Input.of(take file: io.File) -> Input {
  claim if succeeds { result.is_unread() and result.file is not none }

  at_start = measure(file)
  Input { reader: file.reader(), file, at_start }
}

pub fn Input.of_stdin() -> Input {
  claim if succeeds { result.is_unread() }

  if take io.open_stdin() is some(file) { return Input.of(file) }
  Input { at_start: measure_stdin(), reader: io.stdin(), file: none }
}

// Reads until `count` bytes are buffered or the input ends, and returns how many are.
pub inline fn Input.fill(edit self, count: Int) -> Int {
  filled = @reader.fill(count) catch e { fail @explain(e) }
  if filled < count and @has_ended_early() { fail @changed() }
  filled
}

pub inline fn Input.buffered(self) -> [u8] { @reader.buffered() }

pub inline fn Input.skip(edit self, count: Int) {
  require 0 <= count <= @buffered().size

  @reader.skip(count)
}

pub fn Input.read_all(take self) -> List<u8> {
  var bytes = List<u8>()
  while @fill(1) > 0 {
    bytes.extend(@buffered())
    @skip(@buffered().size)
  }

  bytes
}

// Goes back to the start of a file or a disk, to read as much again, even if it has grown.
pub fn Input.rewind(edit self) {
  file = @file else panic("only a file is read twice")
  @reader = file.reader(max_bytes: @size_read())
}

pub fn Input.size_read(self) -> Int { @reader.position() + @buffered().size }

pub fn Input.changed(self) -> io.Error { io.Error { path: @reader.name, reason: :changed } }

// A read beyond a disk's new end may fail, and a file that ends early is reported as busy.
fn Input.explain(self, failure: io.Error) -> io.Error {
  is_changed = @has_shrunk() or (failure.reason is :busy and @measure_again() != @at_start)
  if is_changed { @changed() } else { failure }
}

// Whether the end that has been reached isn't the one that the input had at the start.
fn Input.has_ended_early(self) -> Bool {
  at_start = @at_start else return false
  if @size_read() >= at_start.size { return false }

  // Some of standard input may have been read before this program began.
  if @file is none { return @has_shrunk() }

  // It may have grown back by now. A file that's unchanged only had a wrong size, as in /sys.
  at_start.kind is :block_device or @measure_again() != at_start
}

fn Input.has_shrunk(self) -> Bool {
  @at_start is some(at_start) and @measure_again() is some(now) and now.size < at_start.size
}

fn Input.measure_again(self) -> io.Stat? {
  if @file is some(file) { measure(file) } else { measure_stdin() }
}

// A disk's own `Stat` gives its size as 0.
fn measure(file: io.File) -> io.Stat? {
  stat = file.stat()
  match stat.kind {
    :file => stat
    :block_device => io.Stat { ..stat, size: file.size() }
    else => none
  }
}

// A disk has to be opened again for that, which only its opener may have been allowed to do.
fn measure_stdin() -> io.Stat? {
  stat = try io.stat("/dev/stdin")
  match stat.kind {
    :file => stat
    :block_device => measure(io.open("/dev/stdin")) catch io.Error { reason: :denied, .. } { none }
    else => none
  }
}
