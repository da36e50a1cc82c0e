// Keeps a run from harming its own files. Every input is opened here, by `open_and_shield`.
//
// Three things could harm an input, and each has a section below: an output that is that input, a
// save that clears it up as a leftover, and a message. A path of none is a standard stream.
import exec
import file_details
import file_trees
import fnv
import io
import system
import unix { Stderr }
import ./destinations { gets_new_file, is_standard_error, is_standard_output }
import ./inputs { Input, is_file_or_disk }

// Why a command's files can't be used together.
pub table Clash      | message: LogLine {
  output_is_input    | "an output would overwrite an input"
  output_is_map      | "the output and the map have to differ"
  input_is_leftover  | "writing an output would remove an input, which a killed run left for that name"
  output_is_leftover | "writing the map would remove the output, which a killed run left for that name"
}

// Opens an input, unless writing one of the outputs would replace or remove it. Then shields it
// from messages, by closing standard error if that leads there.
pub fn open_and_shield(path: Path?, outputs: [Path?]) -> Input {
  claim if succeeds { result.is_unread() }

  input = open_unless_at_risk(path, outputs)
  if messages_would_reach(path) { close_standard_error() }
  input
}

// Outputs

fn open_unless_at_risk(path: Path?, outputs: [Path?]) -> Input {
  claim if succeeds { result.is_unread() }

  if path is some(named) {
    if io.stat(named) is some(stat) { refuse_if_at_risk(named, stat, outputs) }
    return Input.of(io.open(named))
  }

  input = Input.of_stdin()
  redirected = input.file?.stat() else io.stat("/dev/stdin")
  if redirected is some(stat) and is_file_or_disk(stat) {
    refuse_if_at_risk("/dev/stdin", stat, outputs)
  }

  input
}

fn refuse_if_at_risk(name: Path, input: io.Stat, outputs: [Path?]) {
  for output in outputs {
    if would_overwrite(output, input) { fail Clash.output_is_input }
    if would_clear_up(output, name) { fail Clash.input_is_leftover }
  }
}

fn would_overwrite(output: Path?, input: io.Stat) -> Bool {
  match output {
    some(path) => io.stat(path) is some(stat) and stat.is_same_file(input)
    none => is_file_or_disk(input) and is_standard_output(input)
  }
}

// Fails if writing salvage's map would spoil or remove its output.
pub fn refuse_if_map_clashes(output: Path?, map: Path?) {
  if are_one_output(output, map) { fail Clash.output_is_map }
  if output is some(path) and would_clear_up(map, path) { fail Clash.output_is_leftover }
}

fn are_one_output(first: Path?, second: Path?) -> Bool {
  match (first, second) {
    (none, none) => true
    (some(a), some(b)) if io.stat(a) is not none or io.stat(b) is not none => io.is_same_file(a, b)
    // Only new names are compared by their full paths, since a pipe doesn't have one.
    (some(a), some(b)) => io.is_within(a, b) and io.is_within(b, a)
    (some(path), none) | (none, some(path)) =>
      io.stat(path) is some(stat) and is_standard_output(stat)
  }
}

// Leftovers
//
// A save writes a hidden file beside its target, and first removes one that a killed run left.
// That's named .NAME.HASH.saving~, with a number after the hash if other saves were under way.

// Whether writing this output could remove the file at `path`.
fn would_clear_up(output: Path?, path: Path) -> Bool {
  named = output else return false
  name = real_name(path) else return false
  if not file_trees.is_unfinished(name) or not gets_new_file(named) { return false }

  target = file_details.resolve_link(named)
  target_name = target.name() else return false
  leftover = leftover_like(name, target_name.bytes) else return false
  stat_beside(target, leftover) is some(found) and io.stat(path)?.is_same_file(found) == true
}

// The file's name in its folder, whatever link or descriptor leads to it. It may have none, as a
// pipe hasn't, and its full path may be private or too long.
fn real_name(path: Path) -> List<u8>? {
  real = io.real_path(path) catch e {
    if e.reason is :missing | :not_folder | :denied | :invalid { return path.name()?.bytes }
    fail e
  }

  system.raw_name_bytes(real.cut_last('/').1 else real)
}

// Spells a leftover's name as a save of `target` would, unless it's from a save of another name.
// The hash ignores case, as some disks do, and a long name is cut to fit.
fn leftover_like(name: [u8], target: [u8]) -> List<u8>? {
  (stem, ending) = (try name.strip_suffix(".saving~")).cut_last('.')
  tag = try ending
  if not tag.starts_with(fnv.hash_64(target.lower_ascii()).hex(16)) { return none }
  concat([concat([".", target]).first_items(stem.size), ".", tag, ".saving~"])
}

// The limits don't let this program read its output's folder, except for a save's own names.
fn stat_beside(target: Path, name: [u8]) -> io.Stat? {
  answer = match FileInfo.open_parent(target, :read) {
    :ok(folder) => Fs.stat_path(folder.entry(name))
    :failed(reason) => :failed(reason)
  }

  match answer {
    :ok(stat) => stat
    :failed(:missing) => none
    :failed(reason) => fail io.error(target, reason)
  }
}

// Messages
//
// If standard error leads to an input, it takes two steps to silence it, and neither is enough:
// - main runs the whole command with `Muted`, which drops the program's own messages. That has to
//   be written there, since a `with` only covers the calls that it surrounds in the source.
// - The runtime prints a few lines past any provider, as when it won't follow an output's link. So
//   `open_and_shield` also closes standard error, which works for a file but not for a disk.

// Whether standard error leads to this input's file or disk.
pub fn messages_would_reach(input: Path?) -> Bool {
  // An input that can't be looked up can't be opened either, and the user has to be told why.
  {
    io.stat(input else "/dev/stdin") is some(stat)
      and is_file_or_disk(stat)
      and is_standard_error(stat)
  } catch io.Error(_) {
    false
  }
}

pub data Muted {}

pub Muted is Stderr {
  fn write(self, _bytes: [u8]) -> Stderr.write { :done }
}

// Puts /dev/null in standard error's place. A name such as /dev/stderr then no longer leads to the
// input, so this can't be done until that has been opened and compared with the outputs.
fn close_standard_error() {
  if Exec.standard_stream(:error) is :ok(stream) { _ = stream.into_owner() }
}
