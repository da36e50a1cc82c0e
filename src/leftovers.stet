// A save writes a hidden file beside its target, and first removes one that a killed run left.
// That's named .NAME.HASH.saving~, with a number after the hash if other saves were under way.
import file_details
import file_trees
import fnv
import io
import system
import ./destinations

// Whether writing this output could remove the file at `path`.
pub fn would_remove(output: Path?, path: Path) -> Bool {
  named = output else return false
  name = real_name(path) else return false
  if not file_trees.is_unfinished(name) or not destinations.gets_new_file(named) { return false }

  target = file_details.resolve_link(named)
  target_name = target.name() else return false
  leftover = leftover_like(name, target_name.bytes) else return false
  stat_beside(target, leftover) is some(found) and io.stat(path)?.is_same_file(found) == true
}

// The file's name in its folder, whatever link or descriptor leads to it. It may have none, as a
// pipe hasn't, and its full path may be private or too long.
fn real_name(path: Path) -> List<u8>? {
  real = io.real_path(path) catch e {
    if e.reason is :missing | :not_folder | :denied | :invalid { return path.name()?.bytes }
    fail e
  }

  system.raw_name_bytes(real.cut_last('/').1 else real)
}

// Spells a leftover's name as a save of `target` would, unless it's from a save of another name.
// The hash ignores case, as some disks do, and a long name is cut to fit.
fn leftover_like(name: [u8], target: [u8]) -> List<u8>? {
  (stem, ending) = (try name.strip_suffix(".saving~")).cut_last('.')
  tag = try ending
  if not tag.starts_with(fnv.hash_64(target.lower_ascii()).hex(16)) { return none }
  concat([concat([".", target]).first_items(stem.size), ".", tag, ".saving~"])
}

// The limits don't let this program read its output's folder, except for a save's own names.
fn stat_beside(target: Path, name: [u8]) -> io.Stat? {
  answer = match FileInfo.open_parent(target, :read) {
    :ok(folder) => Fs.stat_path(folder.entry(name))
    :failed(reason) => :failed(reason)
  }

  match answer {
    :ok(stat) => stat
    :failed(:missing) => none
    :failed(reason) => fail io.error(target, reason)
  }
}
