// Finds out where an output leads, and how it will be written. A path of none is standard output.
import io

// Whether it's a regular file, and neither standard output nor standard error leads to it.
pub fn is_ordinary_file(stat: io.Stat) -> Bool {
  stat.kind is :file and not is_standard_output(stat) and not is_standard_error(stat)
}

// Whether this output's bytes could be seen before they've all been written. An empty file counts,
// since it may be one that the shell opened, and that's named by a path such as /dev/fd/3.
pub fn may_show_partial_data(output: Path?) -> Bool {
  path = output else return true
  stat = io.stat(path) else return false
  not is_ordinary_file(stat) or stat.size == 0
}

// Whether a new file will take this output's place. One that a standard stream leads to is only
// written as a stream if it's named by a link, such as /dev/stdout.
pub fn gets_new_file(output: Path) -> Bool {
  stat = io.stat(output) else return true
  is_ordinary_file(stat) or io.stat_no_follow(output)?.kind == :file
}

// Whether writing this output would replace a file that holds something.
pub fn would_replace_data(output: Path?) -> Bool {
  output is some(path) and io.stat(path) is some(stat) and stat.size > 0 and gets_new_file(path)
}

pub fn is_standard_output(stat: io.Stat) -> Bool { leads_to("/dev/stdout", stat) }
pub fn is_standard_error(stat: io.Stat) -> Bool { leads_to("/dev/stderr", stat) }

// Whether a message would end up among this output's bytes.
pub fn gets_messages(output: Path?) -> Bool {
  io.stat(output else "/dev/stdout") is some(stat) and is_standard_error(stat)
}

// Whether a stream leads to this file or pipe. A terminal or /dev/null doesn't count, since it
// holds nothing that could be spoiled.
fn leads_to(stream: Path, stat: io.Stat) -> Bool {
  stat.kind is not :char_device and io.stat(stream) is some(own) and own.is_same_file(stat)
}
