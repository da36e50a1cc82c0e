// Reads the command line, opens the files, and turns each outcome into a message and an exit code.
import cli
import io
import system
import ./commands
import ./decoder { Refusal }
import ./packer { TooLarge }

// Compresses files so that most of one survives the loss of some sectors. Any file may be -.
type Command =
  | pack(input: cli.FileOrDash, output: cli.FileOrDash, Pack)  // compress a file
  | unpack(input: cli.FileOrDash, output: cli.FileOrDash)      // restore an undamaged file

data Pack {
  chain_limit: u8 = 4,  // the most copies between a byte and its literal, from 0 to 255
}

Command is cli.Cli
Pack is cli.Cli { chain_limit as "-c --chain-limit N" }

const exit_trouble: u8 = 2
const exit_refused: u8 = 3

data Misuse { message: LogLine }

// Opens an input, unless writing one of the outputs would replace it. None is a standard stream.
fn open_input(path: Path?, outputs: [Path?]) -> io.Reader {
  source = if path is some(named) {
    io.stat(named)
  } else {
    redirected = io.open_stdin() else return io.stdin()
    refuse_to_replace(redirected.stat(), outputs)
    return redirected.into_reader()
  }

  if source is some(stat) { refuse_to_replace(stat, outputs) }
  io.reader_or_stdin(path)
}

fn refuse_to_replace(input: io.Stat, outputs: [Path?]) {
  for output in outputs {
    if output is some(path) and io.stat(path) is some(stat) and stat.is_same_file(input) {
      fail Misuse { message: "an output would overwrite an input" }
    }
  }
}

fn run(command: Command) -> u8 {
  match command {
    :pack(input, output, options) => {
      var reader = open_input(input.path(), [output.path()])
      commands.pack(edit reader, output.path(), options.chain_limit)
    }
    :unpack(input, output) => {
      var reader = open_input(input.path(), [output.path()])
      commands.unpack(edit reader, output.path())
    }
  }

  0
}

fn main() -> u8 {
  command = cli.read<Command>("flotsam") catch e { return cli.report(e) }
  run(command) catch e {
    match e {
      io.Error(error) => io.report(exit_trouble, "flotsam: {error}")
      Misuse(misuse) => io.report(exit_trouble, "flotsam: {misuse.message}")
      TooLarge(_) => io.report(exit_refused, "flotsam: the input has 256 TiB or more")
      Refusal(refusal) => io.report(
        exit_refused,
        "flotsam: can't decode the input: {system.unquoted_line("{refusal}")}",
      )
    }
  }
}
