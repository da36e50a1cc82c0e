// Reads the command line, opens the files, and turns each outcome into a message and an exit code.
import cli
import io
import system
import unix { Stderr }
import ./commands
import ./decoder { Refusal }
import ./gatherer { Obstacle }
import ./inputs { Input, is_file_or_disk }
import ./packer { TooLarge }
import ./safety { Clash, open_and_shield }
import ./salvager { NoFrame, Salvager }
import ./sectors { BadSector, LostSectors, SectorRange, SectorSize }
import ./destinations

// Compresses files so that most of one survives the loss of some sectors. Any file may be -.
type Command =
  | pack(input: cli.FileOrDash, output: cli.FileOrDash, Pack)  // compress a file
  | unpack(input: cli.FileOrDash, output: cli.FileOrDash)      // restore an undamaged file
  // recover what's left of a damaged file, and write a map of its holes
  | salvage(input: cli.FileOrDash, output: cli.FileOrDash, map: cli.FileOrDash, Lost, Choice)
  | scan(image: cli.FileOrDash, Lost)  // list the packed files in a disk image
  // put a packed file together from its fragments in a disk image, which can't be a pipe
  | gather(image: cli.FileOrDash, out: cli.FileOrDash, Lost, Choice)

data Pack {
  chain_limit: u8 = 4,  // the most copies between a byte and its literal, from 0 to 255
  // give the same bytes for the same contents and limit (INPUT can't be - or a pipe)
  repeatable: Bool,
}

data Lost {
  lost: List<Text>,               // lost sectors, such as 3,17-20, where the input's first is 0
  lost_file: List<cli.File>,      // a file that lists lost sectors
  sector_size: SectorSize = 512,  // the size of the listed sectors
}

data Choice {
  id: Text?,  // if sectors of several packed files are mixed, the id of the one to recover
}

Command is cli.Cli
Pack is cli.Cli { chain_limit as "-c --chain-limit N" }
Choice is cli.Cli { id as "--id ID" }

Lost is cli.Cli {
  lost as "-l --lost SECTORS",
  lost_file as "--lost-file FILE",
  sector_size as "-s --sector-size BYTES"
}

const exit_incomplete: u8 = 1
const exit_trouble: u8 = 2
const exit_refused: u8 = 3

data Misuse { message: LogLine }

const read_once = Misuse { message: "the image is read more than once, so name a file or a disk" }

const not_repeatable = Misuse {
  message: "--repeatable reads the input twice, so name a file or a disk",
}

// Opens an input that has to be read more than once.
fn open_to_reread(path: Path?, outputs: [Path?], if_stream: Misuse) -> Input {
  claim if succeeds { result.is_unread() and result.file is not none }

  input = open_and_shield(path, outputs)
  if not (input.file is some(file) and is_file_or_disk(file.stat())) { fail if_stream }
  input
}

fn lost_ranges(options: Lost, outputs: [Path?]) -> List<SectorRange> {
  // As many lists are parsed as were given, and no range is dropped or made up.
  claim if succeeds {
    sectors.parse.calls.size == options.lost.size + options.lost_file.size
  }

  claim if succeeds {
    every sectors.parse(_) returned parsed {
      every range in parsed { result.has(range) }
    }
  }

  claim if succeeds {
    every range in result {
      any sectors.parse(_) returned parsed { parsed.has(range) }
    }
  }

  var ranges = options.lost.flat_map(list => sectors.parse(list))
  for file in options.lost_file {
    ranges.append(sectors.parse(open_and_shield(file.path(), outputs).read_all().utf8_lossy()))
  }

  ranges
}

fn parse_id(text: Str) -> u32 {
  number = text.parse_digits(16).map(digits => u32.of(digits))
  some(some(id)) = number else fail Misuse { message: "--id takes up to 8 hexadecimal digits" }
  id
}

// Whether the lost blocks are just those in the sectors that were read from the lists.
spec fn follows_lists(lost: LostSectors, options: Lost) -> Bool {
  any lost_ranges(_, _) returned ranges {
    every block: Int {
      lost.lists(block) == sectors.is_listed(ranges, options.sector_size, block)
    }
  }
}

// Whether the id is the one that was read from --id, or is none if there was no --id.
spec fn follows_choice(only_id: u32?, choice: Choice) -> Bool {
  if choice.id is none {
    only_id is none
  } else {
    any parse_id(_) returned id { only_id == id }
  }
}

fn salvage(input: Path?, output: Path?, map: Path?, options: Lost, choice: Choice) -> u8 {
  claim before commands.salvage(_, _, _, given) { follows_lists(given.lost, options) }
  claim before commands.salvage(_, _, _, given) { follows_choice(given.only_id, choice) }
  claim if succeeds and commands.salvage failed NoFrame(_) {
    result == exit_trouble
  } else if succeeds {
    commands.salvage returned _
      and last Salvager.has_holes returned has_holes
      and (result == 0) == not has_holes
  }

  safety.refuse_if_map_clashes(output, map)

  // The input is opened first, so that it's measured before any wait for a list.
  var opened = open_and_shield(input, [output, map])
  lost = LostSectors(lost_ranges(options, [output, map]), options.sector_size)
  var salvager = Salvager(lost, choice.id.map(id => parse_id(id)))
  is_quiet = destinations.gets_messages(output) or destinations.gets_messages(map)
  commands.salvage(edit opened, output, map, edit salvager) catch NoFrame(reason) {
    if not destinations.gets_messages(output) {
      outcome = "there's nothing to salvage, so the output is left as it was"
      io.print_error("flotsam: {outcome}: {reason}")
    }

    return exit_trouble
  }

  if not is_quiet {
    for line in salvager.summary().lines() { io.print_error("flotsam: {line}") }
  }

  if salvager.has_holes() { exit_incomplete } else { 0 }
}

fn scan(image: Path?, options: Lost) -> u8 {
  claim before commands.scan(_, lost) { follows_lists(lost, options) }
  claim if succeeds { commands.scan returned _ }

  var opened = open_and_shield(image, [none])
  lost = LostSectors(lost_ranges(options, [none]), options.sector_size)
  if commands.scan(edit opened, lost) { 0 } else { exit_incomplete }
}

fn gather(image: Path?, output: Path?, options: Lost, choice: Choice) -> u8 {
  claim before commands.gather(_, _, lost, _) { follows_lists(lost, options) }
  claim before commands.gather(_, _, _, only_id) { follows_choice(only_id, choice) }
  claim if succeeds { commands.gather returned _ }

  var opened = open_to_reread(image, [output], if_stream: read_once)
  lost = LostSectors(lost_ranges(options, [output]), options.sector_size)
  only_id = choice.id.map(id => parse_id(id))
  is_quiet = destinations.gets_messages(output)
  holding = commands.gather(edit opened, output, lost, only_id)
  if not is_quiet { io.print_error("flotsam: {holding.summary()}") }
  if holding.is_whole() { 0 } else { exit_incomplete }
}

fn run(command: Command) -> u8 {
  claim before commands.pack(_, _, limit) {
    command is :pack(_, _, options) and limit == options.chain_limit
  }

  claim before commands.pack_repeatably(_, _, limit) {
    command is :pack(_, _, options) and limit == options.chain_limit
  }

  claim if succeeds {
    match command {
      :pack(_, _, options) if options.repeatable => commands.pack_repeatably returned _
      :pack(_, _, _) => commands.pack returned _
      :unpack(_, _) => commands.unpack returned _
      :salvage(_, _, _, _, _) => any salvage(_, _, _, _, _) returned code { result == code }
      :scan(_, _) => any scan(_, _) returned code { result == code }
      :gather(_, _, _, _) => any gather(_, _, _, _) returned code { result == code }
    }
  }

  claim never uses packer.Packer.add except [commands.pack_batches]

  match command {
    :pack(input, output, options) if options.repeatable => {
      var opened = open_to_reread(input.path(), [output.path()], if_stream: not_repeatable)

      // A dash is refused even if standard input is a file.
      if input.path() is none { fail not_repeatable }
      commands.pack_repeatably(edit opened, output.path(), options.chain_limit)
    }
    :pack(input, output, options) => {
      var opened = open_and_shield(input.path(), [output.path()])
      commands.pack(edit opened, output.path(), options.chain_limit)
    }
    :unpack(input, output) => {
      var opened = open_and_shield(input.path(), [output.path()])
      commands.unpack(edit opened, output.path())
    }
    :salvage(input, output, map, options, choice) =>
      return salvage(input.path(), output.path(), map.path(), options, choice)
    :scan(image, options) => return scan(image.path(), options)
    :gather(image, out, options, choice) => return gather(image.path(), out.path(), options, choice)
  }

  0
}

fn run_and_report(command: Command) -> u8 {
  claim if result == 0 { run returned 0 }

  run(command) catch e {
    match e {
      io.Error(error) => io.report(exit_trouble, "flotsam: {error}")
      Misuse(misuse) => io.report(exit_trouble, "flotsam: {misuse.message}")
      Clash(clash) => io.report(exit_trouble, "flotsam: {clash.message}")
      BadSector(bad) =>
        io.report(exit_trouble, "flotsam: {bad.item} isn't a sector or a range of them")
      TooLarge(_) => io.report(exit_refused, "flotsam: the input has 256 TiB or more")
      Refusal(refusal) => io.report(
        exit_refused,
        "flotsam: can't decode the input: {system.unquoted_line("{refusal}")}",
      )
      Obstacle(obstacle) => io.report(exit_refused, "flotsam: {system.unquoted_line("{obstacle}")}")
    }
  }
}

// All that a command reads, which includes its lists of sectors.
fn inputs_of(command: Command) -> List<Path?> {
  match command {
    :pack(input, _, _) | :unpack(input, _) => [input.path()]
    :salvage(input, _, _, options, _) | :scan(input, options) | :gather(input, _, options, _) =>
      [input.path()] + options.lost_file.map(list => list.path())
  }
}

fn main() -> u8 {
  // The only other way to exit with 0 is to ask for help.
  claim if result == 0 { run returned 0 or cli.report returned 0 }

  command = cli.read<Command>("flotsam") catch e { return cli.report(e) }
  must_be_silent = inputs_of(command).any(input => safety.messages_would_reach(input))
  if not must_be_silent { return run_and_report(command) }
  with Log = system.Off {}, Stderr = safety.Muted {} { run_and_report(command) }
}
