// The tests in this folder run the real main on a simulated machine. This is what they share.
import sim
import server/scenarios {
  CommandResult, main_host, read_file, read_file_bytes, run_command, write_file,
}
import ../main
import ../model
import ../samples

pub const original = samples.repetitive(3, 24_000)
pub const packed = samples.packed(original)

// Runs a test's commands on a machine that starts with the files `in` and `packed`.
pub fn with_tool(scene: fn()) {
  scenarios.run(main.main, autostart: false, () => {
    write_file("in", original)
    write_file("packed", packed)
    scene()
  })
}

pub fn contents(path: Str) -> List<u8> { read_file_bytes(path) else panic("{path} is missing") }

pub fn failure(exit_code: Int, message: Str) -> CommandResult {
  CommandResult { exit_code, stderr: "flotsam: {message}\n" }
}

pub fn expect_salvaged(lost_frames: [Int]) {
  expected = model.salvaged(packed, lost_frames)
  expect contents("out") == expected.data
  expect read_file("map") == "# start size cause\n{expected.map}"
}

// The hidden files of saves that are under way, or have been left unfinished.
pub fn drafts() -> List<Text> {
  main_host().edit_disk(disk => disk.files.keys().filter(name => name.ends_with(".saving~")))
}

// Runs a command once for each of its file operations. Each time, it's held up just before that one
// for `interfere` to run, and `check` gets both results. The hold lasts at most `max_hold`.
pub fn at_each_file_operation<T>(
  command: Str,
  max_hold: Duration = 1m,
  prepare: fn(),
  interfere: concurrent fn() -> T,
  check: fn(CommandResult, T),
) {
  var operation = 1
  loop {
    prepare()
    (result, interference) =
      sim.pause_at_file_operation(operation, max_hold, () => run_command(command), _ => interfere())
    check(result, interference else return)
    operation += 1
  }
}
