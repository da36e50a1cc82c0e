// These tests run the real main on a simulated machine.
import server/scenarios {
  CommandResult, check_all_or_nothing, read_file, read_file_bytes, run_command, write_file,
}
import ./model
import ./samples

const original = samples.repetitive(3, 9000)
const packed = samples.packed(original)

// Runs a test's commands on a machine that starts with the files `in` and `packed`.
fn with_tool(scene: fn()) {
  scenarios.run(main, autostart: false, () => {
    write_file("in", original)
    write_file("packed", packed)
    scene()
  })
}

fn contents(path: Str) -> List<u8> { read_file_bytes(path) else panic("{path} is missing") }

fn failure(exit_code: Int, message: Str) -> CommandResult {
  CommandResult { exit_code, stderr: "flotsam: {message}\n" }
}

test "a file is packed within the chosen limit, and unpacked" with scenarios {
  (option, limit) = each(("", 4), ("--chain-limit 0", 0), ("-c 2", 2))
  with_tool(() => {
    expect run_command("pack in small {option}") == CommandResult {}
    expect model.longest_chain(model.read_frames(contents("small")).flatten()) == limit
    expect run_command("unpack small out") == CommandResult {}
    expect contents("out") == original
  })
}

test "a dash is a standard stream" with scenarios {
  text = each("", "to be or not to be")
  with_tool(() => {
    expect run_command("pack - small", input: text) == CommandResult {}
    expect run_command("unpack - -", input: contents("small")) == CommandResult { stdout: text }
  })
}

test "unpack refuses damage, and leaves the output as it was" with scenarios {
  with_tool(() => {
    write_file("out", "old")
    expect run_command("unpack in out") == failure(
      3,
      "can't decode the input: it isn't a packed file, or its first sector is damaged",
    )
    expect run_command("unpack - out", input: packed[..1500])
      == failure(3, "can't decode the input: it's damaged at byte 1024")
    expect run_command("unpack - out", input: packed[..1024])
      == failure(3, "can't decode the input: it's cut short")
    expect run_command("unpack - out", input: packed + packed) == failure(
      3,
      "can't decode the input: there's more data after its end, at byte {packed.size}",
    )
    expect read_file("out") == "old"
  })
}

test "an input is never overwritten" with scenarios {
  with_tool(() => {
    expect run_command("pack in ./in") == failure(2, "an output would overwrite an input")
    expect run_command("unpack packed packed") == failure(2, "an output would overwrite an input")
    expect contents("in") == original and contents("packed") == packed
  })
}

test "mistakes on the command line" with scenarios {
  with_tool(() => {
    expect run_command("pack x out") == failure(2, "\"x\": no such file or folder")
    expect run_command("pack in out -c 256").exit_code == 2
    expect read_file("out") is none
  })
}

test "whatever fails, unpack leaves the old output or the whole new one" with scenarios {
  with_tool(() => {
    write_file("out", "old")
    check_all_or_nothing("unpack packed out")
  })
}
