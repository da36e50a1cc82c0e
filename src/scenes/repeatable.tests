// Pack with --repeatable. An input that changes meanwhile is in changing_inputs.tests.
import server/scenarios {
  CommandResult, check_all_or_nothing, read_file, run_command, wait, write_file,
}
import ../disks { blank }
import ../samples
import ./tool { contents, failure, original, packed, with_tool }

test "a repeatable pack depends on neither the name nor the time" with scenarios {
  text =
    List.filled_by(8, i => "2027-01-0{i + 1} paid {7 * i + 7} to the harbour office\n").join("")
  with_tool(() => {
    write_file("ledger", text)
    expect run_command("pack ledger monday.flot --repeatable") == CommandResult {}
    wait(24h)
    write_file("copy/books", text)
    expect run_command("pack --repeatable -c 4 copy/books tuesday.flot") == CommandResult {}
    expect contents("monday.flot") == contents("tuesday.flot")
    expect run_command("unpack monday.flot -") == CommandResult { stdout: text }
    salvaged = run_command("salvage tuesday.flot recovered -")
    expect salvaged.exit_code == 0 and salvaged.stdout == "# start size cause\nend 327\n"
  })
}

test "an empty file can be packed repeatably" with scenarios {
  with_tool(() => {
    write_file("empty", "")
    expect run_command("pack empty empty.flot --repeatable") == CommandResult {}
    salvaged = run_command("salvage empty.flot nothing -")
    expect salvaged.exit_code == 0 and salvaged.stdout == "# start size cause\nend 0\n"
  })
}

test "a repeatable pack differs from a plain one only by its id" (seed: u32, size: u16, limit: u8)
    with scenarios {
  input = samples.repetitive(seed, size)
  with_tool(() => {
    write_file("in", input)
    expect run_command("pack in first --repeatable -c {limit}") == CommandResult {}
    expect run_command("pack in second --repeatable -c {limit}") == CommandResult {}
    expect contents("first") == contents("second")
    expect contents("first") == samples.packed(input, limit, contents("first").load_le32(6))
  })
}

test "two damaged copies that were packed separately mend each other" with scenarios {
  with_tool(() => {
    write_file("twin", original)
    expect run_command("pack in first --repeatable") == CommandResult {}
    expect run_command("pack twin second --repeatable") == CommandResult {}
    (first, second) = (contents("first"), contents("second"))
    write_file("both", concat([blank, first[512..2048], second[..1024], blank, second[1536..]]))
    expect run_command("gather both mended").exit_code == 0
    expect run_command("unpack mended out") == CommandResult {}
    expect contents("out") == original
  })
}

test "repeatable packs of other contents or at another limit are never mixed" with scenarios {
  // The first only differs in its last byte.
  (other, limit) = each((original[..23_999] + [original[23_999] ^ 1], 4), (copy original, 5))
  with_tool(() => {
    write_file("other", other)
    expect run_command("pack other stale --repeatable -c {limit}") == CommandResult {}
    expect run_command("pack in fresh --repeatable") == CommandResult {}
    write_file("mix", contents("fresh")[..1024] + contents("stale")[1024..])
    for command in ["unpack mix out", "salvage mix out map", "gather mix out"] {
      expect run_command(command).exit_code == 3
    }
  })
}

test "--repeatable is refused for a stream and by other commands, before any write" with scenarios {
  with_tool(() => {
    expect run_command("pack - {each("out", "-")} --repeatable", input: original)
      == failure(2, "--repeatable reads the input twice, so name a file or a disk")
    expect run_command("pack in ./in --repeatable")
      == failure(2, "an output would overwrite an input")
    for command in ["unpack packed -", "salvage packed out -", "scan packed", "gather packed out"] {
      result = run_command("{command} --repeatable")
      expect result.exit_code == 2 and result.stdout == ""
    }

    expect read_file("out") is none and contents("in") == original
  })
}

test "whatever fails, a repeatable pack leaves the old output or the whole new one" with scenarios {
  with_tool(() => {
    write_file("out", "old")
    check_all_or_nothing("pack in out --repeatable")
  })
}
