// These tests run the real main on a simulated machine.
import server/scenarios {
  CommandResult, check_all_or_nothing, main_host, read_file, run_command, start_command, wait,
  write_file,
}
import ./disks { blank }
import ./ledger { pages }
import ./samples
import ./scenes/tool {
  at_each_file_operation, contents, drafts, failure, original, packed, with_tool,
}

test "an input is never overwritten" with scenarios {
  with_tool(() => {
    expect run_command("pack in ./in") == failure(2, "an output would overwrite an input")
    expect run_command("unpack packed packed") == failure(2, "an output would overwrite an input")
    expect contents("in") == original and contents("packed") == packed
  })
}

test "a repeatable pack depends on neither the name nor the time" with scenarios {
  text =
    List.filled_by(8, i => "2027-01-0{i + 1} paid {7 * i + 7} to the harbour office\n").join("")
  with_tool(() => {
    write_file("ledger", text)
    expect run_command("pack ledger monday.flot --repeatable") == CommandResult {}
    wait(24h)
    write_file("copy/books", text)
    expect run_command("pack --repeatable -c 4 copy/books tuesday.flot") == CommandResult {}
    expect contents("monday.flot") == contents("tuesday.flot")
    expect run_command("unpack monday.flot -") == CommandResult { stdout: text }
    salvaged = run_command("salvage tuesday.flot recovered -")
    expect salvaged.exit_code == 0 and salvaged.stdout == "# start size cause\nend 327\n"
  })
}

test "an empty file can be packed repeatably" with scenarios {
  with_tool(() => {
    write_file("empty", "")
    expect run_command("pack empty empty.flot --repeatable") == CommandResult {}
    salvaged = run_command("salvage empty.flot nothing -")
    expect salvaged.exit_code == 0 and salvaged.stdout == "# start size cause\nend 0\n"
  })
}

test "a repeatable pack differs from a plain one only by its id" (seed: u32, size: u16, limit: u8)
    with scenarios {
  input = samples.repetitive(seed, size)
  with_tool(() => {
    write_file("in", input)
    expect run_command("pack in first --repeatable -c {limit}") == CommandResult {}
    expect run_command("pack in second --repeatable -c {limit}") == CommandResult {}
    expect contents("first") == contents("second")
    expect contents("first") == samples.packed(input, limit, contents("first").load_le32(6))
  })
}

test "--repeatable is refused for a stream and by other commands, before any write" with scenarios {
  with_tool(() => {
    expect run_command("pack - {each("out", "-")} --repeatable", input: original)
      == failure(2, "--repeatable reads the input twice, so name a file or a disk")
    expect run_command("pack in ./in --repeatable")
      == failure(2, "an output would overwrite an input")
    for command in ["unpack packed -", "salvage packed out -", "scan packed", "gather packed out"] {
      result = run_command("{command} --repeatable")
      expect result.exit_code == 2 and result.stdout == ""
    }

    expect read_file("out") is none and contents("in") == original
  })
}

test "two damaged copies that were packed separately mend each other" with scenarios {
  with_tool(() => {
    write_file("twin", original)
    expect run_command("pack in first --repeatable") == CommandResult {}
    expect run_command("pack twin second --repeatable") == CommandResult {}
    (first, second) = (contents("first"), contents("second"))
    write_file("both", concat([blank, first[512..2048], second[..1024], blank, second[1536..]]))
    expect run_command("gather both mended").exit_code == 0
    expect run_command("unpack mended out") == CommandResult {}
    expect contents("out") == original
  })
}

test "repeatable packs of other contents or at another limit are never mixed" with scenarios {
  // The first only differs in its last byte.
  (other, limit) = each((original[..23_999] + [original[23_999] ^ 1], 4), (copy original, 5))
  with_tool(() => {
    write_file("other", other)
    expect run_command("pack other stale --repeatable -c {limit}") == CommandResult {}
    expect run_command("pack in fresh --repeatable") == CommandResult {}
    write_file("mix", contents("fresh")[..1024] + contents("stale")[1024..])
    for command in ["unpack mix out", "salvage mix out map", "gather mix out"] {
      expect run_command(command).exit_code == 3
    }
  })
}

test "an input that changes during a repeatable pack never gets another's id" with scenarios {
  changed = original.map(byte => byte ^ 1)
  with_tool(() => {
    write_file("changed", changed)
    expect run_command("pack in before --repeatable") == CommandResult {}
    expect run_command("pack changed after --repeatable") == CommandResult {}

    var refusals = 0
    at_each_file_operation(
      "pack in out --repeatable",
      prepare: () => {
        write_file("in", original)
        write_file("out", "old")
      },
      interfere: () => main_host().edit_disk(disk => { disk.files["in"] = changed }),
      check: (result, _) => if result == CommandResult {} {
        expect contents("out") == contents("before") or contents("out") == contents("after")
      } else {
        expect result == has_changed("in") and read_file("out") == "old"
        refusals += 1
      },
    )

    expect refusals > 0
  })
}

test "whatever fails, a repeatable pack leaves the old output or the whole new one" with scenarios {
  with_tool(() => {
    write_file("out", "old")
    check_all_or_nothing("pack in out --repeatable")
  })
}

fn has_changed(name: Str) -> CommandResult {
  failure(2, "\"{name}\": it has changed since it was read")
}

test "a pack whose input is cut short says that it has changed" with scenarios {
  option = each("", "--repeatable")
  with_tool(() => {
    write_file("out", "last night")
    var results = List<CommandResult>()
    at_each_file_operation(
      "pack in out {option}",
      prepare: () => write_file("in", original),
      interfere: () => main_host().edit_disk(disk => disk.files["in"].truncate(1000)),
      check: (result, _) => if result.exit_code != 0 { results.push_unique(result) },
    )

    expect results == [has_changed("in")]
  })
}

test "whenever an input is cut short, a command has read all of it or stops" with scenarios {
  (command, input) = each(
    ("pack in out", "in"),
    ("pack in out --repeatable", "in"),
    ("unpack packed out", "packed"),
    ("salvage packed out map", "packed"),
    ("salvage packed out map --lost-file list", "list"),
    ("scan packed", "packed"),
    ("gather packed out", "packed"),
  )
  size = each(0, 1024, 1500)
  with_tool(() => {
    write_file("list", "{"1\n".repeat(1000)}2\n")
    write_file("out", "old")
    whole = contents(input)
    expected = run_command(command)
    expected_size = contents("out").size

    var has_begun = false
    at_each_file_operation(
      command,
      prepare: () => {
        write_file(input, whole)
        write_file("out", "old")
      },
      interfere: () => {
        main_host().edit_disk(disk => disk.files[input].truncate(size))
        not drafts().is_empty()
      },
      check: (result, was_saving) => if result == has_changed(input) {
        expect read_file("out") == "old"
        has_begun = true
      } else if has_begun or was_saving {
        expect result == expected and contents("out").size == expected_size
      },
    )

    expect has_begun
  })
}

test "whenever a log grows, it's packed as a still copy of its start would be" with scenarios {
  option = each("", "--repeatable")
  before = original[..each(0, 5000)]
  with_tool(() => {
    at_each_file_operation(
      "pack log log.flot {option}",
      prepare: () => write_file("log", before),
      interfere: () => {
        main_host().edit_disk(disk => disk.files["log"].extend(original[before.size..]))
      },
      check: (result, _) => {
        expect result == CommandResult {}
        expect run_command("unpack log.flot still") == CommandResult {}
        expect contents("still") == before or contents("still") == original
        if option == "--repeatable" {
          expect run_command("pack still still.flot --repeatable") == CommandResult {}
          expect contents("log.flot") == contents("still.flot")
        }
      },
    )
  })
}

const would_remove =
  "writing an output would remove an input, which a killed run left for that name"

test "a killed run's work can be rescued, but not under its own name" with scenarios {
  leftover = ".k.flot.e1f9266d7b7ef65d.saving~"
  with_tool(() => {
    write_file(leftover, pages[..3].flatten())
    expect run_command("unpack {leftover} k.flot") == failure(2, would_remove)
    expect run_command("salvage {leftover} rescued k.flot") == failure(2, would_remove)
    expect read_file("rescued") is none

    rescue = run_command("salvage {leftover} rescued -")
    expect rescue.exit_code == 1 and rescue.stdout == "# start size cause\n780 ? lost\nend ?\n"
    expect contents(leftover) == pages[..3].flatten() and read_file("k.flot") is none
  })
}

// Kills some packs that are all saving to one name, and returns the files that they leave.
fn leave_drafts(name: Str, count: Size) -> List<Text> {
  before = drafts()
  runs = List.filled_by(count, _ => start_command("pack - {name}"))
  wait(1s)
  for pack in runs { pack.signal(:kill) }
  wait(1s)
  left = drafts().filter(draft => not before.has(draft))
  expect left.size == count
  left
}

test "clearing up removes no input, and still removes other leftovers" with scenarios {
  name = each("k.flot", "K.Flot", ".k", "folder/É", "n".repeat(250), "a" + "é".repeat(120))
  (command, input) = each(
    ("pack IN OUT", packed),
    ("pack IN OUT --repeatable", packed),
    ("unpack IN OUT", packed),
    ("gather IN OUT", packed),
    ("salvage IN OUT map", packed),
    ("salvage IN out OUT", packed),
    ("salvage packed OUT map --lost-file IN", copy "# none".bytes),
    ("salvage packed out OUT --lost-file IN", copy "# none".bytes),
    ("gather packed OUT --lost-file IN", copy "# none".bytes),
  )
  with_tool(() => {
    write_file("folder/other", "")
    write_file("elsewhere/folder/other", "")
    left = leave_drafts(name, 2)
    for leftover in left {
      write_file(leftover, input)
      line = command.replace("IN", leftover)
      expect run_command(line.replace("OUT", name)) == failure(2, would_remove)
      expect read_file(name) is none and read_file("out") is none and read_file("map") is none
      expect drafts().size == 2 and contents(leftover) == input
    }

    // Names that are much like it, and the same name in another folder, work as usual.
    for other in ["{name}x", "{name}.x", name.lower_ascii(), "elsewhere/{name}"] {
      if other == name { continue }
      _ = leave_drafts(other, 1)
      expect run_command(command.replace("IN", left[0]).replace("OUT", other)).exit_code == 0
      expect drafts().sorted() == left.sorted() and contents(left[0]) == input
    }
  })
}
