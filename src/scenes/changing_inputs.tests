// Inputs that are overwritten, cut short or appended to while they're being read.
import server/scenarios { CommandResult, main_host, read_file, run_command, write_file }
import ./tool { at_each_file_operation, contents, drafts, failure, original, with_tool }

fn has_changed(name: Str) -> CommandResult {
  failure(2, "\"{name}\": it has changed since it was read")
}

test "an input that changes during a repeatable pack never gets another's id" with scenarios {
  changed = original.map(byte => byte ^ 1)
  with_tool(() => {
    write_file("changed", changed)
    expect run_command("pack in before --repeatable") == CommandResult {}
    expect run_command("pack changed after --repeatable") == CommandResult {}

    var refusals = 0
    at_each_file_operation(
      "pack in out --repeatable",
      prepare: () => {
        write_file("in", original)
        write_file("out", "old")
      },
      interfere: () => main_host().edit_disk(disk => { disk.files["in"] = changed }),
      check: (result, _) => if result == CommandResult {} {
        expect contents("out") == contents("before") or contents("out") == contents("after")
      } else {
        expect result == has_changed("in") and read_file("out") == "old"
        refusals += 1
      },
    )

    expect refusals > 0
  })
}

test "a pack whose input is cut short says that it has changed" with scenarios {
  option = each("", "--repeatable")
  with_tool(() => {
    write_file("out", "last night")
    var results = List<CommandResult>()
    at_each_file_operation(
      "pack in out {option}",
      prepare: () => write_file("in", original),
      interfere: () => main_host().edit_disk(disk => disk.files["in"].truncate(1000)),
      check: (result, _) => if result.exit_code != 0 { results.push_unique(result) },
    )

    expect results == [has_changed("in")]
  })
}

test "whenever an input is cut short, a command has read all of it or stops" with scenarios {
  (command, input) = each(
    ("pack in out", "in"),
    ("pack in out --repeatable", "in"),
    ("unpack packed out", "packed"),
    ("salvage packed out map", "packed"),
    ("salvage packed out map --lost-file list", "list"),
    ("scan packed", "packed"),
    ("gather packed out", "packed"),
  )
  size = each(0, 1024, 1500)
  with_tool(() => {
    write_file("list", "{"1\n".repeat(1000)}2\n")
    write_file("out", "old")
    whole = contents(input)
    expected = run_command(command)
    expected_size = contents("out").size

    var has_begun = false
    at_each_file_operation(
      command,
      prepare: () => {
        write_file(input, whole)
        write_file("out", "old")
      },
      interfere: () => {
        main_host().edit_disk(disk => disk.files[input].truncate(size))
        not drafts().is_empty()
      },
      check: (result, was_saving) => if result == has_changed(input) {
        expect read_file("out") == "old"
        has_begun = true
      } else if has_begun or was_saving {
        expect result == expected and contents("out").size == expected_size
      },
    )

    expect has_begun
  })
}

test "whenever a log grows, it's packed as a still copy of its start would be" with scenarios {
  option = each("", "--repeatable")
  before = original[..each(0, 5000)]
  with_tool(() => {
    at_each_file_operation(
      "pack log log.flot {option}",
      prepare: () => write_file("log", before),
      interfere: () => {
        main_host().edit_disk(disk => disk.files["log"].extend(original[before.size..]))
      },
      check: (result, _) => {
        expect result == CommandResult {}
        expect run_command("unpack log.flot still") == CommandResult {}
        expect contents("still") == before or contents("still") == original
        if option == "--repeatable" {
          expect run_command("pack still still.flot --repeatable") == CommandResult {}
          expect contents("log.flot") == contents("still.flot")
        }
      },
    )
  })
}
