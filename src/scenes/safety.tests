// No output or clearing up harms an input. The scripts in test/ try links and redirections too.
import server/scenarios { read_file, run_command, start_command, wait, write_file }
import ../ledger { pages }
import ./tool { contents, drafts, failure, original, packed, with_tool }

const would_remove =
  "writing an output would remove an input, which a killed run left for that name"

// Kills some packs that are all saving to one name, and returns the files that they leave.
fn leave_drafts(name: Str, count: Size) -> List<Text> {
  before = drafts()
  runs = List.filled_by(count, _ => start_command("pack - {name}"))
  wait(1s)
  for pack in runs { pack.signal(:kill) }
  wait(1s)
  left = drafts().filter(draft => not before.has(draft))
  expect left.size == count
  left
}

test "an input is never overwritten" with scenarios {
  with_tool(() => {
    expect run_command("pack in ./in") == failure(2, "an output would overwrite an input")
    expect run_command("unpack packed packed") == failure(2, "an output would overwrite an input")
    expect contents("in") == original and contents("packed") == packed
  })
}

test "a killed run's work can be rescued, but not under its own name" with scenarios {
  leftover = ".k.flot.e1f9266d7b7ef65d.saving~"
  with_tool(() => {
    write_file(leftover, pages[..3].flatten())
    expect run_command("unpack {leftover} k.flot") == failure(2, would_remove)
    expect run_command("salvage {leftover} rescued k.flot") == failure(2, would_remove)
    expect read_file("rescued") is none

    rescue = run_command("salvage {leftover} rescued -")
    expect rescue.exit_code == 1 and rescue.stdout == "# start size cause\n780 ? lost\nend ?\n"
    expect contents(leftover) == pages[..3].flatten() and read_file("k.flot") is none
  })
}

test "clearing up removes no input, and still removes other leftovers" with scenarios {
  name = each("k.flot", "K.Flot", ".k", "folder/É", "n".repeat(250), "a" + "é".repeat(120))
  (command, input) = each(
    ("pack IN OUT", packed),
    ("pack IN OUT --repeatable", packed),
    ("unpack IN OUT", packed),
    ("gather IN OUT", packed),
    ("salvage IN OUT map", packed),
    ("salvage IN out OUT", packed),
    ("salvage packed OUT map --lost-file IN", copy "# none".bytes),
    ("salvage packed out OUT --lost-file IN", copy "# none".bytes),
    ("gather packed OUT --lost-file IN", copy "# none".bytes),
  )
  with_tool(() => {
    write_file("folder/other", "")
    write_file("elsewhere/folder/other", "")
    left = leave_drafts(name, 2)
    for leftover in left {
      write_file(leftover, input)
      line = command.replace("IN", leftover)
      expect run_command(line.replace("OUT", name)) == failure(2, would_remove)
      expect read_file(name) is none and read_file("out") is none and read_file("map") is none
      expect drafts().size == 2 and contents(leftover) == input
    }

    // Names that are much like it, and the same name in another folder, work as usual.
    for other in ["{name}x", "{name}.x", name.lower_ascii(), "elsewhere/{name}"] {
      if other == name { continue }
      _ = leave_drafts(other, 1)
      expect run_command(command.replace("IN", left[0]).replace("OUT", other)).exit_code == 0
      expect drafts().sorted() == left.sorted() and contents(left[0]) == input
    }
  })
}
