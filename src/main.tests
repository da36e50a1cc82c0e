// These tests run the real main on a simulated machine.
import random
import server/scenarios {
  CommandResult, check_all_or_nothing, check_concurrent, main_host, read_file, run_command,
  start_command, wait, write_file,
}
import ./disks { Few, Stroke, blank }
import ./ledger { damaged, pages, unrelated }
import ./samples { forged_frame }
import ./scenes/tool {
  at_each_file_operation, contents, drafts, expect_salvaged, failure, original, packed, with_tool,
}

test "an input is never overwritten" with scenarios {
  with_tool(() => {
    expect run_command("pack in ./in") == failure(2, "an output would overwrite an input")
    expect run_command("unpack packed packed") == failure(2, "an output would overwrite an input")
    expect contents("in") == original and contents("packed") == packed
  })
}

test "a repeatable pack depends on neither the name nor the time" with scenarios {
  text =
    List.filled_by(8, i => "2027-01-0{i + 1} paid {7 * i + 7} to the harbour office\n").join("")
  with_tool(() => {
    write_file("ledger", text)
    expect run_command("pack ledger monday.flot --repeatable") == CommandResult {}
    wait(24h)
    write_file("copy/books", text)
    expect run_command("pack --repeatable -c 4 copy/books tuesday.flot") == CommandResult {}
    expect contents("monday.flot") == contents("tuesday.flot")
    expect run_command("unpack monday.flot -") == CommandResult { stdout: text }
    salvaged = run_command("salvage tuesday.flot recovered -")
    expect salvaged.exit_code == 0 and salvaged.stdout == "# start size cause\nend 327\n"
  })
}

test "an empty file can be packed repeatably" with scenarios {
  with_tool(() => {
    write_file("empty", "")
    expect run_command("pack empty empty.flot --repeatable") == CommandResult {}
    salvaged = run_command("salvage empty.flot nothing -")
    expect salvaged.exit_code == 0 and salvaged.stdout == "# start size cause\nend 0\n"
  })
}

test "a repeatable pack differs from a plain one only by its id" (seed: u32, size: u16, limit: u8)
    with scenarios {
  input = samples.repetitive(seed, size)
  with_tool(() => {
    write_file("in", input)
    expect run_command("pack in first --repeatable -c {limit}") == CommandResult {}
    expect run_command("pack in second --repeatable -c {limit}") == CommandResult {}
    expect contents("first") == contents("second")
    expect contents("first") == samples.packed(input, limit, contents("first").load_le32(6))
  })
}

test "--repeatable is refused for a stream and by other commands, before any write" with scenarios {
  with_tool(() => {
    expect run_command("pack - {each("out", "-")} --repeatable", input: original)
      == failure(2, "--repeatable reads the input twice, so name a file or a disk")
    expect run_command("pack in ./in --repeatable")
      == failure(2, "an output would overwrite an input")
    for command in ["unpack packed -", "salvage packed out -", "scan packed", "gather packed out"] {
      result = run_command("{command} --repeatable")
      expect result.exit_code == 2 and result.stdout == ""
    }

    expect read_file("out") is none and contents("in") == original
  })
}

test "two damaged copies that were packed separately mend each other" with scenarios {
  with_tool(() => {
    write_file("twin", original)
    expect run_command("pack in first --repeatable") == CommandResult {}
    expect run_command("pack twin second --repeatable") == CommandResult {}
    (first, second) = (contents("first"), contents("second"))
    write_file("both", concat([blank, first[512..2048], second[..1024], blank, second[1536..]]))
    expect run_command("gather both mended").exit_code == 0
    expect run_command("unpack mended out") == CommandResult {}
    expect contents("out") == original
  })
}

test "repeatable packs of other contents or at another limit are never mixed" with scenarios {
  // The first only differs in its last byte.
  (other, limit) = each((original[..23_999] + [original[23_999] ^ 1], 4), (copy original, 5))
  with_tool(() => {
    write_file("other", other)
    expect run_command("pack other stale --repeatable -c {limit}") == CommandResult {}
    expect run_command("pack in fresh --repeatable") == CommandResult {}
    write_file("mix", contents("fresh")[..1024] + contents("stale")[1024..])
    for command in ["unpack mix out", "salvage mix out map", "gather mix out"] {
      expect run_command(command).exit_code == 3
    }
  })
}

test "an input that changes during a repeatable pack never gets another's id" with scenarios {
  changed = original.map(byte => byte ^ 1)
  with_tool(() => {
    write_file("changed", changed)
    expect run_command("pack in before --repeatable") == CommandResult {}
    expect run_command("pack changed after --repeatable") == CommandResult {}

    var refusals = 0
    at_each_file_operation(
      "pack in out --repeatable",
      prepare: () => {
        write_file("in", original)
        write_file("out", "old")
      },
      interfere: () => main_host().edit_disk(disk => { disk.files["in"] = changed }),
      check: (result, _) => if result == CommandResult {} {
        expect contents("out") == contents("before") or contents("out") == contents("after")
      } else {
        expect result == has_changed("in") and read_file("out") == "old"
        refusals += 1
      },
    )

    expect refusals > 0
  })
}

test "whatever fails, a repeatable pack leaves the old output or the whole new one" with scenarios {
  with_tool(() => {
    write_file("out", "old")
    check_all_or_nothing("pack in out --repeatable")
  })
}

const heading = "# id offset pieces found total\n"

test "scan lists each file in an image, in order of offset" with scenarios {
  with_tool(() => {
    write_file("disk", ledger.disk)
    expect run_command("scan disk")
      == CommandResult { stdout: "{heading}0a1b2c3d 512 2 6 6\n11223344 2560 1 1 1\n" }
  })
}

test "scan reads a pipe, and believes neither damage nor a last frame by itself" with scenarios {
  image = concat([pages[0], pages[1], damaged(2), damaged(3), pages[4], unrelated, pages[5]])
  with_tool(() => {
    expect run_command("scan -", input: image)
      == CommandResult { stdout: "{heading}0a1b2c3d 0 1 3 ?\n" }
  })
}

test "scan exits with 1 if it lists nothing" with scenarios {
  with_tool(() => {
    write_file("lone", each(concat([unrelated, pages[1], unrelated]), [], copy pages[0][..511]))
    expect run_command("scan lone") == CommandResult { exit_code: 1, stdout: heading }
  })
}

test "scan counts lost sectors from the image's start, in any size" with scenarios {
  with_tool(() => {
    write_file("disk", ledger.disk)
    write_file("list", "3071")
    expect run_command("scan disk -s 1 -l 1023 --lost-file list")
      == CommandResult { stdout: "{heading}0a1b2c3d 1024 2 5 6\n" }
    expect run_command("scan disk -s 1536 -l 0")
      == CommandResult { stdout: "{heading}11223344 2560 1 1 1\n0a1b2c3d 3072 1 3 ?\n" }
    expect run_command("scan disk -l x") == failure(2, "x isn't a sector or a range of them")
  })
}

test "scan lists what the model does" (seed: u32, strokes: List<(Few, Stroke)>, listed: Few)
    with scenarios {
  image = disks.crowded(seed, strokes)
  found = disks.counted(image, [listed])
  with_tool(() => {
    expect run_command("scan - -l {listed}", input: image)
      == CommandResult { exit_code: Int(found.is_empty()), stdout: disks.listing(found) }
  })
}

test "gather puts the chosen file's fragments in order, ready to unpack" with scenarios {
  with_tool(() => {
    write_file("disk", ledger.disk)
    expect run_command("gather disk ledger.flot --id 0a1b2c3d")
      == CommandResult { stderr: "flotsam: found 6 of 6 frames\n" }
    expect contents("ledger.flot") == pages.flatten()
    expect run_command("unpack ledger.flot -") == CommandResult { stdout: ledger.text }
  })
}

test "gather shows the ids and writes nothing, unless one file is meant" with scenarios {
  (arguments, message) = each(
    ("disk -", "the image has the files 0a1b2c3d, 11223344 (--id chooses one)"),
    ("disk out --id 7", "the image has no file 00000007, only 0a1b2c3d, 11223344"),
    ("disk out --id 11223344 -l 5", "the image has no file 11223344, only 0a1b2c3d"),
    ("in out", "the image has no packed file"),
    ("in out --id 7", "the image has no packed file"),
  )
  with_tool(() => {
    write_file("disk", ledger.disk)
    write_file("out", "old")
    expect run_command("gather {arguments}") == failure(3, message)
    expect read_file("out") == "old"
  })
}

test "two damaged copies mend each other, and what both lack is zeros" with scenarios {
  first = concat([pages[0], blank, pages[2], damaged(3), pages[4], pages[5]])
  second = concat([unrelated, blank, pages[2], pages[3], pages[4], blank])
  with_tool(() => {
    write_file("both", first + second)
    expect run_command("gather both - --lost 2 --sector-size 1024") == CommandResult {
      exit_code: 1,
      stdout: concat([pages[0], blank, pages[2], pages[3], pages[4]]).utf8_lossy(),
      stderr: "flotsam: found 4 frames, but not the file's last\n",
    }

    expect run_command("gather both out")
      == CommandResult { exit_code: 1, stderr: "flotsam: found 5 of 6 frames\n" }
  })
}

fn disagreement(block: Int, other: Int) -> CommandResult {
  offsets = "{block * 512} and {other * 512}"
  failure(3, "the frames at bytes {offsets} disagree (list the wrong one as lost)")
}

test "two frames with one number stop gather until one is listed" with scenarios {
  with_tool(() => {
    write_file("clash", concat([pages[0], pages[1], pages[2], ledger.forged, pages[2]]))
    expect run_command("gather clash -") == disagreement(1, 3)
    expect run_command("gather clash out -l 3").exit_code == 1
    expect contents("out") == pages[..3].flatten()
  })
}

test "gather writes what the model does, or shows two frames that disagree" (
  seed: u32,
  strokes: List<(Few, Stroke)>,
  listed: Few,
) with scenarios {
  image = disks.crowded(seed, strokes)
  own = disks.counted(image, [listed]).filter(one => one.id == 0xaaaa_0001)
  refusals = own.flat_map(one => {
    own
      .filter(other => disks.disagree(own, one, other))
      .map(other => disagreement(one.block, other.block))
  })

  with_tool(() => {
    write_file("disk", image)
    result = run_command("gather disk out --id aaaa0001 -l {listed}")
    if own.is_empty() or not refusals.is_empty() {
      expect result.exit_code == 3 and (own.is_empty() or refusals.has(result))
      expect read_file("out") is none
    } else {
      file = disks.gathered(own)
      is_whole = own.any(one => one.is_last) and file.chunks(512).all(block => block != blank)
      expect result.exit_code == Int(not is_whole) and contents("out") == file
    }
  })
}

test "gather refuses a pipe or a bad command line before it writes" with scenarios {
  (arguments, message) = each(
    ("- out", "the image is read more than once, so name a file or a disk"),
    ("packed ./packed", "an output would overwrite an input"),
    ("packed list --lost-file list", "an output would overwrite an input"),
    ("packed out -l x", "x isn't a sector or a range of them"),
    ("packed out --id 123456789", "--id takes up to 8 hexadecimal digits"),
    ("x out", "\"x\": no such file or folder"),
  )
  with_tool(() => {
    write_file("list", "1")
    expect run_command("gather {arguments}", input: packed) == failure(2, message)
    expect contents("packed") == packed and read_file("list") == "1" and read_file("out") is none
  })
}

test "however a file is scattered, gather gives it back" (seed: u32, limit: u8) with scenarios {
  var rng = random.new(seed)
  file = samples.packed(samples.repetitive(seed, rng.below(1 << rng.below(19))), limit)
  with_tool(() => {
    write_file("disk", disks.scattered(seed, file))
    expect run_command("gather disk out").exit_code == 0
    expect contents("out") == file
  })
}

// Frames 0 and 1 are in blocks 0 and 1, and two later ones are in blocks 2 and 3.
fn two_pairs(missing: Size, rise: Int, is_last: Bool) -> List<u8> {
  concat([
    forged_frame(0, 0),
    forged_frame(1, 5000, is_last: is_last),
    forged_frame(2 + missing, 5000 + rise),
    forged_frame(3 + missing, 9000),
  ])
}

test "the position has to rise by more than 256 for each missing frame" with scenarios {
  missing = each(0, 1, 5)
  with_tool(() => {
    write_file("disk", two_pairs(missing, 256 * missing - each(0, 1, 2000), is_last: false))
    expect run_command("gather disk -") == disagreement(1, 2)
    write_file("disk", two_pairs(missing, 256 * missing + 1, is_last: false))
    expect run_command("gather disk out").exit_code == 1
    expect contents("out").size == (4 + missing) * 512
  })
}

test "no frame may be numbered after a last one" with scenarios {
  with_tool(() => {
    write_file("disk", two_pairs(each(0, 3), 2000, is_last: true))
    expect run_command("gather disk -") == disagreement(1, 2)
    expect run_command("gather disk out -l 1").exit_code == 1
  })
}

test "a disagreement is found anywhere in long fragments, before any is printed" with scenarios {
  number = each(100, 127, 128, 227, 228, 299)
  file = List.filled_by(300, i => forged_frame(i, 1000 * i, is_last: i == 299))
  var odd = copy file
  odd[number] = forged_frame(number, 1000 * (number - 1))
  with_tool(() => {
    write_file("disk", odd.flatten())
    expect run_command("gather disk -") == disagreement(number - 1, number)

    // The short copy in the middle mustn't hide the first one from the third.
    write_file("disk", (file + file[50..60] + odd[100..]).flatten())
    expect run_command("gather disk -") == disagreement(number, 210 + number)
    expect run_command("gather disk out -l {210 + number}").exit_code == 0
    expect contents("out") == file.flatten()
  })
}

test "salvage recovers from a gathered file all that it would from the file itself" with scenarios {
  with_tool(() => {
    write_file("disk", concat([packed[2048..], unrelated, packed[..2048]]))
    expect run_command("gather disk gathered -l 1,{packed.size / 512 - 3}").exit_code == 1
    expect run_command("salvage gathered out map").exit_code == 1
    expect_salvaged([0, 5])
  })
}

test "whatever fails, gather leaves the old output or the whole new one" with scenarios {
  with_tool(() => {
    write_file("disk", ledger.disk + pages.flatten())
    write_file("out", "old")
    check_all_or_nothing("gather disk out --id 0a1b2c3d")
  })
}

test "two gathers at once leave the output of one" with scenarios {
  with_tool(() => {
    write_file("disk", ledger.disk)
    check_concurrent("gather disk out --id 0a1b2c3d", "gather disk out --id 11223344")
  })
}

fn has_changed(name: Str) -> CommandResult {
  failure(2, "\"{name}\": it has changed since it was read")
}

test "a pack whose input is cut short says that it has changed" with scenarios {
  option = each("", "--repeatable")
  with_tool(() => {
    write_file("out", "last night")
    var results = List<CommandResult>()
    at_each_file_operation(
      "pack in out {option}",
      prepare: () => write_file("in", original),
      interfere: () => main_host().edit_disk(disk => disk.files["in"].truncate(1000)),
      check: (result, _) => if result.exit_code != 0 { results.push_unique(result) },
    )

    expect results == [has_changed("in")]
  })
}

test "whenever an input is cut short, a command has read all of it or stops" with scenarios {
  (command, input) = each(
    ("pack in out", "in"),
    ("pack in out --repeatable", "in"),
    ("unpack packed out", "packed"),
    ("salvage packed out map", "packed"),
    ("salvage packed out map --lost-file list", "list"),
    ("scan packed", "packed"),
    ("gather packed out", "packed"),
  )
  size = each(0, 1024, 1500)
  with_tool(() => {
    write_file("list", "{"1\n".repeat(1000)}2\n")
    write_file("out", "old")
    whole = contents(input)
    expected = run_command(command)
    expected_size = contents("out").size

    var has_begun = false
    at_each_file_operation(
      command,
      prepare: () => {
        write_file(input, whole)
        write_file("out", "old")
      },
      interfere: () => {
        main_host().edit_disk(disk => disk.files[input].truncate(size))
        not drafts().is_empty()
      },
      check: (result, was_saving) => if result == has_changed(input) {
        expect read_file("out") == "old"
        has_begun = true
      } else if has_begun or was_saving {
        expect result == expected and contents("out").size == expected_size
      },
    )

    expect has_begun
  })
}

test "whenever a log grows, it's packed as a still copy of its start would be" with scenarios {
  option = each("", "--repeatable")
  before = original[..each(0, 5000)]
  with_tool(() => {
    at_each_file_operation(
      "pack log log.flot {option}",
      prepare: () => write_file("log", before),
      interfere: () => {
        main_host().edit_disk(disk => disk.files["log"].extend(original[before.size..]))
      },
      check: (result, _) => {
        expect result == CommandResult {}
        expect run_command("unpack log.flot still") == CommandResult {}
        expect contents("still") == before or contents("still") == original
        if option == "--repeatable" {
          expect run_command("pack still still.flot --repeatable") == CommandResult {}
          expect contents("log.flot") == contents("still.flot")
        }
      },
    )
  })
}

const would_remove =
  "writing an output would remove an input, which a killed run left for that name"

test "a killed run's work can be rescued, but not under its own name" with scenarios {
  leftover = ".k.flot.e1f9266d7b7ef65d.saving~"
  with_tool(() => {
    write_file(leftover, pages[..3].flatten())
    expect run_command("unpack {leftover} k.flot") == failure(2, would_remove)
    expect run_command("salvage {leftover} rescued k.flot") == failure(2, would_remove)
    expect read_file("rescued") is none

    rescue = run_command("salvage {leftover} rescued -")
    expect rescue.exit_code == 1 and rescue.stdout == "# start size cause\n780 ? lost\nend ?\n"
    expect contents(leftover) == pages[..3].flatten() and read_file("k.flot") is none
  })
}

// Kills some packs that are all saving to one name, and returns the files that they leave.
fn leave_drafts(name: Str, count: Size) -> List<Text> {
  before = drafts()
  runs = List.filled_by(count, _ => start_command("pack - {name}"))
  wait(1s)
  for pack in runs { pack.signal(:kill) }
  wait(1s)
  left = drafts().filter(draft => not before.has(draft))
  expect left.size == count
  left
}

test "clearing up removes no input, and still removes other leftovers" with scenarios {
  name = each("k.flot", "K.Flot", ".k", "folder/É", "n".repeat(250), "a" + "é".repeat(120))
  (command, input) = each(
    ("pack IN OUT", packed),
    ("pack IN OUT --repeatable", packed),
    ("unpack IN OUT", packed),
    ("gather IN OUT", packed),
    ("salvage IN OUT map", packed),
    ("salvage IN out OUT", packed),
    ("salvage packed OUT map --lost-file IN", copy "# none".bytes),
    ("salvage packed out OUT --lost-file IN", copy "# none".bytes),
    ("gather packed OUT --lost-file IN", copy "# none".bytes),
  )
  with_tool(() => {
    write_file("folder/other", "")
    write_file("elsewhere/folder/other", "")
    left = leave_drafts(name, 2)
    for leftover in left {
      write_file(leftover, input)
      line = command.replace("IN", leftover)
      expect run_command(line.replace("OUT", name)) == failure(2, would_remove)
      expect read_file(name) is none and read_file("out") is none and read_file("map") is none
      expect drafts().size == 2 and contents(leftover) == input
    }

    // Names that are much like it, and the same name in another folder, work as usual.
    for other in ["{name}x", "{name}.x", name.lower_ascii(), "elsewhere/{name}"] {
      if other == name { continue }
      _ = leave_drafts(other, 1)
      expect run_command(command.replace("IN", left[0]).replace("OUT", other)).exit_code == 0
      expect drafts().sorted() == left.sorted() and contents(left[0]) == input
    }
  })
}
