// These tests run the real main on a simulated machine.
import random
import tasks
import server/scenarios {
  CommandResult, check_all_or_nothing, check_concurrent, main_host, read_file, remove_file,
  run_command, start_command, wait, write_file,
}
import ./disks { Few, Stroke, blank }
import ./holes
import ./ledger { damaged, pages, unrelated }
import ./model
import ./samples { forged_frame }
import ./scenes/tool {
  at_each_file_operation, contents, drafts, expect_salvaged, failure, original, packed, with_tool,
}

test "an input is never overwritten" with scenarios {
  with_tool(() => {
    expect run_command("pack in ./in") == failure(2, "an output would overwrite an input")
    expect run_command("unpack packed packed") == failure(2, "an output would overwrite an input")
    expect contents("in") == original and contents("packed") == packed
  })
}

test "an undamaged file is salvaged whole" with scenarios {
  with_tool(() => {
    expect run_command("salvage packed out -") == CommandResult {
      stdout: "# start size cause\nend 24000\n",
      stderr: "flotsam: recovered 24,000 of 24,000 bytes\n",
    }

    expect contents("out") == original
  })
}

test "lost sectors come from options and files, in any size" with scenarios {
  with_tool(() => {
    write_file("list", "# bad blocks\n5\n1\n")
    expect run_command("salvage packed out map -l 3-4 --lost 0 --lost-file list").exit_code == 1
    expect_salvaged([0, 1, 3, 4, 5])
    expect run_command("salvage - out map -l 1 -s 2048", input: packed).exit_code == 1
    expect_salvaged([4, 5, 6, 7])
  })
}

test "every list counts, however many there are" with scenarios {
  with_tool(() => {
    write_file("first", "6")
    write_file("empty", "")
    write_file("long", "# {"-".repeat(70_000)}\n{"1\n".repeat(300)}8")
    write_file("last", "3")
    lists = "--lost-file first --lost-file empty -l 0 --lost-file long -l 5 --lost-file last -l 10"
    expect run_command("salvage packed out map {lists}").exit_code == 1
    expect_salvaged([0, 1, 3, 5, 6, 8, 10])
  })
}

test "salvage exits with 1 for any hole, even if nothing was copied from it" with scenarios {
  image = samples.packed(original, chain_limit: 0)
  with_tool(() => {
    expect run_command("salvage - out map -l 1", input: image).exit_code == 1
    expect read_file("map") == "# start size cause\n{model.salvaged(image, [1]).map}"
    expect not contents("map").contains("copied")
  })
}

test "a salvage, worked by hand" with scenarios {
  image = concat([
    forged_frame(0, 0, [0x30, 'a', 'b', 'c'], is_last: false),
    List.filled(512, u8(0)),
    forged_frame(2, 5, [0x13, '-', 6, 0], is_last: true),
    [0],
  ])
  with_tool(() => {
    expect run_command("salvage - - map -l 9", input: image) == CommandResult {
      exit_code: 1,
      stdout: "abc\0\0-abc\0\0-",
      stderr: "flotsam: recovered 8 of 12 bytes (2 lost, 2 copied from those)\n"
        + "flotsam: found damage that wasn't listed in 1 frame, the first at byte 512\n"
        + "flotsam: ignored what came after the file's end\n"
        + "flotsam: the list has sectors beyond the input's end\n",
    }

    expect read_file("map") == "# start size cause\n3 2 lost\n9 2 copied\nend 12\n"
  })
}

test "a lost end is a hole, and so is a file with nothing left" with scenarios {
  with_tool(() => {
    cut = run_command("salvage - out map", input: packed[..1024])
    expect cut.exit_code == 1 and cut.stderr.contains("the end is lost")
    expect_salvaged(List.filled_by(packed.size / 512, i => i + 2))
    remove_file("out")
    unpacked = run_command("salvage in out map")
    expect unpacked.exit_code == 1 and unpacked.stderr.contains("no frame is intact")
    expect_salvaged(List.filled_by(packed.size / 512, i => i))
  })
}

test "a mix of two files is refused until one is chosen" with scenarios {
  image = concat([samples.packed(original, file_id: 0xb2)[..512], packed[512..]])
  with_tool(() => {
    message = "it starts as file 000000b2, but has a frame of file aaaa0001 at byte 512"
    expect run_command("salvage - out map", input: image)
      == failure(3, "can't decode the input: {message} (salvage --id chooses one)")
    expect read_file("out") is none and read_file("map") is none
    expect run_command("salvage - out map --id aaaa0001", input: image).exit_code == 1
    expect_salvaged([0])
  })
}

test "a mistyped id isn't reported as damage" with scenarios {
  with_tool(() => {
    expect run_command("salvage packed out map --id aaaa0002") == CommandResult {
      exit_code: 1,
      stderr: "flotsam: recovered 0 of 0 bytes\n"
        + "flotsam: no intact frame has that id\n"
        + "flotsam: left out {packed.size / 512} frames with another id, such as aaaa0001\n",
    }
  })
}

test "an impossible frame stops salvage until its sector is listed" with scenarios {
  image = concat([packed[..512], forged_frame(1, 7, [], is_last: false), packed[1024..]])
  with_tool(() => {
    message = "the frame at byte 512 has a good checksum, but impossible contents"
    expect run_command("salvage - out map", input: image)
      == failure(3, "can't decode the input: {message}")
    expect run_command("salvage - out map -l 1", input: image).exit_code == 1
    expect_salvaged([1])
  })
}

test "a stale sector of an earlier version is never reported as recovered" with scenarios {
  with_tool(() => {
    write_file("earlier", original.map(byte => byte ^ 1))
    expect run_command("pack earlier stale") == CommandResult {}
    expect run_command("pack in fresh") == CommandResult {}
    fresh = contents("fresh")
    image = concat([fresh[..1024], contents("stale")[1024..1536], fresh[1536..]])
    expect run_command("unpack - out", input: image).exit_code == 3
    expect run_command("salvage - out map", input: image).exit_code == 3
    expect read_file("out") is none and read_file("map") is none

    id = fresh.load_le32(6).hex(8)
    expect run_command("salvage - out map --id {id}", input: image).exit_code == 1
    expect_salvaged([2])
  })
}

test "a repeatable pack depends on neither the name nor the time" with scenarios {
  text =
    List.filled_by(8, i => "2027-01-0{i + 1} paid {7 * i + 7} to the harbour office\n").join("")
  with_tool(() => {
    write_file("ledger", text)
    expect run_command("pack ledger monday.flot --repeatable") == CommandResult {}
    wait(24h)
    write_file("copy/books", text)
    expect run_command("pack --repeatable -c 4 copy/books tuesday.flot") == CommandResult {}
    expect contents("monday.flot") == contents("tuesday.flot")
    expect run_command("unpack monday.flot -") == CommandResult { stdout: text }
    salvaged = run_command("salvage tuesday.flot recovered -")
    expect salvaged.exit_code == 0 and salvaged.stdout == "# start size cause\nend 327\n"
  })
}

test "an empty file can be packed repeatably" with scenarios {
  with_tool(() => {
    write_file("empty", "")
    expect run_command("pack empty empty.flot --repeatable") == CommandResult {}
    salvaged = run_command("salvage empty.flot nothing -")
    expect salvaged.exit_code == 0 and salvaged.stdout == "# start size cause\nend 0\n"
  })
}

test "a repeatable pack differs from a plain one only by its id" (seed: u32, size: u16, limit: u8)
    with scenarios {
  input = samples.repetitive(seed, size)
  with_tool(() => {
    write_file("in", input)
    expect run_command("pack in first --repeatable -c {limit}") == CommandResult {}
    expect run_command("pack in second --repeatable -c {limit}") == CommandResult {}
    expect contents("first") == contents("second")
    expect contents("first") == samples.packed(input, limit, contents("first").load_le32(6))
  })
}

test "--repeatable is refused for a stream and by other commands, before any write" with scenarios {
  with_tool(() => {
    expect run_command("pack - {each("out", "-")} --repeatable", input: original)
      == failure(2, "--repeatable reads the input twice, so name a file or a disk")
    expect run_command("pack in ./in --repeatable")
      == failure(2, "an output would overwrite an input")
    for command in ["unpack packed -", "salvage packed out -", "scan packed", "gather packed out"] {
      result = run_command("{command} --repeatable")
      expect result.exit_code == 2 and result.stdout == ""
    }

    expect read_file("out") is none and contents("in") == original
  })
}

test "two damaged copies that were packed separately mend each other" with scenarios {
  with_tool(() => {
    write_file("twin", original)
    expect run_command("pack in first --repeatable") == CommandResult {}
    expect run_command("pack twin second --repeatable") == CommandResult {}
    (first, second) = (contents("first"), contents("second"))
    write_file("both", concat([blank, first[512..2048], second[..1024], blank, second[1536..]]))
    expect run_command("gather both mended").exit_code == 0
    expect run_command("unpack mended out") == CommandResult {}
    expect contents("out") == original
  })
}

test "repeatable packs of other contents or at another limit are never mixed" with scenarios {
  // The first only differs in its last byte.
  (other, limit) = each((original[..23_999] + [original[23_999] ^ 1], 4), (copy original, 5))
  with_tool(() => {
    write_file("other", other)
    expect run_command("pack other stale --repeatable -c {limit}") == CommandResult {}
    expect run_command("pack in fresh --repeatable") == CommandResult {}
    write_file("mix", contents("fresh")[..1024] + contents("stale")[1024..])
    for command in ["unpack mix out", "salvage mix out map", "gather mix out"] {
      expect run_command(command).exit_code == 3
    }
  })
}

test "an input that changes during a repeatable pack never gets another's id" with scenarios {
  changed = original.map(byte => byte ^ 1)
  with_tool(() => {
    write_file("changed", changed)
    expect run_command("pack in before --repeatable") == CommandResult {}
    expect run_command("pack changed after --repeatable") == CommandResult {}

    var refusals = 0
    at_each_file_operation(
      "pack in out --repeatable",
      prepare: () => {
        write_file("in", original)
        write_file("out", "old")
      },
      interfere: () => main_host().edit_disk(disk => { disk.files["in"] = changed }),
      check: (result, _) => if result == CommandResult {} {
        expect contents("out") == contents("before") or contents("out") == contents("after")
      } else {
        expect result == has_changed("in") and read_file("out") == "old"
        refusals += 1
      },
    )

    expect refusals > 0
  })
}

test "whatever fails, a repeatable pack leaves the old output or the whole new one" with scenarios {
  with_tool(() => {
    write_file("out", "old")
    check_all_or_nothing("pack in out --repeatable")
  })
}

test "salvage refuses a bad command line before it writes" with scenarios {
  (arguments, message) = each(
    ("packed map", "an output would overwrite an input"),
    ("out packed", "an output would overwrite an input"),
    ("out list --lost-file list", "an output would overwrite an input"),
    ("list map --lost-file other --lost-file list", "an output would overwrite an input"),
    ("out ./out", "the output and the map have to differ"),
    ("- -", "the output and the map have to differ"),
    ("out map -l 1,x", "x isn't a sector or a range of them"),
    ("out map --lost-file list --lost-file in.txt", "some isn't a sector or a range of them"),
    ("out map --id 123456789", "--id takes up to 8 hexadecimal digits"),
  )
  with_tool(() => {
    write_file("list", "1")
    write_file("other", "2")
    write_file("in.txt", "some text")
    expect run_command("salvage packed {arguments}") == failure(2, message)
    expect contents("packed") == packed and read_file("list") == "1"
    expect read_file("out") is none and read_file("map") is none
  })
}

test "whatever fails, a finished map describes the data beside it" with scenarios {
  with_tool(() => {
    expect run_command("salvage packed out map").exit_code == 0
    simulate(() => { _ = run_command("salvage packed out map -l 1") })
    if read_file("map") != holes.withdrawn {
      expect_salvaged(if contents("out") == original { [] } else { [1] })
    }
  })
}

test "whatever fails, an old map of any length isn't left beside new data" with scenarios {
  // The last is longer than an output's buffer.
  hole_count = each(0, 20, 10_000)
  old_map = "# start size cause\n{"7 1 lost\n".repeat(hole_count)}end 8\n"
  with_tool(() => {
    write_file("out", "old data")
    write_file("map", old_map)
    simulate(() => { _ = run_command("salvage packed out map -l 1") })
    if read_file("map") == old_map {
      expect read_file("out") == "old data"
    } else if read_file("map") != holes.withdrawn {
      expect_salvaged([1])
    }
  })
}

test "an old map is withdrawn before data is streamed, and kept if the old data is" with scenarios {
  image = concat([packed[..1024], samples.packed(original, file_id: 0xb2)[1024..]])
  with_tool(() => {
    expect run_command("salvage packed out map").exit_code == 0
    expect run_command("salvage - out map", input: image).exit_code == 3
    expect_salvaged([])
    expect run_command("salvage - - map", input: image).exit_code == 3
    expect read_file("map") == holes.withdrawn
  })
}

test "two salvages at once leave the data and the map of the same one" with scenarios {
  with_tool(() => {
    check_concurrent("salvage packed out map", "salvage packed out map -l 1")
  })
}

test "whatever fails among several salvages, a finished map describes the data" with scenarios {
  set_time_limit(120s)
  old_map = each<Str?>(none, "", holes.withdrawn, "# start size cause\nend 8\n")
  with_tool(() => {
    write_file("out", "old data")
    if old_map is some(text) { write_file("map", text) }
    results = simulate(() => tasks.map_index(3, i => run_command("salvage packed out map -l {i}")))

    map = read_file("map") else ""
    if map.ends_with("end 8\n") {
      expect read_file("out") == "old data"
    } else if map.contains("end") {
      lost = [0, 1, 2].first_where(i => contents("out") == model.salvaged(packed, [i]).data)
      expect_salvaged([lost else panic("the data is no run's")])
    } else {
      expect results.any(result => result.exit_code != 1)
    }
  })
}

test "a salvage gives up on a map that another keeps locked, and changes nothing" with scenarios {
  with_tool(() => {
    write_file("out", "old data")
    write_file("map", "")
    first = start_command("salvage - out map -l 1")
    first.type_bytes(packed)
    wait(1s)
    expect run_command("salvage packed out map") == failure(2, "\"map\": it's busy")
    expect read_file("out") == "old data" and read_file("map") == ""

    first.close_input()
    expect first.wait_for_exit(1s) == 1
    expect_salvaged([1])
  })
}

const heading = "# id offset pieces found total\n"

test "scan lists each file in an image, in order of offset" with scenarios {
  with_tool(() => {
    write_file("disk", ledger.disk)
    expect run_command("scan disk")
      == CommandResult { stdout: "{heading}0a1b2c3d 512 2 6 6\n11223344 2560 1 1 1\n" }
  })
}

test "scan reads a pipe, and believes neither damage nor a last frame by itself" with scenarios {
  image = concat([pages[0], pages[1], damaged(2), damaged(3), pages[4], unrelated, pages[5]])
  with_tool(() => {
    expect run_command("scan -", input: image)
      == CommandResult { stdout: "{heading}0a1b2c3d 0 1 3 ?\n" }
  })
}

test "scan exits with 1 if it lists nothing" with scenarios {
  with_tool(() => {
    write_file("lone", each(concat([unrelated, pages[1], unrelated]), [], copy pages[0][..511]))
    expect run_command("scan lone") == CommandResult { exit_code: 1, stdout: heading }
  })
}

test "scan counts lost sectors from the image's start, in any size" with scenarios {
  with_tool(() => {
    write_file("disk", ledger.disk)
    write_file("list", "3071")
    expect run_command("scan disk -s 1 -l 1023 --lost-file list")
      == CommandResult { stdout: "{heading}0a1b2c3d 1024 2 5 6\n" }
    expect run_command("scan disk -s 1536 -l 0")
      == CommandResult { stdout: "{heading}11223344 2560 1 1 1\n0a1b2c3d 3072 1 3 ?\n" }
    expect run_command("scan disk -l x") == failure(2, "x isn't a sector or a range of them")
  })
}

test "scan lists what the model does" (seed: u32, strokes: List<(Few, Stroke)>, listed: Few)
    with scenarios {
  image = disks.crowded(seed, strokes)
  found = disks.counted(image, [listed])
  with_tool(() => {
    expect run_command("scan - -l {listed}", input: image)
      == CommandResult { exit_code: Int(found.is_empty()), stdout: disks.listing(found) }
  })
}

test "gather puts the chosen file's fragments in order, ready to unpack" with scenarios {
  with_tool(() => {
    write_file("disk", ledger.disk)
    expect run_command("gather disk ledger.flot --id 0a1b2c3d")
      == CommandResult { stderr: "flotsam: found 6 of 6 frames\n" }
    expect contents("ledger.flot") == pages.flatten()
    expect run_command("unpack ledger.flot -") == CommandResult { stdout: ledger.text }
  })
}

test "gather shows the ids and writes nothing, unless one file is meant" with scenarios {
  (arguments, message) = each(
    ("disk -", "the image has the files 0a1b2c3d, 11223344 (--id chooses one)"),
    ("disk out --id 7", "the image has no file 00000007, only 0a1b2c3d, 11223344"),
    ("disk out --id 11223344 -l 5", "the image has no file 11223344, only 0a1b2c3d"),
    ("in out", "the image has no packed file"),
    ("in out --id 7", "the image has no packed file"),
  )
  with_tool(() => {
    write_file("disk", ledger.disk)
    write_file("out", "old")
    expect run_command("gather {arguments}") == failure(3, message)
    expect read_file("out") == "old"
  })
}

test "two damaged copies mend each other, and what both lack is zeros" with scenarios {
  first = concat([pages[0], blank, pages[2], damaged(3), pages[4], pages[5]])
  second = concat([unrelated, blank, pages[2], pages[3], pages[4], blank])
  with_tool(() => {
    write_file("both", first + second)
    expect run_command("gather both - --lost 2 --sector-size 1024") == CommandResult {
      exit_code: 1,
      stdout: concat([pages[0], blank, pages[2], pages[3], pages[4]]).utf8_lossy(),
      stderr: "flotsam: found 4 frames, but not the file's last\n",
    }

    expect run_command("gather both out")
      == CommandResult { exit_code: 1, stderr: "flotsam: found 5 of 6 frames\n" }
  })
}

fn disagreement(block: Int, other: Int) -> CommandResult {
  offsets = "{block * 512} and {other * 512}"
  failure(3, "the frames at bytes {offsets} disagree (list the wrong one as lost)")
}

test "two frames with one number stop gather until one is listed" with scenarios {
  with_tool(() => {
    write_file("clash", concat([pages[0], pages[1], pages[2], ledger.forged, pages[2]]))
    expect run_command("gather clash -") == disagreement(1, 3)
    expect run_command("gather clash out -l 3").exit_code == 1
    expect contents("out") == pages[..3].flatten()
  })
}

test "gather writes what the model does, or shows two frames that disagree" (
  seed: u32,
  strokes: List<(Few, Stroke)>,
  listed: Few,
) with scenarios {
  image = disks.crowded(seed, strokes)
  own = disks.counted(image, [listed]).filter(one => one.id == 0xaaaa_0001)
  refusals = own.flat_map(one => {
    own
      .filter(other => disks.disagree(own, one, other))
      .map(other => disagreement(one.block, other.block))
  })

  with_tool(() => {
    write_file("disk", image)
    result = run_command("gather disk out --id aaaa0001 -l {listed}")
    if own.is_empty() or not refusals.is_empty() {
      expect result.exit_code == 3 and (own.is_empty() or refusals.has(result))
      expect read_file("out") is none
    } else {
      file = disks.gathered(own)
      is_whole = own.any(one => one.is_last) and file.chunks(512).all(block => block != blank)
      expect result.exit_code == Int(not is_whole) and contents("out") == file
    }
  })
}

test "gather refuses a pipe or a bad command line before it writes" with scenarios {
  (arguments, message) = each(
    ("- out", "the image is read more than once, so name a file or a disk"),
    ("packed ./packed", "an output would overwrite an input"),
    ("packed list --lost-file list", "an output would overwrite an input"),
    ("packed out -l x", "x isn't a sector or a range of them"),
    ("packed out --id 123456789", "--id takes up to 8 hexadecimal digits"),
    ("x out", "\"x\": no such file or folder"),
  )
  with_tool(() => {
    write_file("list", "1")
    expect run_command("gather {arguments}", input: packed) == failure(2, message)
    expect contents("packed") == packed and read_file("list") == "1" and read_file("out") is none
  })
}

test "however a file is scattered, gather gives it back" (seed: u32, limit: u8) with scenarios {
  var rng = random.new(seed)
  file = samples.packed(samples.repetitive(seed, rng.below(1 << rng.below(19))), limit)
  with_tool(() => {
    write_file("disk", disks.scattered(seed, file))
    expect run_command("gather disk out").exit_code == 0
    expect contents("out") == file
  })
}

// Frames 0 and 1 are in blocks 0 and 1, and two later ones are in blocks 2 and 3.
fn two_pairs(missing: Size, rise: Int, is_last: Bool) -> List<u8> {
  concat([
    forged_frame(0, 0),
    forged_frame(1, 5000, is_last: is_last),
    forged_frame(2 + missing, 5000 + rise),
    forged_frame(3 + missing, 9000),
  ])
}

test "the position has to rise by more than 256 for each missing frame" with scenarios {
  missing = each(0, 1, 5)
  with_tool(() => {
    write_file("disk", two_pairs(missing, 256 * missing - each(0, 1, 2000), is_last: false))
    expect run_command("gather disk -") == disagreement(1, 2)
    write_file("disk", two_pairs(missing, 256 * missing + 1, is_last: false))
    expect run_command("gather disk out").exit_code == 1
    expect contents("out").size == (4 + missing) * 512
  })
}

test "no frame may be numbered after a last one" with scenarios {
  with_tool(() => {
    write_file("disk", two_pairs(each(0, 3), 2000, is_last: true))
    expect run_command("gather disk -") == disagreement(1, 2)
    expect run_command("gather disk out -l 1").exit_code == 1
  })
}

test "a disagreement is found anywhere in long fragments, before any is printed" with scenarios {
  number = each(100, 127, 128, 227, 228, 299)
  file = List.filled_by(300, i => forged_frame(i, 1000 * i, is_last: i == 299))
  var odd = copy file
  odd[number] = forged_frame(number, 1000 * (number - 1))
  with_tool(() => {
    write_file("disk", odd.flatten())
    expect run_command("gather disk -") == disagreement(number - 1, number)

    // The short copy in the middle mustn't hide the first one from the third.
    write_file("disk", (file + file[50..60] + odd[100..]).flatten())
    expect run_command("gather disk -") == disagreement(number, 210 + number)
    expect run_command("gather disk out -l {210 + number}").exit_code == 0
    expect contents("out") == file.flatten()
  })
}

test "salvage recovers from a gathered file all that it would from the file itself" with scenarios {
  with_tool(() => {
    write_file("disk", concat([packed[2048..], unrelated, packed[..2048]]))
    expect run_command("gather disk gathered -l 1,{packed.size / 512 - 3}").exit_code == 1
    expect run_command("salvage gathered out map").exit_code == 1
    expect_salvaged([0, 5])
  })
}

test "whatever fails, gather leaves the old output or the whole new one" with scenarios {
  with_tool(() => {
    write_file("disk", ledger.disk + pages.flatten())
    write_file("out", "old")
    check_all_or_nothing("gather disk out --id 0a1b2c3d")
  })
}

test "two gathers at once leave the output of one" with scenarios {
  with_tool(() => {
    write_file("disk", ledger.disk)
    check_concurrent("gather disk out --id 0a1b2c3d", "gather disk out --id 11223344")
  })
}

test "a slip of the hand doesn't empty salvage's output" with scenarios {
  with_tool(() => {
    write_file("song", ledger.text)
    write_file("song.flot", pages.flatten())
    write_file("earlier", "yesterday's recovery\n")
    expect run_command("salvage song song.flot holes") == no_frame_is_intact()
    expect run_command("unpack song.flot -") == CommandResult { stdout: ledger.text }
    expect run_command("salvage song.flot earlier holes --id 0a1b2c3e")
      == nothing_to_salvage("no intact frame has that id, but one has 0a1b2c3d")
    expect read_file("earlier") == "yesterday's recovery\n" and read_file("holes") is none

    fresh = run_command("salvage song fresh -")
    expect fresh.exit_code == 1 and fresh.stdout == "# start size cause\n0 ? lost\nend ?\n"
    last = run_command("salvage song.flot earlier - --lost 0-4")
    expect last.exit_code == 1 and last.stdout == "# start size cause\n0 1300 lost\nend 1560\n"
    expect contents("earlier").size == 1560
  })
}

fn nothing_to_salvage(reason: Str) -> CommandResult {
  failure(2, "there's nothing to salvage, so the output is left as it was: {reason}")
}

fn no_frame_is_intact() -> CommandResult {
  nothing_to_salvage("no frame is intact, apart from any that are listed as lost")
}

type Fate = usable | listed | damaged | foreign

const foreign_packed = samples.packed(original, file_id: 0xb2)

test "salvage replaces what its output held exactly if it has a frame to use" (fates: List<Fate>)
    with scenarios {
  old_data = each<Str?>(none, "", "old data")
  var image = List<u8>(), options = "--id aaaa0001", lost = List<Int>()
  for number in 0..packed.size / 512 {
    fate = fates.get(number)
    if fate != :usable { lost.push(number) }
    if fate == :listed { options.add(" -l {number}") }
    match fate {
      some(:usable | :listed) => image.extend(packed.chunk(number, 512))
      some(:damaged) => image.extend(unrelated)
      some(:foreign) => image.extend(foreign_packed.chunk(number, 512))
      none => {}  // The image ends before this frame.
    }
  }

  with_tool(() => {
    if old_data is some(text) { write_file("out", text) }
    write_file("map", "old map")
    result = run_command("salvage - out map {options}", input: image)
    if lost.size == packed.size / 512 and old_data == "old data" {
      expect result.exit_code == 2 and result.stderr.contains("nothing to salvage")
      expect read_file("out") == "old data" and read_file("map") == "old map"
    } else {
      expect result.exit_code == Int(not lost.is_empty())
      expect_salvaged(lost)
    }
  })
}

test "an empty original's frame is enough to replace salvage's output" with scenarios {
  with_tool(() => {
    write_file("out", "old data")
    expect run_command("salvage - out map", input: samples.packed([])).exit_code == 0
    expect read_file("out") == ""
  })
}

test "a salvage with no frame to use never empties what another has just saved" with scenarios {
  with_tool(() => {
    at_each_file_operation(
      "salvage in out map",
      max_hold: 10s,
      prepare: () => {
        remove_file("out")
        write_file("map", "old map")
      },
      interfere: () => run_command("salvage packed out map"),
      check: (_, other) => { expect other.exit_code == 0 and contents("out") == original },
    )
  })
}

fn has_changed(name: Str) -> CommandResult {
  failure(2, "\"{name}\": it has changed since it was read")
}

test "a pack whose input is cut short says that it has changed" with scenarios {
  option = each("", "--repeatable")
  with_tool(() => {
    write_file("out", "last night")
    var results = List<CommandResult>()
    at_each_file_operation(
      "pack in out {option}",
      prepare: () => write_file("in", original),
      interfere: () => main_host().edit_disk(disk => disk.files["in"].truncate(1000)),
      check: (result, _) => if result.exit_code != 0 { results.push_unique(result) },
    )

    expect results == [has_changed("in")]
  })
}

test "whenever an input is cut short, a command has read all of it or stops" with scenarios {
  (command, input) = each(
    ("pack in out", "in"),
    ("pack in out --repeatable", "in"),
    ("unpack packed out", "packed"),
    ("salvage packed out map", "packed"),
    ("salvage packed out map --lost-file list", "list"),
    ("scan packed", "packed"),
    ("gather packed out", "packed"),
  )
  size = each(0, 1024, 1500)
  with_tool(() => {
    write_file("list", "{"1\n".repeat(1000)}2\n")
    write_file("out", "old")
    whole = contents(input)
    expected = run_command(command)
    expected_size = contents("out").size

    var has_begun = false
    at_each_file_operation(
      command,
      prepare: () => {
        write_file(input, whole)
        write_file("out", "old")
      },
      interfere: () => {
        main_host().edit_disk(disk => disk.files[input].truncate(size))
        not drafts().is_empty()
      },
      check: (result, was_saving) => if result == has_changed(input) {
        expect read_file("out") == "old"
        has_begun = true
      } else if has_begun or was_saving {
        expect result == expected and contents("out").size == expected_size
      },
    )

    expect has_begun
  })
}

test "whenever a log grows, it's packed as a still copy of its start would be" with scenarios {
  option = each("", "--repeatable")
  before = original[..each(0, 5000)]
  with_tool(() => {
    at_each_file_operation(
      "pack log log.flot {option}",
      prepare: () => write_file("log", before),
      interfere: () => {
        main_host().edit_disk(disk => disk.files["log"].extend(original[before.size..]))
      },
      check: (result, _) => {
        expect result == CommandResult {}
        expect run_command("unpack log.flot still") == CommandResult {}
        expect contents("still") == before or contents("still") == original
        if option == "--repeatable" {
          expect run_command("pack still still.flot --repeatable") == CommandResult {}
          expect contents("log.flot") == contents("still.flot")
        }
      },
    )
  })
}

const would_remove =
  "writing an output would remove an input, which a killed run left for that name"

test "a killed run's work can be rescued, but not under its own name" with scenarios {
  leftover = ".k.flot.e1f9266d7b7ef65d.saving~"
  with_tool(() => {
    write_file(leftover, pages[..3].flatten())
    expect run_command("unpack {leftover} k.flot") == failure(2, would_remove)
    expect run_command("salvage {leftover} rescued k.flot") == failure(2, would_remove)
    expect read_file("rescued") is none

    rescue = run_command("salvage {leftover} rescued -")
    expect rescue.exit_code == 1 and rescue.stdout == "# start size cause\n780 ? lost\nend ?\n"
    expect contents(leftover) == pages[..3].flatten() and read_file("k.flot") is none
  })
}

// Kills some packs that are all saving to one name, and returns the files that they leave.
fn leave_drafts(name: Str, count: Size) -> List<Text> {
  before = drafts()
  runs = List.filled_by(count, _ => start_command("pack - {name}"))
  wait(1s)
  for pack in runs { pack.signal(:kill) }
  wait(1s)
  left = drafts().filter(draft => not before.has(draft))
  expect left.size == count
  left
}

test "clearing up removes no input, and still removes other leftovers" with scenarios {
  name = each("k.flot", "K.Flot", ".k", "folder/É", "n".repeat(250), "a" + "é".repeat(120))
  (command, input) = each(
    ("pack IN OUT", packed),
    ("pack IN OUT --repeatable", packed),
    ("unpack IN OUT", packed),
    ("gather IN OUT", packed),
    ("salvage IN OUT map", packed),
    ("salvage IN out OUT", packed),
    ("salvage packed OUT map --lost-file IN", copy "# none".bytes),
    ("salvage packed out OUT --lost-file IN", copy "# none".bytes),
    ("gather packed OUT --lost-file IN", copy "# none".bytes),
  )
  with_tool(() => {
    write_file("folder/other", "")
    write_file("elsewhere/folder/other", "")
    left = leave_drafts(name, 2)
    for leftover in left {
      write_file(leftover, input)
      line = command.replace("IN", leftover)
      expect run_command(line.replace("OUT", name)) == failure(2, would_remove)
      expect read_file(name) is none and read_file("out") is none and read_file("map") is none
      expect drafts().size == 2 and contents(leftover) == input
    }

    // Names that are much like it, and the same name in another folder, work as usual.
    for other in ["{name}x", "{name}.x", name.lower_ascii(), "elsewhere/{name}"] {
      if other == name { continue }
      _ = leave_drafts(other, 1)
      expect run_command(command.replace("IN", left[0]).replace("OUT", other)).exit_code == 0
      expect drafts().sorted() == left.sorted() and contents(left[0]) == input
    }
  })
}
