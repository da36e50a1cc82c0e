// Salvage, from what it recovers to what it leaves on the disk.
import tasks
import server/scenarios {
  CommandResult, check_concurrent, read_file, remove_file, run_command, start_command, wait,
  write_file,
}
import ../holes
import ../ledger { damaged, pages, unrelated }
import ../model
import ../samples { forged_frame }
import ./tool {
  at_each_file_operation, contents, expect_salvaged, failure, original, packed, with_tool,
}

// What it recovers

test "an undamaged file is salvaged whole" with scenarios {
  with_tool(() => {
    expect run_command("salvage packed out -") == CommandResult {
      stdout: "# start size cause\nend 24000\n",
      stderr: "flotsam: recovered 24,000 of 24,000 bytes\n",
    }

    expect contents("out") == original
  })
}

test "a salvage, worked by hand" with scenarios {
  image = concat([
    forged_frame(0, 0, [0x30, 'a', 'b', 'c'], is_last: false),
    List.filled(512, u8(0)),
    forged_frame(2, 5, [0x13, '-', 6, 0], is_last: true),
    [0],
  ])
  with_tool(() => {
    expect run_command("salvage - - map -l 9", input: image) == CommandResult {
      exit_code: 1,
      stdout: "abc\0\0-abc\0\0-",
      stderr: "flotsam: recovered 8 of 12 bytes (2 lost, 2 copied from those)\n"
        + "flotsam: found damage that wasn't listed in 1 frame, the first at byte 512\n"
        + "flotsam: ignored what came after the file's end\n"
        + "flotsam: the list has sectors beyond the input's end\n",
    }

    expect read_file("map") == "# start size cause\n3 2 lost\n9 2 copied\nend 12\n"
  })
}

test "salvage exits with 1 for any hole, even if nothing was copied from it" with scenarios {
  image = samples.packed(original, chain_limit: 0)
  with_tool(() => {
    expect run_command("salvage - out map -l 1", input: image).exit_code == 1
    expect read_file("map") == "# start size cause\n{model.salvaged(image, [1]).map}"
    expect not contents("map").contains("copied")
  })
}

test "a lost end is a hole, and so is a file with nothing left" with scenarios {
  with_tool(() => {
    cut = run_command("salvage - out map", input: packed[..1024])
    expect cut.exit_code == 1 and cut.stderr.contains("the end is lost")
    expect_salvaged(List.filled_by(packed.size / 512, i => i + 2))
    remove_file("out")
    unpacked = run_command("salvage in out map")
    expect unpacked.exit_code == 1 and unpacked.stderr.contains("no frame is intact")
    expect_salvaged(List.filled_by(packed.size / 512, i => i))
  })
}

test "an impossible frame stops salvage until its sector is listed" with scenarios {
  image = concat([packed[..512], forged_frame(1, 7, [], is_last: false), packed[1024..]])
  with_tool(() => {
    message = "the frame at byte 512 has a good checksum, but impossible contents"
    expect run_command("salvage - out map", input: image)
      == failure(3, "can't decode the input: {message}")
    expect run_command("salvage - out map -l 1", input: image).exit_code == 1
    expect_salvaged([1])
  })
}

// Its options

test "lost sectors come from options and files, in any size" with scenarios {
  with_tool(() => {
    write_file("list", "# bad blocks\n5\n1\n")
    expect run_command("salvage packed out map -l 3-4 --lost 0 --lost-file list").exit_code == 1
    expect_salvaged([0, 1, 3, 4, 5])
    expect run_command("salvage - out map -l 1 -s 2048", input: packed).exit_code == 1
    expect_salvaged([4, 5, 6, 7])
  })
}

test "every list counts, however many there are" with scenarios {
  with_tool(() => {
    write_file("first", "6")
    write_file("empty", "")
    write_file("long", "# {"-".repeat(70_000)}\n{"1\n".repeat(300)}8")
    write_file("last", "3")
    lists = "--lost-file first --lost-file empty -l 0 --lost-file long -l 5 --lost-file last -l 10"
    expect run_command("salvage packed out map {lists}").exit_code == 1
    expect_salvaged([0, 1, 3, 5, 6, 8, 10])
  })
}

test "a mix of two files is refused until one is chosen" with scenarios {
  image = concat([samples.packed(original, file_id: 0xb2)[..512], packed[512..]])
  with_tool(() => {
    message = "it starts as file 000000b2, but has a frame of file aaaa0001 at byte 512"
    expect run_command("salvage - out map", input: image)
      == failure(3, "can't decode the input: {message} (salvage --id chooses one)")
    expect read_file("out") is none and read_file("map") is none
    expect run_command("salvage - out map --id aaaa0001", input: image).exit_code == 1
    expect_salvaged([0])
  })
}

test "a mistyped id isn't reported as damage" with scenarios {
  with_tool(() => {
    expect run_command("salvage packed out map --id aaaa0002") == CommandResult {
      exit_code: 1,
      stderr: "flotsam: recovered 0 of 0 bytes\n"
        + "flotsam: no intact frame has that id\n"
        + "flotsam: left out {packed.size / 512} frames with another id, such as aaaa0001\n",
    }
  })
}

test "a stale sector of an earlier version is never reported as recovered" with scenarios {
  with_tool(() => {
    write_file("earlier", original.map(byte => byte ^ 1))
    expect run_command("pack earlier stale") == CommandResult {}
    expect run_command("pack in fresh") == CommandResult {}
    fresh = contents("fresh")
    image = concat([fresh[..1024], contents("stale")[1024..1536], fresh[1536..]])
    expect run_command("unpack - out", input: image).exit_code == 3
    expect run_command("salvage - out map", input: image).exit_code == 3
    expect read_file("out") is none and read_file("map") is none

    id = fresh.load_le32(6).hex(8)
    expect run_command("salvage - out map --id {id}", input: image).exit_code == 1
    expect_salvaged([2])
  })
}

test "salvage refuses a bad command line before it writes" with scenarios {
  (arguments, message) = each(
    ("packed map", "an output would overwrite an input"),
    ("out packed", "an output would overwrite an input"),
    ("out list --lost-file list", "an output would overwrite an input"),
    ("list map --lost-file other --lost-file list", "an output would overwrite an input"),
    ("out ./out", "the output and the map have to differ"),
    ("- -", "the output and the map have to differ"),
    ("out map -l 1,x", "x isn't a sector or a range of them"),
    ("out map --lost-file list --lost-file in.txt", "some isn't a sector or a range of them"),
    ("out map --id 123456789", "--id takes up to 8 hexadecimal digits"),
  )
  with_tool(() => {
    write_file("list", "1")
    write_file("other", "2")
    write_file("in.txt", "some text")
    expect run_command("salvage packed {arguments}") == failure(2, message)
    expect contents("packed") == packed and read_file("list") == "1"
    expect read_file("out") is none and read_file("map") is none
  })
}

// With no frame to use

fn nothing_to_salvage(reason: Str) -> CommandResult {
  failure(2, "there's nothing to salvage, so the output is left as it was: {reason}")
}

fn no_frame_is_intact() -> CommandResult {
  nothing_to_salvage("no frame is intact, apart from any that are listed as lost")
}

test "a slip of the hand doesn't empty salvage's output" with scenarios {
  with_tool(() => {
    write_file("song", ledger.text)
    write_file("song.flot", pages.flatten())
    write_file("earlier", "yesterday's recovery\n")
    expect run_command("salvage song song.flot holes") == no_frame_is_intact()
    expect run_command("unpack song.flot -") == CommandResult { stdout: ledger.text }
    expect run_command("salvage song.flot earlier holes --id 0a1b2c3e")
      == nothing_to_salvage("no intact frame has that id, but one has 0a1b2c3d")
    expect read_file("earlier") == "yesterday's recovery\n" and read_file("holes") is none

    fresh = run_command("salvage song fresh -")
    expect fresh.exit_code == 1 and fresh.stdout == "# start size cause\n0 ? lost\nend ?\n"
    last = run_command("salvage song.flot earlier - --lost 0-4")
    expect last.exit_code == 1 and last.stdout == "# start size cause\n0 1300 lost\nend 1560\n"
    expect contents("earlier").size == 1560
  })
}

type Fate = usable | listed | damaged | foreign

const foreign_packed = samples.packed(original, file_id: 0xb2)

test "salvage replaces what its output held exactly if it has a frame to use" (fates: List<Fate>)
    with scenarios {
  old_data = each<Str?>(none, "", "old data")
  var image = List<u8>(), options = "--id aaaa0001", lost = List<Int>()
  for number in 0..packed.size / 512 {
    fate = fates.get(number)
    if fate != :usable { lost.push(number) }
    if fate == :listed { options.add(" -l {number}") }
    match fate {
      some(:usable | :listed) => image.extend(packed.chunk(number, 512))
      some(:damaged) => image.extend(unrelated)
      some(:foreign) => image.extend(foreign_packed.chunk(number, 512))
      none => {}  // The image ends before this frame.
    }
  }

  with_tool(() => {
    if old_data is some(text) { write_file("out", text) }
    write_file("map", "old map")
    result = run_command("salvage - out map {options}", input: image)
    if lost.size == packed.size / 512 and old_data == "old data" {
      expect result.exit_code == 2 and result.stderr.contains("nothing to salvage")
      expect read_file("out") == "old data" and read_file("map") == "old map"
    } else {
      expect result.exit_code == Int(not lost.is_empty())
      expect_salvaged(lost)
    }
  })
}

test "an empty original's frame is enough to replace salvage's output" with scenarios {
  with_tool(() => {
    write_file("out", "old data")
    expect run_command("salvage - out map", input: samples.packed([])).exit_code == 0
    expect read_file("out") == ""
  })
}

test "a salvage with no frame to use never empties what another has just saved" with scenarios {
  with_tool(() => {
    at_each_file_operation(
      "salvage in out map",
      max_hold: 10s,
      prepare: () => {
        remove_file("out")
        write_file("map", "old map")
      },
      interfere: () => run_command("salvage packed out map"),
      check: (_, other) => { expect other.exit_code == 0 and contents("out") == original },
    )
  })
}

// The map never vouches for other data

test "an old map is withdrawn before data is streamed, and kept if the old data is" with scenarios {
  image = concat([packed[..1024], samples.packed(original, file_id: 0xb2)[1024..]])
  with_tool(() => {
    expect run_command("salvage packed out map").exit_code == 0
    expect run_command("salvage - out map", input: image).exit_code == 3
    expect_salvaged([])
    expect run_command("salvage - - map", input: image).exit_code == 3
    expect read_file("map") == holes.withdrawn
  })
}

test "whatever fails, a finished map describes the data beside it" with scenarios {
  with_tool(() => {
    expect run_command("salvage packed out map").exit_code == 0
    simulate(() => { _ = run_command("salvage packed out map -l 1") })
    if read_file("map") != holes.withdrawn {
      expect_salvaged(if contents("out") == original { [] } else { [1] })
    }
  })
}

test "whatever fails, an old map of any length isn't left beside new data" with scenarios {
  // The last is longer than an output's buffer.
  hole_count = each(0, 20, 10_000)
  old_map = "# start size cause\n{"7 1 lost\n".repeat(hole_count)}end 8\n"
  with_tool(() => {
    write_file("out", "old data")
    write_file("map", old_map)
    simulate(() => { _ = run_command("salvage packed out map -l 1") })
    if read_file("map") == old_map {
      expect read_file("out") == "old data"
    } else if read_file("map") != holes.withdrawn {
      expect_salvaged([1])
    }
  })
}

test "two salvages at once leave the data and the map of the same one" with scenarios {
  with_tool(() => {
    check_concurrent("salvage packed out map", "salvage packed out map -l 1")
  })
}

test "whatever fails among several salvages, a finished map describes the data" with scenarios {
  set_time_limit(120s)
  old_map = each<Str?>(none, "", holes.withdrawn, "# start size cause\nend 8\n")
  with_tool(() => {
    write_file("out", "old data")
    if old_map is some(text) { write_file("map", text) }
    results = simulate(() => tasks.map_index(3, i => run_command("salvage packed out map -l {i}")))

    map = read_file("map") else ""
    if map.ends_with("end 8\n") {
      expect read_file("out") == "old data"
    } else if map.contains("end") {
      lost = [0, 1, 2].first_where(i => contents("out") == model.salvaged(packed, [i]).data)
      expect_salvaged([lost else panic("the data is no run's")])
    } else {
      expect results.any(result => result.exit_code != 1)
    }
  })
}

test "a salvage gives up on a map that another keeps locked, and changes nothing" with scenarios {
  with_tool(() => {
    write_file("out", "old data")
    write_file("map", "")
    first = start_command("salvage - out map -l 1")
    first.type_bytes(packed)
    wait(1s)
    expect run_command("salvage packed out map") == failure(2, "\"map\": it's busy")
    expect read_file("out") == "old data" and read_file("map") == ""

    first.close_input()
    expect first.wait_for_exit(1s) == 1
    expect_salvaged([1])
  })
}
