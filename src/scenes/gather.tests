// Gather, on recorded disks and on generated ones.
import random
import server/scenarios {
  CommandResult, check_all_or_nothing, check_concurrent, read_file, run_command, write_file,
}
import ../disks { Few, Stroke, blank }
import ../ledger { damaged, pages, unrelated }
import ../samples { forged_frame }
import ./tool { contents, expect_salvaged, failure, packed, with_tool }

fn disagreement(block: Int, other: Int) -> CommandResult {
  offsets = "{block * 512} and {other * 512}"
  failure(3, "the frames at bytes {offsets} disagree (list the wrong one as lost)")
}

// Frames 0 and 1 are in blocks 0 and 1, and two later ones are in blocks 2 and 3.
fn two_pairs(missing: Size, rise: Int, is_last: Bool) -> List<u8> {
  concat([
    forged_frame(0, 0),
    forged_frame(1, 5000, is_last: is_last),
    forged_frame(2 + missing, 5000 + rise),
    forged_frame(3 + missing, 9000),
  ])
}

// What it writes

test "gather puts the chosen file's fragments in order, ready to unpack" with scenarios {
  with_tool(() => {
    write_file("disk", ledger.disk)
    expect run_command("gather disk ledger.flot --id 0a1b2c3d")
      == CommandResult { stderr: "flotsam: found 6 of 6 frames\n" }
    expect contents("ledger.flot") == pages.flatten()
    expect run_command("unpack ledger.flot -") == CommandResult { stdout: ledger.text }
  })
}

test "however a file is scattered, gather gives it back" (seed: u32, limit: u8) with scenarios {
  var rng = random.new(seed)
  file = samples.packed(samples.repetitive(seed, rng.below(1 << rng.below(19))), limit)
  with_tool(() => {
    write_file("disk", disks.scattered(seed, file))
    expect run_command("gather disk out").exit_code == 0
    expect contents("out") == file
  })
}

test "two damaged copies mend each other, and what both lack is zeros" with scenarios {
  first = concat([pages[0], blank, pages[2], damaged(3), pages[4], pages[5]])
  second = concat([unrelated, blank, pages[2], pages[3], pages[4], blank])
  with_tool(() => {
    write_file("both", first + second)
    expect run_command("gather both - --lost 2 --sector-size 1024") == CommandResult {
      exit_code: 1,
      stdout: concat([pages[0], blank, pages[2], pages[3], pages[4]]).utf8_lossy(),
      stderr: "flotsam: found 4 frames, but not the file's last\n",
    }

    expect run_command("gather both out")
      == CommandResult { exit_code: 1, stderr: "flotsam: found 5 of 6 frames\n" }
  })
}

test "salvage recovers from a gathered file all that it would from the file itself" with scenarios {
  with_tool(() => {
    write_file("disk", concat([packed[2048..], unrelated, packed[..2048]]))
    expect run_command("gather disk gathered -l 1,{packed.size / 512 - 3}").exit_code == 1
    expect run_command("salvage gathered out map").exit_code == 1
    expect_salvaged([0, 5])
  })
}

test "gather writes what the model does, or shows two frames that disagree" (
  seed: u32,
  strokes: List<(Few, Stroke)>,
  listed: Few,
) with scenarios {
  image = disks.crowded(seed, strokes)
  own = disks.counted(image, [listed]).filter(one => one.id == 0xaaaa_0001)
  refusals = own.flat_map(one => {
    own
      .filter(other => disks.disagree(own, one, other))
      .map(other => disagreement(one.block, other.block))
  })

  with_tool(() => {
    write_file("disk", image)
    result = run_command("gather disk out --id aaaa0001 -l {listed}")
    if own.is_empty() or not refusals.is_empty() {
      expect result.exit_code == 3 and (own.is_empty() or refusals.has(result))
      expect read_file("out") is none
    } else {
      file = disks.gathered(own)
      is_whole = own.any(one => one.is_last) and file.chunks(512).all(block => block != blank)
      expect result.exit_code == Int(not is_whole) and contents("out") == file
    }
  })
}

// What it refuses

test "gather refuses a pipe or a bad command line before it writes" with scenarios {
  (arguments, message) = each(
    ("- out", "the image is read more than once, so name a file or a disk"),
    ("packed ./packed", "an output would overwrite an input"),
    ("packed list --lost-file list", "an output would overwrite an input"),
    ("packed out -l x", "x isn't a sector or a range of them"),
    ("packed out --id 123456789", "--id takes up to 8 hexadecimal digits"),
    ("x out", "\"x\": no such file or folder"),
  )
  with_tool(() => {
    write_file("list", "1")
    expect run_command("gather {arguments}", input: packed) == failure(2, message)
    expect contents("packed") == packed and read_file("list") == "1" and read_file("out") is none
  })
}

test "gather shows the ids and writes nothing, unless one file is meant" with scenarios {
  (arguments, message) = each(
    ("disk -", "the image has the files 0a1b2c3d, 11223344 (--id chooses one)"),
    ("disk out --id 7", "the image has no file 00000007, only 0a1b2c3d, 11223344"),
    ("disk out --id 11223344 -l 5", "the image has no file 11223344, only 0a1b2c3d"),
    ("in out", "the image has no packed file"),
    ("in out --id 7", "the image has no packed file"),
  )
  with_tool(() => {
    write_file("disk", ledger.disk)
    write_file("out", "old")
    expect run_command("gather {arguments}") == failure(3, message)
    expect read_file("out") == "old"
  })
}

test "two frames with one number stop gather until one is listed" with scenarios {
  with_tool(() => {
    write_file("clash", concat([pages[0], pages[1], pages[2], ledger.forged, pages[2]]))
    expect run_command("gather clash -") == disagreement(1, 3)
    expect run_command("gather clash out -l 3").exit_code == 1
    expect contents("out") == pages[..3].flatten()
  })
}

test "the position has to rise by more than 256 for each missing frame" with scenarios {
  missing = each(0, 1, 5)
  with_tool(() => {
    write_file("disk", two_pairs(missing, 256 * missing - each(0, 1, 2000), is_last: false))
    expect run_command("gather disk -") == disagreement(1, 2)
    write_file("disk", two_pairs(missing, 256 * missing + 1, is_last: false))
    expect run_command("gather disk out").exit_code == 1
    expect contents("out").size == (4 + missing) * 512
  })
}

test "no frame may be numbered after a last one" with scenarios {
  with_tool(() => {
    write_file("disk", two_pairs(each(0, 3), 2000, is_last: true))
    expect run_command("gather disk -") == disagreement(1, 2)
    expect run_command("gather disk out -l 1").exit_code == 1
  })
}

test "a disagreement is found anywhere in long fragments, before any is printed" with scenarios {
  number = each(100, 127, 128, 227, 228, 299)
  file = List.filled_by(300, i => forged_frame(i, 1000 * i, is_last: i == 299))
  var odd = copy file
  odd[number] = forged_frame(number, 1000 * (number - 1))
  with_tool(() => {
    write_file("disk", odd.flatten())
    expect run_command("gather disk -") == disagreement(number - 1, number)

    // The short copy in the middle mustn't hide the first one from the third.
    write_file("disk", (file + file[50..60] + odd[100..]).flatten())
    expect run_command("gather disk -") == disagreement(number, 210 + number)
    expect run_command("gather disk out -l {210 + number}").exit_code == 0
    expect contents("out") == file.flatten()
  })
}

// Faults and other runs

test "whatever fails, gather leaves the old output or the whole new one" with scenarios {
  with_tool(() => {
    write_file("disk", ledger.disk + pages.flatten())
    write_file("out", "old")
    check_all_or_nothing("gather disk out --id 0a1b2c3d")
  })
}

test "two gathers at once leave the output of one" with scenarios {
  with_tool(() => {
    write_file("disk", ledger.disk)
    check_concurrent("gather disk out --id 0a1b2c3d", "gather disk out --id 11223344")
  })
}
