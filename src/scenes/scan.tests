// Scan, on recorded disks and on generated ones.
import server/scenarios { CommandResult, run_command, write_file }
import ../disks { Few, Stroke }
import ../ledger { damaged, pages, unrelated }
import ./tool { failure, with_tool }

const heading = "# id offset pieces found total\n"

test "scan lists each file in an image, in order of offset" with scenarios {
  with_tool(() => {
    write_file("disk", ledger.disk)
    expect run_command("scan disk")
      == CommandResult { stdout: "{heading}0a1b2c3d 512 2 6 6\n11223344 2560 1 1 1\n" }
  })
}

test "scan reads a pipe, and believes neither damage nor a last frame by itself" with scenarios {
  image = concat([pages[0], pages[1], damaged(2), damaged(3), pages[4], unrelated, pages[5]])
  with_tool(() => {
    expect run_command("scan -", input: image)
      == CommandResult { stdout: "{heading}0a1b2c3d 0 1 3 ?\n" }
  })
}

test "scan exits with 1 if it lists nothing" with scenarios {
  with_tool(() => {
    write_file("lone", each(concat([unrelated, pages[1], unrelated]), [], copy pages[0][..511]))
    expect run_command("scan lone") == CommandResult { exit_code: 1, stdout: heading }
  })
}

test "scan counts lost sectors from the image's start, in any size" with scenarios {
  with_tool(() => {
    write_file("disk", ledger.disk)
    write_file("list", "3071")
    expect run_command("scan disk -s 1 -l 1023 --lost-file list")
      == CommandResult { stdout: "{heading}0a1b2c3d 1024 2 5 6\n" }
    expect run_command("scan disk -s 1536 -l 0")
      == CommandResult { stdout: "{heading}11223344 2560 1 1 1\n0a1b2c3d 3072 1 3 ?\n" }
    expect run_command("scan disk -l x") == failure(2, "x isn't a sector or a range of them")
  })
}

test "scan lists what the model does" (seed: u32, strokes: List<(Few, Stroke)>, listed: Few)
    with scenarios {
  image = disks.crowded(seed, strokes)
  found = disks.counted(image, [listed])
  with_tool(() => {
    expect run_command("scan - -l {listed}", input: image)
      == CommandResult { exit_code: Int(found.is_empty()), stdout: disks.listing(found) }
  })
}
