// A packed list of payments, followed through several kinds of damage. Its bytes and the answers
// are recorded, so they don't depend on the packer or on a model.
import server/scenarios { CommandResult, read_file, read_file_bytes, run_command, write_file }
import ../ledger { block }
import ../main

const text = "paid 40 to Ann\npaid 75 to Bob\npaid 75 to Cat\nend of list\n"

// The four frames of file 21436503, which each stand for one line.
const packed = concat([
  block("050e1a7c463103654321000000000000", "3070616940642034307020746f20416e6e100a"),
  block("2c4736674631036543210f0000000000", "020f00203735010f0030426f62100a"),
  block("130c12354631036543211e0000000000", "080f0020436120740a"),
  block("1866134a462e036543212d0000000000", "60656e64206f6650206c697374100a"),
])

// Frame 1 of file 11223344.
const foreign_frame =
  block("6a537b7e4631443322110f0000000000", "607061696420391039102030746f204044616e0a")

const map_without_frame_1 = "# start size cause\n15 15 lost\n30 11 copied\nend 57\n"

// Runs a test's commands beside list.flot, which none of them may change.
fn with_list(scene: fn()) {
  scenarios.run(main.main, autostart: false, () => {
    write_file("list.flot", packed)
    scene()
    expect read_file_bytes("list.flot") == packed
  })
}

test "a listed sector's bytes are lost, and so are their copies" with scenarios {
  with_list(() => {
    result = run_command("salvage list.flot first - --lost 0")
    holes = "0 15 lost\n15 5 copied\n22 4 copied\n30 5 copied\n37 4 copied\n"
    expect result.exit_code == 1 and result.stdout == "# start size cause\n{holes}end 57\n"
  })
}

test "damage that isn't listed stops unpack, and salvage finds it" with scenarios {
  var damaged = copy packed
  damaged[612] = 1
  with_list(() => {
    write_file("damaged", damaged)
    unpacked = run_command("unpack damaged second")
    expect unpacked.exit_code == 3 and unpacked.stdout == "" and unpacked.stderr.contains("512")
    expect read_file("second") is none

    salvaged = run_command("salvage damaged - holes")
    expect salvaged.exit_code == 1 and salvaged.stderr.contains("listed")
    expect salvaged.stdout == "paid 40 to Ann\n{"\0".repeat(26)}Cat\nend of list\n"
    expect read_file("holes") == map_without_frame_1
  })
}

test "another file's frame stops salvage, and is lost once an id is chosen" with scenarios {
  with_list(() => {
    write_file("mixed", concat([packed[..512], foreign_frame, packed[1024..]]))
    refused = run_command("salvage mixed third more-holes")
    expect refused.exit_code == 3 and refused.stdout == "" and refused.stderr.contains("11223344")
    expect read_file("more-holes") is none

    chosen = run_command("salvage mixed third - --id 21436503")
    expect chosen.exit_code == 1 and chosen.stdout == map_without_frame_1
  })
}

test "the last sector size counts for every list" with scenarios {
  with_list(() => {
    write_file("bad", "# from the imager\n1\n3-9\n")
    result = run_command("salvage list.flot fourth - -s 1024 --lost-file bad -s 512")
    expect result.exit_code == 1
    expect result.stdout == "# start size cause\n15 15 lost\n30 11 copied\n45 ? lost\nend ?\n"
  })
}

test "the list isn't packed over itself, and still unpacks" with scenarios {
  with_list(() => {
    result = run_command("pack list.flot ./list.flot")
    expect result.exit_code == 2 and result.stdout == "" and result.stderr.contains("overwrite")
    expect run_command("unpack list.flot -") == CommandResult { stdout: text }
  })
}
