// Pack and unpack.
import server/scenarios { CommandResult, check_all_or_nothing, read_file, run_command, write_file }
import ../model
import ../samples
import ./tool { contents, failure, original, packed, with_tool }

test "a file is packed within the chosen limit, and unpacked" with scenarios {
  (option, limit) = each(("", 4), ("--chain-limit 0", 0), ("-c 2", 2))
  with_tool(() => {
    expect run_command("pack in small {option}") == CommandResult {}
    expect model.longest_chain(model.read_frames(contents("small")).flatten()) == limit
    expect run_command("unpack small out") == CommandResult {}
    expect contents("out") == original
  })
}

test "a large limit reaches the packer unchanged" with scenarios {
  limit = each(5, 17, 32, 100, 254, 255)
  with_tool(() => {
    expect run_command("pack - small -c {limit}", input: samples.nested_records())
      == CommandResult {}
    expect model.longest_chain(model.read_frames(contents("small")).flatten()) == limit
  })
}

test "each packed file has a new id, in which every bit varies" with scenarios {
  with_tool(() => {
    var ids = Set<u32>(), in_some: u32 = 0, in_all = u32.max_value()
    for _ in 0..40 {
      expect run_command("pack - small", input: "the same text") == CommandResult {}
      id = contents("small").load_le32(6)
      ids.add(id)
      in_some |= id
      in_all &= id
    }

    expect ids.size == 40 and in_some == u32.max_value() and in_all == 0
  })
}

test "a dash is a standard stream" with scenarios {
  text = each("", "to be or not to be")
  with_tool(() => {
    expect run_command("pack - small", input: text) == CommandResult {}
    expect run_command("unpack - -", input: contents("small")) == CommandResult { stdout: text }
  })
}

test "mistakes on the command line" with scenarios {
  with_tool(() => {
    expect run_command("pack x out") == failure(2, "\"x\": no such file or folder")
    expect run_command("pack in out -c 256").exit_code == 2
    expect read_file("out") is none
  })
}

test "unpack refuses damage, and leaves the output as it was" with scenarios {
  with_tool(() => {
    write_file("out", "old")
    expect run_command("unpack in out") == failure(
      3,
      "can't decode the input: it isn't a packed file, or its first sector is damaged",
    )
    expect run_command("unpack - out", input: packed[..1500])
      == failure(3, "can't decode the input: it's damaged at byte 1024")
    expect run_command("unpack - out", input: packed[..1024])
      == failure(3, "can't decode the input: it's cut short")
    expect run_command("unpack - out", input: packed + packed) == failure(
      3,
      "can't decode the input: there's more data after its end, at byte {packed.size}",
    )
    expect read_file("out") == "old"
  })
}

test "whatever fails, unpack leaves the old output or the whole new one" with scenarios {
  with_tool(() => {
    write_file("out", "old")
    check_all_or_nothing("unpack packed out")
  })
}
