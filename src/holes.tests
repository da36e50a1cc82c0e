test "holes are joined only if they touch and have one cause" {
  var map = HoleMap(), text = List<u8>()
  for hole in [
    Hole { start: 10, size: 5, cause: :lost },
    Hole { start: 15, size: 2, cause: :copied },
    Hole { start: 17, size: 3, cause: :copied },
    Hole { start: 21, size: 1, cause: :copied },
  ] {
    map.add(hole, line => text.extend(line))
  }

  expect text == "10 5 lost\n15 5 copied\n".bytes
  expect map.ending(30, has_last_frame: true) == "21 1 copied\nend 30\n"
  expect map.ending(30, has_last_frame: false) == "21 1 copied\n30 ? lost\nend ?\n"
  expect map.lost_bytes == 5 and map.copied_bytes == 6
}

test "a map with no holes has just the size" {
  expect HoleMap().ending(0, has_last_frame: true) == "end 0\n"
}
