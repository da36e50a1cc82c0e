fn pairs(text: Str) -> List<(Int, Int)> { parse(text).map(range => (range.first, range.last)) }

test "numbers and ranges, between commas, spaces and lines" {
  expect pairs("3,17-20, 0 5-5") == [(3, 3), (17, 20), (0, 0), (5, 5)]
  expect pairs("# from the imager\r\n7\r\n\n  9 # and not 10\n") == [(7, 7), (9, 9)]
  expect pairs("1 # not 2 # or 3\n4#5") == [(1, 1), (4, 4)]
  expect pairs("").is_empty()
}

test "a comment ends with its line, even if that's a lone carriage return" {
  expect pairs("# from the imager\r3\r4 # and\r5") == [(3, 3), (4, 4), (5, 5)]
}

test "any list reads back, however it's laid out" (listed: List<(SectorRange, u8)>) {
  var gaps: List<Text> = [",", " ", "\t", ", "]
  for ending in ["\n", "\r\n", "\r", "\n\n", "\n\r"] {
    for comment in ["", "#", " # 1-9, # 10", "{ending}# words"] { gaps.push("{comment}{ending}") }
  }

  var text = ""
  for (range, gap) in listed {
    text.add(if range.first == range.last { "{range.first}" } else { "{range.first}-{range.last}" })
    text.add(gaps[Int(gap) % gaps.size])
  }

  expect parse(text) == listed.map(((range, _)) => range)
}

test "a long list is read to its end" {
  numbers = List.filled_by(70_000, i => i)
  expect pairs(numbers.map(i => "{i}").join(each("\n", ","))) == numbers.map(i => (i, i))
}

test "anything else is refused" {
  item = each("x", "-1", "1-", "5-4", "1-2-3", "+1", "0x10", "1.5", "99999999999999999999")
  expect parse("1,{item},2") fails BadSector { item: found } and found == item
}

test "a frame is lost if any of its bytes is in a listed sector" (listed: List<(u8, u8)>) {
  sector_size = each(100, 512, 520, 4096)
  ranges =
    listed.map(((first, more)) => SectorRange { first: first % 40, last: first % 40 + more % 4 })
  var lost = LostSectors(ranges, sector_size)
  for frame in 0..40 {
    var is_lost = false
    for byte in frame * 512..frame * 512 + 512 {
      if byte % 512 != 0 and byte % sector_size != 0 { continue }
      is_lost = is_lost or ranges.any(range => range.first <= byte / sector_size <= range.last)
    }

    expect lost.next_is_lost() == is_lost
    expect lost.has_later() == ranges.any(range => range.last * sector_size >= frame * 512 + 512)
  }
}

test "the largest numbers don't overflow" {
  most = Int.max_value()
  var lost = LostSectors(parse("1-{most}"), 512)
  expect not lost.next_is_lost() and lost.next_is_lost() and lost.has_later()
  lost = LostSectors(parse("0"), most)
  expect lost.next_is_lost() and not lost.has_later()
}
