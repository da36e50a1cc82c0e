import ./tokens { min_length }

test "a copy of a copy is allowed up to the limit, and then refused" {
  limit = each<u8>(0, 1, 2, 254, 255)
  input = "abcd".bytes.repeat(400)
  var chains = Chains(input.size, limit)

  // A changed byte keeps each copy to four bytes.
  for step in 1..=Int(limit) + 1 {
    var changed = copy input
    changed[4 * step + 4] = '!'
    expected = if step <= limit { BackReference { distance: 4, length: 4 } } else { none }
    expect chains.try_copy(changed, 4 * step, 4, min_length) == expected
  }

  expect chains.depths.max() == limit
}

test "copies agree with a plain version" (steps: List<(u8, u8)>, limit: u8, period: u8) {
  input = List.filled_by(3000, i => u8(i % (1 + Int(period) % 5) + Int(i % 700 == 0)))
  var chains = Chains(input.size, limit % 5), depths = List.filled(input.size, u8(0)), at = 1
  for (literals, reach) in steps {
    at += Int(literals) % 50
    if at + margin > input.size { break }
    distance = 1 + Int(reach) % at
    var length = 0
    while length < max_length and at + length + margin < input.size {
      source = at - distance + length % distance
      if input[source] != input[at + length] or depths[source] == limit % 5 { break }
      length += 1
    }

    expected = if length < min_length { none } else { BackReference { distance, length } }
    expect chains.try_copy(input, at, distance, min_length) == expected
    if expected is not none {
      for i in 0..length { depths[at + i] = depths[at - distance + i % distance] + 1 }
      at += length
    }

    expect chains.depths == depths
  }
}
