import random
import ./model { Origin }
import ./samples

fn origins_of(input: [u8], chain_limit: u8) -> List<Origin> {
  var origins = List<Origin>()
  for payload in tokenize(input, chain_limit) {
    origins.append(model.origins(payload.bytes, origins.size) else panic("a payload is malformed"))
  }

  origins
}

fn literal_count(origins: [Origin]) -> Int { origins.count(origin => origin is :literal(_)) }

test "the tokens stand for the input, within the limit" (seed: u32, size: u16, limit: u8) {
  input = samples.repetitive(seed, size)
  origins = origins_of(input, limit)
  expect model.bytes_of(origins) == input
  expect model.longest_chain(origins) <= limit
}

test "so do those of any bytes, repeated" (part: List<u8>, times: u8, limit: u8) {
  input = part.repeat(times)
  origins = origins_of(input, limit)
  expect model.bytes_of(origins) == input
  expect model.longest_chain(origins) <= limit
}

test "chains grow as long as the limit, and no longer" {
  limit = each<u8>(0, 1, 2, 3)
  input = List.filled(90_000, u8('x'))
  origins = origins_of(input, limit)
  expect model.bytes_of(origins) == input
  expect model.longest_chain(origins) == limit
}

test "every limit is reached exactly, by an input that would pass it" {
  input = samples.nested_records()
  for limit in 0..=255 {
    expect model.longest_chain(origins_of(input, u8(limit))) == limit
  }
}

test "even a limit of 1 packs a run, or a phrase that keeps coming back" {
  input = each("x", "ab", "the same forty bytes, over and over again").bytes.repeat(3000)
  expect literal_count(origins_of(input, 1)) < input.size / 20
}

test "the window reaches back 65,535 bytes" {
  gap = each(tokens.max_distance, tokens.max_distance + 1)
  var rng = random.new(1)
  phrase = rng.bytes(50)
  input = concat([phrase, List.filled(gap - phrase.size, u8(0)), phrase, rng.bytes(margin)])
  origins = origins_of(input, 255)
  expect model.bytes_of(origins) == input
  expect (origins[gap + 20] == :copy_of(20)) == (gap == tokens.max_distance)
}
