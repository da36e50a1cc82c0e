import random
import ./model { Origin }

fn padded(tokens: [u8]) -> List<u8> {
  var payload = copy tokens
  payload.grow_to(payload_size, 0)
  payload
}

// Returns the history, followed by what the payload stands for.
fn replayed(history: [u8], payload: [u8]) -> List<u8>? {
  var plane = copy history
  plane.grow_by(replay_room, 0xee)
  end = try replay(payload, payload, edit plane, history.size)
  copy plane[..end]
}

test "tokens, worked by hand" {
  var writer = Writer()
  writer.add_copy("abc", BackReference { distance: 3, length: 7 })
  writer.add_copy("", BackReference { distance: 1, length: 20 })
  writer.add_literals("0123456789abcdef")
  [payload] = writer.finish() else panic("expected one payload")
  expect payload.span == 46
  expect payload.bytes[..]
    == padded(concat([[0x34], "abc", [3, 0], [0x0f, 1, 0, 2], [0xf0, 1], "0123456789abcdef"]))
  expect replayed("", payload.bytes) == copy "abcabcabca{"a".repeat(20)}0123456789abcdef".bytes
}

test "a copy from before the start, or from no distance, is refused" {
  expect replayed("ab", padded([0x01, 2, 0])) == copy "ababab".bytes
  expect replayed("ab", padded([0x01, each(u8(0), u8(3)), 0])) is none
}

test "a token that's cut short by the payload's end is refused" {
  ending = each<List<u8>>([0xf0], [0x20, 'a'], [0x01], [0x01, 1], [0x0f, 1, 0])
  var payload = padded([0xf0, 255])
  payload[272] = 0xf0
  payload[273] = u8(payload_size - 274 - 15 - ending.size)
  expect replayed("", payload) is not none
  payload[payload_size - ending.size..].copy_from(ending)
  expect replayed("", payload) is none
}

test "a payload of the longest copies spans max_span" {
  payload = [u8(0x0f), each(u8(1), u8(2), u8(16)), 0, 255].repeat(payload_size / 4)
  expect replayed([7; 16], payload) == List.filled(16 + max_span, u8(7))
}

test "replay agrees with the model on any payload" (seed: u32, size: u16) {
  var rng = random.new(seed)
  history = rng.bytes(600)

  // Small bytes make short distances, which are the ones that overlap and that fit the history.
  tokens =
    List.filled_by(Int(size) % 497, _ => u8(rng.below(if rng.chance(0.3) { 256 } else { 3 })))
  payload = padded(tokens)
  before = history.map(byte => Origin.literal(byte))
  expect replayed(history, payload)
    == model.origins(payload, history.size).map(found => model.bytes_of(before + found))
}

test "what's written is replayed, wherever the payloads end" (seed: u32) {
  var rng = random.new(seed), writer = Writer(), expected = rng.bytes(1 + rng.below(600))
  writer.add_literals(expected)
  for _ in 0..150 {
    literals = rng.bytes(rng.below(if rng.chance(0.05) { 600 } else { 18 }))
    expected.extend(literals)
    distance = 1 + rng.below(min(expected.size, if rng.chance(0.5) { 40 } else { max_distance }))
    length = rng.between(min_length, if rng.chance(0.2) { max_length } else { 40 })
    writer.add_copy(literals, BackReference { distance, length })
    for _ in 0..length { expected.push(expected[expected.size - distance]) }
  }

  var decoded = List<u8>(), origins = List<Origin>()
  for payload in writer.finish() {
    size_before = decoded.size
    decoded = replayed(decoded, payload.bytes) else panic("a payload was refused")
    origins.append(model.origins(payload.bytes, size_before) else panic("the model refused it"))
    expect decoded.size - size_before == payload.span
  }

  expect decoded == expected and model.bytes_of(origins) == expected
}
