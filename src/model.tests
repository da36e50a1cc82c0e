// A slow and plain reading of the format, for tests to compare with. It shares no code with the
// program.

// Where one byte of the original comes from.
pub type Origin = literal(u8) | copy_of(Int)

// Lists the origin of each byte that a payload stands for, given the position of its first.
pub fn origins(payload: [u8], position: Int) -> List<Origin>? {
  var found = List<Origin>(), at = 0
  while at < payload.size and payload[at] != 0 {
    var count = Int(payload[at]) / 16, length = Int(payload[at]) % 16 + 3
    at += 1
    if count == 15 {
      count += Int(try payload.get(at))
      at += 1
    }

    for _ in 0..count {
      found.push(:literal(try payload.get(at)))
      at += 1
    }

    if length == 3 { continue }
    distance = Int(try payload.get(at)) + 256 * Int(try payload.get(at + 1))
    at += 2
    if length == 18 {
      length += Int(try payload.get(at))
      at += 1
    }

    source = position + found.size - distance
    if distance == 0 or source < 0 { return none }
    for i in 0..length { found.push(:copy_of(source + i % distance)) }
  }

  found
}

pub fn bytes_of(all: [Origin]) -> List<u8> {
  var bytes = List<u8>()
  for origin in all {
    bytes.push(match origin {
      :literal(byte) => byte
      :copy_of(source) => bytes[source]
    })
  }

  bytes
}

// Returns the most copies that lie between any byte and its literal.
pub fn longest_chain(all: [Origin]) -> Int {
  var depths = List<Int>()
  for origin in all {
    depths.push(if origin is :copy_of(source) { depths[source] + 1 } else { 0 })
  }

  depths.max() else 0
}

// Returns the origins of the bytes in each frame of an undamaged file, and checks their markers.
pub fn read_frames(packed: [u8]) -> List<List<Origin>> {
  expect packed.size > 0 and packed.size % 512 == 0
  var frames = List<List<Origin>>(), position = 0
  for start in 0..packed.size by 512 {
    frame = packed[start..start + 512]
    expect frame[4..6] == (if start + 512 == packed.size { "F." } else { "F1" }).bytes
    expect frame[6..10] == packed[6..10]
    expect frame[10..16] == u64(position).le_bytes()[..6]
    found = origins(frame[16..], position) else panic("a payload is malformed")
    position += found.size
    frames.push(found)
  }

  frames
}

pub data Salvaged { data: List<u8>, map: Text }

// Works out what salvage should write, from the undamaged file and the numbers of its lost frames.
pub fn salvaged(packed: [u8], lost: [Int]) -> Salvaged {
  frames = read_frames(packed)
  var kept = frames.size
  while kept > 0 and lost.has(kept - 1) { kept -= 1 }

  var bytes = List<u8>(), states = List<Str>()
  for number, frame in frames[..kept] {
    is_lost = lost.has(number)
    for origin in frame {
      (byte, state) = match origin {
        _ if is_lost => (u8(0), "lost")
        :literal(literal) => (literal, "known")
        :copy_of(source) if states[source] == "known" => (bytes[source], "known")
        :copy_of(_) => (u8(0), "copied")
      }

      bytes.push(byte)
      states.push(state)
    }
  }

  var map = "", start = 0
  for end in 1..=states.size {
    if end < states.size and states[end] == states[start] { continue }
    if states[start] != "known" { map.add("{start} {end - start} {states[start]}\n") }
    start = end
  }

  map.add(if kept == frames.size { "end {bytes.size}\n" } else { "{bytes.size} ? lost\nend ?\n" })
  Salvaged { data: bytes, map }
}
