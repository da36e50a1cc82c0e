import ./tokens { BackReference, Writer, max_length }

// Adds a payload that has the literals and then the copy, and returns its unknown runs.
fn Window.add(edit self, literals: Str, distance: Int, length: Int) -> List<(Size, Size)> {
  var writer = Writer()
  writer.add_copy(literals, BackReference { distance, length })
  runs = @add_payload(writer.finish()[0].bytes) else panic("the payload was refused")
  runs.map(run => (run.offset, run.size))
}

// Adds exactly this many known bytes.
fn Window.add_known(edit self, count: Int) {
  var left = count
  while left > 0 {
    size = if left > max_length { 200 } else { left }
    expect @add("k", 1, size - 1).is_empty()
    left -= size
  }
}

test "only the part of a copy that comes from a hole is unknown, and so are its copies" {
  var window = Window()
  expect window.add("ab", 2, 4).is_empty()
  window.add_unknown(3)
  expect window.added() == [0, 0, 0]
  expect window.add("cd", 7, 7) == [(4, 3)]
  expect window.added() == "cdab\0\0\0cd".bytes
  expect window.add("", 4, 10) == [(0, 2), (4, 2), (8, 2)]
  expect window.added() == "\0\0cd\0\0cd\0\0".bytes
}

test "an unknown byte stays marked to the far edge of the window, wherever it slides" {
  var window = Window()
  window.add_known(each(0, 400_000, 440_000, 480_000))
  window.add_unknown(1)
  window.add_known(max_distance - 1)
  for _ in 0..9 {
    expect window.add("", max_distance, 5) == [(0, 1)]
    window.add_known(max_distance - 5)
  }
}

test "marks from before a slide don't come back with a later loss" {
  var window = Window()
  for _ in 0..12 { window.add_unknown(max_span) }
  window.add_known(200_000)
  window.add_unknown(1)
  expect window.add("", each(100, max_distance), 50).is_empty()
}
