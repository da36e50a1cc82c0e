import crc
import ./samples

fn id_of(batches: [[u8]], chain_limit: u8 = 4) -> u32 {
  var fingerprint = Fingerprint(chain_limit)
  for batch in batches { fingerprint.add(batch) }
  fingerprint.file_id()
}

test "each limit gives another id, even for an empty input" {
  text = each("", "the same text")
  expect Set.of(List.filled_by(256, limit => id_of([text.bytes], u8(limit)))).size == 256
}

test "a change to any segment of any batch gives another id" {
  batch = List.filled(2 * segment_size + 5, u8(0))
  var changed = copy batch
  changed[each(0, segment_size - 1, segment_size, 1_500_000, batch.size - 1)] = 1
  ids = [id_of([batch, batch]), id_of([changed, batch]), id_of([batch, changed])]
  expect Set.of(ids).size == 3
}

test "so does the order of the segments" {
  (first, second) = (samples.repetitive(1, segment_size), samples.repetitive(2, segment_size))
  expect id_of([first + second]) != id_of([second + first])
}

test "every bit of the id varies, between inputs that differ only in size or have one CRC" {
  has_one_crc = each(false, true)
  var ids = Set<u32>(), in_some: u32 = 0, in_all = u32.max_value()
  for i in 0..100 {
    var input = List.filled(i, u8(0))
    if has_one_crc {
      input = copy "version {i}".bytes
      input.put_le32(crc.crc32c(0, input))
    }

    id = id_of([input])
    ids.add(id)
    in_some |= id
    in_all &= id
  }

  expect ids.size == 100 and in_some == u32.max_value() and in_all == 0
}

// Takes each word as a batch, and returns the index of the first that's refused on a second
// reading.
fn first_refused(before: Str, after: Str, max_checkpoints: Size = 10) -> Int? {
  var first = Fingerprint(4, max_checkpoints), second = Fingerprint(4, max_checkpoints)
  for batch in before.words() { first.add(batch) }
  expect first.checkpoints.size <= max_checkpoints

  batches = after.words().list()
  for i, batch in batches {
    second.add(batch)
    if not second.agrees_with(first, is_last: i == batches.size - 1) { return i }
  }

  none
}

test "a second reading is refused at the first batch that would be packed differently" {
  expect first_refused("a b c", "a b c") is none
  expect first_refused("a b c", "x b c") == 0
  expect first_refused("a b c", "a x c") == 1
  expect first_refused("a b c", "a b x") == 2
  expect first_refused("a b c", "a b") == 1
  expect first_refused("a b c", "a b c d") == 2
}

test "beyond the checkpoints, a change is still refused by the last batch" {
  expect first_refused("a b c d", "a b c d", max_checkpoints: 2) is none
  expect first_refused("a b c d", "a x c d", max_checkpoints: 2) == 1
  expect first_refused("a b c d", "a b x d", max_checkpoints: 2) == 3
  expect first_refused("a b c d", "a b c d e", max_checkpoints: 2) == 3
}
