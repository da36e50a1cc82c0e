// A payload is a series of tokens. Each has some literals, and then a copy of earlier bytes:
//
//   1 byte    The high half is the number of literals. The low half is the copy's length less 3,
//             or 0 if there's no copy. A byte of 0 ends the payload early.
//   1 byte    Only if the high half is 15: how many more literals there are
//   n bytes   The literals
//   2 bytes   Only if there's a copy: how far back its source starts, from 1 to 65,535
//   1 byte    Only if the low half is 15: how much longer the copy is
//
// A copy that's longer than its distance repeats its source, so each of its bytes comes straight
// from a byte before the copy. A source may lie in an earlier frame.
import ./format {
  Source, are_in_reach, byte_at, copy_sources, literal_sources, payload_sources, token_at,
}
import ./frames { payload_size }

part proofs/tokens

const extended = 15
const length_bias = 3
const max_literals = extended + 255
pub const min_length = length_bias + 1
pub const max_length = length_bias + extended + 255
pub const max_distance = 65_535

// The most bytes that a payload can stand for, which is when each four of its own are a longest
// copy.
pub const max_span = payload_size / 4 * max_length

// `replay` moves 16 bytes at a time, so it may write this far past the last byte that it produces.
const overshoot = 16
pub const replay_room = max_span + overshoot

pub type Distance = Int where 1 <= it <= max_distance
pub type Length = Int where min_length <= it <= max_length
pub data BackReference { distance: Distance, length: Length }

// `span` is the number of original bytes that the tokens stand for.
pub data Payload { span: Size = 0, bytes: [u8; payload_size] = [0; payload_size] }

pub spec fn Payload.sources(self) -> [Source] { payload_sources(@bytes, 0) }

pub spec fn all_sources(payloads: [Payload]) -> [Source] {
  payloads.flat_map(payload => payload.sources())
}

pub spec fn have_true_spans(payloads: [Payload]) -> Bool {
  every payload in payloads { payload.span == payload.sources().size }
}

// Lays tokens out in payloads, so that none crosses from one to the next.
pub type Writer { full: List<Payload> = [], current: Payload = Payload {}, used: Size = 0 }
  where used <= payload_size

// What a reader would find in the bytes that have been written.
pub spec fn Writer.sources(self) -> [Source] { all_sources(@full) + @current.sources() }

// This isn't a claim on the type, since it's false while a token is half written.
pub spec fn Writer.is_between_tokens(self) -> Bool {
  reaches(@current.bytes, 0, @used)
    and (every i in @used..payload_size { @current.bytes[i] == 0 })
    and @current.span == @current.sources().size
    and have_true_spans(@full)
}

pub fn Writer.new() -> Writer {
  claim result.is_between_tokens(), result.sources().size == 0

  Writer {}
}

pub fn Writer.add_literals(edit self, literals: [u8]) {
  proved require @is_between_tokens()
  claim @is_between_tokens(), @sources() == (old self).sources() + literal_sources(literals)

  var rest = literals
  while not rest.is_empty() {
    invariant @sources() + literal_sources(rest) == (old self).sources() + literal_sources(literals)

    rest = @put_some_literals(rest)
  }
}

// Adds the literals, and then the copy.
pub inline fn Writer.add_copy(edit self, literals: [u8], reference: BackReference) {
  proved require @is_between_tokens()
  claim @is_between_tokens()
  claim @sources()
    == (old self).sources()
      + literal_sources(literals)
      + copy_sources(reference.distance, reference.length)

  var rest = literals
  while rest.size > max_literals or token_size(rest.size, reference) > payload_size - @used {
    invariant @sources() + literal_sources(rest) == (old self).sources() + literal_sources(literals)

    rest = @put_some_literals(rest)
  }

  spec before = self
  code = reference.length - length_bias
  @put_literals(rest, min(code, extended))
  @current.bytes.store_le16(@used, u16(reference.distance))
  @used += 2
  if code >= extended { @put_byte(u8(code - extended)) }
  @current.span += reference.length
  proof token_is_added(before, self, rest, reference.distance, reference.length)
}

// There's always at least one payload, so that even an empty file has a frame.
pub fn Writer.finish(take self) -> List<Payload> {
  proved require @is_between_tokens()
  claim result.size > 0, have_true_spans(result), all_sources(result) == (old self).sources()

  var payloads = take @full
  payloads.push(@current)
  payloads
}

fn token_size(literal_count: Size, reference: BackReference) -> Int {
  3
    + literal_count
    + Int(literal_count >= extended)
    + Int(reference.length >= length_bias + extended)
}

// Writes a token with as many of the literals as fit, or else starts a new payload. Returns the
// rest.
fn Writer.put_some_literals(edit self, literals: [u8]) -> [u8] {
  from literals
  proved require @is_between_tokens()
  claim @is_between_tokens()
  claim @sources() + literal_sources(result) == (old self).sources() + literal_sources(literals)

  count = min(min(literals.size, max_literals), payload_size - @used - 2)
  if count <= 0 {
    @full.push(replace(edit @current, Payload {}))
    @used = 0
    return literals
  }

  @put_literals(literals[..count], 0)
  proof token_is_added(old self, self, literals[..count], 0, 0)
  literals[count..]
}

inline fn Writer.put_literals(edit self, literals: [u8], length_code: Int) {
  @put_byte(u8(min(literals.size, extended) * 16 + length_code))
  if literals.size >= extended { @put_byte(u8(literals.size - extended)) }
  @current.bytes[@used..@used + literals.size].copy_from(literals)
  @used += literals.size
  @current.span += literals.size
}

inline fn Writer.put_byte(edit self, byte: u8) {
  @current.bytes[@used] = byte
  @used += 1
}

// Where a byte comes from: an offset in the payload, or a distance back in the original.
pub spec type Origin = literal(Int) | copied(Int) | nowhere

// Reads the format plainly, to find the origin of the byte at `offset` among those that the tokens
// from `from` on stand for.
pub spec fn origin(payload: [u8], from: Int, offset: Int) -> Origin {
  decreases payload.size - from

  token = byte_at(payload, from)
  if token == 0 { return :nowhere }
  first_literal = from + if token / 16 == 15 { 2 } else { 1 }
  count = token / 16 + if token / 16 == 15 { byte_at(payload, from + 1) } else { 0 }
  if offset < count { return :literal(first_literal + offset) }

  rest = first_literal + count
  if token % 16 == 0 { return origin(payload, rest, offset - count) }
  length = 3 + token % 16 + if token % 16 == 15 { byte_at(payload, rest + 2) } else { 0 }
  if offset < count + length {
    return :copied(byte_at(payload, rest) + 256 * byte_at(payload, rest + 1))
  }

  origin(payload, rest + if token % 16 == 15 { 3 } else { 2 }, offset - count - length)
}

// Whether the plane's byte at `at` is the literal or the earlier byte that its origin names.
pub spec fn follows(source: Origin, literals: [u8], plane: [u8], at: Int) -> Bool {
  0 <= at < plane.size and match source {
    :literal(offset) => 0 <= offset < literals.size and plane[at] == literals[offset]
    :copied(distance) =>
      1 <= distance <= min(at, max_distance) and plane[at] == plane[at - distance]
    :nowhere => false
  }
}

// Carries out a payload's tokens in `plane`, from `start` on, and returns where they end. It
// returns none if a token is cut short, or copies from before the plane.
//
// Each literal is read from `literals`, at the offset that it has in the payload. So passing the
// payload itself decodes it, and passing one mark for every byte sends marks the way the bytes go.
pub fn replay(payload: [u8], literals: [u8], edit plane: [u8], start: Size) -> Size? {
  require payload.size == payload_size, literals.size == payload_size
  require start + replay_room <= plane.size
  claim never panics
  claim terminates
  claim if result is some(end) { start <= end <= start + max_span }
  claim every i in 0..start { plane[i] == (old plane)[i] }

  // It refuses only what it has to.
  claim (result is not none) == are_in_reach(payload_sources(payload, 0), start)
  claim if result is some(end) { end == start + payload_sources(payload, 0).size }

  // It produces every byte that the tokens stand for, each from its origin, and no more.
  claim if result is some(end) {
    origin(payload, 0, end - start) is :nowhere
      and every i in start..end { follows(origin(payload, 0, i - start), literals, plane, i) }
  }

  var from: Size = 0, to: Size = start
  spec var done: [Source] = []
  while from < payload_size and payload[from] != 0 {
    invariant from <= payload_size, start <= to, 4 * (to - start) <= max_length * from

    // The bytes so far follow their origins, and the tokens that are left give those of the rest.
    invariant every i in start..to { follows(origin(payload, 0, i - start), literals, plane, i) }
    invariant every i in to..plane.size {
      origin(payload, 0, i - start) == origin(payload, from, i - to)
    }

    invariant done.size == to - start, are_in_reach(done, start)
    invariant payload_sources(payload, 0) == done + payload_sources(payload, from)

    spec token = token_at(payload, from)
    proof next_token_is_in_reach(payload, from, done, start)
    spec done += format.token_sources(payload, token)
    var count = Int(payload[from] >> 4), code = Int(payload[from] & 15)
    from += 1
    if count == extended {
      count += Int(try payload.get(from))
      from += 1
    }

    if count <= 16 and from + 16 <= payload_size {
      plane[to..to + 16].copy_from(literals[from..from + 16])
    } else {
      source = try literals.slice(from, from + count)
      plane[to..to + count].copy_from(source)
    }

    from += count
    to += count
    if code == 0 { continue }

    distance = Int(try payload.le16(from))
    from += 2
    if code == extended {
      code += Int(try payload.get(from))
      from += 1
    }

    if distance == 0 or distance > to { return none }
    repeat_earlier(edit plane, to, distance, code + length_bias)
    to += code + length_bias
  }

  to
}

// Fills `length` bytes from `at` on with repeats of the `distance` bytes before them.
inline fn repeat_earlier(edit plane: [u8], at: Size, distance: Distance, length: Length) {
  require distance <= at, at + length + overshoot <= plane.size
  claim every i in 0..at { plane[i] == (old plane)[i] }
  claim every i in at..at + length { plane[i] == plane[i - distance] }

  source = at - distance
  if distance >= 16 {
    plane.copy16(source, at)
    for done in 16..length by 16 { plane.copy16(source + done, at + done) }
  } else if distance == 1 {
    plane[at..at + length].fill(plane[source])
  } else {
    for i in 0..length { plane[at + i] = plane[source + i] }
  }
}
