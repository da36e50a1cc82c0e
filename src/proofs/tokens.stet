part of tokens

// Whether the tokens from `from` on lead exactly to `end`.
spec fn reaches(payload: [u8], from: Int, end: Int) -> Bool {
  decreases payload.size - from

  if from >= end or byte_at(payload, from) == 0 { return from == end }
  reaches(payload, token_at(payload, from).next, end)
}

// A token that's written where the others ended adds its sources to theirs.
proof fn one_more_token(before: [u8], after: [u8], from: Int, end: Int) {
  require before.size == after.size, 0 <= from <= end < after.size
  require reaches(before, from, end), before[end] == 0, after[end] != 0
  require every i in 0..end { after[i] == before[i] }
  require token_at(after, end).next <= after.size
  decreases end - from
  claim reaches(after, from, token_at(after, end).next)
  claim payload_sources(after, from) == payload_sources(before, from) + payload_sources(after, end)

  if from < end {
    token = token_at(before, from)
    prove token_at(after, from) == token
    prove after[token.first_literal..token.first_literal + token.count]
      == before[token.first_literal..token.first_literal + token.count]
    one_more_token(before, after, token.next, end)
  }
}

proof fn token_is_added(before: Writer, after: Writer, literals: [u8], distance: Int, length: Int) {
  require before.is_between_tokens(), after.full == before.full, before.used < after.used
  require after.current.span == before.current.span + literals.size + length
  require every i in 0..payload_size {
    if i < before.used or i >= after.used { after.current.bytes[i] == before.current.bytes[i] }
  }

  require after.current.bytes[before.used] != 0
  require has_token(after.current.bytes, before.used, after.used, literals, distance, length)
  claim after.is_between_tokens()
  claim after.sources()
    == before.sources() + literal_sources(literals) + copy_sources(distance, length)

  one_more_token(before.current.bytes, after.current.bytes, 0, before.used)
}

spec fn has_token(
  payload: [u8],
  from: Int,
  next: Int,
  literals: [u8],
  distance: Int,
  length: Int,
) -> Bool {
  token = token_at(payload, from)
  token.next == next
    and token.distance == distance
    and token.length == length
    and token.count == literals.size
    and appears_at(payload, literals, token.first_literal)
}

pub proof fn one_more_payload(payloads: [Payload], at: Int) {
  require 0 <= at < payloads.size
  claim all_sources(payloads[..at + 1]) == all_sources(payloads[..at]) + payloads[at].sources()
  claim all_sources(payloads[..at + 1]).size <= all_sources(payloads).size
}

// What has to be true of the token at `from`, if the sources before it are in reach.
proof fn next_token_is_in_reach(payload: [u8], from: Int, done: [Source], history: Int) {
  require byte_at(payload, from) != 0, are_in_reach(done, history), history >= 0

  spec token = token_at(payload, from)
  spec is_good = token.next <= payload.size
    and (token.length == 0 or 1 <= token.distance <= history + done.size + token.count)
  claim if is_good {
    are_in_reach(done + format.token_sources(payload, token), history)
  } else {
    not are_in_reach(done + payload_sources(payload, from), history)
  }
}

// The two readings of a payload agree. One says where a literal is, and the other what it is.
pub proof fn origin_is_source(payload: [u8], from: Int, offset: Int) {
  require 0 <= offset < payload_sources(payload, from).size
  decreases payload.size - from
  claim match payload_sources(payload, from)[offset] {
    :literal(byte) => origin(payload, from, offset) is :literal(at) and payload.get(at) == byte
    :copied(distance, _) => origin(payload, from, offset) == :copied(distance)
    else => true
  }

  token = token_at(payload, from)
  if token.next <= payload.size and offset >= token.count + token.length {
    origin_is_source(payload, token.next, offset - token.count - token.length)
  }
}
