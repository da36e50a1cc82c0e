// Lets claims speak of all that a stream has been given. It takes no memory or time.

pub type Transcript { pub readonly bytes: ProofOnly<List<u8>> = proof_only([]) }

pub fn Transcript.new() -> Transcript { Transcript {} }

pub inline fn Transcript.send<E>(edit self, bytes: [u8], write: fn([u8]) fails E) {
  write(bytes)
  @bytes = proof_only(@bytes + bytes)
}
