// Works out a packed file's id from its input, for `pack --repeatable`.
//
// Only the id tells a stale sector from one of the file's own. So it depends on all that the frames
// do: every byte of the input, the chain limit, and how this program packs.
import parallel
import xxh
import ./packer { segment_size }

// Raise this whenever the same input and limit would be packed into different frames.
const packing_version: u64 = 1

// A hash of the input so far. A CRC wouldn't do, since it's the same for all versions of a block
// that ends in its own CRC.
pub type Fingerprint {
  pub readonly hash: u64,
  batch_count: Size = 0,
  checkpoints: List<u32> = [],  // the hash's low bits after each of the first batches
  max_checkpoints: Size,
}

// The hash of an input that's cut into batches, all but the last of which are full.
pub spec fn hash_of(input: [u8], bytes_per_batch: Int, seed: u64) -> u64 {
  require bytes_per_batch > 0
  decreases input.size

  if input.size <= bytes_per_batch { return batch_hash(input, seed) }
  hash_of(input[bytes_per_batch..], bytes_per_batch, batch_hash(input[..bytes_per_batch], seed))
}

pub spec fn seed_of(chain_limit: u8) -> u64 { packing_version * 256 + u64(chain_limit) }

spec fn batch_hash(batch: [u8], seed: u64) -> u64 {
  xxh.xxh64_spec(summary_of(batch.chunks(segment_size).remaining()), seed)
}

spec fn summary_of(segments: [[u8]]) -> [u8] {
  last = segments.last() else return []
  summary_of(segments[..segments.size - 1]) + xxh.xxh64_spec(last, 0).le_bytes()[..]
}

// By default the checkpoints cover 16 TiB of input, and take at most 4 MiB.
pub fn Fingerprint.new(chain_limit: u8, max_checkpoints: Size = 1 << 20) -> Fingerprint {
  Fingerprint { hash: packing_version * 256 + u64(chain_limit), max_checkpoints }
}

// The result depends on where the input is cut into batches, but not on the number of cores.
pub fn Fingerprint.add(edit self, batch: [u8]) {
  claim @hash == batch_hash(batch, old @hash)

  segments = batch.chunks(segment_size).list()
  var summary = List<u8>()
  for i, hash in parallel.map(segments, segment => xxh.xxh64(segment)) {
    invariant summary == summary_of(segments[..i])

    summary.extend(hash.le_bytes())
  }

  @hash = xxh.xxh64(summary, seed: @hash)
  @batch_count += 1
  if @checkpoints.size < @max_checkpoints { @checkpoints.push(u32.wrap(@hash)) }
}

pub fn Fingerprint.file_id(self) -> u32 { u32.wrap(@hash) }

// Whether a second reading has so far found what the first did. A change beyond the checkpoints
// only shows at the last batch.
pub fn Fingerprint.agrees_with(self, first: Fingerprint, is_last: Bool) -> Bool {
  if is_last { return self == first }
  @batch_count < first.batch_count
    and @checkpoints.last() == first.checkpoints.first_items(@batch_count).last()
}
