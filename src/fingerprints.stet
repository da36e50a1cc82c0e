// Works out a packed file's id from its input, for `pack --repeatable`.
//
// Only the id tells a stale sector from one of the file's own. So it depends on all that the frames
// do: every byte of the input, the chain limit, and how this program packs.
import parallel
import xxh
import ./packer { segment_size }

// Raise this whenever the same input and limit would be packed into different frames.
const packing_version: u64 = 1

// A hash of the input so far. A CRC wouldn't do, since it's the same for all versions of a block
// that ends in its own CRC.
pub type Fingerprint { hash: u64 }

pub fn Fingerprint.new(chain_limit: u8) -> Fingerprint {
  Fingerprint { hash: packing_version * 256 + u64(chain_limit) }
}

// The result depends on where the input is cut into batches, but not on the number of cores.
pub fn Fingerprint.add(edit self, batch: [u8]) {
  hashes = parallel.map(batch.chunks(segment_size).list(), segment => xxh.xxh64(segment))
  var summary = List<u8>()
  for hash in hashes { summary.put_le64(hash) }
  @hash = xxh.xxh64(summary, seed: @hash)
}

pub fn Fingerprint.file_id(self) -> u32 { u32.wrap(@hash) }
