// A small disk with two packed files on it, a ledger of six pages and a note, for the tests of scan
// and gather. The frames are recorded byte for byte, so they don't depend on the packer.
import codec

// Returns a frame from its marker and its tokens, both in hexadecimal.
pub fn block(marker: Str, tokens: Str) -> List<u8> {
  var bytes = codec.from_hex(marker + tokens) else panic("that isn't hexadecimal")
  bytes.grow_to(512, 0)
  bytes
}

pub const unrelated = "unrelated data. ".repeat(32).into_bytes()

// What file 0a1b2c3d unpacks to.
pub const text =
  List.filled_by(6, i => "This is page {i} of the ledger ".pad_end(259, '.') + "\n").join("")

// The six frames of file 0a1b2c3d.
pub const pages: List<List<u8>> = [
  block(
    "56090f4346313d2c1b0a000000000000",
    "505468697320206973402070616760652030206f66502074686520406c65"
      + "64674f6572202e0100600f010061100a",
  ),
  block(
    "6f30215346313d2c1b0a040100000000",
    "20546840697320697073207061676520203120706f662074686520706c65"
      + "64676572201f2e0100600f010061100a",
  ),
  block(
    "343d4b6046313d2c1b0a080200000000",
    "10543068697360206973207061506765203220506f662074685065206c65"
      + "6440676572201f2e0100600f010061100a",
  ),
  block(
    "5579415d46313d2c1b0a0c0300000000",
    "40546869731020206973602070616765203033206f706620746865206c10"
      + "656f64676572202e0100600f010061100a",
  ),
  block(
    "5d4f513e46313d2c1b0a100400000000",
    "405468697350206973207060616765203420406f6620741068206520606c"
      + "65646765722f202e0100600f010061100a",
  ),
  block(
    "37470a17462e3d2c1b0a140500000000",
    "705468697320697340207061674065203520206f667020746865206c6510"
      + "642067652072201f2e0100600f010061100a",
  ),
]

// The only frame of file 11223344.
pub const note = block(
  "2c511e54462e44332211000000000000",
  "10411020506e6f7465203074686140742068613073206f306e6520606672616d65201f2e0100620f010062100a",
)

// Another frame 1 of file 0a1b2c3d.
pub const forged = block(
  "087d732746313d2c1b0a040100000000",
  "20546870697320697320614020666f723067656410203070616720652010"
    + "6810652072652f202e0100610f010062100a",
)

pub fn damaged(number: Size) -> List<u8> {
  var bytes = copy pages[number]
  bytes[20] ^= 1
  bytes
}

pub const disk =
  concat([unrelated, pages[3..].flatten(), unrelated, note, pages[..3].flatten(), unrelated[..100]])
