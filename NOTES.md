# Notes

## Open questions
- **How long is the chain in a run?** SPEC.md doesn't say what a copy that overlaps its source
  means. Here it repeats the bytes that came before it, so all of it is one step from them. If each
  repeat counted as a step, a limit of 1 would now be letting through chains of 273, and keeping to
  it would leave a run of zeros hardly packed at all.
- **What does a limit of N count?** Here it's the copies between a byte and its literal. So 0 allows
  no copies, 1 allows copies of literals, and 2 allows a copy of a copy.
- **May an image leave its lost sectors out,** as `dd conv=noerror` does without `sync`? Here it may
  not: a frame only counts at its own place in the file, so all that follows the first gap is given
  up, even if the gap is listed. An option could say that the listed sectors are absent.
- **Should salvage read the failing disk itself?** Here it reads the listed sectors too, and a read
  error stops any command, so it needs an image. It could skip them, at some risk to the disk.
- **Is a 32-bit checksum enough for damage that isn't listed?** One damaged frame in 2^32 passes it,
  and its wrong bytes may then be reported as recovered. A longer one needs a new format.
- **Should an output be as private as its input?** Here a new file gets the usual permissions, so
  others may be able to read the packed copy of a private file. gzip copies the input's.

## Rules that must always hold
1. A byte that's reported as recovered equals the original, and sits at its original position.
2. A byte that's copied from an unknown byte is unknown too, however many copies lie between.
3. Nothing else is given up: a byte is in a hole only if it depended on the loss.
4. No chain of copies is longer than the limit that I chose.
5. An undamaged file unpacks to exactly what I packed, and a damaged one never passes for whole.
6. Nothing in a sector that I listed as lost is believed, however good it looks.
7. My input is never overwritten, and nothing in it can crash the program.

## Other rules
- Packing the same input twice gives different bytes, because each packed file has a random id.
- A packed file is a whole number of 512-byte frames, so even an empty input takes 512 bytes.
- The chain limit is from 0 to 255, and an input is smaller than 256 TiB.
- A list has decimal numbers and ranges, between commas, spaces or lines. `#` starts a comment, which
  ends at the next LF or CR.
- A frame is lost whole if any of it is damaged, missing or in a listed sector.
- Salvage ignores slack after the file's end, and listed sectors beyond the input's, and says so.
  But an intact frame of another file there is a mix, and needs `--id`. `unpack` refuses anything
  after the end.
- A frame with a good checksum but impossible tokens or position stops salvage, since it can't tell
  which frame is wrong. Listing that sector as lost lets it go on.
- If no frame is intact, salvage writes an empty output and a map that's all hole, and exits with 1.
- An output file is replaced whole or not at all. A stream may have had part of the data when a
  command fails. A kill or a closed pipe may leave a hidden `.NAME.*.saving~`, which the next run
  with that output removes.
- Salvage replaces an old map with "# salvage didn't finish" before any new data can be seen, and
  makes an empty one if there's none. If the output or the map is a stream or an empty file, that's
  at the start, so even a refused input withdraws it.
- From then on it holds a lock on the map, so salvages with one map take turns. One that has waited
  a minute exits with 2. Nothing keeps runs apart if they share only the output, if the map is a
  stream, or if its disk has no locks.
- Standard output counts as an output, so it can't be redirected to an input, even to append.
- Salvage prints no summary if standard error leads to the same file or pipe as the data or the map.
  An error's message always goes to standard error, wherever that has been sent.
- The data and the map can't go to one file or pipe, even by way of standard output. If two new
  names only turn out to be one file once the data is saved, salvage keeps that and exits with 2.
