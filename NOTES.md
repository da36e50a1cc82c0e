# Notes

## Rules that must always hold
1. A byte that's reported as recovered equals the original, and sits at its original position.
2. A byte that's copied from an unknown byte is unknown too, however many copies lie between.
3. Nothing else is given up: a byte is in a hole only if it depended on the loss.
4. No chain of copies is longer than the limit that I chose.
5. An undamaged file unpacks to exactly what I packed, and a damaged one never passes for whole.
6. Nothing in a sector that I listed as lost is believed, however good it looks.
7. No output, message or clearing up changes or removes an input, and nothing in one can crash the
   program. That leaves out an output that reaches an input through another device, such as a
   partition's whole disk or a loop device's image, the message for a command line that the parser
   refuses, and the runtime's own lines on a disk.
8. Gather writes every frame of my file that counts, exactly as found and at its own place, and
   otherwise only zeros.
9. However an undamaged file is scattered, in fragments of two or more frames, gather gives it back
   exactly.
10. With `--repeatable`, the same contents and limit give the same bytes, wherever and whenever I
    pack them.
11. Two damaged copies that were packed that way separately mend each other in gather, just as two
    copies of one packed file do.
12. A salvage with no frame to use never destroys what my output file held.
13. An input that's cut short during a run never passes for whole, within README.md's limits.

## Other rules
- Without `--repeatable`, packing the same input twice gives different bytes, because each packed
  file has a random id.
- With it, the id comes from all of the contents and the limit, so that rule 1 still holds between
  two versions of a file. A later program that packs differently has to give different ids too.
- `pack --repeatable` refuses `-` even if standard input is a file, and any character device. It
  tells that its input has changed by the bytes, so new dates alone don't stop it.
- A packed file is a whole number of 512-byte frames, so even an empty input takes 512 bytes.
- The chain limit is from 0 to 255, and an input is smaller than 256 TiB.
- The limit counts the copies between a byte and its literal, so 0 allows none. A copy that overlaps
  its source is one step, however often it repeats.
- A list has decimal numbers and ranges, between commas, spaces or lines. `#` starts a comment,
  which ends at the next LF or CR.
- A frame is lost whole if any of it is damaged, missing or in a listed sector.
- Salvage needs each frame in its place, so it gives up all that follows a sector that was left out.
- Listed sectors are read too, and a read error stops any command.
- Salvage ignores slack after the file's end, and listed sectors beyond the input's, and says so.
  But an intact frame of another file there is a mix, and needs `--id`. `unpack` refuses anything
  after the end.
- A frame with a good checksum but impossible tokens or position stops salvage, since it can't tell
  which frame is wrong. Listing that sector as lost lets it go on.
- If salvage has no frame to use, and its output is new, empty or a stream, it writes no data and a
  map that's all hole, and exits with 1. If it keeps an output instead, the map fares as it does
  when an input is refused.
- A new output gets the usual permissions, however private its input is.
- An output file is replaced whole or not at all. A stream may have had part of the data when a
  command fails. A kill or a closed pipe may leave a hidden `.NAME.*.saving~`, which the next run
  with that output removes. If that's one of the run's inputs, or salvage's output and left for its
  map, the run exits with 2 and changes nothing. So it does for one with a number, such as
  `.NAME.*-2.saving~`, though only some runs would remove that.
- Salvage replaces an old map with "# salvage didn't finish" before any new data can be seen, and
  makes an empty one if there's none. If the output or the map is a stream or an empty file, that's
  at the start, so even a refused input withdraws it.
- From then on it holds a lock on the map, so salvages with one map take turns. One that has waited
  a minute exits with 2. Nothing keeps runs apart if they share only the output, if the map is a
  stream, or if its disk has no locks.
- Standard output counts as an output, so it can't be redirected to an input, even to append.
- Salvage and gather print no summary if standard error leads to the same file or pipe as an output.
  An error's message goes there even so, except that salvage doesn't say why it has kept its output
  if that would change it.
- The data and the map can't go to one file or pipe, even by way of standard output. If two new
  names only turn out to be one file once the data is saved, salvage keeps that and exits with 2.
- Scan and gather ignore a short last block, any block that overlaps a listed sector, and any frame
  whose piece has neither a second frame nor frame 0. Those never witness or disagree with another.
- Their memory may grow with the pieces and the damage, but not with a piece's length. Each gap
  within a piece counts as damage for that, even if another piece has the missing frames.
- Scan prints its heading even if it lists nothing. It lists a file even if its frames disagree.
- Gather reads its image more than once, so that has to be a file or a disk. It may be `-` only if
  standard input is a file, unread and not open for writing. Anything else exits with 2, even a disk
  on standard input.
- Gather opens its output only once it has chosen a file and found that its frames agree. If several
  pairs disagree, it shows one. If it notices that the image has changed, it exits with 2.
