# Notes

## Rules that must always hold
1. A byte that's reported as recovered equals the original, and sits at its original position.
2. A byte is in a hole exactly if it depended on the loss, however many copies lie between.
3. No chain of copies is longer than the limit that I chose.
4. An undamaged file unpacks to exactly what I packed. A damaged one never passes for whole, and nor
   does an input that's cut short during a run, within README.md's limits.
5. Nothing in a sector that I listed as lost is believed, however good it looks.
6. No output, message or clearing up changes or removes an input, and nothing in one can crash the
   program. That leaves out the three ways that README.md lists as limits, such as the message for a
   command line that the parser refuses.
7. A salvage with no frame to use never destroys what my output file held.
8. Gather writes every frame of my file that counts, exactly as found and at its own place, and
   otherwise only zeros. So however an undamaged file is scattered, in fragments of two or more
   frames, gather gives it back exactly.
9. With `--repeatable`, the same contents and limit give the same bytes, wherever and whenever I
   pack them. So two damaged copies that were packed separately mend each other in gather.

## Other rules
### Packing and lists of sectors
- A later program that packs differently has to give different ids with `--repeatable`, so that
  rule 1 still holds between its files and this one's.
- `pack --repeatable` refuses any character device. It tells that its input has changed by the
  bytes, so new dates alone don't stop it.
- A list has decimal numbers and ranges, between commas, spaces or lines. `#` starts a comment,
  which ends at the next LF or CR.

### Outputs
- An output file is replaced whole or not at all, and a new one gets the usual permissions, however
  private its input is. A stream may have had part of the data when a command fails.
- Standard output counts as an output, so it can't be redirected to an input, even to append.
- Salvage's data and map can't go to one file or pipe, even by way of standard output. If two new
  names only turn out to be one file once the data is saved, salvage keeps that and exits with 2.
- A closed pipe may leave a hidden `.NAME.*.saving~`, as a kill may. Salvage also exits with 2, and
  changes nothing, if its output is one that was left for its map. One with a number, such as
  `.NAME.*-2.saving~`, is protected like any other, though only some runs would remove it.
- Salvage and gather print no summary if standard error leads to the same file or pipe as an output.
  An error's message goes there even so, except that salvage doesn't say why it has kept its output
  if that would change it.

### Salvage
- It ignores slack after the file's end, and listed sectors beyond the input's, and says so. But an
  intact frame of another file there is a mix, and needs `--id`. `unpack` refuses anything after the
  end.
- A frame with a good checksum but impossible tokens or position stops it, since it can't tell which
  frame is wrong. Listing that sector as lost lets it go on.
- If it has no frame to use, and its output is new, empty or a stream, it writes no data and a map
  that's all hole, and exits with 1. If it keeps an output instead, the map fares as it does when an
  input is refused.
- It replaces an old map with "# salvage didn't finish" before any new data can be seen, and makes
  an empty one if there's none. If the output or the map is a stream or an empty file, that's at the
  start, so even a refused input withdraws it.
- From then on it holds a lock on the map, so salvages with one map take turns. One that has waited
  a minute exits with 2. Nothing keeps runs apart if they share only the output, if the map is a
  stream, or if its disk has no locks.

### Scan and gather
- A block that they ignore, or that doesn't count, never witnesses or disagrees with another.
- Their memory may grow with the pieces and the damage, but not with a piece's length. Each gap
  within a piece counts as damage for that, even if another piece has the missing frames.
- Scan prints its heading even if it lists nothing. It lists a file even if its frames disagree.
- Gather's image has to be a file or a disk, and a file on standard input has to be unread and not
  open for writing. Anything else exits with 2.
- Gather shows one pair of frames that disagree, even if there are several. If it notices that the
  image has changed, it exits with 2.
