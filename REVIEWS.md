# Reviews

## 2027-01-08, of f7c9c1c
Two bugs, neither of which gives a wrong byte.

### Bugs
**1. `pack --repeatable` sometimes refuses a file that's only being appended to.**

    for i in $(seq 200); do
      echo first > log
      timeout 0.05 sh -c 'while :; do echo a line; done' >> log &
      sleep 0.01; flotsam pack log log.flot --repeatable; echo $?; wait
    done | sort | uniq -c

- Right: every run exits with 0 and packs the log as far as it had got. README.md says "What's
  appended to a file meanwhile is left out, as it is without the option."
- Seen: 36 of the 200 runs exited with 2, said `"log": it has changed since it was read`, and made no
  backup. Without the option, all 200 succeeded. With a line every millisecond or tenth of one, 1
  run of 600 failed. It also happened to a log that began empty, and to one of 700 KB.

**2. A command deletes its own input, if that's what a killed run left for the same output.** This is
rare: someone has to be trying to rescue that file under its intended name.

    seq 1 9000000 > big
    { cat big; sleep 2; } | flotsam pack - k.flot & sleep 1; kill -9 $!; wait
    flotsam unpack .k.flot.*.saving~ k.flot

- Right: the input is still there afterward, by rule 7 in NOTES.md, so that `salvage` can be tried
  on it. NOTES.md lets the next run remove a leftover, but an output that would destroy an input is
  otherwise refused.
- Seen: it exited with 3 ("it's cut short"), and neither the input nor `k.flot` existed any more.
  `gather` removed such an input too, though it did write its output.

### Known gaps, for the owner to decide
Each of these was tried, does what README.md or NOTES.md says, and could hurt a user.
- **Two versions with one id pass for one file.** Among 50,000 versions of a 716-byte file, packed
  with `--repeatable` in 13 seconds, two had the same id. One's first sector with the other's second
  gave a mix of the two, and both `unpack` and `salvage` exited with 0. Gather refused the two whole
  files side by side. Is a 32-bit id enough, now that whoever supplies the contents can choose it?
- **A stuck bit can defeat gather.** I flipped the same bit in three neighbouring frames of a 107 KB
  file, for each of the 4,096 bits. Four bits, all in the position's top byte, got through. Then
  gather refused the image although it also held a perfect copy. With no such copy and the last frame
  lost, it was still writing when I stopped it at 1 GB.
- **A copy that's cut short hides the next one.** With 50,000 bytes of one copy and then a whole
  second copy, joined by `cat`, gather found 97 of 214 frames, since the second wasn't at a multiple
  of 512. It exits with 1, but doesn't say that padding the first would mend the file.
- **A plain pack doesn't notice a change in place.** With two bytes changed during the run, it
  exited with 0, and had packed neither the old version nor the new.
- **An old map can vouch for new data.** After `salvage whole out map1` and then
  `salvage damaged out map2`, `map1` still says that `out` has no holes.
- **The summary can land on the input.** `salvage image out map 2>> image` appended to the image,
  and `gather image out 2<> image` overwrote its first bytes. Standard output is refused there.
- **A private input gives a public output.** A file of mode 0600 packed to one of 0644.

Two more are already settled, and are as described: salvage gives up all that follows a sector that
was left out, and gather misses a last frame that lies by itself.

### What else was tried, and was right
- 300 generated files, against a Python model written for this review: repeatable bytes and sizes,
  chain lengths, and salvage's data, map and exit code, with listed sectors of four sizes, flipped
  bits, cuts and slack. Then scan and gather, on two damaged copies shuffled among another file.
- Repeatable packs on one, two and four cores, of files in /proc and /sys, and of an input that was
  shortened, replaced or removed during the run. They took 1.2 to 1.4 times as long as a plain pack,
  but 1.97 to 2.01 times on all zeros, which leaves the ticket's limit no margin.
- Outputs by hard and soft links, descriptors, a named pipe and a full device. Closed standard
  streams, odd names, huge and malformed sector numbers, a packed file inside another, and the
  program piped into itself.
- A 9 GB file, an image of 100,000 files, and one with 200,000 copies of a fragment.

Not tried: a block device, a real read error, and a second machine.
