# Reviews

## 2027-01-08, second review, of edd8cdf
This looked where the review below didn't, above all at real block devices. It found three bugs, all
with disks, and none gives a wrong byte. The code is unchanged, so that review's two are still open.

### Bugs
The reproductions need root, for a loop device.

**1. If a disk goes away during a plain `pack`, part of it is saved as a whole backup.** Here its
size drops to 0 between two reads. I didn't unplug a real one.

    seq 1 9000000 > img; truncate -s 4G img; disk=$(losetup -f --show img)
    echo last night > disk.flot
    flotsam pack $disk disk.flot & pid=$!
    sleep 0.3; kill -STOP $pid; sleep 0.1; truncate -s 0 img; losetup -c $disk; kill -CONT $pid
    wait $pid; echo $?; flotsam unpack disk.flot - | wc -c; losetup -d $disk

- Right: it exits with 2 and keeps the old `disk.flot`, since exit code 0 means "It's all there".
  A file that shrinks gets exit code 2, and so does this disk with `--repeatable`. README.md warns
  only of bytes that are overwritten.
- Seen: in every run it exited with 0, said nothing, and replaced the old backup. That unpacked,
  with exit code 0, to less than 300 MB of the 4 GiB.

**2. An input is overwritten if the output reaches it through another device.**

    { head -c 1M /dev/zero; seq 1 3000000 | flotsam pack - -; } > img; truncate -s 40M img
    cp img before; disk=$(losetup -P -f --show img); addpart $disk 1 2048 40000
    flotsam gather ${disk}p1 - > $disk; echo $?; sync $disk; cmp img before
    flotsam gather $disk img; echo $?; losetup -d $disk; wc -c img

- Right: both exit with 2 and leave the image alone, by rule 7 in NOTES.md, as
  `gather $disk - > $disk` does.
- Seen: both exited with 0. The first wrote over the partition that it was reading. The second
  replaced the 40 MiB image with the 13.7 MB file, so all else in it was lost.

**3. `gather -` refuses a disk on standard input.** This is minor, since naming the disk works.

    seq 1 20000 | flotsam pack - img; disk=$(losetup -f --show img)
    flotsam gather - out < $disk; echo $?; losetup -d $disk

- Right: it gathers the file. NOTES.md says that the image "has to be a file or a disk", and may be
  `-` if standard input is such a file, unread and not open for writing.
- Seen: it exited with 2, and said "name a file or a disk". `gather /dev/stdin out < $disk` worked.

### Known gaps, for the owner to decide
Each of these was tried, breaks no rule in README.md or NOTES.md, and could hurt a user.
- **A salvage that finds nothing still replaces its output.** With the first two names swapped,
  `salvage song song.flot holes` emptied the packed file, and exited with 1. A mistyped `--id`
  likewise emptied an earlier, complete recovery. Should it keep the output if no frame is intact?
- **Ordinary data can pass for a packed file.** It only takes many blocks with `F1` as their fifth and
  sixth bytes, and the same four after that. I made four tar archives, each of 100,000 small files
  named like `raceF1/laps/0000001.csv`, and scan listed a file in three. From one of those, which was
  100 MB, gather was still writing when I stopped it at 4 GiB. README.md's only figure for unrelated
  data is for random bytes, once in 64 PiB.
- **A second `--sector-size` silently changes the first list.** `-s 4096 -l 3 -s 512 -l 5` took both
  as 512-byte sectors, so the 4,096-byte one that was meant was believed.
- **A disk can't be named as an output.** `unpack disk.flot $disk` exits with 2, and says "the path or
  the operation is invalid". Nothing says that `- > $disk` is the way to restore one.
- **A read error ends the run, even in a listed sector,** as an injected one did. NOTES.md says so, but
  README.md doesn't warn against running salvage or gather on the failing disk itself.

### What else was tried, and was right
- Packing, scanning and gathering a block device by name, restoring one through standard output, and
  filling one up. A repeatable pack of a disk equals that of its image.
- 2,451 runs of the five commands, each with one system call made to fail, be interrupted or kill
  the program. None reported a false success, left part of a named output, or left a finished map
  beside other data.
- Six signals, limits on file size and open files, sockets and non-blocking pipes as standard
  streams, names of 255 bytes, 30 packs to one output at once, and a wait for the map's lock.
- Repeatable packs under valgrind, as a stand-in for another processor: the same bytes at four limits.
- Sixteen 48 MiB inputs made to be hard for the matcher, at four limits. Each came back exactly, and
  no pack or salvage took over 0.3 s. Sixty files with odd segment ends, scattered in pairs of frames.

Not tried: failing hardware, a power cut, and a second machine.

## 2027-01-08, of f7c9c1c
Two bugs, neither of which gives a wrong byte.

### Bugs
**1. `pack --repeatable` sometimes refuses a file that's only being appended to.**

    for i in $(seq 200); do
      echo first > log
      timeout 0.05 sh -c 'while :; do echo a line; done' >> log &
      sleep 0.01; flotsam pack log log.flot --repeatable; echo $?; wait
    done | sort | uniq -c

- Right: every run exits with 0 and packs the log as far as it had got. README.md says "What's
  appended to a file meanwhile is left out, as it is without the option."
- Seen: 36 of the 200 runs exited with 2, said `"log": it has changed since it was read`, and made no
  backup. Without the option, all 200 succeeded. With a line every millisecond or tenth of one, 1
  run of 600 failed. It also happened to a log that began empty, and to one of 700 KB.

**2. A command deletes its own input, if that's what a killed run left for the same output.** This is
rare: someone has to be trying to rescue that file under its intended name.

    seq 1 9000000 > big
    { cat big; sleep 2; } | flotsam pack - k.flot & sleep 1; kill -9 $!; wait
    flotsam unpack .k.flot.*.saving~ k.flot

- Right: the input is still there afterward, by rule 7 in NOTES.md, so that `salvage` can be tried
  on it. NOTES.md lets the next run remove a leftover, but an output that would destroy an input is
  otherwise refused.
- Seen: it exited with 3 ("it's cut short"), and neither the input nor `k.flot` existed any more.
  `gather` removed such an input too, though it did write its output.

### Known gaps, for the owner to decide
Each of these was tried, does what README.md or NOTES.md says, and could hurt a user.
- **Two versions with one id pass for one file.** Among 50,000 versions of a 716-byte file, packed
  with `--repeatable` in 13 seconds, two had the same id. One's first sector with the other's second
  gave a mix of the two, and both `unpack` and `salvage` exited with 0. Gather refused the two whole
  files side by side. Is a 32-bit id enough, now that whoever supplies the contents can choose it?
- **A stuck bit can defeat gather.** I flipped the same bit in three neighbouring frames of a 107 KB
  file, for each of the 4,096 bits. Four bits, all in the position's top byte, got through. Then
  gather refused the image although it also held a perfect copy. With no such copy and the last frame
  lost, it was still writing when I stopped it at 1 GB.
- **A copy that's cut short hides the next one.** With 50,000 bytes of one copy and then a whole
  second copy, joined by `cat`, gather found 97 of 214 frames, since the second wasn't at a multiple
  of 512. It exits with 1, but doesn't say that padding the first would mend the file.
- **A plain pack doesn't notice a change in place.** With two bytes changed during the run, it
  exited with 0, and had packed neither the old version nor the new.
- **An old map can vouch for new data.** After `salvage whole out map1` and then
  `salvage damaged out map2`, `map1` still says that `out` has no holes.
- **The summary can land on the input.** `salvage image out map 2>> image` appended to the image,
  and `gather image out 2<> image` overwrote its first bytes. Standard output is refused there.
- **A private input gives a public output.** A file of mode 0600 packed to one of 0644.

Two more are already settled, and are as described: salvage gives up all that follows a sector that
was left out, and gather misses a last frame that lies by itself.

### What else was tried, and was right
- 300 generated files, against a Python model written for this review: repeatable bytes and sizes,
  chain lengths, and salvage's data, map and exit code, with listed sectors of four sizes, flipped
  bits, cuts and slack. Then scan and gather, on two damaged copies shuffled among another file.
- Repeatable packs on one, two and four cores, of files in /proc and /sys, and of an input that was
  shortened, replaced or removed during the run. They took 1.2 to 1.4 times as long as a plain pack,
  but 1.97 to 2.01 times on all zeros, which leaves the ticket's limit no margin.
- Outputs by hard and soft links, descriptors, a named pipe and a full device. Closed standard
  streams, odd names, huge and malformed sector numbers, a packed file inside another, and the
  program piped into itself.
- A 9 GB file, an image of 100,000 files, and one with 200,000 copies of a fragment.

Not tried: a block device, a real read error, and a second machine.
