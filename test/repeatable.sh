#!/bin/sh
# Runs pack --repeatable of the built program, $PROGRAM, on real pipes and on several batches.
. "$(dirname "$0")/helpers.sh"

# Overwrites the byte at an offset in a file.
poke() {
  printf '!' | dd of="$1" bs=1 seek="$2" conv=notrunc 2> /dev/null
}

# Packs a file repeatably, and adds its id to the file ids.
record_id() {
  "$PROGRAM" pack "$1" repacked --repeatable
  id_of repacked >> ids
}

# The packer reads 16 MiB at a time, so this is four batches.
seq 1 1500000 | sed 's/$/ bottles of beer on the wall/' > original
"$PROGRAM" pack original packed --repeatable
"$PROGRAM" unpack packed - | cmp - original
"$PROGRAM" pack original plain
test "$(wc -c < packed)" = "$(wc -c < plain)"

# Every machine has to get these bytes. Other bytes need other ids too (see src/fingerprints.stet).
if [ "$(cksum < packed)" != '3061085349 9393152' ]; then
  echo "the bytes differ: if that's meant, raise packing_version, and then record the new checksum"
  exit 1
fi

mkdir folder
cp original folder/twin
touch -t 200102030405 folder/twin
"$PROGRAM" pack --repeatable -c 4 folder/twin - | cmp - packed
if command -v taskset > /dev/null; then
  core=$(taskset -cp $$ | sed 's/.*[ ,-]//')
  taskset -c "$core" "$PROGRAM" pack original - --repeatable | cmp - packed
fi

# A byte at either edge of a batch changes the id, and so does an end there.
record_id original
for offset in 16777215 16777216 16777217 33554432; do
  cp original changed
  poke changed "$offset"
  record_id changed
  head -c "$offset" original > part
  record_id part
  "$PROGRAM" pack part - --repeatable | "$PROGRAM" unpack - - | cmp - part
done
test "$(sort -u ids | wc -l)" -eq 9

mkfifo fifo
for command in 'echo text | "$PROGRAM" pack -' '"$PROGRAM" pack - < original' \
  '"$PROGRAM" pack fifo' 'echo text | "$PROGRAM" pack /dev/stdin' '"$PROGRAM" pack /dev/zero'; do
  for output in out -; do
    expect_exit 2 "$command $output --repeatable > printed"
    expect_message 'reads the input twice'
    test ! -e out
    test ! -s printed
  done
done

# Runs a command while a pack is held up in its first batch's output, and checks the pack's exit code.
during_pack() {
  cp original live
  { expect_exit "$1" '"$PROGRAM" pack live - --repeatable'; touch exited; } \
    | { dd bs=1 count=1 2> /dev/null; eval "$2"; cat; } > out
  rm exited || { echo "during $2: $(cat err)"; exit 1; }
}

# Even a stream gets no frame of the changed bytes, since it would have the old version's id.
during_pack 2 'poke live 20000000'
grep -q 'has changed' err
head -c "$(($(wc -c < out)))" packed | cmp - out

# New dates don't matter, and what's appended is left out, as it is without the option.
during_pack 0 'echo more >> live'
cmp packed out

"$PROGRAM" pack --help | grep -q -- --repeatable

# A log that's being appended to is packed as far as it had got.
for _ in $(seq 40); do
  echo first > log
  timeout 0.05 sh -c 'while :; do echo a line; done' >> log &
  sleep 0.01
  expect_exit 0 '"$PROGRAM" pack log log.flot --repeatable'
  wait
  "$PROGRAM" unpack log.flot unpacked
  head -c "$(($(wc -c < unpacked)))" log > still
  "$PROGRAM" pack still - --repeatable | cmp - log.flot
done
