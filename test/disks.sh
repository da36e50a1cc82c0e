#!/bin/sh
# Runs scan and gather of the built program, $PROGRAM, on real pipes and on a large image.
. "$(dirname "$0")/helpers.sh"

# Prints a file's blocks from the first given to just before the second.
blocks() {
  tail -c +$(($2 * 512 + 1)) "$1" | head -c $((($3 - $2) * 512))
}

# The input is longer than one of the packer's batches, and the file has more than 65,536 frames.
seq 1 9000000 | "$PROGRAM" pack - packed
count=$(($(wc -c < packed) / 512))
test "$count" -gt 70000
id=$(id_of packed)

# Its end comes first. The rest lies beyond 4 GiB, in two fragments that overlap.
blocks packed 70000 "$count" > disk
dd if=/dev/null of=disk bs=512 seek=9000000 2> /dev/null
{ blocks packed 1000 70000; blocks packed 0 1500; printf 'a short block'; } >> disk
printf '# id offset pieces found total\n%s 0 3 %s %s\n' "$id" "$count" "$count" > expected
"$PROGRAM" scan disk | cmp - expected
expect_exit 0 '"$PROGRAM" gather disk gathered'
cmp packed gathered

# Only scan can read a pipe. Gather can read a file on standard input, unless it's partly read.
seq 1 50000 | "$PROGRAM" pack - packed
{ blocks packed 9 9999; blocks packed 0 9; } > disk
"$PROGRAM" scan disk > expected
cat disk | "$PROGRAM" scan - | cmp - expected
expect_exit 0 '"$PROGRAM" gather - out < disk'
cmp packed out
rm out
mkfifo fifo
for line in 'cat disk | "$PROGRAM" gather - out' 'cat disk | "$PROGRAM" gather /dev/stdin out' \
  '"$PROGRAM" gather fifo out' '{ read -r _; "$PROGRAM" gather - out; } < disk'; do
  expect_exit 2 "$line"
  expect_message 'read more than once'
  test ! -e out
done

# The output gets the frames and nothing else by every route, even if standard error leads there.
for route in '- > out' '- > out 2>&1' '- > out 2> out' '/dev/stderr 2> out' '- 2>&1 | cat > out' \
  '/dev/fd/3 3> out 2>&3' '/dev/fd/3 3>&1 | cat > out'; do
  expect_exit 0 "\"\$PROGRAM\" gather disk $route"
  cmp packed out || { echo "by $route"; exit 1; }
done

# Every id is shown, however many there are.
for i in $(seq 1 500); do echo "$i" | "$PROGRAM" pack - -; done > many
expect_exit 3 '"$PROGRAM" gather many - > out'
test ! -s out
"$PROGRAM" scan many | awk 'NR > 1 { print $1 }' > expected
test "$(wc -l < expected)" -gt 490
grep -oE '[0-9a-f]{8}' err | cmp - expected
