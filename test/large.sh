#!/bin/sh
# Runs the built program, $PROGRAM, on inputs that are too large for the other tests.
. "$(dirname "$0")/helpers.sh"

# This has no zeros, so a salvaged byte differs from the original exactly if it's in a hole.
seq 1 3000000 | sed 's/$/ bottles of beer on the wall/' > original

# The packer reads 16 MiB at a time.
for size in 16777215 16777216 16777217 33554432; do
  head -c "$size" original > part
  "$PROGRAM" pack - - < part | "$PROGRAM" unpack - - | cmp - part
done

# Destroys four sectors of 4,096 bytes, including the first, and lists only three.
"$PROGRAM" pack original packed --chain-limit 2
for sector in 0 700 701 2500; do
  dd if=/dev/urandom of=packed bs=4096 seek="$sector" count=1 conv=notrunc 2> /dev/null
done

expect_exit 1 'cat packed | "$PROGRAM" salvage - recovered map --sector-size 4096 --lost 0,700-701'
expect_message "wasn't listed in 8 frames, the first at byte 10240000"
grep -q ' copied$' map
test "$(tail -n 1 map)" = "end $(($(wc -c < original)))"
test "$(wc -c < recovered)" = "$(wc -c < original)"
cmp -l original recovered | awk '{ print $1 - 1 }' > different
awk '/^[0-9]/ { for (i = 0; i < $2; i++) print $1 + i }' map | cmp - different

# Positions beyond 32 bits: a sector is lost after 4 GiB of zeros, and the text's end is recovered.
{ head -c 4294967296 /dev/zero; cat part; } | "$PROGRAM" pack - packed
sector=$(($(wc -c < packed) / 512 - 5000))
"$PROGRAM" salvage packed - map --lost "$sector" 2> err | tail -c 1000000 > recovered
tail -c 1000000 part | cmp - recovered
test "$(tail -n 1 map)" = "end $((4294967296 + 33554432))"
test "$(awk '/ lost$/ { print $1 }' map)" -gt 4294967296
