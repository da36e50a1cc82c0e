#!/bin/sh
# Checks that the built program, $PROGRAM, packs and unpacks real files and pipes, and has its help.
. "$(dirname "$0")/helpers.sh"

seq 1 50000 > in
"$PROGRAM" pack in packed
"$PROGRAM" unpack packed - > out
cmp in out

cat in | "$PROGRAM" pack - - | "$PROGRAM" unpack - - | cmp - in

# Standard input is read from where it has got to, and is left as it was.
{ echo header; cat packed; } | tee image > backup
{ read -r _; "$PROGRAM" salvage - data map 2> err; } < image
cmp backup image
cmp in data

"$PROGRAM" --help > out
grep -q usage out
