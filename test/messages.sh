#!/bin/sh
# Sends the standard error of the built program, $PROGRAM, to one of its inputs.
set -eu

seq 1 5000 | "$PROGRAM" pack - packed
cp packed image
"$PROGRAM" gather image out 2>> image
cmp packed image
"$PROGRAM" gather image out 2<> image
cmp packed image
cmp packed out
