#!/bin/sh
# Cuts an input short while the built program, $PROGRAM, is reading it. A disk takes a loop device.
set -eu

failures=0

# Starts a line of shell, holds it up once it has read a megabyte, and runs a second line meanwhile.
cut_during() {
  echo last night > out
  eval "exec $1" > printed 2> err &
  until [ "$(awk '/^rchar/ { print int($2 / 1000000) }' /proc/$!/io)" != 0 ]; do sleep 0.01; done
  kill -STOP $!
  until grep -q '^State:.[TZ]' /proc/$!/status; do sleep 0.01; done
  eval "$2"
  kill -CONT $!
  code=0
  wait $! || code=$?
  if [ "$code" != 2 ] || ! grep -q 'has changed' err || ! echo last night | cmp -s - out; then
    echo "$1: exit code $code: $(cat err)"
    failures=$((failures + 1))
  fi
}

# This is sparse, and too long for any command to finish before it's held up.
truncate -s 64G image
if disk=$(losetup -f --show image 2> err); then
  trap 'losetup -d "$disk"' EXIT
  cut_during '"$PROGRAM" pack "$disk" out' 'truncate -s 0 image; losetup -c "$disk"'
else
  echo "disks weren't tried: $(cat err)" > "$SKIP_FILE"
fi

test "$failures" = 0
