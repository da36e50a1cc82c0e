#!/bin/sh
# Cuts an input short while the built program, $PROGRAM, is reading it. A disk takes a loop device.
. "$(dirname "$0")/helpers.sh"

# Starts a line of shell, holds it up once it has read a megabyte, and runs a second line meanwhile.
cut_during() {
  echo last night > out
  line=$1
  eval "$line" > printed 2> err &
  until [ "$(awk '/^rchar/ { print int($2 / 1000000) }' /proc/$!/io)" != 0 ]; do sleep 0.01; done
  kill -STOP $!
  until grep -q '^State:.[TZ]' /proc/$!/status; do sleep 0.01; done
  eval "$2"
  kill -CONT $!
  code=0
  wait $! || code=$?
  if [ "$code" != 2 ] || ! grep -q 'has changed' err || ! echo last night | cmp -s - out; then
    fail "exit code $code: $(cat err)"
  fi
}

skip_a_block() {
  dd bs=512 count=1 of=/dev/null 2> /dev/null
  exec "$@"
}

# Tries each command with $input by each route. The image is sparse, and too long for any command
# to finish before it's held up.
try_commands() {
  for command in 'pack IN out' 'pack IN out --repeatable' 'salvage IN out map' 'scan IN' \
    'gather IN out' 'pack IN -'; do
    for route in '$input' '/dev/stdin < $input' '- < $input' '- <> $input' 'skipped'; do
      # These refuse standard input, at least if it can only be read in order.
      case "$command $route" in *repeatable\ [-s]* | gather*out\ [-s]*) continue ;; esac
      truncate -s 64G image
      eval "$1"
      case $route in
        skipped) line="skip_a_block $(command_line "$command" '- < $input')" ;;
        *) line="exec $(command_line "$command" "$route")" ;;
      esac

      cut_during "$line" "truncate -s 4096 image; $1"

      # What was streamed has no last frame, so it can't pass for whole either.
      if "$PROGRAM" unpack printed /dev/null 2> err; then fail "it passes for whole"; fi
    done
  done
}

input=image
try_commands :

# The image is measured at the start, however long a list takes to arrive.
mkfifo list
for line in 'salvage image out map' 'scan image' 'gather image out'; do
  seq 1 5000 | "$PROGRAM" pack - image
  "$PROGRAM" $line --lost-file list > printed 2> err &
  { truncate -s 4096 image; echo 1; } > list
  if wait $! || ! grep -q 'has changed' err; then fail "with a slow list: $(cat err)"; fi
done

if input=$(losetup -f --show image 2> err); then
  trap 'losetup -d "$input"' EXIT
  try_commands 'losetup -c "$input"'
else
  echo "disks weren't tried: $(cat err)" > "$SKIP_FILE"
fi

finish
