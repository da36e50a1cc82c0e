#!/bin/sh
# Gives the built program, $PROGRAM, a killed run's hidden file as an input, by every way of naming
# that and the output that it was left for. The command has to refuse, and change nothing.
. "$(dirname "$0")/helpers.sh"

seq 1 5000 | "$PROGRAM" pack - packed
mkfifo fifo
mkdir folder
"$PROGRAM" pack fifo folder/k.flot &
until leftover=$(ls folder/.k.flot.*.saving~ 2> /dev/null); do kill -0 $!; sleep 0.01; done
kill -9 $!
wait $! 2> /dev/null || true
ln -s "$leftover" soft
ln -s folder/k.flot dangling
ln -s dangling twice
ln -s folder alias

for command in 'pack IN OUT' 'unpack IN OUT' 'salvage IN OUT map' 'salvage IN data OUT' \
  'gather IN OUT' 'pack IN OUT --repeatable'; do
  for input in '$leftover' soft '- < soft' '- <> soft' '/dev/stdin < soft' '/dev/fd/4 4< soft'; do
    for output in folder/k.flot '"$PWD"/folder/../folder/k.flot' alias/k.flot dangling twice; do
      for wrapper in '' skip_a_byte; do
        cp packed "$leftover"
        run "$wrapper $(command_line "$command" "$input" "$output")" < /dev/null
        test "$code" = 2 && grep -q 'would remove an input' err || fail "it wasn't refused"
        cmp -s packed "$leftover" || fail "the input is gone"
        test ! -e folder/k.flot -a ! -e data -a ! -e map || fail "it wrote something"
        rm -f folder/k.flot data map
      done
    done
  done
done

# An output that salvage would keep isn't lost as the map's leftover either.
cp packed "$leftover"
run '"$PROGRAM" salvage /dev/null "$leftover" folder/k.flot'
test "$code" = 2 || fail "it wasn't refused"
cmp -s packed "$leftover" || fail "the output is gone"

# It's still removed if it's only another name for an input, which keeps its own.
cp packed "$leftover"
ln "$leftover" hard
"$PROGRAM" unpack hard folder/k.flot
test ! -e "$leftover"
cmp packed hard

finish
