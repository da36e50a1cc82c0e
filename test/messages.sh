#!/bin/sh
# Sends the standard error of the built program, $PROGRAM, to one of its inputs, by every way of
# naming that. The input has to stay as it was, and all else has to be as with standard error apart.
. "$(dirname "$0")/helpers.sh"

seq 1 5000 | "$PROGRAM" pack - packed
head -c 1024 packed > short
echo 1 > list
echo nonsense > bad_list
touch file
ln file hard
ln -s file soft
ln -s /dev/stdout stdout

# Runs $line with a redirection, and prints its exit code and a checksum of what it has written.
outcome() {
  cat "$contents" > file
  echo old | tee out > map
  code=0
  eval "$line $1" < /dev/null > printed || code=$?
  echo "$code $(cat out map printed | cksum)"
}

# Each case is an input's contents, and a command that has something to say. In the one with a full
# device, the runtime says something too.
for case in 'packed gather IN out' 'short gather IN out' 'list gather IN out' \
  'packed salvage IN out map' 'short salvage IN - map' 'list salvage IN out map' \
  'short unpack IN out' 'packed unpack IN missing/out' 'packed unpack IN stdout > /dev/full' \
  'packed pack IN file' 'packed pack IN missing/out --repeatable' 'packed scan IN -l x' \
  'packed salvage IN out out' 'packed gather IN out --id x' 'packed scan IN --lost-file missing' \
  'list salvage packed out map --lost-file list --lost-file IN' 'bad_list scan packed --lost-file IN' \
  'list gather packed out --lost-file IN' 'list gather missing out --lost-file=IN' \
  'list gather packed out --lost-file bad_list --lost-file IN'; do
  contents=${case%% *}
  for input in file soft hard '- < file' '- <> file' '/dev/stdin < file' '/dev/fd/4 4< file'; do
    case "$case $input" in *lost-file?IN*' - <'*) continue ;; esac  # A list can't be a dash.
    for wrapper in '' skip_a_byte; do
      line="$wrapper $(command_line "${case#* }" "$input")"
      expected=$(outcome '2> err')
      test -s err || fail "it said nothing"
      for redirection in '2>> file' '2<> hard'; do
        test "$(outcome "$redirection")" = "$expected" || fail "$redirection changes the outcome"
        cmp -s "$contents" file || fail "$redirection changes the input"
      done
    done
  done
done

# Names for standard error still lead to the input.
cat packed > file
expect_exit 2 '"$PROGRAM" unpack file /dev/stderr 2>> file'
expect_exit 2 '"$PROGRAM" salvage packed out /dev/stderr --lost-file list 2>> list'
"$PROGRAM" unpack /dev/stderr out 2<> file
seq 1 5000 | cmp - out
cmp packed file

# Nor is a disk written to, if there's a loop device to try that with.
if disk=$(losetup -f --show file 2> err); then
  trap 'losetup -d "$disk"' EXIT
  "$PROGRAM" gather "$disk" out 2<> "$disk"
  "$PROGRAM" salvage - out map < "$disk" 2<> "$disk"
  "$PROGRAM" scan "$disk" -l x 2<> "$disk" || test $? = 2
  cmp packed "$disk"
fi

# Standard input isn't an input unless it's named.
echo earlier > log
"$PROGRAM" gather packed out < log 2>> log
grep -q found log

finish
