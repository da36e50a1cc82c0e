#!/bin/sh
# Tests the output and exit codes of the built program, $PROGRAM. It runs in an empty folder.
set -eu

# Runs a command, saves what it prints in the files out and err, and checks its exit code.
expect_exit() {
  expected_code=$1
  shift
  code=0
  "$@" > out 2> err || code=$?
  if [ "$code" != "$expected_code" ]; then
    echo "$*: expected exit code $expected_code, but got $code: $(cat err)"
    exit 1
  fi
}

expect_text() {
  grep -qF -- "$2" "$1" || { echo "expected '$2' in $1, but got: $(cat "$1")"; exit 1; }
}

seq 1 50000 > in
expect_exit 0 "$PROGRAM" pack in packed
expect_exit 0 "$PROGRAM" unpack packed -
cmp in out

# Both commands work in a pipe.
cat in | "$PROGRAM" pack - - | "$PROGRAM" unpack - - | cmp - in

# An input is recognized through a link or a redirection.
ln -s in link
expect_exit 2 "$PROGRAM" pack in link
expect_text err 'would overwrite an input'
expect_exit 2 "$PROGRAM" pack - in < in
expect_text err 'would overwrite an input'
expect_exit 2 sh -c '"$PROGRAM" pack in - 1<> in'
expect_text err 'would overwrite an input'
expect_exit 2 sh -c '"$PROGRAM" pack - - < in >> in'
expect_text err 'would overwrite an input'
seq 1 50000 | cmp - in
cp packed image
expect_exit 2 "$PROGRAM" salvage - data image < image
expect_text err 'would overwrite an input'
cmp packed image

# So is standard input that's open for writing too, or that has been partly read.
expect_exit 2 "$PROGRAM" pack - in <> in
expect_text err 'would overwrite an input'
seq 1 50000 | cmp - in
{ echo header; cat packed; } | tee image > backup
{ read -r _; expect_exit 2 "$PROGRAM" salvage - image map; } < image
expect_text err 'would overwrite an input'
{ read -r _; expect_exit 0 "$PROGRAM" salvage - data map; } < image
cmp backup image
cmp in data

# The map never replaces the data or gets mixed into it, whatever names they go by.
for outputs in '- /dev/stdout' '/dev/stdout -' '- out' 'out -'; do
  expect_exit 2 "$PROGRAM" salvage packed $outputs
  expect_text err 'have to differ'
done
"$PROGRAM" salvage packed - /dev/stdout 2> err | cmp - /dev/null
expect_text err 'have to differ'
ln -s target dangling
expect_exit 2 "$PROGRAM" salvage packed dangling target
expect_text err 'have to differ'
cmp in target
"$PROGRAM" salvage packed /dev/null - > /dev/null 2> err

# A long map is the same in a new file, over an old one, or through a descriptor.
seq 1 400000 | "$PROGRAM" pack - packed
seq 0 3 3000 > list
expect_exit 1 "$PROGRAM" salvage packed data map --lost-file list
expect_exit 1 "$PROGRAM" salvage packed data /dev/stdout --lost-file list
cmp map out
expect_exit 1 "$PROGRAM" salvage packed data /dev/fd/3 --lost-file list 3> other
cmp map other
expect_exit 1 "$PROGRAM" salvage packed data other --lost-file list
cmp map other

# A run that fails after it has streamed some data doesn't leave the old map to vouch for that.
{ head -c 1024000 packed; "$PROGRAM" pack data - | tail -c +1024001; } > mixed
for stream in - /dev/stdout /dev/fd/3; do
  cp other map
  expect_exit 3 "$PROGRAM" salvage mixed "$stream" map 3> partial
  test -s out || test -s partial
  test "$(cat map)" = "# salvage didn't finish"
done
cp other map
expect_exit 3 sh -c '"$PROGRAM" salvage mixed /dev/stdout map >> partial'
test "$(cat map)" = "# salvage didn't finish"

# A file that the map is only appended to isn't an old map.
echo earlier > log
"$PROGRAM" salvage packed /dev/null /dev/stdout --lost-file list >> log 2> err || test $? = 1
{ echo earlier; cat other; } | cmp - log

# The summary stays out of the data, even if standard error follows standard output, as nohup has it.
expect_exit 0 sh -c '"$PROGRAM" salvage packed - map 2>&1'
seq 1 400000 | cmp - out

# The data can go to a pipe by its descriptor, as it does with >(command).
"$PROGRAM" salvage packed /dev/fd/3 map 3>&1 > /dev/null 2> err | cmp - out

expect_exit 0 "$PROGRAM" --help
expect_text out usage
