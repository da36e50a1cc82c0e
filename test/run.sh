#!/bin/sh
# Tests the output and exit codes of the built program, $PROGRAM. It runs in an empty folder.
. "$(dirname "$0")/helpers.sh"

seq 1 50000 > in
expect_exit 0 '"$PROGRAM" pack in packed > out'
expect_exit 0 '"$PROGRAM" unpack packed - > out'
cmp in out

# Both commands work in a pipe.
cat in | "$PROGRAM" pack - - | "$PROGRAM" unpack - - | cmp - in

# An input is recognized through a link or a redirection.
ln -s in link
expect_exit 2 '"$PROGRAM" pack in link > out'
expect_message 'would overwrite an input'
expect_exit 2 '"$PROGRAM" pack - in < in > out'
expect_message 'would overwrite an input'
expect_exit 2 '"$PROGRAM" pack in - 1<> in' > out
expect_message 'would overwrite an input'
expect_exit 2 '"$PROGRAM" pack - - < in >> in' > out
expect_message 'would overwrite an input'
seq 1 50000 | cmp - in
cp packed image
expect_exit 2 '"$PROGRAM" salvage - data image < image > out'
expect_message 'would overwrite an input'
cmp packed image

# So is standard input that's open for writing too, or that has been partly read.
expect_exit 2 '"$PROGRAM" pack - in <> in > out'
expect_message 'would overwrite an input'
seq 1 50000 | cmp - in
{ echo header; cat packed; } | tee image > backup
{ read -r _; expect_exit 2 '"$PROGRAM" salvage - image map > out'; } < image
expect_message 'would overwrite an input'
{ read -r _; expect_exit 0 '"$PROGRAM" salvage - data map > out'; } < image
cmp backup image
cmp in data

# The map never replaces the data or gets mixed into it, whatever names they go by.
for outputs in '- /dev/stdout' '/dev/stdout -' '- out' 'out -'; do
  expect_exit 2 "\"\$PROGRAM\" salvage packed $outputs > out"
  expect_message 'have to differ'
done
"$PROGRAM" salvage packed - /dev/stdout 2> err | cmp - /dev/null
expect_message 'have to differ'
ln -s target dangling
expect_exit 2 '"$PROGRAM" salvage packed dangling target > out'
expect_message 'have to differ'
cmp in target
"$PROGRAM" salvage packed /dev/null - > /dev/null 2> err

# A long map is the same in a new file, over an old one, or through a descriptor.
seq 1 400000 | "$PROGRAM" pack - packed
seq 0 3 3000 > list
expect_exit 1 '"$PROGRAM" salvage packed data map --lost-file list > out'
expect_exit 1 '"$PROGRAM" salvage packed data /dev/stdout --lost-file list > out'
cmp map out
expect_exit 1 '"$PROGRAM" salvage packed data /dev/fd/3 --lost-file list 3> other > out'
cmp map other
expect_exit 1 '"$PROGRAM" salvage packed data other --lost-file list > out'
cmp map other

# A run that fails after it has streamed some data doesn't leave the old map to vouch for that.
{ head -c 1024000 packed; "$PROGRAM" pack data - | tail -c +1024001; } > mixed
for stream in - /dev/stdout /dev/fd/3; do
  cp other map
  expect_exit 3 "\"\$PROGRAM\" salvage mixed $stream map 3> partial > out"
  test -s out || test -s partial
  test "$(cat map)" = "# salvage didn't finish"
done
cp other map
expect_exit 3 '"$PROGRAM" salvage mixed /dev/stdout map >> partial' > out
test "$(cat map)" = "# salvage didn't finish"

# A file that the map is only appended to isn't an old map.
echo earlier > log
"$PROGRAM" salvage packed /dev/null /dev/stdout --lost-file list >> log 2> err || test $? = 1
{ echo earlier; cat other; } | cmp - log

# The summary stays out of the data, even if standard error follows standard output, as nohup has it.
expect_exit 0 '"$PROGRAM" salvage packed - map 2>&1' > out
seq 1 400000 | cmp - out

# The data can go to a pipe by its descriptor, as it does with >(command).
"$PROGRAM" salvage packed /dev/fd/3 map 3>&1 > /dev/null 2> err | cmp - out

expect_exit 0 '"$PROGRAM" --help > out'
grep -q usage out
