#!/bin/sh
# Sends salvage's data and its map to files and pipes by every route, with standard error on either
# or on neither. Each has to get exactly what it gets by its plain name, and never the other's.
. "$(dirname "$0")/helpers.sh"

seq 1 400000 | "$PROGRAM" pack - packed
seq 0 3 3000 > list
expect_exit 1 '"$PROGRAM" salvage packed data.expected map.expected --lost-file list'

# This is refused after a megabyte has been decoded.
{ head -c 1024000 packed; seq 1 400000 | "$PROGRAM" pack - - | tail -c +1024001; } > mixed

# Runs salvage on an image, with one of its outputs sent by $route, and the other by its name.
salvage() {
  operand=$(echo "$route" | sed "s|FILE|$file|g")
  if [ "$file" = data ]; then outputs="$operand map"; else outputs="data $operand"; fi
  run "\"\$PROGRAM\" salvage $1 $outputs --lost-file list"
}

for file in data map; do
  for route in 'FILE' '- > FILE' '- >> FILE' '/dev/stdout > FILE' '/dev/stdout >> FILE' \
    '- > FILE 2>&1' '- >> FILE 2>&1' '- > FILE 2> FILE' '/dev/stderr 2> FILE' \
    '/dev/stderr 2>> FILE' '/dev/fd/3 3> FILE' '/dev/fd/3 3> FILE 2>&3' '/dev/fd/3 3> FILE 2> FILE'; do
    case $route in *'>>'*) echo earlier > kept ;; *) : > kept ;; esac
    echo earlier | tee data > map
    salvage packed
    test "$code" = 1 || fail "the exit code is $code"
    cat kept "$file.expected" | cmp -s - "$file" || fail "the $file is wrong"

    # A refused run keeps a named file's old data. By any other route it has streamed some new
    # data, so the old map has to be withdrawn.
    test "$file" = data || continue
    cp data.expected data
    cp map.expected map
    salvage mixed
    test "$code" = 3 || fail "the exit code is $code"
    if [ "$route" = FILE ]; then
      cmp -s data data.expected || fail "the old data is gone"
    else
      test -s data || fail "nothing was streamed"
      test "$(cat map)" = "# salvage didn't finish" || fail "the old map is beside new data"
    fi
  done
done

for file in data map; do
  for route in '-' '- 2>&1' '/dev/stdout' '/dev/stderr 2>&1 > /dev/null' '/dev/fd/3 3>&1' \
    '/dev/fd/3 3>&1 > /dev/null' '/dev/fd/3 3>&1 2>&1 > /dev/null'; do
    rm -f data map
    { salvage packed; echo "$code" > code; } | cat > piped
    line="the $file to a pipe by $route"
    test "$(cat code)" = 1 || fail "the exit code is $(cat code)"
    cmp -s "$file.expected" piped || fail "the $file is wrong"
  done
done

# A long old map is replaced, but a file that the map is only appended to isn't an old map.
cp map.expected map
expect_exit 1 '"$PROGRAM" salvage packed data map --lost-file list'
cmp map.expected map
echo earlier > log
expect_exit 1 '"$PROGRAM" salvage packed /dev/null /dev/stdout --lost-file list >> log'
{ echo earlier; cat map.expected; } | cmp - log

# The map never replaces the data or gets mixed into it, whatever names they go by.
for outputs in '- /dev/stdout' '/dev/stdout -' '- out' 'out -'; do
  expect_exit 2 "\"\$PROGRAM\" salvage packed $outputs > out"
  expect_message 'have to differ'
done
expect_exit 0 '"$PROGRAM" salvage packed - /dev/stdout | cmp - /dev/null'
expect_message 'have to differ'
ln -s target dangling
expect_exit 2 '"$PROGRAM" salvage packed dangling target'
expect_message 'have to differ'
seq 1 400000 | cmp - target

# Both may go to /dev/null, which holds nothing that could be spoiled.
expect_exit 0 '"$PROGRAM" salvage packed /dev/null - > /dev/null'

# With no frame to use, what the output held is kept by every route. Only a stream isn't refused.
ln -s data link
for route in '2 data' '2 link' '2 data >> data' '2 data 2>> data' '2 data 2<> data' '1 - >> data' \
  '1 - 1<> data' '1 /dev/stdout >> data' '1 /dev/stderr 2>> data' '1 link >> data'; do
  echo earlier > data
  run "\"\$PROGRAM\" salvage list ${route#? } map"
  test "$code" = "${route%% *}" || fail "the exit code is $code"
  echo earlier | cmp -s - data || fail "the output has changed"
done

finish
