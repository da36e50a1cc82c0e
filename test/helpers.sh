# What the scripts in this folder share. Each starts in an empty folder, with the built program's
# path in $PROGRAM. This file has no #! line, so it isn't run as a test itself.
set -eu

# Runs a line of shell. Leaves that in $line, its exit code in $code, and its standard error in the
# file err.
run() {
  line=$1
  code=0
  eval "$line" 2> err || code=$?
}

# Runs a line of shell, and stops the script unless it exits with this code.
expect_exit() {
  run "$2"
  test "$code" = "$1" || { echo "$line: expected exit code $1, but got $code: $(cat err)"; exit 1; }
}

# Stops the script unless the line that was just run printed this to standard error.
expect_message() {
  grep -qF -- "$1" err || { echo "$line: expected '$1', but got: $(cat err)"; exit 1; }
}

# Reports what's wrong with $line, and goes on to the other cases. `finish` then fails the script.
failures=0
fail() {
  echo "$line: $1"
  failures=$((failures + 1))
}

finish() {
  test "$failures" = 0
}

# Prints a line that runs the program with these arguments, with a route for each of IN and OUT.
command_line() {
  echo "\"\$PROGRAM\" $1" | sed "s|IN|$2|; s|OUT|${3-}|"
}

# Runs a command once some of its standard input has been read.
skip_a_byte() {
  dd bs=1 count=1 of=/dev/null 2> /dev/null
  "$@"
}

# Prints the id in a packed file's first frame.
id_of() {
  od -An -tx1 -j6 -N4 "$1" | awk '{ print $4 $3 $2 $1 }'
}
