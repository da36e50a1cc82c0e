#!/bin/sh
# Runs README.md's examples with the built program, $PROGRAM, and checks that they print as shown.
. "$(dirname "$0")/helpers.sh"

flotsam() {
  "$PROGRAM" "$@"
}

# A packed file's id is random.
hide_ids() {
  sed -E 's/^[0-9a-f]{8} /ID /'
}

sed -n '/^```console$/,/^```$/p' "$(dirname "$0")/../README.md" | grep -v '^```' > examples
grep -q '^\$ flotsam salvage' examples

sed -n 's/^\$ //p' examples | while read -r example; do
  printf '$ %s\n' "$example"
  run "$example" < /dev/null
  cat err
done | hide_ids > printed
hide_ids < examples | diff - printed
