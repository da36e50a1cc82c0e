#!/bin/sh
# Tries every command of $PROGRAM with one file as both an input and an output, by every way of
# naming each. The command has to refuse, and leave the file as it was.
. "$(dirname "$0")/helpers.sh"

seq 1 5000 | "$PROGRAM" pack - packed
echo '# no sectors' > list
touch file
ln file hard
ln -s file soft

for command in 'pack IN OUT' 'unpack IN OUT' 'salvage IN OUT map' 'salvage IN data OUT' \
  'salvage packed OUT map --lost-file IN' 'salvage packed data OUT --lost-file IN' 'scan IN OUT' \
  'scan packed OUT --lost-file IN' 'gather IN OUT' 'gather packed OUT --lost-file IN' \
  'pack IN OUT --repeatable'; do
  case $command in *--lost-file*) contents=list ;; *) contents=packed ;; esac
  for input in file soft hard '- < file' '- <> file' '/dev/stdin < file' '/dev/fd/4 4< file'; do
    case "$contents $input" in 'list -'*) continue ;; esac  # A list can't be a dash.
    for output in ./file soft hard '- >> file' '- 1<> file' '/dev/stdout >> file' \
      '/dev/fd/3 3<> file'; do
      # Scan only writes to standard output, so it takes just the redirection.
      case "$command $output" in scan*' - '*) output=${output#-} ;; scan*) continue ;; esac
      for wrapper in '' skip_a_byte; do
        cat "$contents" > file
        ln -f file hard
        run "$wrapper $(command_line "$command" "$input" "$output")" < /dev/null
        test "$code" = 2 && grep -q 'would overwrite an input' err || fail "it wasn't refused"
        cmp -s "$contents" file || fail "the input has changed"
      done
    done
  done
done

finish
