#!/bin/sh
# Tries the built command in an empty folder.
set -eu

examples=$PWD/examples
readme=$PWD/README.md
. test/support/command.sh

for name in first-case insured-maker warehouse-fire; do
  cp "$examples/$name.json" case.json
  "$PROGRAM" case.json > report.txt
  diff "$examples/$name.txt" report.txt
done

# Prints the README's first block in the language $1.
first_block() {
  awk -v start="\`\`\`$1" 'inside && /^```/ { exit } inside; $0 == start { inside = 1 }' "$readme"
}

first_block json | diff "$examples/first-case.json" -
first_block text | diff "$examples/first-case.txt" -

code=0
"$PROGRAM" missing.json 2> err || code=$?
[ "$code" = 2 ]
grep -q 'no such file or folder' err

code=0
"$PROGRAM" case.json > /dev/full 2> err || code=$?
[ "$code" = 3 ]
grep -q 'the output is incomplete' err
