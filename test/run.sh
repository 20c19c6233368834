#!/bin/sh
# Tries the built command in an empty folder.
set -eu

examples=$PWD/examples
. test/support/command.sh

for name in insured-maker warehouse-fire; do
  cp "$examples/$name.json" case.json
  "$PROGRAM" case.json > report.txt
  diff "$examples/$name.txt" report.txt
done

code=0
"$PROGRAM" missing.json 2> err || code=$?
[ "$code" = 2 ]
grep -q 'no such file or folder' err

code=0
"$PROGRAM" case.json > /dev/full 2> err || code=$?
[ "$code" = 3 ]
grep -q 'the output is incomplete' err
