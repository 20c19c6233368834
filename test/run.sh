#!/bin/sh
# Tries the built program, $PROGRAM, in an empty folder.
set -eu

echo '{"damages": 100, "companies": [{"name": "Acme", "fault": 100}]}' > case.json
"$PROGRAM" case.json | grep -q 'Acme.*100.00'

code=0
"$PROGRAM" missing.json 2> err || code=$?
[ "$code" = 2 ]
grep -q 'no such file or folder' err
