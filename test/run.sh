#!/bin/sh
# Tests the output and exit codes of the built program, $PROGRAM. It runs in an empty folder.
set -eu
scenarios=$(dirname "$0")/../scenarios

"$PROGRAM" run "$scenarios/vanished.loan" > out
grep -qxF 'Final record: version 2 (Lima, 2027-07-01 to 2027-10-31)' out

# A run repeats exactly, from a file or from standard input.
"$PROGRAM" run - < "$scenarios/vanished.loan" | diff out -

code=0
"$PROGRAM" run missing 2> err || code=$?
[ "$code" = 2 ]
grep -qF 'no such file or folder' err
