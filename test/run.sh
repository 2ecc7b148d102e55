#!/bin/sh
# Tests the output and exit codes of the built program, $PROGRAM. It runs in an empty folder.
set -eu

samples=$(dirname "$0")/../samples

"$PROGRAM" "$samples/scrimmage.txt" > out
diff "$samples/scrimmage.out" out

# A basket from the bench, added as the last line.
{ cat "$samples/scrimmage.txt"; echo 'H00 2+'; } > bench.txt
code=0
"$PROGRAM" - < bench.txt > out 2> err || code=$?
test "$code" = 1
test ! -s out
echo "courtside: line $(grep -c '' bench.txt): H00 is on the bench" | diff - err
