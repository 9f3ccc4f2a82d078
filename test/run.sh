#!/bin/sh
# Runs the built program, $PROGRAM, on the examples. It starts in an empty folder.
set -eu
project=$(dirname "$0")/..

"$PROGRAM" "$project/example/small.txt" > out
diff "$project/test/small.out" out

code=0
"$PROGRAM" missing > out 2> err || code=$?
test "$code" = 2
test ! -s out
grep -q 'no such file or folder' err
