#!/bin/sh
# Runs the built program, $PROGRAM, on the examples. It starts in an empty folder.
set -eu
project=$(dirname "$0")/..

"$PROGRAM" "$project/example/small.txt" > out
diff "$project/test/printouts/small.out" out

code=0
"$PROGRAM" missing > out 2> err || code=$?
test "$code" = 2
test ! -s out
grep -q 'no such file or folder' err

# Pages that couldn't be printed aren't taken for a success.
if [ -w /dev/full ]; then
  code=0
  "$PROGRAM" "$project/example/small.txt" > /dev/full 2> err || code=$?
  test "$code" = 3
  grep -q 'the output is incomplete' err
fi

"$PROGRAM" "$project/example/company.txt" "$project/example/scooter.txt" --out sheets > out
grep -q '^H2 .* 城市 城市Plus$' out
test "$(ls sheets | wc -l)" -eq 17

# The range extender is 240 mm from the splice, and may have to feed the 25 A controller alone.
grep -q ',BAT+,红,4,280,S1,EXTENDER.1,240,40,25' sheets/H4-cutting-list.csv
