#!/bin/sh
# Runs the built program, $PROGRAM, on the example genome.
set -eu
project=$(dirname "$0")/..

"$PROGRAM" "$project/examples/invented.fasta" 501-600 -n 2 > out
diff "$project/testdata/two_pairs.txt" out

code=0
"$PROGRAM" "$project/examples/invented.fasta" 7901-8000 > out || code=$?
test "$code" = 1
grep -q 'No pair meets your limits' out

# A report that can't be written isn't taken for a result.
if [ -w /dev/full ]; then
  code=0
  "$PROGRAM" "$project/examples/invented.fasta" 501-600 > /dev/full 2> err || code=$?
  test "$code" = 3
  grep -q 'the output is incomplete' err
fi
