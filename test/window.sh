#!/bin/sh
# Shows windows of a long capture with the built program.
set -eu
examples=$(dirname "$0")/../examples

# The example's cycles 4 to 58 are one turn of its loop, and 200,000 turns are 11 million cycles.
turn=$(grep -v '^#' "$examples/kiln.txt" | sed -n 5,59p)
yes "$turn" | head -n 11000000 > loop.txt

"$PROGRAM" loop.txt | awk 'NR == 1 || (/^ / && $2 >= 9000000 && $1 <= 9100000)' > expected
"$PROGRAM" --from 9000000 --to 9100000 loop.txt > out
cmp expected out

# Damage in the last cycle is counted, long after the window has ended.
"$PROGRAM" --to 100 loop.txt > expected
echo '-- unexplained cycles after the window: 1, the first at cycle 11000000' >> expected
echo 'W 0300 00' >> loop.txt
code=0
"$PROGRAM" --to 100 loop.txt > out 2> err || code=$?
cmp expected out
[ "$code" = 1 ] || { echo "expected exit code 1, but got $code"; exit 1; }
