#!/bin/sh
# Searches long captures with the built program: a loop, and calls that never return.
set -eu
examples=$(dirname "$0")/../examples

expect_count() {
  [ "$2" = "$3" ] || { echo "$1: expected $2, but got $3"; exit 1; }
}

# The example's cycles 4 to 58 are one turn of its loop, and 200,000 turns are 11 million cycles.
turn=$(grep -v '^#' "$examples/kiln.txt" | sed -n 5,59p)
yes "$turn" | head -n 11000000 | "$PROGRAM" --find write:0201 --calls > out
expect_count hits 200000 "$(grep -c '^ >.*INC $0201' out)"
expect_count callers 200000 "$(grep -c ' in interrupt timer from F00C' out)"
expect_count "lines, with the heading and the gaps" 600000 "$(wc -l < out)"

# One hit in the middle has the most lines that can be asked for on each side.
{
  yes "$turn" | head -n 550000
  echo "$turn" | sed 's/W C001 01/W C001 00/'
  yes "$turn" | head -n 550000
} > once.txt
"$PROGRAM" once.txt | grep -B 10000 -A 10000 'W C001=00' > expected
"$PROGRAM" --find write:C001=00 --before 10000 --after 10000 once.txt | sed '1d; s/>/ /' > out
cmp expected out

# A routine calls itself a million times, and the stack only holds the last 128 return addresses.
awk 'BEGIN {
  for (i = 0; i < 1000000; i++) {
    top = 511 - 2 * (i % 128)
    printf "R F100 51\nR F101 00\nR F102 F1\nR F103 00\nW %04X F1\nW %04X 03\nR F104 00\n", top, top - 1
  }
  print "R F000 00"
}' | "$PROGRAM" --find reset --calls > out
expect_count callers 128 "$(grep -c ' in CALL $F100 from F100' out)"
expect_count "the innermost" 6999994 "$(sed -n '3s/.* at cycle //p' out)"
