#!/bin/sh
# Searches long captures with the built program: a loop, and calls that never return.
set -eu
. "$(dirname "$0")/helpers.sh"

loop_for 11000000 | "$PROGRAM" --find write:0201 --calls > out
expect_count hits 200000 "$(grep -c '^ >.*INC $0201' out)"
expect_count callers 200000 "$(grep -c ' in interrupt timer from F00C' out)"
expect_count "lines, with the heading and the gaps" 600000 "$(wc -l < out)"

# One hit in the middle has the most lines that can be asked for on each side.
{
  loop_for 550000
  turn_with_heater_off
  loop_for 550000
} > once.txt
"$PROGRAM" once.txt | grep -B 10000 -A 10000 'W C001=00' > expected
"$PROGRAM" --find write:C001=00 --before 10000 --after 10000 once.txt | sed '1d; s/>/ /' > out
cmp expected out

# A routine calls itself a million times, and the stack only holds the last 128 return addresses.
awk 'BEGIN {
  for (i = 0; i < 1000000; i++) {
    top = 511 - 2 * (i % 128)
    printf "R F100 51\nR F101 00\nR F102 F1\nR F103 00\nW %04X F1\nW %04X 03\nR F104 00\n", top, top - 1
  }
  print "R F000 00"
}' | "$PROGRAM" --find reset --calls > out
expect_count callers 128 "$(grep -c ' in CALL $F100 from F100' out)"
expect_count "the innermost" 6999994 "$(sed -n '3s/.* at cycle //p' out)"
