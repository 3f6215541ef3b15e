#!/bin/sh
# Runs long captures through the built program: loops, a runaway, resets and a stuck bus.
set -eu
. "$(dirname "$0")/helpers.sh"

loop_for 11000000 > loop.txt
"$PROGRAM" loop.txt > out
expect_count interrupts 200000 "$(grep -c '^ .*interrupt timer' out)"
expect_count "skipped instructions" 0 "$(grep -c 'LDA #$00' out)"
rm loop.txt

# A pipe hands over a binary capture in pieces that end partway through a cycle.
records=$(echo "$turn" | while read -r strobe address byte; do
  case $strobe in R) bits=1 ;; W) bits=2 ;; *) bits=0 address=0 byte=0 ;; esac
  printf '\\%03o' $((0x$address % 256)) $((0x$address / 256)) $((0x$byte)) $bits
done)
loop_for 110000 | "$PROGRAM" > from_text
for _ in $(seq 2000); do printf "$records"; done | dd obs=1001 2> err | "$PROGRAM" --binary > out
cmp from_text out

# With $10 on the data bus the processor never jumps, and each byte may be an opcode or an operand.
awk 'BEGIN { for (i = 0; i < 1000000; i++) printf "R %04X 10\n", i % 65536 }' > runaway.txt
"$PROGRAM" --cycles runaway.txt > out
expect_count "uncertain cycles" 999999 "$(grep -c '=10  uncertain' out)"
expect_count "the last fetch, which nothing has taken" 1 "$(grep -c '=10  queued' out)"

# A watchdog resets the processor within each interrupt, and it jumps back to the loop.
cut_short=$(loop_for 30; printf 'R F00%s\n' '0 50' '1 20' '2 F0' '3 00' '4 00')
yes "$cut_short" | head -n 3500000 | "$PROGRAM" > out
expect_count resets 100000 "$(grep -c '^ .*F000  reset' out)"
expect_count "abandoned interrupts" 0 "$(grep -c interrupt out)"

yes 'R 0100 00' | head -n 200000 | expect_exit 1 "$PROGRAM" --cycles
expect_count "labelled cycles" 200000 "$(grep -c 'R 0100=00  [a-z]' out)"
