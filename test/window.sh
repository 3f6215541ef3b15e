#!/bin/sh
# Shows windows of a long capture with the built program.
set -eu
. "$(dirname "$0")/helpers.sh"

loop_for 11000000 > loop.txt

"$PROGRAM" loop.txt | awk 'NR == 1 || (/^ / && $2 >= 9000000 && $1 <= 9100000)' > expected
"$PROGRAM" --from 9000000 --to 9100000 loop.txt > out
cmp expected out

# Damage in the last cycle is counted, long after the window has ended.
"$PROGRAM" --to 100 loop.txt > expected
echo '-- unexplained cycles after the window: 1, the first at cycle 11000000' >> expected
echo 'W 0300 00' >> loop.txt
expect_exit 1 "$PROGRAM" --to 100 loop.txt
cmp expected out
