#!/bin/sh
# Tests the output and exit codes of the built program, $PROGRAM. It runs in an empty folder.
set -eu
. "$(dirname "$0")/helpers.sh"

expect_exit 0 "$PROGRAM" "$examples/kiln.txt"
diff "$examples/kiln.out" out

expect_exit 2 "$PROGRAM" missing
expect_text err 'no such file or folder'

expect_exit 3 sh -c '"$PROGRAM" "$1" > /dev/full' sh "$examples/kiln.txt"
expect_text err 'the output is incomplete'
