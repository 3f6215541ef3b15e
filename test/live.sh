#!/bin/sh
# Pipes captures into the built program, and looks at its output before the input ends.
set -eu
. "$(dirname "$0")/helpers.sh"

# Waits until `out` has that many lines with the text. The limit is far more than the second that's
# promised, to allow for a busy machine, but the input never ends meanwhile.
await_lines() {
  for _ in $(seq 200); do
    [ "$(grep -c -- "$2" out)" -lt "$1" ] || return 0
    sleep 0.1
  done

  echo "expected $1 lines with '$2', but got $(grep -c -- "$2" out)" > failure
}

# The analyzer pauses.
: > out
{
  for _ in $(seq 100); do cat "$examples/door.txt"; done
  await_lines 290 'W C001='
} | "$PROGRAM" --find write:C001 >> out

# It goes on sending, and the one hit is followed by cycles that print nothing.
: > out
{
  turn_with_heater_off
  yes "$turn" &
  await_lines 1 'W C001=00'
  kill $!
} | "$PROGRAM" --find write:C001=00 >> out 2> err || true  # The last line may be cut short.

[ ! -e failure ] || { cat failure; exit 1; }
