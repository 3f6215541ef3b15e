# What the scripts share. It has no #! line, so it isn't run as a script of its own.
examples=$(dirname "$0")/../examples

# The example's cycles 4 to 58 are one turn of its loop, and 200,000 turns are 11 million cycles.
turn=$(grep -v '^#' "$examples/kiln.txt" | sed -n 5,59p)

# Prints that many cycles of the loop.
loop_for() {
  yes "$turn" | head -n "$1"
}

# Prints one turn that switches the heater off, which no other turn does.
turn_with_heater_off() {
  echo "$turn" | sed 's/W C001 01/W C001 00/'
}

# Takes what's counted, the expected count and the actual one.
expect_count() {
  [ "$2" = "$3" ] || { echo "$1: expected $2, but got $3"; exit 1; }
}

# Runs a command, saves what it prints in the files out and err, and checks its exit code.
expect_exit() {
  expected_code=$1
  shift
  code=0
  "$@" > out 2> err || code=$?
  if [ "$code" != "$expected_code" ]; then
    echo "$*: expected exit code $expected_code, but got $code: $(cat err)"
    exit 1
  fi
}

expect_text() {
  grep -qF -- "$2" "$1" || { echo "expected '$2' in $1, but got: $(cat "$1")"; exit 1; }
}
