fn read_cycle(text: Str) -> Cycle? { Bound.read(text)?.cycle }

test read_cycle {
  "0"                         => 0
  "000"                       => 0
  "0000000000000000000000026" => 26
  "5000000000"                => 5_000_000_000
  "9223372036854775808"       => Int.max_value()
  ""                          => none
  "-1"                        => none
  "+1"                        => none
  "1.0"                       => none
  "0x10"                      => none
  " 1"                        => none
  "99999999999999999999x"     => none
}

test "a window is refused just if it ends before it begins, however long its numbers are" {
  rising = [
    "00", "009", "10", "9223372036854775807", "99999999999999999999", "100000000000000000000",
  ]
  (from, to) = (each(0..rising.size), each(0..rising.size))
  expect (Window.between(Bound.read(rising[from]), Bound.read(rising[to])) is none) == (from > to)
}

expect Window.between(none, none) == whole_capture
expect Window.between(none, Bound.read("0")) == Window { from: 0, to: 0 }
expect Window.between(Bound.read("7"), none) == Window { from: 7, to: Int.max_value() }
