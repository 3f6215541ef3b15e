import ./capture
import ./machine { Code }

fn follow(starts: [Candidate], samples: [Sample]) -> List<Candidate> {
  var candidates = copy starts
  for sample in samples {
    var survivors = List<Candidate>()
    for candidate in candidates {
      for guess in candidate.guesses() {
        if candidate.advance(sample, guess) is some((next, _)) { survivors.push_unique(next) }
      }
    }

    candidates = survivors
  }

  candidates
}

// The cycles are separated by commas. Only the last one may be the one that doesn't fit.
fn fits(cycles: Str, starts: [Candidate] = [after_reset]) -> Bool {
  samples = cycles.split(',').filter_map(line => capture.parse_line(line))
  expect not follow(starts, samples[..samples.size - 1]).is_empty()
  not follow(starts, samples).is_empty()
}

test "fetches are in sequence, and pause only while the queue is full" {
  expect fits("R F000 08, R F001 00, R F002 00, R F003 00, R F004 00, -")
  expect not fits("R F000 08, R F001 00, R F002 00, R F003 00, R F004 00, R F005 00")
  expect not fits("R F000 08, R F001 00, R F002 00, -")
  expect not fits("R F000 08, R F002 00")
}

test "an undefined opcode contradicts a candidate only when it would run" {
  expect fits("R F000 10, R F001 FF, R F002 00, R F003 00, R F004 00")
  expect not fits("R F000 FF, R F001 00, R F002 00")
}

test "a load or a store goes to its operand" {
  expect fits("R F000 20, R F001 34, R F002 12, R F003 00, R 1234 56")
  expect not fits("R F000 20, R F001 34, R F002 12, R F003 00, {each("R 1235 56", "W 1234 56")}")
  expect fits("R F000 28, R F001 34, R F002 12, R F003 00, W 1234 56")
  expect not fits("R F000 28, R F001 34, R F002 12, R F003 00, {each("W 1334 56", "R 1234 56")}")
}

test "a branch goes on from its target or from where it was, and nowhere else" {
  branch = "R F000 40, R F001 10, R F002 00, R F003 00"
  expect fits("{branch}, R F012 00") and fits("{branch}, R F004 00")
  expect not fits("{branch}, R F013 00")
}

test "a call pushes the address after it, in the stack's page" {
  call = "R F000 51, R F001 00, R F002 E0, R F003 00"
  expect fits("{call}, W 01FF F0, W 01FE 03, R F004 00, R E000 00")
  expect not fits("{call}, {each("W 02FF F0", "W 01FF F1", "W 01FF F0, W 01FE 04")}")
}

test "each push is just below the last, and each pop just above, even if the start was missed" {
  expect fits("W 0100 F0, W 01FF 00, W 01FE 04, R FFFC 34", at_start)
  expect not fits("W 0100 F0, W {each("0100", "0101", "01FE", "00FF")} 00", at_start)
  expect not fits("W 0100 F0, W 01FF 00, W {each("01FF", "0100", "01FD")} 04", at_start)

  popped = "R F000 53, R F001 00, R 01FE 04, R 01FF 34"
  expect fits("{popped}, R 0100 12")
  expect not fits("{popped}, R {each("01FF", "01FE", "0101", "0200")} 12")
}

test "a return goes to the address that it popped" {
  popped = "R F000 52, R F001 00, R 01FE 34, R 01FF 12, R F002 00"
  expect fits("{popped}, R 1234 00") and not fits("{popped}, R 1235 00")
  expect not fits("R F000 52, R F001 00, R 02FE 34")
}

test "an interrupt reads both bytes of one vector, and goes there" {
  pushed = "R F000 00, W 01FF F0, W 01FE 00, W 01FD 04"
  expect fits("{pushed}, R FFFC 34, R FFFD 12, R F001 00, R 1234 00")
  expect not fits("{pushed}, {each("R FFF8 34", "R FFFC 34, R FFFF 12")}")
  expect not fits("{pushed}, R FFFC 34, R FFFD 12, R F001 00, R 3412 00")
}

test "so does an interrupt that began before the capture" {
  pushed = "W 01FF F0, W 01FE 00, W 01FD 04"
  expect fits("{pushed}, R FFFC 34, R FFFD 12, R F001 00, R 1234 00", at_start)
  expect not fits("{pushed}, R FFFA 34, R FFFD 12", at_start)
  expect not fits("{pushed}, R FFFC 34, R FFFD 12, R F001 00, R 7777 00", at_start)
}

test "a real run is never contradicted, wherever the capture begins" (
  seed: Int,
  code: Code,
  start: u8,
) {
  samples = machine.random_run(seed, 300, code).samples()
  expect not follow(at_start, samples[start..]).is_empty()
}
