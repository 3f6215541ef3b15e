import ./decoder { Decoder }
import ./machine { Machine }

fn lines_of(run: Machine, end: Int, view: View = :events) -> List<Text> {
  var decoder = Decoder(), listing = Listing(view)
  for sample in run.samples()[..end] { decoder.push(sample, verdict => listing.add(verdict)) }
  decoder.finish(verdict => listing.add(verdict))
  listing.output.utf8_lossy().lines().map(line => "{line}")
}

// Runs a store to get the decoder in step, and returns the next line from its address on.
fn line_of(code: List<u8>) -> Text {
  var run = machine.with_program([(0xF000, [0x28, 0x00, 0x02] + code), (0x0100, [4, 0x34, 0x12])])
  run.run_until(30)
  line = lines_of(run, 30).first_where(each => each.contains("  F003  ")) else panic("not listed")
  expect line.starts_with("         5 ")
  line[21..]
}

test line_of {
  [0x01]             => "F003  01        INA"
  [0x08]             => "F003  08        MUL"
  [0x12, 0x0A]       => "F003  12 0A     SUB #$0A"
  [0x18, 0xCD, 0xAB] => "F003  18 CD AB  LDP #$ABCD"
  [0x21, 0x01, 0x01] => "F003  21 01 01  ADD $0101   R 0101=34"
  [0x28, 0x01, 0xC0] => "F003  28 01 C0  STA $C001   W C001=00"
  [0x2B, 0x02, 0x01] => "F003  2B 02 01  DEC $0102   R 0102=12  W 0102=11"
  [0x30]             => "F003  30        LDA (P)     R 0000=00"
  [0x31]             => "F003  31        STA (P)     W 0000=00"
  [0x32]             => "F003  32        PSH         W 01FF=00"
  [0x33]             => "F003  33        POP         R 0100=04"
  [0x40, 0x10]       => "F003  40 10     BEQ $F015   not taken"
  [0x41, 0x80]       => "F003  41 80     BNE $EF85   taken"
  [0x50, 0x00, 0xE0] => "F003  50 00 E0  JMP $E000"
  [0x51, 0x00, 0xE0] => "F003  51 00 E0  CALL $E000  W 01FF=F0  W 01FE=06"
  [0x52]             => "F003  52        RET         R 0100=04  R 0101=34"
  [0x53]             => "F003  53        RTI         R 0100=04  R 0101=34  R 0102=12"
}

test "an interrupt is listed at the instruction that it held up" {
  var run = machine.with_program([(0xF000, [0x28, 0x00, 0x02, 0x01]), (0xFFFE, [0x00, 0xE0])])
  run.run_instruction()
  run.interrupt(0xFFFE)
  run.run_until(30)
  lines = lines_of(run, 30)
  expect lines.has(
    "         5       11  F003  interrupt overheat    "
      + "W 01FF=F0  W 01FE=03  W 01FD=00  R FFFE=00  R FFFF=E0"
  )
  expect not lines.any(line => line.contains("INA"))
}

test "an uncertain stretch is marked, and so is each thing that may have run in it" {
  code: List<u8> = [0x28, 0x00, 0x02, 0x41, 0x02, 0x00, 0x40, 0x50, 0x58, 0xF0]
  var run = machine.with_program([(0xF000, code), (0xF058, [0x32])])
  run.run_until(30)
  lines = lines_of(run, 30)
  start = lines.find("-- uncertain from cycle 6") else panic("not marked")
  expect lines[start + 1..start + 8] == [
    "?        5        7  F003  41 02     BNE $F007   not taken",
    "?        5        7  F003  41 02     BNE $F007   taken",
    "?        8        9  F005  00        NOP",
    "?       10       12  F006  40 50     BEQ $F058   taken",
    "?        9       12  F007  50 58 F0  JMP $F058",
    "-- certain from cycle 13",
    "        14       15  F058  32        PSH         W 01FF=00",
  ]
}

test "the cycles' view has one line for each cycle, with its true label or else `uncertain`" (
  seed: Int,
) {
  run = machine.random_run(seed, 120)
  rows = lines_of(run, 100, :cycles)[1..].filter(line => not line.starts_with("--"))
  expect rows.size == 100
  for cycle, row in rows {
    truth = run.cycles[cycle]
    role = if truth.settled < 100 { truth.role.name } else { "queued" }
    expect row[..10].trim().to_int() == cycle
    expect row[23..] == role or (row[23..].starts_with("uncertain (") and row.contains(role))
  }
}

test "a cycle's line shows the bus, and what an uncertain label may be" {
  var run = machine.with_program([(0xF000, [0x28, 0x00, 0x02, 0x08, 0x41, 0x01])])
  run.run_until(20)

  // In the last cycle, the processor may be taking the opcode at $F006 or starting an interrupt.
  expect lines_of(run, 14, :cycles).last_items(11) == [
    "         6  R F005=01  operand",
    "-- uncertain from cycle 7",
    "         7  R F006=00  uncertain (opcode or queued)",
    "-- certain from cycle 8",
    "         8  R F007=00  queued",
    "         9  -          idle",
    "        10  -          idle",
    "        11  R F008=00  queued",
    "        12  R F009=00  queued",
    "-- uncertain from cycle 13",
    "        13  -          idle",
  ]
}
