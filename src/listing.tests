import ./capture { Sample }
import ./helpers { after_store, each_verdict, listing_of, rows_of, run_of }
import ./machine { Action, Code, Machine }
import ./window_model { Choice }

fn lines_of(run: Machine, end: Int, view: View = :events) -> List<Text> {
  listing_of(run.samples()[..end], view)
}

// The line of the code's first instruction, from its address on.
fn line_of(code: List<u8>) -> Text {
  run = run_of(code, 30, [(0x0100, [4, 0x34, 0x12])])
  line = lines_of(run, 30).first_where(each => each.contains("  F003  ")) else panic("not listed")
  expect line.starts_with("         5 ")
  line[21..]
}

test line_of {
  [0x01]             => "F003  01        INA"
  [0x08]             => "F003  08        MUL"
  [0x12, 0x0A]       => "F003  12 0A     SUB #$0A"
  [0x18, 0xCD, 0xAB] => "F003  18 CD AB  LDP #$ABCD"
  [0x21, 0x01, 0x01] => "F003  21 01 01  ADD $0101   R 0101=34"
  [0x28, 0x01, 0xC0] => "F003  28 01 C0  STA $C001   W C001=00"
  [0x2B, 0x02, 0x01] => "F003  2B 02 01  DEC $0102   R 0102=12  W 0102=11"
  [0x30]             => "F003  30        LDA (P)     R 0000=00"
  [0x31]             => "F003  31        STA (P)     W 0000=00"
  [0x32]             => "F003  32        PSH         W 01FF=00"
  [0x33]             => "F003  33        POP         R 0100=04"
  [0x40, 0x10]       => "F003  40 10     BEQ $F015   not taken"
  [0x41, 0x80]       => "F003  41 80     BNE $EF85   taken"
  [0x50, 0x00, 0xE0] => "F003  50 00 E0  JMP $E000"
  [0x51, 0x00, 0xE0] => "F003  51 00 E0  CALL $E000  W 01FF=F0  W 01FE=06"
  [0x52]             => "F003  52        RET         R 0100=04  R 0101=34"
  [0x53]             => "F003  53        RTI         R 0100=04  R 0101=34  R 0102=12"
}

test "an interrupt is listed at the instruction that it held up" {
  var run = after_store([0x01], [(0xFFFE, [0x00, 0xE0])])
  run.run_instruction()
  run.interrupt(0xFFFE)
  run.run_until(30)
  lines = lines_of(run, 30)
  expect lines.has(
    "         5       11  F003  interrupt overheat    "
      + "W 01FF=F0  W 01FE=03  W 01FD=00  R FFFE=00  R FFFF=E0"
  )
  expect not lines.any(line => line.contains("INA"))
}

// It's uncertain from cycle 6 to 12, where the lines of two readings overlap.
fn two_readings(cycles: Int) -> List<Sample> {
  run_of([0x41, 0x02, 0x00, 0x40, 0x50, 0x58, 0xF0], cycles, [(0xF058, [0x32])]).samples()
}

test "an uncertain stretch is marked, and so is each thing that may have run in it" {
  lines = listing_of(two_readings(30)[..30])
  start = lines.find("-- uncertain from cycle 6") else panic("not marked")
  expect lines[start + 1..start + 8] == [
    "?        5        7  F003  41 02     BNE $F007   not taken",
    "?        5        7  F003  41 02     BNE $F007   taken",
    "?        8        9  F005  00        NOP",
    "?       10       12  F006  40 50     BEQ $F058   taken",
    "?        9       12  F007  50 58 F0  JMP $F058",
    "-- certain from cycle 13",
    "        14       15  F058  32        PSH         W 01FF=00",
  ]
}

// The cycles are separated by commas.
fn unmarked_lines(cycles: Str, view: View) -> List<Text> {
  rows_of(cycles.split(',').filter_map(line => capture.parse_line(line)), view)
}

test "an operand that was seen rules out a reading, though its opcode came before the capture" {
  // The write isn't to $05nn, so 05 is no part of its address, and must be an opcode.
  cycles = "R F019 05, R F01A 01, R F01B 41, W 1CD2 07, R F01C 02, R F01D 05"
  expect unmarked_lines(cycles, :events) == ["         4        5  F019  05        INP"]
}

test "an address that was pushed before the first fetch is checked against it" {
  cycles = "W 01F0 23, W 01EF 45, W 01EE 04, R FFFA 32, R FFFB 11, R 2B46 06"
  expect unmarked_lines(cycles, :cycles)[5] == "         5  R 2B46=06  unexplained"
}

test "a reset is listed after a line that ends in its cycle, whichever reading is found first" {
  // Had the branch not been taken, only a reset could explain the last cycle.
  var run = machine.with_program([(0xF000, [0x18, 0x00, 0xF0, 0x31, 0x41, 0x02, 0x10, 0x10, 0x30])])
  run.run_until(12)
  expect lines_of(run, 12).last_items(2) == [
    "?       10       11  F008  30        LDA (P)     R F000=00",
    "?       11       11  F000  reset",
  ]
}

fn hex(number: Int, width: Int) -> Text { number.hex(width).upper_ascii() }

fn bus_text(sample: Sample) -> Text {
  if sample.strobe is :idle { return "-" }
  "{if sample.strobe is :read { "R" } else { "W" }} {hex(sample.address, 4)}={hex(sample.byte, 2)}"
}

// This is written from PROCESSOR.md, and deliberately doesn't use the table in isa.stet.
fn assembly_of(action: Action) -> Text {
  opcode = Int(action.bytes[0])
  operand = "$" + action.bytes[1..].reversed().map(byte => hex(byte, 2)).join("")
  arithmetic = ["LDA", "ADD", "SUB", "AND", "CMP"]
  match opcode {
    0x00..=0x08 => ["NOP", "INA", "DEA", "TAB", "TBA", "INP", "EI", "DI", "MUL"][opcode]
    0x10..=0x14 => "{arithmetic[opcode - 0x10]} #{operand}"
    0x18 => "LDP #{operand}"
    0x20..=0x24 => "{arithmetic[opcode - 0x20]} {operand}"
    0x28 => "STA {operand}"
    0x2A..=0x2B => "{["INC", "DEC"][opcode - 0x2A]} {operand}"
    0x30..=0x33 => ["LDA (P)", "STA (P)", "PSH", "POP"][opcode - 0x30]
    0x40..=0x43 => {
      offset = Int(action.bytes[1])
      target = Int(action.address) + 2 + if offset < 128 { offset } else { offset - 256 }
      "{["BEQ", "BNE", "BCS", "BCC"][opcode - 0x40]} ${hex(target.floor_mod(1 << 16), 4)}"
    }
    0x50..=0x51 => "{["JMP", "CALL"][opcode - 0x50]} {operand}"
    else => ["RET", "RTI"][opcode - 0x52]
  }
}

// The line for something that really ran, without its first column, in a capture that begins at the
// cycle `start`.
fn true_line(run: Machine, action: Action, start: Int) -> Text {
  accesses = run.cycles[action.first..=action.last].filter(
    cycle => cycle.role is :read | :write | :push | :pop | :vector
  )
  var details = accesses.map(cycle => bus_text(cycle.sample)).join("  ")
  if action.bytes is [0x40..=0x43, _] {
    details = if action.jumped { "taken" } else { "not taken" }
  }

  what = if action.is_reset() {
    "reset"
  } else if action.bytes.is_empty() {
    "interrupt {["timer", "door", "overheat"][(accesses[3].sample.address - 0xFFFA) / 2]}"
  } else {
    action.bytes.map(byte => hex(byte, 2)).join(" ").pad_end(10) + assembly_of(action)
  }

  cycles = [action.first, action.last].map(cycle => "{cycle - start}".pad_start(9)).join("")
  "{cycles}  {hex(action.address, 4)}  {what.pad_end(22)}{details}".trim_end()
}

// Lists the cycles from `start` up to `end`, and returns the actions that are listed with no `?`.
fn check_listing(run: Machine, start: Int, end: Int) -> List<Action> {
  lines = rows_of(run.samples()[start..end])
  actions = run.actions.filter(action => start <= action.fetched and action.last < end)
  truth = actions.map(action => true_line(run, action, start))

  // Apart from guesses that are marked as such, it has just what ran: once each, and in order.
  expect lines.filter(line => line[0] != '?' or truth.has(line[1..])).map(line => "{line[1..]}")
    == truth
  actions.filter(action => lines.has(" {true_line(run, action, start)}"))
}

test "the lines say what really ran, in which cycles and with what data" (
  seed: Int,
  code: Code,
  start: u8,
  size: u8,
) {
  _ = check_listing(machine.random_run(seed, 512, code), start, Int(start) + size + 1)
}

test "each opcode is listed by its own name, with no `?`" {
  var opcodes = Set<u8>()
  for seed in 0..8 {
    for action in check_listing(machine.random_run(seed, 500, :odd_operands), 0, 500) {
      opcodes.extend(action.bytes.first_items(1))
    }
  }

  expect opcodes.size == 35
}

test "the cycles' view has one line for each cycle, with its true label or else `uncertain`" (
  seed: Int,
  code: Code,
  start: u8,
) {
  run = machine.random_run(seed, 400, code)
  end = Int(start) + 100
  rows = rows_of(run.samples()[start..end], :cycles)
  expect rows.size == 100
  for cycle, row in rows {
    truth = run.cycles[start + cycle]
    role = if truth.settled < end { truth.role.name } else { "queued" }
    expect row[..23] == "{"{cycle}".pad_start(10)}  {bus_text(truth.sample).pad_end(11)}"
    expect row[23..] == role or (row[23..].starts_with("uncertain (") and row.contains(role))
  }
}

test "a cycle's line shows the bus, and what an uncertain label may be" {
  run = run_of([0x08, 0x41, 0x01], 20)

  // In the last cycle, the processor may be taking the opcode at $F006 or starting an interrupt.
  expect lines_of(run, 14, :cycles).last_items(11) == [
    "         6  R F005=01  operand",
    "-- uncertain from cycle 7",
    "         7  R F006=00  uncertain (opcode or queued)",
    "-- certain from cycle 8",
    "         8  R F007=00  queued",
    "         9  -          idle",
    "        10  -          idle",
    "        11  R F008=00  queued",
    "        12  R F009=00  queued",
    "-- uncertain from cycle 13",
    "        13  -          idle",
  ]
}

type Standing = certain | uncertain | unexplained

// What someone who reads the marks would take each cycle to be. This also expects each mark to be
// news, and to stand just above the lines that it's about.
fn read_marks(lines: [Text], view: View, cycles: Int) -> List<Standing> {
  var standings = List.filled(cycles, Standing.certain), marked = -1, listed = -1
  for line in lines[1..] {
    words = line[1..].words().list()
    if not line.starts_with("--") {
      listed = words[Int(view is :events)].to_int() else panic("no cycle")
      expect listed >= marked
      if line[0] == '?' { expect standings[listed] is :uncertain }
      continue
    }

    cycle = words.filter_map(word => word.to_int())[0]
    expect cycle > max(marked, listed)
    marked = cycle
    standing = Standing.from_name(words[1]) else :unexplained
    expect standing != standings[cycle]
    for edit later in standings[cycle..] {
      later = if standing is :uncertain { :uncertain } else { :certain }
    }

    standings[cycle] = standing
  }

  standings
}

test "the marks show each uncertain stretch and each unexplained cycle" (
  seed: Int,
  code: Code,
  view: View,
  glitches: List<u8>,
) {
  var samples = machine.random_run(seed, 256, code).samples(), expected = List<Standing>()
  for at in glitches { samples[at].strobe = :both }
  each_verdict(samples, verdict => {
    opinion = verdict.opinion
    doubt: Standing = if opinion.labels.has(:unexplained) { :unexplained } else { :uncertain }
    expected.push(if opinion.is_certain { :certain } else { doubt })
  })

  expect read_marks(listing_of(samples, view), view, samples.size) == expected
}

test "a line has a `?` just when some reading lacks it" (seed: Int, code: Code, start: u8) {
  samples = copy machine.random_run(seed, 300, code).samples()[start..Int(start) + 40]
  var expected = List<Bool>()
  each_verdict(samples, verdict => {
    expected.grow_by(verdict.opinion.events.size, not verdict.opinion.is_event_certain)
  })

  lines = rows_of(samples)
  expect lines.map(line => line[0] == '?') == expected
}

test "an uncertain stretch is marked again after an unexplained cycle" {
  glitch = Sample { strobe: :both, address: 0, byte: 0 }
  expect listing_of([capture.idle, glitch, capture.idle], :cycles)[1..] == [
    "-- uncertain from cycle 0",
    "         0  -          idle",
    "-- cycle 1 fits no reading, so the lines just above may be wrong",
    "         1  X 0000=00  unexplained",
    "-- uncertain from cycle 2",
    "         2  -          idle",
  ]
}

test "an empty capture prints nothing" { expect listing_of([], each(View.all)).is_empty() }

test "a window is what a plain cut of the full listing gives" (
  seed: Int,
  code: Code,
  view: View,
  glitches: List<u8>,
  choice: Choice,
) {
  var samples = machine.random_run(seed, 256, code).samples()
  for at in glitches { samples[at].strobe = :both }
  shown = choice.window(samples.size)
  expect listing_of(samples, view, shown)
    == window_model.cut(listing_of(samples, view), samples.size, shown)
}

test "every window of a short capture is right, wherever it's damaged" {
  var samples = two_readings(20)
  if edit samples.get(each(0..=samples.size)) is some(sample) { sample.strobe = :both }
  view = each(View.all)
  full = listing_of(samples, view)
  for from in 0..=samples.size {
    for to in from..=samples.size {
      shown = Window { from, to }
      expect listing_of(samples, view, shown) == window_model.cut(full, samples.size, shown)
    }
  }
}

test "a window that begins in an uncertain stretch has that stretch's mark" {
  expect listing_of(two_readings(20), :events, Window { from: 9, to: 9 })[1..] == [
    "-- uncertain from cycle 6",
    "?        8        9  F005  00        NOP",
    "?        9       12  F007  50 58 F0  JMP $F058",
  ]
}

test "a line keeps the mark of a stretch that begins after the window" {
  expect listing_of(two_readings(20), :events, Window { from: 5, to: 5 })[1..] == [
    "-- certain from cycle 5",
    "-- uncertain from cycle 6",
    "?        5        7  F003  41 02     BNE $F007   not taken",
    "?        5        7  F003  41 02     BNE $F007   taken",
  ]
}
