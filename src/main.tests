// These tests run the real main on a simulated machine.
import server/scenarios { CommandResult, becomes_true, run_command, start_command, write_file }
import ./machine { Code }
import ./recordings {
  as_records, as_text, before_load, boot, damaged_door, door_capture, door_cycles, five_glitches,
  glitched_cycles, kiln_capture, kiln_listing, kiln_samples, lead_in, restarting_capture,
  shut_cycles,
}

pub const heading = "     first     last  at    bytes     instruction data"

pub fn with_tool(scene: fn()) {
  scenarios.run(main, autostart: false, files: [("kiln.txt", kiln_capture.utf8_lossy())], scene)
}

// The cycles are separated by commas.
pub fn run_on(cycles: Str, options: Str = "") -> CommandResult {
  run_command(options, input: cycles.replace(",", "\n"))
}

pub fn printed(lines: [Str]) -> CommandResult { CommandResult { stdout: lines.join("\n") + "\n" } }

pub fn printed_with_damage(count: Int, lines: [Str]) -> CommandResult {
  stderr = "busdecode: {count} of the cycles fit no reading\n"
  CommandResult { ..printed(lines), exit_code: 1, stderr }
}

test "the example is listed, from a file or from standard input" with scenarios {
  expected = CommandResult { stdout: kiln_listing.utf8_lossy() }
  with_tool(() => {
    expect run_command("kiln.txt") == expected
    expect run_command(each("", "-"), input: kiln_capture.utf8_lossy()) == expected
  })
}

test "a capture whose lines end in CR is listed, though it begins with a comment" with scenarios {
  with_tool(() => {
    expect run_command("", input: kiln_capture.replace("\n", "\r"))
      == CommandResult { stdout: kiln_listing.utf8_lossy() }
  })
}

test "--cycles labels the bytes that a branch skipped as discarded" with scenarios {
  with_tool(() => {
    expect run_command("--cycles kiln.txt").stdout.lines()[15..20] == [
      "        14  R F028=42  opcode",
      "        15  R F029=02  operand",
      "        16  R F02A=10  discarded",
      "        17  R F02B=00  discarded",
      "        18  R F02C=52  opcode",
    ]
  })
}

test "a binary capture gives the same listing as its text" with scenarios {
  samples = machine.random_run(7, 3000).samples()
  with_tool(() => {
    write_file("run.bin", as_records(samples))
    result = run_command("--binary run.bin")
    expect result.exit_code == 0 and result == run_command("", input: as_text(samples))
  })
}

table Ending | text: Str {
  lf         | "\n"
  cr_lf      | "\r\n"
  cr         | "\r"
}

// How one line is written. It's blank, or only a comment, unless it has a cycle.
data Layout { has_cycle: Bool, tabs: u8, spaces: u8, comment: List<u8>?, ending: Ending }

fn Layout.line(self, sample: Sample) -> List<u8> {
  words = if @has_cycle { as_text([sample]).trim() } else { "" }
  comment = @comment.map(bytes => concat(["#", bytes.filter(byte => byte is not '\r' | '\n')]))
  spaced = words.replace(" ", " ".repeat(1 + @spaces % 20))
  concat(["\t".repeat(@tabs % 3), spaced, " ".repeat(@spaces % 2), comment else [], @ending.text])
}

test "each cycle of a text is read, however its lines are spaced, commented and ended" (
  has_byte_order_mark: Bool,
  layouts: List<Layout>,
) with scenarios {
  var text = List<u8>(), samples = List<Sample>()
  if has_byte_order_mark { text.extend("\u{FEFF}") }
  kiln = kiln_samples()
  for layout in layouts {
    sample = kiln[samples.size % kiln.size]
    text.extend(layout.line(sample))
    if layout.has_cycle { samples.push(sample) }
  }

  is_refused = samples.is_empty() and layouts.any(layout => layout.comment is not none)
  with_tool(() => {
    expect run_command("--cycles", input: text)
      == if is_refused {
        CommandResult { exit_code: 2, stderr: no_cycle }
      } else {
        run_command("--cycles --binary", input: as_records(samples))
      }
  })
}

test "a binary capture that stops within a cycle is listed, and then reported" with scenarios {
  with_tool(() => {
    write_file("kiln.bin", as_records(kiln_samples()) + List.filled(each(1..=3), u8(1)))
    expect run_command("--binary kiln.bin") == CommandResult {
      exit_code: 2,
      stdout: kiln_listing.utf8_lossy(),
      stderr: "busdecode: the capture ends partway through cycle 60\n",
    }
  })
}

test "a malformed line ends the capture, and what came before it is still listed" with scenarios {
  text = "{as_text(kiln_samples())}\nR F0\nR F000 00\n".replace("\n", each(Ending.all).text)
  with_tool(() => {
    expect run_command("", input: text) == CommandResult {
      exit_code: 2,
      stdout: kiln_listing.utf8_lossy(),
      stderr: "busdecode: line 62: expected an address of four hex digits\n",
    }
  })
}

test "a binary capture of an idle bus is refused as text, though its line never ends"
    with scenarios {
  with_tool(() => {
    process = start_command("")
    process.type_bytes(as_records(List.filled(10_000, capture.idle)))
    expect process.wait_for_exit(1m) == 2
    expect process.stderr() == "busdecode: line 1: a cycle begins with R, W or -\n"
  })
}

const no_cycle = "busdecode: the text has a comment but no cycle, so it may need --binary\n"

test "a binary capture that reads as one comment is refused as text" with scenarios {
  input = each<List<u8>>(
    [0x23, 0x02, 0x07, 0x01],
    [0x23, 0xF0, 0x32, 0x01, 0x24, 0xF0, 0x10, 0x01, 0xFA, 0x01, 0xB4, 0x02],
  )
  with_tool(() => {
    expect run_command("", input: input) == CommandResult { exit_code: 2, stderr: no_cycle }
  })
}

test "a malformed line that follows only comments is still named" with scenarios {
  with_tool(() => {
    expect run_command("", input: "# kiln 2\nR F0\n") == CommandResult {
      exit_code: 2,
      stderr: "busdecode: line 2: expected an address of four hex digits\n{no_cycle}",
    }
  })
}

// Some bytes of a file that may or may not be text.
type Scrap = comment(List<u8>) | space | order_mark | ending(Ending) | bytes(List<u8>)

test "only blank input passes for an empty capture" (scraps: List<Scrap>) with scenarios {
  input = scraps.flat_map(scrap => match scrap {
    :comment(bytes) => concat(["#", bytes])
    :space => concat([" \t"])
    :order_mark => concat(["\u{FEFF}"])
    :ending(ending) => concat([ending.text])
    :bytes(bytes) => copy bytes
  })

  text = (input.strip_prefix("\u{FEFF}") else input[..]).trim()
  with_tool(() => {
    result = run_command(each("", "--cycles", "--find reset --from 9"), input: input)
    if text.is_empty() {
      expect result == CommandResult {}
    } else if result.stdout.is_empty() {
      expect result.exit_code == 2
      if text.starts_with("#") { expect result.stderr.ends_with(no_cycle) }
    }
  })
}

test "a line that has outgrown any cycle is refused at once, and for the right reason" (
  is_idle: Bool,
  good_bytes: u8,
  junk: List<u8>,
) with scenarios {
  good = if is_idle { "- " } else { "W 01FF 2A " }
  piece = concat([junk.filter(byte => byte is not '\r' | '\n' | '#'), "0"])
  line = concat([good.first_bytes(good_bytes % 11), List.filled(12, piece).join([])])
  var message = ""
  _ = capture.parse_line(line) catch problem { message = "busdecode: line 2: {problem.message}\n" }
  with_tool(() => {
    process = start_command("")
    process.type_bytes(concat(["-\n", line]))
    expect (process.wait_for_exit(1m), process.stderr()) == (2, message)
  })
}

test "a glitch is reported, and decoding picks up after it" with scenarios {
  var samples = kiln_samples()
  samples[12].address ^= 0x0400
  with_tool(() => {
    result = run_command("", input: as_text(samples))
    expect (result.exit_code, result.stderr) == (1, "busdecode: 1 of the cycles fit no reading\n")
    expect result.stdout.contains(
      "\n-- cycle 12 fits no reading, so the lines just above may be wrong\n"
    )
    expect not result.stdout.contains("CMP")
    expect result.stdout.lines().last_items(7) == kiln_listing.utf8_lossy().lines().last_items(7)
  })
}

test "a read and a write at different addresses aren't taken for one INC" with scenarios {
  cycles = "R F056 02, R F057 31, R F058 06, R F059 52, R 0201 00, R F05A 32, W 0301 00"
  with_tool(() => {
    expect run_on(cycles) == printed([
      heading,
      "-- uncertain from cycle 0",
      "-- certain from cycle 5",
      "         5        6  F057  31        STA (P)     W 0301=00",
    ])
    expect run_on(cycles, "--cycles").stdout.lines().has("         1  R F057=31  opcode")
  })
}

test "a cycle is unexplained if only an INC of two addresses could lead to it" with scenarios {
  with_tool(() => {
    result = run_on("R 0201 07, R F105 01, W 0301 08, -")
    expect (result.exit_code, result.stderr) == (1, "busdecode: 1 of the cycles fit no reading\n")
    expect result.stdout.lines() == [
      heading,
      "-- uncertain from cycle 0",
      "-- cycle 3 fits no reading, so the lines just above may be wrong",
    ]
  })
}

test "a reset is listed, and the load that it abandoned isn't" with scenarios {
  cycles = "{before_load}, {boot}"
  with_tool(() => {
    expect run_on(cycles) == printed([
      heading,
      "-- uncertain from cycle 0",
      "-- certain from cycle 2",
      "         2        5  F010  28 01 C0  STA $C001   W C001=C8",
      "-- uncertain from cycle 8",
      "         6        8  F013  18 00 03  LDP #$0300",
      "        10       10  F000  reset",
      "-- certain from cycle 11",
      "        11       12  F000  10 C8     LDA #$C8",
      "        13       16  F002  28 00 02  STA $0200   W 0200=C8",
    ])
  })
}

test "a capture's last read may be data or a reset" with scenarios {
  cycles = "{before_load}, R F000 10"
  with_tool(() => {
    expect run_on(cycles) == printed([
      heading,
      "-- uncertain from cycle 0",
      "-- certain from cycle 2",
      "         2        5  F010  28 01 C0  STA $C001   W C001=C8",
      "-- uncertain from cycle 8",
      "         6        8  F013  18 00 03  LDP #$0300",
      "?        9       10  F016  30        LDA (P)     R F000=10",
      "?       10       10  F000  reset",
    ])
  })
}

test "what a reset abandoned keeps its labels, and what was waiting is discarded" with scenarios {
  cycles = "{before_load}, R 0300 00, R F018 1D, R F019 F0, R F01A 50, W 01FF F0, {boot}"
  with_tool(() => {
    expect run_on(cycles, "--cycles") == printed([
      "     cycle  bus        label",
      "-- uncertain from cycle 0",
      "         0  R F00B=00  discarded",
      "         1  R F010=28  opcode",
      "-- certain from cycle 2",
      "         2  R F011=01  operand",
      "         3  R F012=C0  operand",
      "         4  R F013=18  opcode",
      "         5  W C001=C8  write",
      "         6  R F014=00  operand",
      "         7  R F015=03  operand",
      "         8  R F016=30  opcode",
      "         9  R F017=51  opcode",
      "        10  R 0300=00  read",
      "        11  R F018=1D  operand",
      "        12  R F019=F0  operand",
      "        13  R F01A=50  discarded",
      "        14  W 01FF=F0  push",
      "        15  R F000=10  opcode",
      "        16  R F001=C8  operand",
      "        17  R F002=28  opcode",
      "        18  R F003=00  operand",
      "        19  R F004=02  operand",
      "        20  R F005=06  queued",
      "        21  W 0200=C8  write",
    ])
  })
}

test "a reset can abandon an interrupt, or come between instructions" with scenarios {
  cycles = "{before_load}, W 01FF F0, W 01FE 16, W 01FD 04, R FFFE 21, {boot}, {boot}"
  with_tool(() => {
    expect run_on(cycles) == printed([
      heading,
      "-- uncertain from cycle 0",
      "-- certain from cycle 2",
      "         2        5  F010  28 01 C0  STA $C001   W C001=C8",
      "         6        8  F013  18 00 03  LDP #$0300",
      "        14       14  F000  reset",
      "        15       16  F000  10 C8     LDA #$C8",
      "        17       20  F002  28 00 02  STA $0200   W 0200=C8",
      "        21       21  F000  reset",
      "        22       23  F000  10 C8     LDA #$C8",
      "        24       27  F002  28 00 02  STA $0200   W 0200=C8",
    ])
  })
}

test "a fetch of $F000 after a jump there, or as the first cycle, may be a reset" with scenarios {
  start = "R F000 10, R F001 C8, R F002 28, R F003 00, R F004 02, R F005 50, W 0200 C8"
  cycles = "{start}, R F006 00, R F007 F0, R F008 FF, R F009 FF, {start}"
  with_tool(() => {
    expect run_on(cycles) == printed([
      heading,
      "-- uncertain from cycle 0",
      "?        0        0  F000  reset",
      "?        1        2  F000  10 C8     LDA #$C8",
      "-- certain from cycle 3",
      "         3        6  F002  28 00 02  STA $0200   W 0200=C8",
      "         7       10  F005  50 00 F0  JMP $F000",
      "-- uncertain from cycle 11",
      "?       11       11  F000  reset",
      "-- certain from cycle 12",
      "        12       13  F000  10 C8     LDA #$C8",
      "        14       17  F002  28 00 02  STA $0200   W 0200=C8",
    ])
  })
}

test "a read of $F000 that later cycles show to be data isn't a reset" with scenarios {
  cycles = "{lead_in}, R F015 F0, R F016 30, R F017 28, R F000 10, R F018 02, R F019 02, "
    + "R F01A 50, W 0202 10"
  with_tool(() => {
    expect run_on(cycles) == printed([
      heading,
      "-- uncertain from cycle 0",
      "-- certain from cycle 2",
      "         2        5  F010  28 01 C0  STA $C001   W C001=C8",
      "         6        8  F013  18 00 F0  LDP #$F000",
      "         9       10  F016  30        LDA (P)     R F000=10",
      "        11       14  F017  28 02 02  STA $0202   W 0202=10",
    ])
  })
}

test "a missing file is reported" with scenarios {
  with_tool(() => {
    expect run_command("x")
      == CommandResult { exit_code: 2, stderr: "busdecode: \"x\": no such file or folder\n" }
  })
}

test "a reader that goes away ends the tool with 141" with scenarios {
  with_tool(() => {
    process = start_command("kiln.txt")
    process.close_output()
    expect process.wait_for_exit(1m) == 141
  })
}

test "a bad term is named, and nothing is printed" with scenarios {
  term = each("write:C0FF-C000", "at:F00", "interrupt:fan", "-x")
  with_tool(() => {
    result = run_on(door_cycles(0, 6), "--find reset --find {term}")
    expect (result.exit_code, result.stdout) == (2, "") and result.stderr.contains(term)
  })
}

test "a bad count, or options that don't go together, are refused" with scenarios {
  options = each(
    "--find reset --cycles",
    "--before 0",
    "--after 1",
    "--calls",
    "--find reset --before 10001",
    "--find reset --after -1",
    "--find reset --after x",
  )
  with_tool(() => {
    result = run_command("{options} kiln.txt")
    expect (result.exit_code, result.stdout) == (2, "")
  })
}

test "a search with no hit prints the heading, unless the capture is empty" with scenarios {
  with_tool(() => {
    expect run_command("--find reset kiln.txt") == printed([heading])
    expect run_command("--find reset") == CommandResult {}
  })
}

test "the lines around each hit are printed once" with scenarios {
  options = "--find write:c000-c0ff=00 --find interrupt:door --find interrupt:timer"
  with_tool(() => {
    expect run_on(door_cycles(0, 150), "{options} --before 1 --after 1") == printed([
      heading,
      "        16       19  F00F  20 00 C0  LDA $C000   R C000=B4",
      " >      20       26  F012  interrupt door        W 01FD=F0  W 01FC=12  W 01FB=04  R FFFC=23  R FFFD=F0",
      "        28       29  F023  32        PSH         W 01FA=B4",
      "...",
      "        32       37  F026  51 1F F0  CALL $F01F  W 01F9=F0  W 01F8=29",
      " >      39       42  F01F  28 01 C0  STA $C001   W C001=00",
      "        43       46  F022  52        RET         R 01F8=29  R 01F9=F0",
      "...",
      "       118      123  F01B  51 1F F0  CALL $F01F  W 01FD=F0  W 01FC=1E",
      " >     125      128  F01F  28 01 C0  STA $C001   W C001=00",
      "       129      132  F022  52        RET         R 01FC=1E  R 01FD=F0",
    ])
  })
}

test "the most lines around a hit take in all of a short listing" with scenarios {
  with_tool(() => {
    result = run_command("--find interrupt --before 10000 --after 10000 kiln.txt")
    expect result.exit_code == 0 and result.stdout.count(">") == 1

    // A mark with no line below it isn't printed.
    expect result.stdout.replace(">", " ") + "-- uncertain from cycle 59\n"
      == kiln_listing.utf8_lossy()
  })
}

test "a search reports damage and bad input as the full listing does" with scenarios {
  var samples = kiln_samples()
  samples[12].address ^= 0x0400
  input = as_text(samples) + each("", "R F0\n")
  with_tool(() => {
    full = run_command("", input: input)
    report = "-- cycle 12 fits no reading, so the lines just above may be wrong"
    expect run_command("--find reset --before {each(0, 100)}", input: input)
      == CommandResult { ..full, stdout: printed([heading, report]).stdout }
  })
}

test "the pushes of an interrupt that a reset abandoned are hits of their own" with scenarios {
  cycles = "{before_load}, W 01FF F0, W 01FE 16, W 01FD 04, R FFFE 21, {boot}"
  with_tool(() => {
    expect run_on(cycles, "--find write:01FE-01FF --before 1 --after 1") == printed([
      heading,
      "         6        8  F013  18 00 03  LDP #$0300",
      " >      10       10  ----  unlisted              W 01FF=F0",
      " >      11       11  ----  unlisted              W 01FE=16",
      "        14       14  F000  reset",
    ])
  })
}

test "an unexplained write is a hit below its report, but both strobes aren't a write"
    with scenarios {
  var samples = kiln_samples()
  samples[12] = Sample { strobe: :write, address: 0xC001, byte: 0xFF }
  samples[27].strobe = :both
  with_tool(() => {
    expect run_command("--binary --find write:C001", input: as_records(samples)).stdout.lines() == [
      heading,
      "-- cycle 12 fits no reading, so the lines just above may be wrong",
      " >      12       12  ----  unlisted              W C001=FF",
      "...",
      "-- cycle 27 fits no reading, so the lines just above may be wrong",
    ]
  })
}

test "each hit has its callers, innermost first" with scenarios {
  options = "--find write:C001 --calls"
  with_tool(() => {
    expect run_on(door_cycles(0, 125), options) == printed([
      heading,
      " >      39       42  F01F  28 01 C0  STA $C001   W C001=00",
      "                     in CALL $F01F from F026 at cycle 32",
      "                     in interrupt door from F012 at cycle 20",
      "                     in CALL $F00F from F006 at cycle 9",
      "...",
      " >      73       76  F01F  28 01 C0  STA $C001   W C001=01",
      "                     in CALL $F01F from F01B at cycle 66",
      "                     in CALL $F00F from F006 at cycle 9",
    ])
  })
}

test "a reset has the callers that it cut off, and closes them" with scenarios {
  handler = "R FFFA 2B, R FFFB F0, R F014 02, R F02B 2A, R F02C 01, R F02D 02, R F02E 53"
  cycles = "{door_cycles(0, 24)}, {handler}, {door_cycles(0, 17)}"
  options = "--find reset --find write:0200-02FF --before 1 --calls"
  with_tool(() => {
    expect run_on(cycles, options) == printed([
      heading,
      "-- uncertain from cycle 0",
      "?>       0        0  F000  reset",
      "?        1        2  F000  10 C8     LDA #$C8",
      "-- certain from cycle 3",
      " >       3        6  F002  28 00 02  STA $0200   W 0200=C8",
      "...",
      "        20       26  F012  interrupt timer       W 01FD=F0  W 01FC=12  W 01FB=04  R FFFA=2B  R FFFB=F0",
      " >      31       31  F000  reset",
      "                     in interrupt timer from F012 at cycle 20",
      "                     in CALL $F00F from F006 at cycle 9",
      "        32       33  F000  10 C8     LDA #$C8",
      " >      34       37  F002  28 00 02  STA $0200   W 0200=C8",
    ])
  })
}

test "a fetch isn't a read, and a RET is still in its call" with scenarios {
  options = "--find at:F019-F01A --find read:F000-FFFF --find read:01FC --calls"
  with_tool(() => {
    expect run_on(shut_cycles(0, 110), options) == printed([
      heading,
      " >      41       44  F022  52        RET         R 01FC=1E  R 01FD=F0",
      "                     in CALL $F01F from F01B at cycle 30",
      "                     in CALL $F00F from F006 at cycle 9",
      "...",
      " >      80       81  F019  10 00     LDA #$00",
      "                     in CALL $F00F from F006 at cycle 60",
      "...",
      " >      93       96  F022  52        RET         R 01FC=1E  R 01FD=F0",
      "                     in CALL $F01F from F01B at cycle 82",
      "                     in CALL $F00F from F006 at cycle 60",
    ])
  })
}

test "a write whose instruction began before the capture is a hit" with scenarios {
  options = "--find write:C001 --after 1 --calls"
  with_tool(() => {
    expect run_on(shut_cycles(38, 100), options) == printed([
      heading,
      "-- uncertain from cycle 0",
      " >       2        2  ----  unlisted              W C001=01",
      "?        3        6  F022  52        RET         R 01FC=1E  R 01FD=F0",
      "...",
      " >      51       54  F01F  28 01 C0  STA $C001   W C001=00",
      "                     in CALL $F01F from F01B at cycle 44",
      "                     in CALL $F00F from F006 at cycle 22",
      "        55       58  F022  52        RET         R 01FC=1E  R 01FD=F0",
    ])
  })
}

test "an unexplained cycle is reported though it isn't a hit, and closes every call"
    with scenarios {
  with_tool(() => {
    result = run_on(glitched_cycles(), "--find write:C001 --calls")
    expect result.exit_code == 1
    expect result.stdout
      == printed([
        heading,
        "-- cycle 23 fits no reading, so the lines just above may be wrong",
        "...",
        " >      37       40  F01F  28 01 C0  STA $C001   W C001=01",
        "                     in CALL $F01F from F01B at cycle 30",
      ]).stdout
  })
}

test "a report that's a hit has its callers and the lines around it" with scenarios {
  with_tool(() => {
    result = run_on(glitched_cycles(), "--find unexplained --before 2 --after 1 --calls")
    expect result.exit_code == 1
    expect result.stdout
      == printed([
        heading,
        "         9       14  F006  51 0F F0  CALL $F00F  W 01FF=F0  W 01FE=09",
        "        16       19  F00F  20 00 C0  LDA $C000   R C000=B4",
        "-- cycle 23 fits no reading, so the lines just above may be wrong",
        "                     in CALL $F00F from F006 at cycle 9",
        "-- uncertain from cycle 24",
        "?       26       28  F017  42 02     BCS $F01B   taken",
      ]).stdout
  })
}

test "a line that crosses either end of a window is printed whole" with scenarios {
  options = "--from 26 --to 32"
  with_tool(() => {
    expect run_on(door_cycles(0, 80), options) == printed([
      heading,
      "        20       26  F012  interrupt door        W 01FD=F0  W 01FC=12  W 01FB=04  R FFFC=23  R FFFD=F0",
      "        28       29  F023  32        PSH         W 01FA=B4",
      "        30       31  F024  10 00     LDA #$00",
      "        32       37  F026  51 1F F0  CALL $F01F  W 01F9=F0  W 01F8=29",
    ])
  })
}

test "each cycle of a window has the label that later cycles give it" with scenarios {
  options = "--cycles --from 61 --to 63"
  with_tool(() => {
    expect run_on(door_cycles(0, 80), options) == printed([
      "     cycle  bus        label",
      "        61  R F017=42  opcode",
      "        62  R F018=02  operand",
      "        63  R F019=10  discarded",
    ])
  })
}

test "a window has its marks" with scenarios {
  options = "--from 14 --to 34"
  with_tool(() => {
    expect run_on(restarting_capture, options) == printed([
      heading,
      "        13       14  F008  10 01     LDA #$01",
      "        15       18  F00A  28 01 C0  STA $C001   W C001=01",
      "        19       22  F00D  50 00 F0  JMP $F000",
      "-- uncertain from cycle 23",
      "?       23       23  F000  reset",
      "-- certain from cycle 24",
      "        24       25  F000  10 C8     LDA #$C8",
      "        26       29  F002  28 00 02  STA $0200   W 0200=C8",
      "        30       35  F005  2A 01 02  INC $0201   R 0201=01  W 0201=02",
    ])
  })
}

test "a window begins at cycle 0 unless --from is given" with scenarios {
  options = "--to 15"
  with_tool(() => {
    expect run_on(door_cycles(0, 80), options) == printed([
      heading,
      "-- uncertain from cycle 0",
      "?        0        0  F000  reset",
      "?        1        2  F000  10 C8     LDA #$C8",
      "-- certain from cycle 3",
      "         3        6  F002  28 00 02  STA $0200   W 0200=C8",
      "         7        8  F005  06        EI",
      "         9       14  F006  51 0F F0  CALL $F00F  W 01FF=F0  W 01FE=09",
    ])
  })
}

test "a search takes its lines from the window, and callers from before it too" with scenarios {
  options = "--find write:C001 --before 1 --after 1 --calls --from 74 --to 126"
  with_tool(() => {
    expect run_on(door_cycles(0, 140), options) == printed([
      heading,
      " >      73       76  F01F  28 01 C0  STA $C001   W C001=01",
      "                     in CALL $F01F from F01B at cycle 66",
      "                     in CALL $F00F from F006 at cycle 9",
      "        77       80  F022  52        RET         R 01FC=1E  R 01FD=F0",
      "...",
      "       118      123  F01B  51 1F F0  CALL $F01F  W 01FD=F0  W 01FC=1E",
      " >     125      128  F01F  28 01 C0  STA $C001   W C001=00",
      "                     in CALL $F01F from F01B at cycle 118",
      "                     in CALL $F00F from F006 at cycle 96",
    ])
  })
}

test "only a write in the window is an unlisted hit" with scenarios {
  options = "--find write:0000-FFFF --from 20"
  with_tool(() => {
    expect run_on(door_cycles(74, 122), options) == printed([
      heading,
      " >      22       27  F006  51 0F F0  CALL $F00F  W 01FF=F0  W 01FE=09",
      "...",
      " >      47       47  ----  unlisted              W 01FD=F0",
    ])
  })
}

test "a window with nothing in it prints the heading, unless the capture is empty" with scenarios {
  options = each("--from 5000000000", "--from 99999999999999999999", "--from 15 --to 15")
  with_tool(() => {
    expect run_on(door_cycles(0, 80), options) == printed([heading])
    expect run_command(options) == CommandResult {}
  })
}

test "a bad window is refused, and its option is named" with scenarios {
  options = each("--from 9 --to 8", "--from -1", "--from x", "--to -1", "--to 1e3", "--to")
  with_tool(() => {
    result = run_on(door_cycles(0, 20), options)
    expect (result.exit_code, result.stdout) == (2, "")
    expect result.stderr.contains(options.cut(' ').0)
  })
}

test "damage is counted and bad input reported, though they're outside the window" with scenarios {
  cycles = glitched_cycles() + each("", ", R F0")
  before = "-- unexplained cycles before the window: 1, the last at cycle 23"
  after = "-- unexplained cycles after the window: 1, the first at cycle 23"
  with_tool(() => {
    full = run_on(cycles)
    early = printed([heading, "        16       19  F00F  20 00 C0  LDA $C000   R C000=B4", after])
    late = printed([heading, before, "        37       40  F01F  28 01 C0  STA $C001   W C001=01"])
    expect run_on(cycles, "--from 16 --to 19") == CommandResult { ..full, stdout: early.stdout }
    expect run_on(cycles, "--from 37 --to 40") == CommandResult { ..full, stdout: late.stdout }

    // It isn't a hit, so it has no callers and no lines around it.
    for (bound, count) in [("--to 22", after), ("--from 24", before), ("--from 5000", before)] {
      expect run_on(cycles, "--find unexplained --before 1 --after 1 --calls {bound}")
        == CommandResult { ..full, stdout: printed([heading, count]).stdout }
    }
  })
}

test "a CALL that pushes both bytes to one address is unexplained" with scenarios {
  with_tool(() => {
    expect run_on(damaged_door(0, 32, [(12, "01FE")])) == printed_with_damage(1, [
      heading,
      "-- uncertain from cycle 0",
      "?        0        0  F000  reset",
      "?        1        2  F000  10 C8     LDA #$C8",
      "-- certain from cycle 3",
      "         3        6  F002  28 00 02  STA $0200   W 0200=C8",
      "         7        8  F005  06        EI",
      "-- cycle 13 fits no reading, so the lines just above may be wrong",
      "-- uncertain from cycle 14",
      "-- certain from cycle 16",
      "        16       19  F00F  20 00 C0  LDA $C000   R C000=B4",
      "        20       26  F012  interrupt door        W 01FD=F0  W 01FC=12  W 01FB=04  R FFFC=23  R FFFD=F0",
      "        28       29  F023  32        PSH         W 01FA=B4",
      "        30       31  F024  10 00     LDA #$00",
    ])
  })
}

test "an RTI whose last pop skips an address is unexplained" with scenarios {
  with_tool(() => {
    expect run_on(damaged_door(36, 62, [(53, "01FF")])) == printed_with_damage(1, [
      heading,
      "         3        6  F01F  28 01 C0  STA $C001   W C001=00",
      "         7       10  F022  52        RET         R 01F8=29  R 01F9=F0",
      "        12       13  F029  33        POP         R 01FA=B4",
      "-- cycle 17 fits no reading, so the lines just above may be wrong",
      "-- uncertain from cycle 18",
      "-- certain from cycle 20",
      "        20       23  F012  24 00 02  CMP $0200   R 0200=C8",
      "        24       25  F015  10 01     LDA #$01",
    ])
  })
}

test "the stack wraps within its page, and may be anywhere for the next instruction"
    with scenarios {
  cycles = """
    R F000 00, R F001 00, R F002 51, R F003 0A, R F004 F0, R F005 32, R F006 33, R F007 50,
    W 0100 F0, W 01FF 05, R F008 02, R F00A 52, R F00B FF, R 01FF 05, R 0100 F0, R F00C FF,
    R F005 32, R F006 33, W 0140 00, R F007 50, R 0140 00, R F008 02, R F009 F0, R F00A 52,
    R F00B FF
    """
  with_tool(() => {
    expect run_on(cycles) == printed([
      heading,
      "-- uncertain from cycle 0",
      "?        0        0  F000  reset",
      "?        1        2  F000  00        NOP",
      "?        3        4  F001  00        NOP",
      "-- certain from cycle 5",
      "         5       10  F002  51 0A F0  CALL $F00A  W 0100=F0  W 01FF=05",
      "        12       15  F00A  52        RET         R 01FF=05  R 0100=F0",
      "        17       18  F005  32        PSH         W 0140=00",
      "        19       20  F006  33        POP         R 0140=00",
      "        21       24  F007  50 02 F0  JMP $F002",
    ])
  })
}

test "damage after a window is counted in its last line" with scenarios {
  cycles = door_cycles(0, 56) + ",-".repeat(40)
  options = "--from 26 --to 32"
  with_tool(() => {
    expect run_on(cycles, options) == printed_with_damage(8, [
      heading,
      "        20       26  F012  interrupt door        W 01FD=F0  W 01FC=12  W 01FB=04  R FFFC=23  R FFFD=F0",
      "        28       29  F023  32        PSH         W 01FA=B4",
      "        30       31  F024  10 00     LDA #$00",
      "        32       37  F026  51 1F F0  CALL $F01F  W 01F9=F0  W 01F8=29",
      "-- unexplained cycles after the window: 8, the first at cycle 56",
    ])
  })
}

test "a window narrows a search for damage" with scenarios {
  cycles = damaged_door(0, 140, five_glitches)
  options = "--find unexplained --before 1 --from 56 --to 85"
  with_tool(() => {
    expect run_on(cycles, options) == printed_with_damage(5, [
      heading,
      "-- unexplained cycles before the window: 2, the last at cycle 34",
      "        66       71  F01B  51 1F F0  CALL $F01F  W 01FD=F0  W 01FC=1E",
      "-- cycle 72 fits no reading, so the lines just above may be wrong",
      "-- unexplained cycles after the window: 2, the first at cycle 104",
    ])
  })
}

test "damage before a window is counted above its first mark" with scenarios {
  cycles = damaged_door(0, 140, five_glitches)
  options = "--from 129 --to 137"
  with_tool(() => {
    expect run_on(cycles, options) == printed_with_damage(5, [
      heading,
      "-- unexplained cycles before the window: 5, the last at cycle 126",
      "-- uncertain from cycle 127",
      "?      129      132  F022  52        RET         R 01FC=1E  R 01FD=F0",
      "-- certain from cycle 133",
      "       134      137  F01E  52        RET         R 01FE=09  R 01FF=F0",
    ])
  })
}

test "the cycles' view reports damage in the window, and counts the rest" with scenarios {
  cycles = damaged_door(0, 110, five_glitches[1..4])
  options = "--cycles --from 69 --to 72"
  with_tool(() => {
    expect run_on(cycles, options) == printed_with_damage(3, [
      "     cycle  bus        label",
      "-- unexplained cycles before the window: 1, the last at cycle 34",
      "        69  W 01FD=F0  push",
      "        70  W 01FC=1E  push",
      "        71  R F01F=28  discarded",
      "-- cycle 72 fits no reading, so the lines just above may be wrong",
      "        72  R F41F=28  unexplained",
      "-- unexplained cycles after the window: 1, the first at cycle 104",
    ])
  })
}

test "a live pipe's hits are printed while it's still open" with scenarios {
  with_tool(() => {
    process = start_command("--find write:C001")
    for _ in 0..100 { process.type_bytes(door_capture) }
    expect becomes_true(1s, () => process.stdout().count("W C001=") >= 290)
  })
}

test "a live search doesn't hold a report that no line can come before" with scenarios {
  // Either the window is over, or the line above the report is a hit.
  options = each("--find reset --before 100 --to 30", "--find read:C000 --before 100 --from 16")
  report = "-- cycle 23 fits no reading, so the lines just above may be wrong\n"
  jumps = "R E000 50, R E001 00, R E002 E0, R E003 00, R E004 00,".repeat(50)
  with_tool(() => {
    process = start_command(options)
    process.type_text("{shut_cycles(0, 23)},R 0210 C8,{jumps}".replace(",", "\n"))
    expect becomes_true(1s, () => process.stdout().ends_with(report))
  })
}

// Random code, and then a reset, a store and a jump to code whose readings never meet again.
fn run_into_doubt(seed: Int, code: Code, lead: Int) -> List<Sample> {
  var run = machine.random_run(seed, lead, code)
  program = concat([[0x28, 0x01, 0xC0, 0x50, 0x06, 0xF0, 0x41, 0x02], List.filled(500, u8(0x10))])
  run.memory[0xF000..0xF000 + program.size].copy_from(program)
  run.reset_at(run.cycles.size)
  run.run_until(run.cycles.size + 400)
  run.samples()
}

// The last cycle of a line that has one, in either view.
fn last_cycle(line: Str) -> Int? {
  if line.starts_with("-- cycle") { return line.words().get(2)?.to_int() }
  if line.starts_with("--") or line.size < 19 { return none }
  line[2..19].words().list().first_items(2).filter_map(word => word.to_int()).last()
}

// The last cycle of the latest jump or reset that all readings share, and that 200 cycles follow.
fn last_shared_jump(samples: [Sample]) -> Int {
  jumps = ["JMP", "CALL", "RET", "RTI", "  taken", "interrupt", "reset"]
  run_command("--binary", input: as_records(samples)).stdout
      .lines()
      .filter(line => line[0] != '?' and jumps.any(jump => line.contains(jump)))
      .filter_map(line => last_cycle(line))
      .last_where(cycle => cycle + 200 < samples.size)
    else -1
}

table LiveView  | options: Str {
  events        | ""
  cycles        | "--cycles"
  window        | "--from 30 --to 900"
  search        | "--find write:0000-FFFF --after 1 --calls"
  window_search | "--find write:0000-FFFF --before 1 --to 40"
}

test "a line is printed 200 cycles after a shared jump, and never differently, however input comes" (
  seed: Int,
  code: Code,
  lead: u16,
  glitches: List<u16>,
  view: LiveView,
  is_binary: Bool,
  pauses: List<u16>,
) with scenarios {
  set_time_limit(120s)

  var samples = run_into_doubt(seed, code, 50 + lead % 1500)
  for at in glitches.first_items(3) { samples[at % samples.size].address ^= 0x0400 }
  pieces =
    samples.map(each => if is_binary { as_records([each]) } else { as_text([each]).into_bytes() })
  input = pieces.join([])
  options = if is_binary { "{view.options} --binary" } else { "{view.options}" }
  with_tool(() => {
    whole = run_command(options, input: input)
    process = start_command(options)
    var sent = 0, arrived = 0, arrived_bytes = 0
    for pause in pauses.first_items(4).map(at => at % input.size).sorted() + [input.size] {
      process.type_bytes(input[replace(edit sent, pause)..pause])
      scenarios.wait(1s)
      while pieces.get(arrived) is some(piece) and arrived_bytes + piece.size <= sent {
        (arrived, arrived_bytes) = (arrived + 1, arrived_bytes + piece.size)
      }

      jump = last_shared_jump(samples[..arrived])
      due = whole.stdout.lines()
        .find_last_where(line => last_cycle(line) is some(at) and at <= jump)
      expect whole.stdout.starts_with(process.stdout())
      expect process.stdout().count("\n") > (due else -1)
    }

    process.close_input()
    expect (process.wait_for_exit(1m), process.stdout()) == (whole.exit_code, whole.stdout)
  })
}
