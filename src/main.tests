// These tests run the real main on a simulated machine. So do those in the files main_*.tests,
// which have a subject each and use the helpers here.
import server/scenarios { CommandResult, run_command, start_command }
import ./recordings {
  as_records, as_text, before_load, boot, damaged_door, door_cycles, five_glitches, glitched_cycles,
  kiln_capture, kiln_listing, kiln_samples, lead_in, restarting_capture, shut_cycles,
}

pub const heading = "     first     last  at    bytes     instruction data"

pub fn with_tool(scene: fn()) {
  scenarios.run(main, autostart: false, files: [("kiln.txt", kiln_capture.utf8_lossy())], scene)
}

// The cycles are separated by commas.
pub fn run_on(cycles: Str, options: Str = "") -> CommandResult {
  run_command(options, input: cycles.replace(",", "\n"))
}

pub fn printed(lines: [Str]) -> CommandResult { CommandResult { stdout: lines.join("\n") + "\n" } }

pub fn printed_with_damage(count: Int, lines: [Str]) -> CommandResult {
  stderr = "busdecode: {count} of the cycles fit no reading\n"
  CommandResult { ..printed(lines), exit_code: 1, stderr }
}

test "the example is listed, from a file or from standard input" with scenarios {
  expected = CommandResult { stdout: kiln_listing.utf8_lossy() }
  with_tool(() => {
    expect run_command("kiln.txt") == expected
    expect run_command(each("", "-"), input: kiln_capture.utf8_lossy()) == expected
  })
}

test "--cycles labels the bytes that a branch skipped as discarded" with scenarios {
  with_tool(() => {
    expect run_command("--cycles kiln.txt").stdout.lines()[15..20] == [
      "        14  R F028=42  opcode",
      "        15  R F029=02  operand",
      "        16  R F02A=10  discarded",
      "        17  R F02B=00  discarded",
      "        18  R F02C=52  opcode",
    ]
  })
}

test "a glitch is reported, and decoding picks up after it" with scenarios {
  var samples = kiln_samples()
  samples[12].address ^= 0x0400
  with_tool(() => {
    result = run_command("", input: as_text(samples))
    expect (result.exit_code, result.stderr) == (1, "busdecode: 1 of the cycles fit no reading\n")
    expect result.stdout.contains(
      "\n-- cycle 12 fits no reading, so the lines just above may be wrong\n"
    )
    expect not result.stdout.contains("CMP")
    expect result.stdout.lines().last_items(7) == kiln_listing.utf8_lossy().lines().last_items(7)
  })
}

test "a read and a write at different addresses aren't taken for one INC" with scenarios {
  cycles = "R F056 02, R F057 31, R F058 06, R F059 52, R 0201 00, R F05A 32, W 0301 00"
  with_tool(() => {
    expect run_on(cycles) == printed([
      heading,
      "-- uncertain from cycle 0",
      "-- certain from cycle 5",
      "         5        6  F057  31        STA (P)     W 0301=00",
    ])
    expect run_on(cycles, "--cycles").stdout.lines().has("         1  R F057=31  opcode")
  })
}

test "a cycle is unexplained if only an INC of two addresses could lead to it" with scenarios {
  with_tool(() => {
    result = run_on("R 0201 07, R F105 01, W 0301 08, -")
    expect (result.exit_code, result.stderr) == (1, "busdecode: 1 of the cycles fit no reading\n")
    expect result.stdout.lines() == [
      heading,
      "-- uncertain from cycle 0",
      "-- cycle 3 fits no reading, so the lines just above may be wrong",
    ]
  })
}

test "a reset is listed, and the load that it abandoned isn't" with scenarios {
  cycles = "{before_load}, {boot}"
  with_tool(() => {
    expect run_on(cycles) == printed([
      heading,
      "-- uncertain from cycle 0",
      "-- certain from cycle 2",
      "         2        5  F010  28 01 C0  STA $C001   W C001=C8",
      "-- uncertain from cycle 8",
      "         6        8  F013  18 00 03  LDP #$0300",
      "        10       10  F000  reset",
      "-- certain from cycle 11",
      "        11       12  F000  10 C8     LDA #$C8",
      "        13       16  F002  28 00 02  STA $0200   W 0200=C8",
    ])
  })
}

test "a capture's last read may be data or a reset" with scenarios {
  cycles = "{before_load}, R F000 10"
  with_tool(() => {
    expect run_on(cycles) == printed([
      heading,
      "-- uncertain from cycle 0",
      "-- certain from cycle 2",
      "         2        5  F010  28 01 C0  STA $C001   W C001=C8",
      "-- uncertain from cycle 8",
      "         6        8  F013  18 00 03  LDP #$0300",
      "?        9       10  F016  30        LDA (P)     R F000=10",
      "?       10       10  F000  reset",
    ])
  })
}

test "what a reset abandoned keeps its labels, and what was waiting is discarded" with scenarios {
  cycles = "{before_load}, R 0300 00, R F018 1D, R F019 F0, R F01A 50, W 01FF F0, {boot}"
  with_tool(() => {
    expect run_on(cycles, "--cycles") == printed([
      "     cycle  bus        label",
      "-- uncertain from cycle 0",
      "         0  R F00B=00  discarded",
      "         1  R F010=28  opcode",
      "-- certain from cycle 2",
      "         2  R F011=01  operand",
      "         3  R F012=C0  operand",
      "         4  R F013=18  opcode",
      "         5  W C001=C8  write",
      "         6  R F014=00  operand",
      "         7  R F015=03  operand",
      "         8  R F016=30  opcode",
      "         9  R F017=51  opcode",
      "        10  R 0300=00  read",
      "        11  R F018=1D  operand",
      "        12  R F019=F0  operand",
      "        13  R F01A=50  discarded",
      "        14  W 01FF=F0  push",
      "        15  R F000=10  opcode",
      "        16  R F001=C8  operand",
      "        17  R F002=28  opcode",
      "        18  R F003=00  operand",
      "        19  R F004=02  operand",
      "        20  R F005=06  queued",
      "        21  W 0200=C8  write",
    ])
  })
}

test "a reset can abandon an interrupt, or come between instructions" with scenarios {
  cycles = "{before_load}, W 01FF F0, W 01FE 16, W 01FD 04, R FFFE 21, {boot}, {boot}"
  with_tool(() => {
    expect run_on(cycles) == printed([
      heading,
      "-- uncertain from cycle 0",
      "-- certain from cycle 2",
      "         2        5  F010  28 01 C0  STA $C001   W C001=C8",
      "         6        8  F013  18 00 03  LDP #$0300",
      "        14       14  F000  reset",
      "        15       16  F000  10 C8     LDA #$C8",
      "        17       20  F002  28 00 02  STA $0200   W 0200=C8",
      "        21       21  F000  reset",
      "        22       23  F000  10 C8     LDA #$C8",
      "        24       27  F002  28 00 02  STA $0200   W 0200=C8",
    ])
  })
}

test "a fetch of $F000 after a jump there, or as the first cycle, may be a reset" with scenarios {
  start = "R F000 10, R F001 C8, R F002 28, R F003 00, R F004 02, R F005 50, W 0200 C8"
  cycles = "{start}, R F006 00, R F007 F0, R F008 FF, R F009 FF, {start}"
  with_tool(() => {
    expect run_on(cycles) == printed([
      heading,
      "-- uncertain from cycle 0",
      "?        0        0  F000  reset",
      "?        1        2  F000  10 C8     LDA #$C8",
      "-- certain from cycle 3",
      "         3        6  F002  28 00 02  STA $0200   W 0200=C8",
      "         7       10  F005  50 00 F0  JMP $F000",
      "-- uncertain from cycle 11",
      "?       11       11  F000  reset",
      "-- certain from cycle 12",
      "        12       13  F000  10 C8     LDA #$C8",
      "        14       17  F002  28 00 02  STA $0200   W 0200=C8",
    ])
  })
}

test "a read of $F000 that later cycles show to be data isn't a reset" with scenarios {
  cycles = "{lead_in}, R F015 F0, R F016 30, R F017 28, R F000 10, R F018 02, R F019 02, "
    + "R F01A 50, W 0202 10"
  with_tool(() => {
    expect run_on(cycles) == printed([
      heading,
      "-- uncertain from cycle 0",
      "-- certain from cycle 2",
      "         2        5  F010  28 01 C0  STA $C001   W C001=C8",
      "         6        8  F013  18 00 F0  LDP #$F000",
      "         9       10  F016  30        LDA (P)     R F000=10",
      "        11       14  F017  28 02 02  STA $0202   W 0202=10",
    ])
  })
}

test "a reader that goes away ends the tool with 141" with scenarios {
  with_tool(() => {
    process = start_command("kiln.txt")
    process.close_output()
    expect process.wait_for_exit(1m) == 141
  })
}

test "a bad term is named, and nothing is printed" with scenarios {
  term = each("write:C0FF-C000", "at:F00", "interrupt:fan", "-x")
  with_tool(() => {
    result = run_on(door_cycles(0, 6), "--find reset --find {term}")
    expect (result.exit_code, result.stdout) == (2, "") and result.stderr.contains(term)
  })
}

test "a bad count, or options that don't go together, are refused" with scenarios {
  options = each(
    "--find reset --cycles",
    "--before 0",
    "--after 1",
    "--calls",
    "--find reset --before 10001",
    "--find reset --after -1",
    "--find reset --after x",
  )
  with_tool(() => {
    result = run_command("{options} kiln.txt")
    expect (result.exit_code, result.stdout) == (2, "")
  })
}

test "a search with no hit prints the heading, unless the capture is empty" with scenarios {
  with_tool(() => {
    expect run_command("--find reset kiln.txt") == printed([heading])
    expect run_command("--find reset") == CommandResult {}
  })
}

test "the lines around each hit are printed once" with scenarios {
  options = "--find write:c000-c0ff=00 --find interrupt:door --find interrupt:timer"
  with_tool(() => {
    expect run_on(door_cycles(0, 150), "{options} --before 1 --after 1") == printed([
      heading,
      "        16       19  F00F  20 00 C0  LDA $C000   R C000=B4",
      " >      20       26  F012  interrupt door        W 01FD=F0  W 01FC=12  W 01FB=04  R FFFC=23  R FFFD=F0",
      "        28       29  F023  32        PSH         W 01FA=B4",
      "...",
      "        32       37  F026  51 1F F0  CALL $F01F  W 01F9=F0  W 01F8=29",
      " >      39       42  F01F  28 01 C0  STA $C001   W C001=00",
      "        43       46  F022  52        RET         R 01F8=29  R 01F9=F0",
      "...",
      "       118      123  F01B  51 1F F0  CALL $F01F  W 01FD=F0  W 01FC=1E",
      " >     125      128  F01F  28 01 C0  STA $C001   W C001=00",
      "       129      132  F022  52        RET         R 01FC=1E  R 01FD=F0",
    ])
  })
}

test "the most lines around a hit take in all of a short listing" with scenarios {
  with_tool(() => {
    result = run_command("--find interrupt --before 10000 --after 10000 kiln.txt")
    expect result.exit_code == 0 and result.stdout.count(">") == 1

    // A mark with no line below it isn't printed.
    expect result.stdout.replace(">", " ") + "-- uncertain from cycle 59\n"
      == kiln_listing.utf8_lossy()
  })
}

test "a search reports damage and bad input as the full listing does" with scenarios {
  var samples = kiln_samples()
  samples[12].address ^= 0x0400
  input = as_text(samples) + each("", "R F0\n")
  with_tool(() => {
    full = run_command("", input: input)
    report = "-- cycle 12 fits no reading, so the lines just above may be wrong"
    expect run_command("--find reset --before {each(0, 100)}", input: input)
      == CommandResult { ..full, stdout: printed([heading, report]).stdout }
  })
}

test "the pushes of an interrupt that a reset abandoned are hits of their own" with scenarios {
  cycles = "{before_load}, W 01FF F0, W 01FE 16, W 01FD 04, R FFFE 21, {boot}"
  with_tool(() => {
    expect run_on(cycles, "--find write:01FE-01FF --before 1 --after 1") == printed([
      heading,
      "         6        8  F013  18 00 03  LDP #$0300",
      " >      10       10  ----  unlisted              W 01FF=F0",
      " >      11       11  ----  unlisted              W 01FE=16",
      "        14       14  F000  reset",
    ])
  })
}

test "an unexplained write is a hit below its report, but both strobes aren't a write"
    with scenarios {
  var samples = kiln_samples()
  samples[12] = Sample { strobe: :write, address: 0xC001, byte: 0xFF }
  samples[27].strobe = :both
  with_tool(() => {
    expect run_command("--binary --find write:C001", input: as_records(samples)).stdout.lines() == [
      heading,
      "-- cycle 12 fits no reading, so the lines just above may be wrong",
      " >      12       12  ----  unlisted              W C001=FF",
      "...",
      "-- cycle 27 fits no reading, so the lines just above may be wrong",
    ]
  })
}

test "each hit has its callers, innermost first" with scenarios {
  options = "--find write:C001 --calls"
  with_tool(() => {
    expect run_on(door_cycles(0, 125), options) == printed([
      heading,
      " >      39       42  F01F  28 01 C0  STA $C001   W C001=00",
      "                     in CALL $F01F from F026 at cycle 32",
      "                     in interrupt door from F012 at cycle 20",
      "                     in CALL $F00F from F006 at cycle 9",
      "...",
      " >      73       76  F01F  28 01 C0  STA $C001   W C001=01",
      "                     in CALL $F01F from F01B at cycle 66",
      "                     in CALL $F00F from F006 at cycle 9",
    ])
  })
}

test "a reset has the callers that it cut off, and closes them" with scenarios {
  handler = "R FFFA 2B, R FFFB F0, R F014 02, R F02B 2A, R F02C 01, R F02D 02, R F02E 53"
  cycles = "{door_cycles(0, 24)}, {handler}, {door_cycles(0, 17)}"
  options = "--find reset --find write:0200-02FF --before 1 --calls"
  with_tool(() => {
    expect run_on(cycles, options) == printed([
      heading,
      "-- uncertain from cycle 0",
      "?>       0        0  F000  reset",
      "?        1        2  F000  10 C8     LDA #$C8",
      "-- certain from cycle 3",
      " >       3        6  F002  28 00 02  STA $0200   W 0200=C8",
      "...",
      "        20       26  F012  interrupt timer       W 01FD=F0  W 01FC=12  W 01FB=04  R FFFA=2B  R FFFB=F0",
      " >      31       31  F000  reset",
      "                     in interrupt timer from F012 at cycle 20",
      "                     in CALL $F00F from F006 at cycle 9",
      "        32       33  F000  10 C8     LDA #$C8",
      " >      34       37  F002  28 00 02  STA $0200   W 0200=C8",
    ])
  })
}

test "a fetch isn't a read, and a RET is still in its call" with scenarios {
  options = "--find at:F019-F01A --find read:F000-FFFF --find read:01FC --calls"
  with_tool(() => {
    expect run_on(shut_cycles(0, 110), options) == printed([
      heading,
      " >      41       44  F022  52        RET         R 01FC=1E  R 01FD=F0",
      "                     in CALL $F01F from F01B at cycle 30",
      "                     in CALL $F00F from F006 at cycle 9",
      "...",
      " >      80       81  F019  10 00     LDA #$00",
      "                     in CALL $F00F from F006 at cycle 60",
      "...",
      " >      93       96  F022  52        RET         R 01FC=1E  R 01FD=F0",
      "                     in CALL $F01F from F01B at cycle 82",
      "                     in CALL $F00F from F006 at cycle 60",
    ])
  })
}

test "a write whose instruction began before the capture is a hit" with scenarios {
  options = "--find write:C001 --after 1 --calls"
  with_tool(() => {
    expect run_on(shut_cycles(38, 100), options) == printed([
      heading,
      "-- uncertain from cycle 0",
      " >       2        2  ----  unlisted              W C001=01",
      "?        3        6  F022  52        RET         R 01FC=1E  R 01FD=F0",
      "...",
      " >      51       54  F01F  28 01 C0  STA $C001   W C001=00",
      "                     in CALL $F01F from F01B at cycle 44",
      "                     in CALL $F00F from F006 at cycle 22",
      "        55       58  F022  52        RET         R 01FC=1E  R 01FD=F0",
    ])
  })
}

test "an unexplained cycle is reported though it isn't a hit, and closes every call"
    with scenarios {
  with_tool(() => {
    result = run_on(glitched_cycles(), "--find write:C001 --calls")
    expect result.exit_code == 1
    expect result.stdout
      == printed([
        heading,
        "-- cycle 23 fits no reading, so the lines just above may be wrong",
        "...",
        " >      37       40  F01F  28 01 C0  STA $C001   W C001=01",
        "                     in CALL $F01F from F01B at cycle 30",
      ]).stdout
  })
}

test "a report that's a hit has its callers and the lines around it" with scenarios {
  with_tool(() => {
    result = run_on(glitched_cycles(), "--find unexplained --before 2 --after 1 --calls")
    expect result.exit_code == 1
    expect result.stdout
      == printed([
        heading,
        "         9       14  F006  51 0F F0  CALL $F00F  W 01FF=F0  W 01FE=09",
        "        16       19  F00F  20 00 C0  LDA $C000   R C000=B4",
        "-- cycle 23 fits no reading, so the lines just above may be wrong",
        "                     in CALL $F00F from F006 at cycle 9",
        "-- uncertain from cycle 24",
        "?       26       28  F017  42 02     BCS $F01B   taken",
      ]).stdout
  })
}

test "a line that crosses either end of a window is printed whole" with scenarios {
  options = "--from 26 --to 32"
  with_tool(() => {
    expect run_on(door_cycles(0, 80), options) == printed([
      heading,
      "        20       26  F012  interrupt door        W 01FD=F0  W 01FC=12  W 01FB=04  R FFFC=23  R FFFD=F0",
      "        28       29  F023  32        PSH         W 01FA=B4",
      "        30       31  F024  10 00     LDA #$00",
      "        32       37  F026  51 1F F0  CALL $F01F  W 01F9=F0  W 01F8=29",
    ])
  })
}

test "each cycle of a window has the label that later cycles give it" with scenarios {
  options = "--cycles --from 61 --to 63"
  with_tool(() => {
    expect run_on(door_cycles(0, 80), options) == printed([
      "     cycle  bus        label",
      "        61  R F017=42  opcode",
      "        62  R F018=02  operand",
      "        63  R F019=10  discarded",
    ])
  })
}

test "a window has its marks" with scenarios {
  options = "--from 14 --to 34"
  with_tool(() => {
    expect run_on(restarting_capture, options) == printed([
      heading,
      "        13       14  F008  10 01     LDA #$01",
      "        15       18  F00A  28 01 C0  STA $C001   W C001=01",
      "        19       22  F00D  50 00 F0  JMP $F000",
      "-- uncertain from cycle 23",
      "?       23       23  F000  reset",
      "-- certain from cycle 24",
      "        24       25  F000  10 C8     LDA #$C8",
      "        26       29  F002  28 00 02  STA $0200   W 0200=C8",
      "        30       35  F005  2A 01 02  INC $0201   R 0201=01  W 0201=02",
    ])
  })
}

test "a window begins at cycle 0 unless --from is given" with scenarios {
  options = "--to 15"
  with_tool(() => {
    expect run_on(door_cycles(0, 80), options) == printed([
      heading,
      "-- uncertain from cycle 0",
      "?        0        0  F000  reset",
      "?        1        2  F000  10 C8     LDA #$C8",
      "-- certain from cycle 3",
      "         3        6  F002  28 00 02  STA $0200   W 0200=C8",
      "         7        8  F005  06        EI",
      "         9       14  F006  51 0F F0  CALL $F00F  W 01FF=F0  W 01FE=09",
    ])
  })
}

test "a search takes its lines from the window, and callers from before it too" with scenarios {
  options = "--find write:C001 --before 1 --after 1 --calls --from 74 --to 126"
  with_tool(() => {
    expect run_on(door_cycles(0, 140), options) == printed([
      heading,
      " >      73       76  F01F  28 01 C0  STA $C001   W C001=01",
      "                     in CALL $F01F from F01B at cycle 66",
      "                     in CALL $F00F from F006 at cycle 9",
      "        77       80  F022  52        RET         R 01FC=1E  R 01FD=F0",
      "...",
      "       118      123  F01B  51 1F F0  CALL $F01F  W 01FD=F0  W 01FC=1E",
      " >     125      128  F01F  28 01 C0  STA $C001   W C001=00",
      "                     in CALL $F01F from F01B at cycle 118",
      "                     in CALL $F00F from F006 at cycle 96",
    ])
  })
}

test "only a write in the window is an unlisted hit" with scenarios {
  options = "--find write:0000-FFFF --from 20"
  with_tool(() => {
    expect run_on(door_cycles(74, 122), options) == printed([
      heading,
      " >      22       27  F006  51 0F F0  CALL $F00F  W 01FF=F0  W 01FE=09",
      "...",
      " >      47       47  ----  unlisted              W 01FD=F0",
    ])
  })
}

test "a window with nothing in it prints the heading, unless the capture is empty" with scenarios {
  options = each("--from 5000000000", "--from 99999999999999999999", "--from 15 --to 15")
  with_tool(() => {
    expect run_on(door_cycles(0, 80), options) == printed([heading])
    expect run_command(options) == CommandResult {}
  })
}

test "a bad window is refused, and its option is named" with scenarios {
  options = each("--from 9 --to 8", "--from -1", "--from x", "--to -1", "--to 1e3", "--to")
  with_tool(() => {
    result = run_on(door_cycles(0, 20), options)
    expect (result.exit_code, result.stdout) == (2, "")
    expect result.stderr.contains(options.cut(' ').0)
  })
}

test "damage is counted and bad input reported, though they're outside the window" with scenarios {
  cycles = glitched_cycles() + each("", ", R F0")
  before = "-- unexplained cycles before the window: 1, the last at cycle 23"
  after = "-- unexplained cycles after the window: 1, the first at cycle 23"
  with_tool(() => {
    full = run_on(cycles)
    early = printed([heading, "        16       19  F00F  20 00 C0  LDA $C000   R C000=B4", after])
    late = printed([heading, before, "        37       40  F01F  28 01 C0  STA $C001   W C001=01"])
    expect run_on(cycles, "--from 16 --to 19") == CommandResult { ..full, stdout: early.stdout }
    expect run_on(cycles, "--from 37 --to 40") == CommandResult { ..full, stdout: late.stdout }

    // It isn't a hit, so it has no callers and no lines around it.
    for (bound, count) in [("--to 22", after), ("--from 24", before), ("--from 5000", before)] {
      expect run_on(cycles, "--find unexplained --before 1 --after 1 --calls {bound}")
        == CommandResult { ..full, stdout: printed([heading, count]).stdout }
    }
  })
}

test "a CALL that pushes both bytes to one address is unexplained" with scenarios {
  with_tool(() => {
    expect run_on(damaged_door(0, 32, [(12, "01FE")])) == printed_with_damage(1, [
      heading,
      "-- uncertain from cycle 0",
      "?        0        0  F000  reset",
      "?        1        2  F000  10 C8     LDA #$C8",
      "-- certain from cycle 3",
      "         3        6  F002  28 00 02  STA $0200   W 0200=C8",
      "         7        8  F005  06        EI",
      "-- cycle 13 fits no reading, so the lines just above may be wrong",
      "-- uncertain from cycle 14",
      "-- certain from cycle 16",
      "        16       19  F00F  20 00 C0  LDA $C000   R C000=B4",
      "        20       26  F012  interrupt door        W 01FD=F0  W 01FC=12  W 01FB=04  R FFFC=23  R FFFD=F0",
      "        28       29  F023  32        PSH         W 01FA=B4",
      "        30       31  F024  10 00     LDA #$00",
    ])
  })
}

test "an RTI whose last pop skips an address is unexplained" with scenarios {
  with_tool(() => {
    expect run_on(damaged_door(36, 62, [(53, "01FF")])) == printed_with_damage(1, [
      heading,
      "         3        6  F01F  28 01 C0  STA $C001   W C001=00",
      "         7       10  F022  52        RET         R 01F8=29  R 01F9=F0",
      "        12       13  F029  33        POP         R 01FA=B4",
      "-- cycle 17 fits no reading, so the lines just above may be wrong",
      "-- uncertain from cycle 18",
      "-- certain from cycle 20",
      "        20       23  F012  24 00 02  CMP $0200   R 0200=C8",
      "        24       25  F015  10 01     LDA #$01",
    ])
  })
}

test "the stack wraps within its page, and may be anywhere for the next instruction"
    with scenarios {
  cycles = """
    R F000 00, R F001 00, R F002 51, R F003 0A, R F004 F0, R F005 32, R F006 33, R F007 50,
    W 0100 F0, W 01FF 05, R F008 02, R F00A 52, R F00B FF, R 01FF 05, R 0100 F0, R F00C FF,
    R F005 32, R F006 33, W 0140 00, R F007 50, R 0140 00, R F008 02, R F009 F0, R F00A 52,
    R F00B FF
    """
  with_tool(() => {
    expect run_on(cycles) == printed([
      heading,
      "-- uncertain from cycle 0",
      "?        0        0  F000  reset",
      "?        1        2  F000  00        NOP",
      "?        3        4  F001  00        NOP",
      "-- certain from cycle 5",
      "         5       10  F002  51 0A F0  CALL $F00A  W 0100=F0  W 01FF=05",
      "        12       15  F00A  52        RET         R 01FF=05  R 0100=F0",
      "        17       18  F005  32        PSH         W 0140=00",
      "        19       20  F006  33        POP         R 0140=00",
      "        21       24  F007  50 02 F0  JMP $F002",
    ])
  })
}

test "damage after a window is counted in its last line" with scenarios {
  cycles = door_cycles(0, 56) + ",-".repeat(40)
  options = "--from 26 --to 32"
  with_tool(() => {
    expect run_on(cycles, options) == printed_with_damage(8, [
      heading,
      "        20       26  F012  interrupt door        W 01FD=F0  W 01FC=12  W 01FB=04  R FFFC=23  R FFFD=F0",
      "        28       29  F023  32        PSH         W 01FA=B4",
      "        30       31  F024  10 00     LDA #$00",
      "        32       37  F026  51 1F F0  CALL $F01F  W 01F9=F0  W 01F8=29",
      "-- unexplained cycles after the window: 8, the first at cycle 56",
    ])
  })
}

test "a window narrows a search for damage" with scenarios {
  cycles = damaged_door(0, 140, five_glitches)
  options = "--find unexplained --before 1 --from 56 --to 85"
  with_tool(() => {
    expect run_on(cycles, options) == printed_with_damage(5, [
      heading,
      "-- unexplained cycles before the window: 2, the last at cycle 34",
      "        66       71  F01B  51 1F F0  CALL $F01F  W 01FD=F0  W 01FC=1E",
      "-- cycle 72 fits no reading, so the lines just above may be wrong",
      "-- unexplained cycles after the window: 2, the first at cycle 104",
    ])
  })
}

test "damage before a window is counted above its first mark" with scenarios {
  cycles = damaged_door(0, 140, five_glitches)
  options = "--from 129 --to 137"
  with_tool(() => {
    expect run_on(cycles, options) == printed_with_damage(5, [
      heading,
      "-- unexplained cycles before the window: 5, the last at cycle 126",
      "-- uncertain from cycle 127",
      "?      129      132  F022  52        RET         R 01FC=1E  R 01FD=F0",
      "-- certain from cycle 133",
      "       134      137  F01E  52        RET         R 01FE=09  R 01FF=F0",
    ])
  })
}

test "the cycles' view reports damage in the window, and counts the rest" with scenarios {
  cycles = damaged_door(0, 110, five_glitches[1..4])
  options = "--cycles --from 69 --to 72"
  with_tool(() => {
    expect run_on(cycles, options) == printed_with_damage(3, [
      "     cycle  bus        label",
      "-- unexplained cycles before the window: 1, the last at cycle 34",
      "        69  W 01FD=F0  push",
      "        70  W 01FC=1E  push",
      "        71  R F01F=28  discarded",
      "-- cycle 72 fits no reading, so the lines just above may be wrong",
      "        72  R F41F=28  unexplained",
      "-- unexplained cycles after the window: 1, the first at cycle 104",
    ])
  })
}
