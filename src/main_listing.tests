// What the command lists of a faithful capture, in both views.
import server/scenarios { run_command }
import ./main { heading, printed, run_on, with_tool }
import ./recordings { before_load, boot, lead_in }

test "--cycles labels the bytes that a branch skipped as discarded" with scenarios {
  with_tool(() => {
    expect run_command("--cycles kiln.txt").stdout.lines()[15..20] == [
      "        14  R F028=42  opcode",
      "        15  R F029=02  operand",
      "        16  R F02A=10  discarded",
      "        17  R F02B=00  discarded",
      "        18  R F02C=52  opcode",
    ]
  })
}

test "a read and a write at different addresses aren't taken for one INC" with scenarios {
  cycles = "R F056 02, R F057 31, R F058 06, R F059 52, R 0201 00, R F05A 32, W 0301 00"
  with_tool(() => {
    expect run_on(cycles) == printed([
      heading,
      "-- uncertain from cycle 0",
      "-- certain from cycle 5",
      "         5        6  F057  31        STA (P)     W 0301=00",
    ])
    expect run_on(cycles, "--cycles").stdout.lines().has("         1  R F057=31  opcode")
  })
}

test "the stack wraps within its page, and may be anywhere for the next instruction"
    with scenarios {
  cycles = """
    R F000 00, R F001 00, R F002 51, R F003 0A, R F004 F0, R F005 32, R F006 33, R F007 50,
    W 0100 F0, W 01FF 05, R F008 02, R F00A 52, R F00B FF, R 01FF 05, R 0100 F0, R F00C FF,
    R F005 32, R F006 33, W 0140 00, R F007 50, R 0140 00, R F008 02, R F009 F0, R F00A 52,
    R F00B FF
    """
  with_tool(() => {
    expect run_on(cycles) == printed([
      heading,
      "-- uncertain from cycle 0",
      "?        0        0  F000  reset",
      "?        1        2  F000  00        NOP",
      "?        3        4  F001  00        NOP",
      "-- certain from cycle 5",
      "         5       10  F002  51 0A F0  CALL $F00A  W 0100=F0  W 01FF=05",
      "        12       15  F00A  52        RET         R 01FF=05  R 0100=F0",
      "        17       18  F005  32        PSH         W 0140=00",
      "        19       20  F006  33        POP         R 0140=00",
      "        21       24  F007  50 02 F0  JMP $F002",
    ])
  })
}

test "a reset is listed, and the load that it abandoned isn't" with scenarios {
  cycles = "{before_load}, {boot}"
  with_tool(() => {
    expect run_on(cycles) == printed([
      heading,
      "-- uncertain from cycle 0",
      "-- certain from cycle 2",
      "         2        5  F010  28 01 C0  STA $C001   W C001=C8",
      "-- uncertain from cycle 8",
      "         6        8  F013  18 00 03  LDP #$0300",
      "        10       10  F000  reset",
      "-- certain from cycle 11",
      "        11       12  F000  10 C8     LDA #$C8",
      "        13       16  F002  28 00 02  STA $0200   W 0200=C8",
    ])
  })
}

test "a capture's last read may be data or a reset" with scenarios {
  cycles = "{before_load}, R F000 10"
  with_tool(() => {
    expect run_on(cycles) == printed([
      heading,
      "-- uncertain from cycle 0",
      "-- certain from cycle 2",
      "         2        5  F010  28 01 C0  STA $C001   W C001=C8",
      "-- uncertain from cycle 8",
      "         6        8  F013  18 00 03  LDP #$0300",
      "?        9       10  F016  30        LDA (P)     R F000=10",
      "?       10       10  F000  reset",
    ])
  })
}

test "what a reset abandoned keeps its labels, and what was waiting is discarded" with scenarios {
  cycles = "{before_load}, R 0300 00, R F018 1D, R F019 F0, R F01A 50, W 01FF F0, {boot}"
  with_tool(() => {
    expect run_on(cycles, "--cycles") == printed([
      "     cycle  bus        label",
      "-- uncertain from cycle 0",
      "         0  R F00B=00  discarded",
      "         1  R F010=28  opcode",
      "-- certain from cycle 2",
      "         2  R F011=01  operand",
      "         3  R F012=C0  operand",
      "         4  R F013=18  opcode",
      "         5  W C001=C8  write",
      "         6  R F014=00  operand",
      "         7  R F015=03  operand",
      "         8  R F016=30  opcode",
      "         9  R F017=51  opcode",
      "        10  R 0300=00  read",
      "        11  R F018=1D  operand",
      "        12  R F019=F0  operand",
      "        13  R F01A=50  discarded",
      "        14  W 01FF=F0  push",
      "        15  R F000=10  opcode",
      "        16  R F001=C8  operand",
      "        17  R F002=28  opcode",
      "        18  R F003=00  operand",
      "        19  R F004=02  operand",
      "        20  R F005=06  queued",
      "        21  W 0200=C8  write",
    ])
  })
}

test "a reset can abandon an interrupt, or come between instructions" with scenarios {
  cycles = "{before_load}, W 01FF F0, W 01FE 16, W 01FD 04, R FFFE 21, {boot}, {boot}"
  with_tool(() => {
    expect run_on(cycles) == printed([
      heading,
      "-- uncertain from cycle 0",
      "-- certain from cycle 2",
      "         2        5  F010  28 01 C0  STA $C001   W C001=C8",
      "         6        8  F013  18 00 03  LDP #$0300",
      "        14       14  F000  reset",
      "        15       16  F000  10 C8     LDA #$C8",
      "        17       20  F002  28 00 02  STA $0200   W 0200=C8",
      "        21       21  F000  reset",
      "        22       23  F000  10 C8     LDA #$C8",
      "        24       27  F002  28 00 02  STA $0200   W 0200=C8",
    ])
  })
}

test "a fetch of $F000 after a jump there, or as the first cycle, may be a reset" with scenarios {
  start = "R F000 10, R F001 C8, R F002 28, R F003 00, R F004 02, R F005 50, W 0200 C8"
  cycles = "{start}, R F006 00, R F007 F0, R F008 FF, R F009 FF, {start}"
  with_tool(() => {
    expect run_on(cycles) == printed([
      heading,
      "-- uncertain from cycle 0",
      "?        0        0  F000  reset",
      "?        1        2  F000  10 C8     LDA #$C8",
      "-- certain from cycle 3",
      "         3        6  F002  28 00 02  STA $0200   W 0200=C8",
      "         7       10  F005  50 00 F0  JMP $F000",
      "-- uncertain from cycle 11",
      "?       11       11  F000  reset",
      "-- certain from cycle 12",
      "        12       13  F000  10 C8     LDA #$C8",
      "        14       17  F002  28 00 02  STA $0200   W 0200=C8",
    ])
  })
}

test "a read of $F000 that later cycles show to be data isn't a reset" with scenarios {
  cycles = "{lead_in}, R F015 F0, R F016 30, R F017 28, R F000 10, R F018 02, R F019 02, "
    + "R F01A 50, W 0202 10"
  with_tool(() => {
    expect run_on(cycles) == printed([
      heading,
      "-- uncertain from cycle 0",
      "-- certain from cycle 2",
      "         2        5  F010  28 01 C0  STA $C001   W C001=C8",
      "         6        8  F013  18 00 F0  LDP #$F000",
      "         9       10  F016  30        LDA (P)     R F000=10",
      "        11       14  F017  28 02 02  STA $0202   W 0202=10",
    ])
  })
}
