// What the command prints with --from and --to. Damage around a window is in main_damage.tests.
import server/scenarios { CommandResult, run_command }
import ./main { heading, printed, run_on, with_tool }
import ./recordings { door_cycles, forking_capture, restarting_capture }

test "a line that crosses either end of a window is printed whole" with scenarios {
  options = "--from 26 --to 32"
  with_tool(() => {
    expect run_on(door_cycles(0, 80), options) == printed([
      heading,
      "        20       26  F012  interrupt door        W 01FD=F0  W 01FC=12  W 01FB=04  R FFFC=23  R FFFD=F0",
      "        28       29  F023  32        PSH         W 01FA=B4",
      "        30       31  F024  10 00     LDA #$00",
      "        32       37  F026  51 1F F0  CALL $F01F  W 01F9=F0  W 01F8=29",
    ])
  })
}

test "a window begins at cycle 0 unless --from is given" with scenarios {
  options = "--to 15"
  with_tool(() => {
    expect run_on(door_cycles(0, 80), options) == printed([
      heading,
      "-- uncertain from cycle 0",
      "?        0        0  F000  reset",
      "?        1        2  F000  10 C8     LDA #$C8",
      "-- certain from cycle 3",
      "         3        6  F002  28 00 02  STA $0200   W 0200=C8",
      "         7        8  F005  06        EI",
      "         9       14  F006  51 0F F0  CALL $F00F  W 01FF=F0  W 01FE=09",
    ])
  })
}

test "a window has its marks" with scenarios {
  options = "--from 14 --to 34"
  with_tool(() => {
    expect run_on(restarting_capture, options) == printed([
      heading,
      "        13       14  F008  10 01     LDA #$01",
      "        15       18  F00A  28 01 C0  STA $C001   W C001=01",
      "        19       22  F00D  50 00 F0  JMP $F000",
      "-- uncertain from cycle 23",
      "?       23       23  F000  reset",
      "-- certain from cycle 24",
      "        24       25  F000  10 C8     LDA #$C8",
      "        26       29  F002  28 00 02  STA $0200   W 0200=C8",
      "        30       35  F005  2A 01 02  INC $0201   R 0201=01  W 0201=02",
    ])
  })
}

test "a window in an uncertain stretch has its mark, and the lines of each reading" with scenarios {
  options = "--from 9 --to 10"
  with_tool(() => {
    expect run_on(forking_capture, options) == printed([
      heading,
      "-- uncertain from cycle 6",
      "?        8        9  F005  00        NOP",
      "?       10       12  F006  40 50     BEQ $F058   taken",
      "?        9       12  F007  50 58 F0  JMP $F058",
    ])
  })
}

test "a window of the cycles' view has both marks of the stretch that it begins in" with scenarios {
  options = "--cycles --from 7 --to 13"
  with_tool(() => {
    expect run_on(forking_capture, options) == printed([
      "     cycle  bus        label",
      "-- uncertain from cycle 6",
      "         7  R F006=40  uncertain (opcode or discarded)",
      "         8  R F007=50  uncertain (opcode or operand)",
      "         9  R F008=58  uncertain (operand or discarded)",
      "        10  R F009=F0  uncertain (operand or discarded)",
      "        11  R F00A=00  discarded",
      "        12  R F00B=00  discarded",
      "-- certain from cycle 13",
      "        13  R F058=32  opcode",
    ])
  })
}

test "each cycle of a window has the label that later cycles give it" with scenarios {
  options = "--cycles --from 61 --to 63"
  with_tool(() => {
    expect run_on(door_cycles(0, 80), options) == printed([
      "     cycle  bus        label",
      "        61  R F017=42  opcode",
      "        62  R F018=02  operand",
      "        63  R F019=10  discarded",
    ])
  })
}

test "a window with nothing in it prints the heading, unless the capture is empty" with scenarios {
  options = each("--from 5000000000", "--from 99999999999999999999", "--from 15 --to 15")
  with_tool(() => {
    expect run_on(door_cycles(0, 80), options) == printed([heading])
    expect run_command(options) == CommandResult {}
  })
}

test "a search takes its lines from the window, and callers from before it too" with scenarios {
  options = "--find write:C001 --before 1 --after 1 --calls --from 74 --to 126"
  with_tool(() => {
    expect run_on(door_cycles(0, 140), options) == printed([
      heading,
      " >      73       76  F01F  28 01 C0  STA $C001   W C001=01",
      "                     in CALL $F01F from F01B at cycle 66",
      "                     in CALL $F00F from F006 at cycle 9",
      "        77       80  F022  52        RET         R 01FC=1E  R 01FD=F0",
      "...",
      "       118      123  F01B  51 1F F0  CALL $F01F  W 01FD=F0  W 01FC=1E",
      " >     125      128  F01F  28 01 C0  STA $C001   W C001=00",
      "                     in CALL $F01F from F01B at cycle 118",
      "                     in CALL $F00F from F006 at cycle 96",
    ])
  })
}

test "only a write in the window is an unlisted hit" with scenarios {
  options = "--find write:0000-FFFF --from 20"
  with_tool(() => {
    expect run_on(door_cycles(74, 122), options) == printed([
      heading,
      " >      22       27  F006  51 0F F0  CALL $F00F  W 01FF=F0  W 01FE=09",
      "...",
      " >      47       47  ----  unlisted              W 01FD=F0",
    ])
  })
}

test "a push that a reset cut off just after the window is a hit, with its callers" with scenarios {
  cycles = "{door_cycles(0, 36)},{door_cycles(0, 30)}"
  options = "--find write:0100-01FF --before 1 --calls --from 30 --to 35"
  with_tool(() => {
    expect run_on(cycles, options) == printed([
      heading,
      "        30       31  F024  10 00     LDA #$00",
      " >      35       35  ----  unlisted              W 01F9=F0",
      "                     in interrupt door from F012 at cycle 20",
      "                     in CALL $F00F from F006 at cycle 9",
    ])
  })
}
