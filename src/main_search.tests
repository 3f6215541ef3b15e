// What the command prints with --find: hits, the lines around them, unlisted writes and callers.
import server/scenarios { CommandResult, run_command }
import ./main { heading, printed, run_on, with_tool }
import ./recordings { before_load, boot, door_cycles, kiln_listing, shut_cycles }

test "a search with no hit prints the heading, unless the capture is empty" with scenarios {
  with_tool(() => {
    expect run_command("--find reset kiln.txt") == printed([heading])
    expect run_command("--find reset") == CommandResult {}
  })
}

test "the lines around each hit are printed once" with scenarios {
  options = "--find write:c000-c0ff=00 --find interrupt:door --find interrupt:timer"
  with_tool(() => {
    expect run_on(door_cycles(0, 150), "{options} --before 1 --after 1") == printed([
      heading,
      "        16       19  F00F  20 00 C0  LDA $C000   R C000=B4",
      " >      20       26  F012  interrupt door        W 01FD=F0  W 01FC=12  W 01FB=04  R FFFC=23  R FFFD=F0",
      "        28       29  F023  32        PSH         W 01FA=B4",
      "...",
      "        32       37  F026  51 1F F0  CALL $F01F  W 01F9=F0  W 01F8=29",
      " >      39       42  F01F  28 01 C0  STA $C001   W C001=00",
      "        43       46  F022  52        RET         R 01F8=29  R 01F9=F0",
      "...",
      "       118      123  F01B  51 1F F0  CALL $F01F  W 01FD=F0  W 01FC=1E",
      " >     125      128  F01F  28 01 C0  STA $C001   W C001=00",
      "       129      132  F022  52        RET         R 01FC=1E  R 01FD=F0",
    ])
  })
}

test "the most lines around a hit take in all of a short listing" with scenarios {
  with_tool(() => {
    result = run_command("--find interrupt --before 10000 --after 10000 kiln.txt")
    expect result.exit_code == 0 and result.stdout.count(">") == 1

    // A mark with no line below it isn't printed.
    expect result.stdout.replace(">", " ") + "-- uncertain from cycle 59\n"
      == kiln_listing.utf8_lossy()
  })
}

test "a write whose instruction began before the capture is a hit" with scenarios {
  options = "--find write:C001 --after 1 --calls"
  with_tool(() => {
    expect run_on(shut_cycles(38, 100), options) == printed([
      heading,
      "-- uncertain from cycle 0",
      " >       2        2  ----  unlisted              W C001=01",
      "?        3        6  F022  52        RET         R 01FC=1E  R 01FD=F0",
      "...",
      " >      51       54  F01F  28 01 C0  STA $C001   W C001=00",
      "                     in CALL $F01F from F01B at cycle 44",
      "                     in CALL $F00F from F006 at cycle 22",
      "        55       58  F022  52        RET         R 01FC=1E  R 01FD=F0",
    ])
  })
}

test "the pushes of an interrupt that a reset abandoned are hits of their own" with scenarios {
  cycles = "{before_load}, W 01FF F0, W 01FE 16, W 01FD 04, R FFFE 21, {boot}"
  with_tool(() => {
    expect run_on(cycles, "--find write:01FE-01FF --before 1 --after 1") == printed([
      heading,
      "         6        8  F013  18 00 03  LDP #$0300",
      " >      10       10  ----  unlisted              W 01FF=F0",
      " >      11       11  ----  unlisted              W 01FE=16",
      "        14       14  F000  reset",
    ])
  })
}

test "each hit has its callers, innermost first" with scenarios {
  options = "--find write:C001 --calls"
  with_tool(() => {
    expect run_on(door_cycles(0, 125), options) == printed([
      heading,
      " >      39       42  F01F  28 01 C0  STA $C001   W C001=00",
      "                     in CALL $F01F from F026 at cycle 32",
      "                     in interrupt door from F012 at cycle 20",
      "                     in CALL $F00F from F006 at cycle 9",
      "...",
      " >      73       76  F01F  28 01 C0  STA $C001   W C001=01",
      "                     in CALL $F01F from F01B at cycle 66",
      "                     in CALL $F00F from F006 at cycle 9",
    ])
  })
}

test "a fetch isn't a read, and a RET is still in its call" with scenarios {
  options = "--find at:F019-F01A --find read:F000-FFFF --find read:01FC --calls"
  with_tool(() => {
    expect run_on(shut_cycles(0, 110), options) == printed([
      heading,
      " >      41       44  F022  52        RET         R 01FC=1E  R 01FD=F0",
      "                     in CALL $F01F from F01B at cycle 30",
      "                     in CALL $F00F from F006 at cycle 9",
      "...",
      " >      80       81  F019  10 00     LDA #$00",
      "                     in CALL $F00F from F006 at cycle 60",
      "...",
      " >      93       96  F022  52        RET         R 01FC=1E  R 01FD=F0",
      "                     in CALL $F01F from F01B at cycle 82",
      "                     in CALL $F00F from F006 at cycle 60",
    ])
  })
}

test "a reset has the callers that it cut off, and closes them" with scenarios {
  handler = "R FFFA 2B, R FFFB F0, R F014 02, R F02B 2A, R F02C 01, R F02D 02, R F02E 53"
  cycles = "{door_cycles(0, 24)}, {handler}, {door_cycles(0, 17)}"
  options = "--find reset --find write:0200-02FF --before 1 --calls"
  with_tool(() => {
    expect run_on(cycles, options) == printed([
      heading,
      "-- uncertain from cycle 0",
      "?>       0        0  F000  reset",
      "?        1        2  F000  10 C8     LDA #$C8",
      "-- certain from cycle 3",
      " >       3        6  F002  28 00 02  STA $0200   W 0200=C8",
      "...",
      "        20       26  F012  interrupt timer       W 01FD=F0  W 01FC=12  W 01FB=04  R FFFA=2B  R FFFB=F0",
      " >      31       31  F000  reset",
      "                     in interrupt timer from F012 at cycle 20",
      "                     in CALL $F00F from F006 at cycle 9",
      "        32       33  F000  10 C8     LDA #$C8",
      " >      34       37  F002  28 00 02  STA $0200   W 0200=C8",
    ])
  })
}
