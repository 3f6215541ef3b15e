// What the command says of unexplained cycles, in the full listing, in a search and around a
// window.
import server/scenarios { CommandResult, run_command }
import ./capture { Sample }
import ./main { heading, printed, printed_with_damage, run_on, with_tool }
import ./recordings {
  as_records, as_text, damaged_door, door_cycles, five_glitches, glitched_cycles, kiln_listing,
  kiln_samples,
}

test "a glitch is reported, and decoding picks up after it" with scenarios {
  var samples = kiln_samples()
  samples[12].address ^= 0x0400
  with_tool(() => {
    result = run_command("", input: as_text(samples))
    expect (result.exit_code, result.stderr) == (1, "busdecode: 1 of the cycles fit no reading\n")
    expect result.stdout.contains(
      "\n-- cycle 12 fits no reading, so the lines just above may be wrong\n"
    )
    expect not result.stdout.contains("CMP")
    expect result.stdout.lines().last_items(7) == kiln_listing.utf8_lossy().lines().last_items(7)
  })
}

test "a cycle is unexplained if only an INC of two addresses could lead to it" with scenarios {
  with_tool(() => {
    result = run_on("R 0201 07, R F105 01, W 0301 08, -")
    expect (result.exit_code, result.stderr) == (1, "busdecode: 1 of the cycles fit no reading\n")
    expect result.stdout.lines() == [
      heading,
      "-- uncertain from cycle 0",
      "-- cycle 3 fits no reading, so the lines just above may be wrong",
    ]
  })
}

test "a CALL that pushes both bytes to one address is unexplained" with scenarios {
  with_tool(() => {
    expect run_on(damaged_door(0, 32, [(12, "01FE")])) == printed_with_damage(1, [
      heading,
      "-- uncertain from cycle 0",
      "?        0        0  F000  reset",
      "?        1        2  F000  10 C8     LDA #$C8",
      "-- certain from cycle 3",
      "         3        6  F002  28 00 02  STA $0200   W 0200=C8",
      "         7        8  F005  06        EI",
      "-- cycle 13 fits no reading, so the lines just above may be wrong",
      "-- uncertain from cycle 14",
      "-- certain from cycle 16",
      "        16       19  F00F  20 00 C0  LDA $C000   R C000=B4",
      "        20       26  F012  interrupt door        W 01FD=F0  W 01FC=12  W 01FB=04  R FFFC=23  R FFFD=F0",
      "        28       29  F023  32        PSH         W 01FA=B4",
      "        30       31  F024  10 00     LDA #$00",
    ])
  })
}

test "an RTI whose last pop skips an address is unexplained" with scenarios {
  with_tool(() => {
    expect run_on(damaged_door(36, 62, [(53, "01FF")])) == printed_with_damage(1, [
      heading,
      "         3        6  F01F  28 01 C0  STA $C001   W C001=00",
      "         7       10  F022  52        RET         R 01F8=29  R 01F9=F0",
      "        12       13  F029  33        POP         R 01FA=B4",
      "-- cycle 17 fits no reading, so the lines just above may be wrong",
      "-- uncertain from cycle 18",
      "-- certain from cycle 20",
      "        20       23  F012  24 00 02  CMP $0200   R 0200=C8",
      "        24       25  F015  10 01     LDA #$01",
    ])
  })
}

test "a search reports damage and bad input as the full listing does" with scenarios {
  var samples = kiln_samples()
  samples[12].address ^= 0x0400
  input = as_text(samples) + each("", "R F0\n")
  with_tool(() => {
    full = run_command("", input: input)
    report = "-- cycle 12 fits no reading, so the lines just above may be wrong"
    expect run_command("--find reset --before {each(0, 100)}", input: input)
      == CommandResult { ..full, stdout: printed([heading, report]).stdout }
  })
}

test "an unexplained write is a hit below its report, but both strobes aren't a write"
    with scenarios {
  var samples = kiln_samples()
  samples[12] = Sample { strobe: :write, address: 0xC001, byte: 0xFF }
  samples[27].strobe = :both
  with_tool(() => {
    expect run_command("--binary --find write:C001", input: as_records(samples)).stdout.lines() == [
      heading,
      "-- cycle 12 fits no reading, so the lines just above may be wrong",
      " >      12       12  ----  unlisted              W C001=FF",
      "...",
      "-- cycle 27 fits no reading, so the lines just above may be wrong",
    ]
  })
}

test "an unexplained cycle is reported though it isn't a hit, and closes every call"
    with scenarios {
  with_tool(() => {
    result = run_on(glitched_cycles(), "--find write:C001 --calls")
    expect result.exit_code == 1
    expect result.stdout
      == printed([
        heading,
        "-- cycle 23 fits no reading, so the lines just above may be wrong",
        "...",
        " >      37       40  F01F  28 01 C0  STA $C001   W C001=01",
        "                     in CALL $F01F from F01B at cycle 30",
      ]).stdout
  })
}

test "a report that's a hit has its callers and the lines around it" with scenarios {
  with_tool(() => {
    result = run_on(glitched_cycles(), "--find unexplained --before 2 --after 1 --calls")
    expect result.exit_code == 1
    expect result.stdout
      == printed([
        heading,
        "         9       14  F006  51 0F F0  CALL $F00F  W 01FF=F0  W 01FE=09",
        "        16       19  F00F  20 00 C0  LDA $C000   R C000=B4",
        "-- cycle 23 fits no reading, so the lines just above may be wrong",
        "                     in CALL $F00F from F006 at cycle 9",
        "-- uncertain from cycle 24",
        "?       26       28  F017  42 02     BCS $F01B   taken",
      ]).stdout
  })
}

test "damage is counted and bad input reported, though they're outside the window" with scenarios {
  cycles = glitched_cycles() + each("", ", R F0")
  before = "-- unexplained cycles before the window: 1, the last at cycle 23"
  after = "-- unexplained cycles after the window: 1, the first at cycle 23"
  with_tool(() => {
    full = run_on(cycles)
    early = printed([heading, "        16       19  F00F  20 00 C0  LDA $C000   R C000=B4", after])
    late = printed([heading, before, "        37       40  F01F  28 01 C0  STA $C001   W C001=01"])
    expect run_on(cycles, "--from 16 --to 19") == CommandResult { ..full, stdout: early.stdout }
    expect run_on(cycles, "--from 37 --to 40") == CommandResult { ..full, stdout: late.stdout }

    // It isn't a hit, so it has no callers and no lines around it.
    for (bound, count) in [("--to 22", after), ("--from 24", before), ("--from 5000", before)] {
      expect run_on(cycles, "--find unexplained --before 1 --after 1 --calls {bound}")
        == CommandResult { ..full, stdout: printed([heading, count]).stdout }
    }
  })
}

test "damage before a window is counted above its first mark" with scenarios {
  cycles = damaged_door(0, 140, five_glitches)
  options = "--from 129 --to 137"
  with_tool(() => {
    expect run_on(cycles, options) == printed_with_damage(5, [
      heading,
      "-- unexplained cycles before the window: 5, the last at cycle 126",
      "-- uncertain from cycle 127",
      "?      129      132  F022  52        RET         R 01FC=1E  R 01FD=F0",
      "-- certain from cycle 133",
      "       134      137  F01E  52        RET         R 01FE=09  R 01FF=F0",
    ])
  })
}

test "damage after a window is counted in its last line" with scenarios {
  cycles = door_cycles(0, 56) + ",-".repeat(40)
  options = "--from 26 --to 32"
  with_tool(() => {
    expect run_on(cycles, options) == printed_with_damage(8, [
      heading,
      "        20       26  F012  interrupt door        W 01FD=F0  W 01FC=12  W 01FB=04  R FFFC=23  R FFFD=F0",
      "        28       29  F023  32        PSH         W 01FA=B4",
      "        30       31  F024  10 00     LDA #$00",
      "        32       37  F026  51 1F F0  CALL $F01F  W 01F9=F0  W 01F8=29",
      "-- unexplained cycles after the window: 8, the first at cycle 56",
    ])
  })
}

test "the cycles' view reports damage in the window, and counts the rest" with scenarios {
  cycles = damaged_door(0, 110, five_glitches[1..4])
  options = "--cycles --from 69 --to 72"
  with_tool(() => {
    expect run_on(cycles, options) == printed_with_damage(3, [
      "     cycle  bus        label",
      "-- unexplained cycles before the window: 1, the last at cycle 34",
      "        69  W 01FD=F0  push",
      "        70  W 01FC=1E  push",
      "        71  R F01F=28  discarded",
      "-- cycle 72 fits no reading, so the lines just above may be wrong",
      "        72  R F41F=28  unexplained",
      "-- unexplained cycles after the window: 1, the first at cycle 104",
    ])
  })
}

test "a window narrows a search for damage" with scenarios {
  cycles = damaged_door(0, 140, five_glitches)
  options = "--find unexplained --before 1 --from 56 --to 85"
  with_tool(() => {
    expect run_on(cycles, options) == printed_with_damage(5, [
      heading,
      "-- unexplained cycles before the window: 2, the last at cycle 34",
      "        66       71  F01B  51 1F F0  CALL $F01F  W 01FD=F0  W 01FC=1E",
      "-- cycle 72 fits no reading, so the lines just above may be wrong",
      "-- unexplained cycles after the window: 2, the first at cycle 104",
    ])
  })
}

test "a search reports the damage in its window, with or without a hit nearby" with scenarios {
  cycles = "{door_cycles(0, 18)},W C001 FF,{damaged_door(19, 80, [(63, "F419")])}"
  options = "--find write:C001 --before 2 --to 70"
  with_tool(() => {
    expect run_on(cycles, options) == printed_with_damage(2, [
      heading,
      "         9       14  F006  51 0F F0  CALL $F00F  W 01FF=F0  W 01FE=09",
      "-- cycle 18 fits no reading, so the lines just above may be wrong",
      " >      18       18  ----  unlisted              W C001=FF",
      "...",
      "        30       31  F024  10 00     LDA #$00",
      "        32       37  F026  51 1F F0  CALL $F01F  W 01F9=F0  W 01F8=29",
      " >      39       42  F01F  28 01 C0  STA $C001   W C001=00",
      "...",
      "-- cycle 63 fits no reading, so the lines just above may be wrong",
    ])
  })
}
