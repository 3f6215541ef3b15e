// How the command reads its two formats, and what it says of input that it can't read.
import server/scenarios { CommandResult, run_command, start_command, write_file }
import ./capture { Sample }
import ./machine
import ./main { heading, printed, run_on, with_tool }
import ./recordings { as_records, as_text, door_cycles, kiln_capture, kiln_listing, kiln_samples }

const no_cycle = "busdecode: the text has a comment but no cycle, so it may need --binary\n"

table Ending | text: Str {
  lf         | "\n"
  cr_lf      | "\r\n"
  cr         | "\r"
}

// How one line is written. It's blank, or only a comment, unless it has a cycle.
data Layout { has_cycle: Bool, tabs: u8, spaces: u8, comment: List<u8>?, ending: Ending }

fn Layout.line(self, sample: Sample) -> List<u8> {
  words = if @has_cycle { as_text([sample]).trim() } else { "" }
  comment = @comment.map(bytes => concat(["#", bytes.filter(byte => byte is not '\r' | '\n')]))
  spaced = words.replace(" ", " ".repeat(1 + @spaces % 20))
  concat(["\t".repeat(@tabs % 3), spaced, " ".repeat(@spaces % 2), comment else [], @ending.text])
}

// Some bytes of a file that may or may not be text.
type Scrap = comment(List<u8>) | space | order_mark | ending(Ending) | bytes(List<u8>)

test "a capture whose lines end in CR is listed, though it begins with a comment" with scenarios {
  with_tool(() => {
    expect run_command("", input: kiln_capture.replace("\n", "\r"))
      == CommandResult { stdout: kiln_listing.utf8_lossy() }
  })
}

test "one file may mix every kind of spacing, comment and line ending" with scenarios {
  text = "\u{FEFF}# kiln 2, power-on\r\nR F000 10\r\n\tR  f001\tc8 \nR F002 28 # probe A\r"
    + "R F003 00\n\n\tR  f004\t02 \r\nR F005 06 # probe A\nW 0200 C8\r\tR  f006\t51 \n\n"
    + "R F007 0F # probe A\r\nR F008 F0\n\tR  f009\t20 \rR F00A 02 # probe A\n\n"
    + "W 01FF F0\r\n\tW  01fe\t09 \nR F00B C0 # probe A"
  with_tool(() => {
    write_file("kiln2.txt", text)
    expect run_command("kiln2.txt") == printed([
      heading,
      "-- uncertain from cycle 0",
      "?        0        0  F000  reset",
      "?        1        2  F000  10 C8     LDA #$C8",
      "-- certain from cycle 3",
      "         3        6  F002  28 00 02  STA $0200   W 0200=C8",
      "         7        8  F005  06        EI",
      "         9       14  F006  51 0F F0  CALL $F00F  W 01FF=F0  W 01FE=09",
    ])
  })
}

test "each cycle of a text is read, however its lines are spaced, commented and ended" (
  has_byte_order_mark: Bool,
  layouts: List<Layout>,
) with scenarios {
  var text = List<u8>(), samples = List<Sample>()
  if has_byte_order_mark { text.extend("\u{FEFF}") }
  kiln = kiln_samples()
  for layout in layouts {
    sample = kiln[samples.size % kiln.size]
    text.extend(layout.line(sample))
    if layout.has_cycle { samples.push(sample) }
  }

  is_refused = samples.is_empty() and layouts.any(layout => layout.comment is not none)
  with_tool(() => {
    expect run_command("--cycles", input: text)
      == if is_refused {
        CommandResult { exit_code: 2, stderr: no_cycle }
      } else {
        run_command("--cycles --binary", input: as_records(samples))
      }
  })
}

test "a binary capture gives the same listing as its text" with scenarios {
  samples = machine.random_run(7, 3000).samples()
  with_tool(() => {
    write_file("run.bin", as_records(samples))
    result = run_command("--binary run.bin")
    expect result.exit_code == 0 and result == run_command("", input: as_text(samples))
  })
}

test "a missing file is reported" with scenarios {
  with_tool(() => {
    expect run_command("x")
      == CommandResult { exit_code: 2, stderr: "busdecode: \"x\": no such file or folder\n" }
  })
}

test "a binary capture that stops within a cycle is listed, and then reported" with scenarios {
  with_tool(() => {
    write_file("kiln.bin", as_records(kiln_samples()) + List.filled(each(1..=3), u8(1)))
    expect run_command("--binary kiln.bin") == CommandResult {
      exit_code: 2,
      stdout: kiln_listing.utf8_lossy(),
      stderr: "busdecode: the capture ends partway through cycle 60\n",
    }
  })
}

test "a partial record sets the exit code and the message, though there's damage too"
    with scenarios {
  input: List<u8> = [
    0x00, 0x10, 0x10, 0x41, 0x01, 0x10, 0x21, 0x41, 0x02, 0x10, 0x28, 0x41, 0x03, 0x10, 0x00, 0x41,
    0x04, 0x10, 0x02, 0x41, 0x05, 0x10, 0x2A, 0x41, 0x00, 0x02, 0x21, 0x42, 0x06, 0x10, 0x01, 0x41,
    0x07, 0x10, 0x02, 0x41, 0x08, 0x10, 0x08, 0x41, 0x01, 0x02, 0x00, 0x41, 0x09, 0x10, 0x01, 0x41,
    0x01, 0x02, 0x01, 0x42, 0x0A, 0x10, 0x28, 0x41, 0x0B, 0x10, 0x02, 0x41, 0x0C, 0x10, 0x02, 0x41,
    0x7F, 0x7F, 0x7F, 0x40, 0x7F, 0x7F, 0x7F, 0x40, 0x7F, 0x7F, 0x7F, 0x40, 0x0D, 0x10, 0x00, 0x41,
    0x02, 0x02, 0x01, 0x43, 0x10, 0x10,
  ]
  listed = printed([
    "     cycle  bus        label",
    "-- uncertain from cycle 0",
    "         0  R 1000=10  uncertain (opcode or operand or discarded or read)",
    "         1  R 1001=21  uncertain (operand or discarded)",
    "         2  R 1002=28  opcode",
    "-- certain from cycle 3",
    "         3  R 1003=00  operand",
    "         4  R 1004=02  operand",
    "         5  R 1005=2A  opcode",
    "         6  W 0200=21  write",
    "         7  R 1006=01  operand",
    "         8  R 1007=02  operand",
    "         9  R 1008=08  opcode",
    "        10  R 0201=00  read",
    "        11  R 1009=01  opcode",
    "        12  W 0201=01  write",
    "        13  R 100A=28  queued",
    "        14  R 100B=02  queued",
    "        15  R 100C=02  queued",
    "        16  -          idle",
    "        17  -          idle",
    "        18  -          idle",
    "        19  R 100D=00  queued",
    "-- cycle 20 fits no reading, so the lines just above may be wrong",
    "        20  X 0202=01  unexplained",
  ])
  stderr = "busdecode: the capture ends partway through cycle 21\n"
  with_tool(() => {
    expect run_command("--binary --cycles", input: input)
      == CommandResult { ..listed, exit_code: 2, stderr }
  })
}

test "a malformed line ends the capture, and what came before it is still listed" with scenarios {
  text = "{as_text(kiln_samples())}\nR F0\nR F000 00\n".replace("\n", each(Ending.all).text)
  with_tool(() => {
    expect run_command("", input: text) == CommandResult {
      exit_code: 2,
      stdout: kiln_listing.utf8_lossy(),
      stderr: "busdecode: line 62: expected an address of four hex digits\n",
    }
  })
}

test "a malformed line's number counts the comments above it" with scenarios {
  cycles = "# cut short,{door_cycles(0, 20)},R F01,{door_cycles(20, 24)}"
  listed = printed([
    heading,
    "-- uncertain from cycle 0",
    "?        0        0  F000  reset",
    "?        1        2  F000  10 C8     LDA #$C8",
    "-- certain from cycle 3",
    "         3        6  F002  28 00 02  STA $0200   W 0200=C8",
    "         7        8  F005  06        EI",
    "         9       14  F006  51 0F F0  CALL $F00F  W 01FF=F0  W 01FE=09",
    "        16       19  F00F  20 00 C0  LDA $C000   R C000=B4",
  ])
  stderr = "busdecode: line 22: expected an address of four hex digits\n"
  with_tool(() => {
    expect run_on(cycles, "-") == CommandResult { ..listed, exit_code: 2, stderr }
  })
}

test "a line that has outgrown any cycle is refused at once, and for the right reason" (
  is_idle: Bool,
  good_bytes: u8,
  junk: List<u8>,
) with scenarios {
  good = if is_idle { "- " } else { "W 01FF 2A " }
  piece = concat([junk.filter(byte => byte is not '\r' | '\n' | '#'), "0"])
  line = concat([good.first_bytes(good_bytes % 11), List.filled(12, piece).join([])])
  var message = ""
  _ = capture.parse_line(line) catch problem { message = "busdecode: line 2: {problem.message}\n" }
  with_tool(() => {
    process = start_command("")
    process.type_bytes(concat(["-\n", line]))
    expect (process.wait_for_exit(1m), process.stderr()) == (2, message)
  })
}

test "a binary capture of an idle bus is refused as text, though its line never ends"
    with scenarios {
  with_tool(() => {
    process = start_command("")
    process.type_bytes(as_records(List.filled(10_000, capture.idle)))
    expect process.wait_for_exit(1m) == 2
    expect process.stderr() == "busdecode: line 1: a cycle begins with R, W or -\n"
  })
}

test "a binary capture that reads as one comment is refused as text" with scenarios {
  input = each<List<u8>>(
    [0x23, 0x02, 0x07, 0x01],
    [0x23, 0xF0, 0x32, 0x01, 0x24, 0xF0, 0x10, 0x01, 0xFA, 0x01, 0xB4, 0x02],
  )
  with_tool(() => {
    expect run_command("", input: input) == CommandResult { exit_code: 2, stderr: no_cycle }
  })
}

test "a malformed line that follows only comments is still named" with scenarios {
  with_tool(() => {
    expect run_command("", input: "# kiln 2\nR F0\n") == CommandResult {
      exit_code: 2,
      stderr: "busdecode: line 2: expected an address of four hex digits\n{no_cycle}",
    }
  })
}

test "only blank input passes for an empty capture" (scraps: List<Scrap>) with scenarios {
  input = scraps.flat_map(scrap => match scrap {
    :comment(bytes) => concat(["#", bytes])
    :space => concat([" \t"])
    :order_mark => concat(["\u{FEFF}"])
    :ending(ending) => concat([ending.text])
    :bytes(bytes) => copy bytes
  })

  text = (input.strip_prefix("\u{FEFF}") else input[..]).trim()
  with_tool(() => {
    result = run_command(each("", "--cycles", "--find reset --from 9"), input: input)
    if text.is_empty() {
      expect result == CommandResult {}
    } else if result.stdout.is_empty() {
      expect result.exit_code == 2
      if text.starts_with("#") { expect result.stderr.ends_with(no_cycle) }
    }
  })
}
