// How the command reads its two formats, and what it says of input that it can't read.
import server/scenarios { CommandResult, run_command, start_command, write_file }
import ./capture { Sample }
import ./machine
import ./main { with_tool }
import ./recordings { as_records, as_text, kiln_capture, kiln_listing, kiln_samples }

const no_cycle = "busdecode: the text has a comment but no cycle, so it may need --binary\n"

table Ending | text: Str {
  lf         | "\n"
  cr_lf      | "\r\n"
  cr         | "\r"
}

// How one line is written. It's blank, or only a comment, unless it has a cycle.
data Layout { has_cycle: Bool, tabs: u8, spaces: u8, comment: List<u8>?, ending: Ending }

fn Layout.line(self, sample: Sample) -> List<u8> {
  words = if @has_cycle { as_text([sample]).trim() } else { "" }
  comment = @comment.map(bytes => concat(["#", bytes.filter(byte => byte is not '\r' | '\n')]))
  spaced = words.replace(" ", " ".repeat(1 + @spaces % 20))
  concat(["\t".repeat(@tabs % 3), spaced, " ".repeat(@spaces % 2), comment else [], @ending.text])
}

// Some bytes of a file that may or may not be text.
type Scrap = comment(List<u8>) | space | order_mark | ending(Ending) | bytes(List<u8>)

test "a capture whose lines end in CR is listed, though it begins with a comment" with scenarios {
  with_tool(() => {
    expect run_command("", input: kiln_capture.replace("\n", "\r"))
      == CommandResult { stdout: kiln_listing.utf8_lossy() }
  })
}

test "each cycle of a text is read, however its lines are spaced, commented and ended" (
  has_byte_order_mark: Bool,
  layouts: List<Layout>,
) with scenarios {
  var text = List<u8>(), samples = List<Sample>()
  if has_byte_order_mark { text.extend("\u{FEFF}") }
  kiln = kiln_samples()
  for layout in layouts {
    sample = kiln[samples.size % kiln.size]
    text.extend(layout.line(sample))
    if layout.has_cycle { samples.push(sample) }
  }

  is_refused = samples.is_empty() and layouts.any(layout => layout.comment is not none)
  with_tool(() => {
    expect run_command("--cycles", input: text)
      == if is_refused {
        CommandResult { exit_code: 2, stderr: no_cycle }
      } else {
        run_command("--cycles --binary", input: as_records(samples))
      }
  })
}

test "a binary capture gives the same listing as its text" with scenarios {
  samples = machine.random_run(7, 3000).samples()
  with_tool(() => {
    write_file("run.bin", as_records(samples))
    result = run_command("--binary run.bin")
    expect result.exit_code == 0 and result == run_command("", input: as_text(samples))
  })
}

test "a missing file is reported" with scenarios {
  with_tool(() => {
    expect run_command("x")
      == CommandResult { exit_code: 2, stderr: "busdecode: \"x\": no such file or folder\n" }
  })
}

test "a binary capture that stops within a cycle is listed, and then reported" with scenarios {
  with_tool(() => {
    write_file("kiln.bin", as_records(kiln_samples()) + List.filled(each(1..=3), u8(1)))
    expect run_command("--binary kiln.bin") == CommandResult {
      exit_code: 2,
      stdout: kiln_listing.utf8_lossy(),
      stderr: "busdecode: the capture ends partway through cycle 60\n",
    }
  })
}

test "a malformed line ends the capture, and what came before it is still listed" with scenarios {
  text = "{as_text(kiln_samples())}\nR F0\nR F000 00\n".replace("\n", each(Ending.all).text)
  with_tool(() => {
    expect run_command("", input: text) == CommandResult {
      exit_code: 2,
      stdout: kiln_listing.utf8_lossy(),
      stderr: "busdecode: line 62: expected an address of four hex digits\n",
    }
  })
}

test "a line that has outgrown any cycle is refused at once, and for the right reason" (
  is_idle: Bool,
  good_bytes: u8,
  junk: List<u8>,
) with scenarios {
  good = if is_idle { "- " } else { "W 01FF 2A " }
  piece = concat([junk.filter(byte => byte is not '\r' | '\n' | '#'), "0"])
  line = concat([good.first_bytes(good_bytes % 11), List.filled(12, piece).join([])])
  var message = ""
  _ = capture.parse_line(line) catch problem { message = "busdecode: line 2: {problem.message}\n" }
  with_tool(() => {
    process = start_command("")
    process.type_bytes(concat(["-\n", line]))
    expect (process.wait_for_exit(1m), process.stderr()) == (2, message)
  })
}

test "a binary capture of an idle bus is refused as text, though its line never ends"
    with scenarios {
  with_tool(() => {
    process = start_command("")
    process.type_bytes(as_records(List.filled(10_000, capture.idle)))
    expect process.wait_for_exit(1m) == 2
    expect process.stderr() == "busdecode: line 1: a cycle begins with R, W or -\n"
  })
}

test "a binary capture that reads as one comment is refused as text" with scenarios {
  input = each<List<u8>>(
    [0x23, 0x02, 0x07, 0x01],
    [0x23, 0xF0, 0x32, 0x01, 0x24, 0xF0, 0x10, 0x01, 0xFA, 0x01, 0xB4, 0x02],
  )
  with_tool(() => {
    expect run_command("", input: input) == CommandResult { exit_code: 2, stderr: no_cycle }
  })
}

test "a malformed line that follows only comments is still named" with scenarios {
  with_tool(() => {
    expect run_command("", input: "# kiln 2\nR F0\n") == CommandResult {
      exit_code: 2,
      stderr: "busdecode: line 2: expected an address of four hex digits\n{no_cycle}",
    }
  })
}

test "only blank input passes for an empty capture" (scraps: List<Scrap>) with scenarios {
  input = scraps.flat_map(scrap => match scrap {
    :comment(bytes) => concat(["#", bytes])
    :space => concat([" \t"])
    :order_mark => concat(["\u{FEFF}"])
    :ending(ending) => concat([ending.text])
    :bytes(bytes) => copy bytes
  })

  text = (input.strip_prefix("\u{FEFF}") else input[..]).trim()
  with_tool(() => {
    result = run_command(each("", "--cycles", "--find reset --from 9"), input: input)
    if text.is_empty() {
      expect result == CommandResult {}
    } else if result.stdout.is_empty() {
      expect result.exit_code == 2
      if text.starts_with("#") { expect result.stderr.ends_with(no_cycle) }
    }
  })
}
