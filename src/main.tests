// These tests run the real main on a simulated machine. So do those in the files main_*.tests,
// which have a subject each and use the helpers here.
import server/scenarios { CommandResult, run_command, start_command }
import ./recordings { door_cycles, kiln_capture, kiln_listing }

pub const heading = "     first     last  at    bytes     instruction data"

pub fn with_tool(scene: fn()) {
  scenarios.run(main, autostart: false, files: [("kiln.txt", kiln_capture.utf8_lossy())], scene)
}

// The cycles are separated by commas.
pub fn run_on(cycles: Str, options: Str = "") -> CommandResult {
  run_command(options, input: cycles.replace(",", "\n"))
}

pub fn printed(lines: [Str]) -> CommandResult { CommandResult { stdout: lines.join("\n") + "\n" } }

pub fn printed_with_damage(count: Int, lines: [Str]) -> CommandResult {
  stderr = "busdecode: {count} of the cycles fit no reading\n"
  CommandResult { ..printed(lines), exit_code: 1, stderr }
}

test "the example is listed, from a file or from standard input" with scenarios {
  expected = CommandResult { stdout: kiln_listing.utf8_lossy() }
  with_tool(() => {
    expect run_command("kiln.txt") == expected
    expect run_command(each("", "-"), input: kiln_capture.utf8_lossy()) == expected
  })
}

test "a reader that goes away ends the tool with 141" with scenarios {
  with_tool(() => {
    process = start_command("kiln.txt")
    process.close_output()
    expect process.wait_for_exit(1m) == 141
  })
}

test "a bad term is named, and nothing is printed" with scenarios {
  term = each("write:C0FF-C000", "at:F00", "interrupt:fan", "-x")
  with_tool(() => {
    result = run_on(door_cycles(0, 6), "--find reset --find {term}")
    expect (result.exit_code, result.stdout) == (2, "") and result.stderr.contains(term)
  })
}

test "a bad count, or options that don't go together, are refused" with scenarios {
  options = each(
    "--find reset --cycles",
    "--before 0",
    "--after 1",
    "--calls",
    "--find reset --before 10001",
    "--find reset --after -1",
    "--find reset --after x",
  )
  with_tool(() => {
    result = run_command("{options} kiln.txt")
    expect (result.exit_code, result.stdout) == (2, "")
  })
}

test "a bad window is refused, and its option is named" with scenarios {
  options = each("--from 9 --to 8", "--from -1", "--from x", "--to -1", "--to 1e3", "--to")
  with_tool(() => {
    result = run_on(door_cycles(0, 20), options)
    expect (result.exit_code, result.stdout) == (2, "")
    expect result.stderr.contains(options.cut(' ').0)
  })
}
