// When the command writes its lines, if its input is a pipe that stays open.
import server/scenarios { becomes_true, run_command, start_command }
import ./capture { Sample }
import ./machine { Code }
import ./main { with_tool }
import ./recordings { as_records, as_text, door_capture, shut_cycles }

table LiveView  | options: Str {
  events        | ""
  cycles        | "--cycles"
  window        | "--from 30 --to 900"
  search        | "--find write:0000-FFFF --after 1 --calls"
  window_search | "--find write:0000-FFFF --before 1 --to 40"
}

// Random code, and then a reset, a store and a jump to code whose readings never meet again.
fn run_into_doubt(seed: Int, code: Code, lead: Int) -> List<Sample> {
  var run = machine.random_run(seed, lead, code)
  program = concat([[0x28, 0x01, 0xC0, 0x50, 0x06, 0xF0, 0x41, 0x02], List.filled(500, u8(0x10))])
  run.memory[0xF000..0xF000 + program.size].copy_from(program)
  run.reset_at(run.cycles.size)
  run.run_until(run.cycles.size + 400)
  run.samples()
}

// The last cycle of a line that has one, in either view.
fn last_cycle(line: Str) -> Int? {
  if line.starts_with("-- cycle") { return line.words().get(2)?.to_int() }
  if line.starts_with("--") or line.size < 19 { return none }
  line[2..19].words().list().first_items(2).filter_map(word => word.to_int()).last()
}

// The last cycle of the latest jump or reset that all readings share, and that 200 cycles follow.
fn last_shared_jump(samples: [Sample]) -> Int {
  jumps = ["JMP", "CALL", "RET", "RTI", "  taken", "interrupt", "reset"]
  run_command("--binary", input: as_records(samples)).stdout
      .lines()
      .filter(line => line[0] != '?' and jumps.any(jump => line.contains(jump)))
      .filter_map(line => last_cycle(line))
      .last_where(cycle => cycle + 200 < samples.size)
    else -1
}

test "a live pipe's hits are printed while it's still open" with scenarios {
  with_tool(() => {
    process = start_command("--find write:C001")
    for _ in 0..100 { process.type_bytes(door_capture) }
    expect becomes_true(1s, () => process.stdout().count("W C001=") >= 290)
  })
}

test "a live search doesn't hold a report that no line can come before" with scenarios {
  // Either the window is over, or the line above the report is a hit.
  options = each("--find reset --before 100 --to 30", "--find read:C000 --before 100 --from 16")
  report = "-- cycle 23 fits no reading, so the lines just above may be wrong\n"
  jumps = "R E000 50, R E001 00, R E002 E0, R E003 00, R E004 00,".repeat(50)
  with_tool(() => {
    process = start_command(options)
    process.type_text("{shut_cycles(0, 23)},R 0210 C8,{jumps}".replace(",", "\n"))
    expect becomes_true(1s, () => process.stdout().ends_with(report))
  })
}

test "a line is printed 200 cycles after a shared jump, and never differently, however input comes" (
  seed: Int,
  code: Code,
  lead: u16,
  glitches: List<u16>,
  view: LiveView,
  is_binary: Bool,
  pauses: List<u16>,
) with scenarios {
  set_time_limit(120s)

  var samples = run_into_doubt(seed, code, 50 + lead % 1500)
  for at in glitches.first_items(3) { samples[at % samples.size].address ^= 0x0400 }
  pieces =
    samples.map(each => if is_binary { as_records([each]) } else { as_text([each]).into_bytes() })
  input = pieces.join([])
  options = if is_binary { "{view.options} --binary" } else { "{view.options}" }
  with_tool(() => {
    whole = run_command(options, input: input)
    process = start_command(options)
    var sent = 0, arrived = 0, arrived_bytes = 0
    for pause in pauses.first_items(4).map(at => at % input.size).sorted() + [input.size] {
      process.type_bytes(input[replace(edit sent, pause)..pause])
      scenarios.wait(1s)
      while pieces.get(arrived) is some(piece) and arrived_bytes + piece.size <= sent {
        (arrived, arrived_bytes) = (arrived + 1, arrived_bytes + piece.size)
      }

      jump = last_shared_jump(samples[..arrived])
      due = whole.stdout.lines()
        .find_last_where(line => last_cycle(line) is some(at) and at <= jump)
      expect whole.stdout.starts_with(process.stdout())
      expect process.stdout().count("\n") > (due else -1)
    }

    process.close_input()
    expect (process.wait_for_exit(1m), process.stdout()) == (whole.exit_code, whole.stdout)
  })
}
