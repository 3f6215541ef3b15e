import ./capture { Sample }
import ./helpers { lines_in, listing_of, rows_of, run_of }
import ./isa { Source }
import ./listing { Listing }
import ./machine { Code }
import ./query { Range, Term }
import ./search_model { Extras }
import ./window { Window, whole_capture }
import ./window_model { Choice }

const everywhere = Range { low: 0, high: 0xFFFF }
const stray = Sample { strobe: :write, address: 0x0300, byte: 0 }

const every_line: List<Term> = [
  :at(everywhere),
  :write(everywhere, none),
  :interrupt(none),
  :reset,
  :unexplained,
]

fn find(
  samples: [Sample],
  terms: [Term],
  context: Context = Context {},
  shows_calls: Bool = false,
  shown: Window = whole_capture,
) -> List<Text> {
  var wanted = Query()
  for term in terms { wanted.add(term) }
  lines_in(Listing.with_search(Search(wanted, context, shows_calls), shown), samples)
}

fn check_against_model(
  samples: [Sample],
  terms: [Term],
  context: Context,
  shows_calls: Bool,
  shown: Window = whole_capture,
) {
  labels = rows_of(samples, :cycles)
  extras = Extras {
    before: context.before,
    after: context.after,
    labels: if shows_calls { labels } else { none },
  }

  expect find(samples, terms, context, shows_calls, shown)
    == search_model.search(listing_of(samples), samples, terms, extras, shown)
}

// A wrong strobe, or a wrong bit in the address.
data Glitch { at: u8, strobe: capture.Strobe?, bit: u8 }

// A capture of random code, which may begin and end anywhere.
data Recording { seed: Int, code: Code, start: u8, size: u8, glitches: List<Glitch> }

fn Recording.samples(self) -> List<Sample> {
  run = machine.random_run(@seed, 600, @code)
  var samples = copy run.samples()[@start..Int(@start) + @size + 1]
  for glitch in @glitches.first_items(4) {
    edit sample = samples[glitch.at % samples.size]
    if glitch.strobe is some(strobe) {
      sample.strobe = strobe
    } else {
      sample.address ^= u16(1) << (glitch.bit % 16)
    }
  }

  samples
}

// A term that's made from one of the capture's cycles, so that it's likely to match something.
type Probe =
  | access(Near, has_byte: Bool)
  | at(Near)
  | any_write
  | reset
  | interrupt(Source?)
  | unexplained

data Near { cycle: u8, below: u8, above: u8 }

fn Near.sample(self, samples: [Sample]) -> Sample { samples[@cycle % samples.size] }

fn Near.range(self, samples: [Sample]) -> Range {
  address = Int(@sample(samples).address)
  Range { low: u16(max(address - @below, 0)), high: u16(min(address + @above, 0xFFFF)) }
}

fn Probe.term(self, samples: [Sample]) -> Term {
  match self {
    :access(near, has_byte) => {
      (sample, range) = (near.sample(samples), near.range(samples))
      byte = if has_byte { some(sample.byte) } else { none }
      if sample.strobe is :read { :read(range, byte) } else { :write(range, byte) }
    }
    :at(near) => :at(near.range(samples))
    :any_write => :write(everywhere, none)
    :reset => :reset
    :interrupt(source) => :interrupt(source)
    :unexplained => :unexplained
  }
}

test "a search prints what a plain search of the full listing does" (
  recording: Recording,
  probes: List<Probe>,
  context: Context,
  shows_calls: Bool,
) {
  samples = recording.samples()
  terms = probes.first_items(4).map(probe => probe.term(samples))
  check_against_model(samples, terms, context, shows_calls)
}

test "a search of a window prints what a plain search of the listing's cut does" (
  recording: Recording,
  probes: List<Probe>,
  context: Context,
  shows_calls: Bool,
  choice: Choice,
) {
  samples = recording.samples()
  terms = probes.first_items(4).map(probe => probe.term(samples))
  check_against_model(samples, terms, context, shows_calls, choice.window(samples.size))
}

// How many unexplained cycles outside the window a line stands for.
fn count_in(line: Str) -> Int {
  (_, some(rest)) = line.cut_text(" the window: ") else return 0
  rest.cut(',').0.to_int() else panic("no count")
}

test "each line keeps its `?` and its stretch, and damage is always reported or counted" (
  recording: Recording,
  probe: Probe,
  context: Context,
  choice: Choice,
) {
  samples = recording.samples()
  full = search_model.read_rows(listing_of(samples)[1..])
  for searched in [whole_capture, choice.window(samples.size)] {
    lines = find(samples, [probe.term(samples)], context, shown: searched)[1..]
    shown = lines
      .split_where(line => line == "..." or count_in(line) > 0)
      .flat_map(part => search_model.read_rows(part))
    expect shown.filter(row => not row.text.contains("unlisted")).all(row => {
      full.any(each => (each.text, each.stretch) == (row.text.replace(">", " "), row.stretch))
    })

    reports = shown.filter(row => row.is_report())
    expect reports.all(row => searched.from <= row.first <= searched.to)
    expect reports.size + lines.sum(line => count_in(line)) == full.count(row => row.is_report())
  }
}

test "every write on the bus is shown in a hit" (recording: Recording) {
  samples = recording.samples()
  lines = find(samples, [:write(everywhere, none)])[1..].filter(line => line[1] == '>')
  hits = search_model.read_rows(lines)
  for cycle, sample in samples {
    if sample.strobe is :write { expect hits.any(hit => hit.shows_write(cycle, sample)) }
  }
}

test "a write is unlisted just if no line shows it, wherever a capture begins, ends or is cut" {
  set_time_limit(120s)

  opcode = each<u8?>(0x28, 0x2A, 0x31, 0x32, 0x51, none)
  var run =
    machine.with_program([(0xF000, [0x50, 0xF8, 0xEF]), (0xEFF8, [0x08, 0x00, opcode else 0])])
  for _ in 0..3 { run.run_instruction() }
  first = run.cycles.size
  if opcode is none { run.interrupt(0xFFFC) } else { run.run_instruction() }
  end = run.cycles.size
  run.run_until(end + 3)

  // A reset may then have come in the CALL's last cycle.
  if opcode == 0x51 { expect run.samples()[end - 1].address == 0xF000 }

  terms: List<Term> = [:write(everywhere, none), :reset]
  reset = Sample { strobe: :read, address: 0xF000, byte: 0 }
  for start in 0..end {
    for stop in max(start + 1, first)..=end + 3 {
      for tail in [List<Sample>(), [reset], [stray, stray]] {
        samples = run.samples()[start..stop] + tail
        check_against_model(samples, terms, Context {}, shows_calls: true)
      }
    }
  }
}

test "each line has the callers that a plain search gives it" (recording: Recording) {
  check_against_model(recording.samples(), every_line, Context {}, shows_calls: true)
}

// Each routine calls the next, so a CALL that's cut short leaves unlisted writes with callers.
fn nested_calls() -> List<Sample> {
  run_of([0x51, 0x00, 0xF1], 20, [(0xF100, [0x51, 0x00, 0xF0])]).samples()
}

test "every window of a short capture is searched right, wherever a reset or damage cuts it" {
  set_time_limit(120s)

  samples = nested_calls()[..each(16..20)] + List.filled(each(0, 2), stray) + nested_calls()[..13]
  context = each(Context {}, Context { before: 1, after: 1 })
  terms: List<Term> = [:write(everywhere, none), :unexplained]
  for from in 0..=samples.size {
    for to in from..=samples.size {
      check_against_model(samples, terms, context, shows_calls: true, shown: Window { from, to })
    }
  }
}

test "an unlisted write at a window's end keeps its callers, though later calls reuse the stack" {
  samples = nested_calls()[..16] + nested_calls()[..20]
  lines =
    find(samples, [:write(everywhere, none)], shows_calls: true, shown: Window { from: 15, to: 15 })
  expect lines.filter(line => not line.starts_with("--"))[1..] == [
    " >      15       15  ----  unlisted              W 01FD=F1",
    "                     in CALL $F100 from F003 at cycle 5",
  ]
}

// This asks the simulated K8, and not the listing.
test "each caller really ran, and its return address was still on the stack" (
  seed: Int,
  code: Code,
  start: u8,
) {
  run = machine.random_run(seed, 500, code)
  var hit = 0
  for line in find(run.samples()[start..500], every_line, shows_calls: true) {
    words = line[2..].words().list()
    if line[1] == '>' { hit = start + (words[0].to_int() else panic("no cycle")) }
    ["in", .., from, "at", "cycle", cycle] = words else continue

    call = run.actions.first_where(action => action.first - start == cycle.to_int())
      else panic("it never ran")
    expect call.last < hit and from.parse_digits(16) == Int(call.address)
    expect call.vector is not none or call.bytes is [0x51, _, _]
    expect not run.actions.any(action => action.is_reset() and call.last < action.last < hit)

    slots = run.cycles[call.first..]
      .filter(each => each.role is :push)[..2]
      .map(each => each.sample.address)
    expect not run.cycles[call.last + 1..hit].any(
      each => each.role is :write | :push | :pop and slots.has(each.sample.address)
    )
  }
}

// Calls the code at $F100, and lists the callers of the TAB that follows it.
fn callers_of_tab(code: List<u8>) -> List<Text> {
  run = run_of([0x51, 0x00, 0xF1], 50, [(0xF100, code + [0x03, 0x28, 0x00, 0x02])])
  tab = u16(0xF100 + code.size)
  lines = find(run.samples(), [:at(Range { low: tab, high: tab })], shows_calls: true)
  expect lines[1].ends_with("TAB")
  lines[2..].map(line => "{line.trim()}")
}

test "a call is closed by a write or a pop of its return address, and not by a read" {
  expect callers_of_tab(
    each([], [0x32, 0x33], [0x20, 0xFE, 0x01], [0x28, 0xFD, 0x01], [0x28, 0xFE, 0x02])
  ) == ["in CALL $F100 from F003 at cycle 5"]
  expect callers_of_tab(each([0x33], [0x28, 0xFF, 0x01], [0x2A, 0xFE, 0x01])) == []
}

test "calls that never return are closed as the stack wraps around" {
  var run = machine.with_program([(0xF000, [0x50, 0x00, 0xF1]), (0xF100, [0x51, 0x00, 0xF1])])
  run.run_until(each(3500, 3600, 4000))
  run.interrupt(0xFFFA)
  check_against_model(run.samples(), [:interrupt(none)], Context {}, shows_calls: true)
  expect find(run.samples(), [:interrupt(none)], shows_calls: true)
      .count(line => line.contains(" in CALL"))
    == 128
}

// The lines of a search with --calls, from the first that has the text on.
fn lines_from(text: Str, run: machine.Machine) -> List<Text> {
  lines = find(run.samples(), every_line, shows_calls: true)
  copy lines[(lines.find_where(line => line.contains(text)) else panic("not listed"))..]
}

test "a line keeps a caller that was closed before the line above it began" {
  // The JMP fetches $F000 in its first cycle, which may have been a reset.
  var run = machine.with_program([(0xEFFF, [0x50, 0x00, 0x00, 0x28, 0x00, 0x02, 0x51, 0xFF, 0xEF])])
  for _ in 0..5 { run.run_instruction() }
  expect lines_from("?>      16", run) == [
    "?>      16       16  F000  reset",
    "                     in CALL $EFFF from F005 at cycle 9",
    "?>      17       18  F000  00        NOP",
    "?>      16       19  EFFF  50 00 00  JMP $0000",
    "                     in CALL $EFFF from F005 at cycle 9",
  ]
}

test "a call is closed by a pop that's in only some readings" {
  // The POPs bring the stack to $0134. Had the branch not been taken, LDP and POP would have run.
  var run = machine.with_program([
    (0xF000, List.filled(0x35, u8(0x33)) + [0x51, 0x00, 0xF1]),
    (0xF100, [0x43, 0x02, 0x18, 0x00, 0x20, 0x33, 0x01]),
  ])
  for _ in 0..0x35 + 4 { run.run_instruction() }
  expect lines_from("LDA $0133", run) == [
    "?>     118      121  F104  20 33 01  LDA $0133   R 0133=38",
    "                     in CALL $F100 from F035 at cycle 107",
    "?>     122      123  F106  01        INA",
    "?>     122      123  F107  00        NOP",
  ]
}
