import random
import ./candidate { Event }
import ./helpers { run_of }
import ./labels { Label }
import ./machine { Code, Machine }
import ./plain { Ending, Reading }

// A verdict that owns its parts.
data Finding {
  cycle: Int,
  labels: List<Label>,
  is_certain: Bool,
  events: List<Event>,
  is_event_certain: Bool,
}

fn decode(samples: [Sample], batch: Int = 1024) -> List<Finding> {
  var decoder = Decoder(batch), findings = List<Finding>()
  for sample in samples {
    decoder.push(sample, verdict => findings.push(keep(verdict, samples)))
  }

  decoder.finish(verdict => findings.push(keep(verdict, samples)))
  findings
}

fn keep(verdict: Verdict, all: [Sample]) -> Finding {
  expect verdict.samples == all[..verdict.cycle + 1].last_items(verdict.samples.size)
  Finding {
    cycle: verdict.cycle,
    labels: verdict.opinion.labels.list(),
    is_certain: verdict.opinion.is_certain,
    events: copy verdict.opinion.events,
    is_event_certain: verdict.opinion.is_event_certain,
  }
}

// Decodes the cycles from `start` up to `end`, and compares that with what the machine really did.
fn check_against_truth(run: Machine, start: Int, end: Int) -> List<Finding> {
  findings = decode(run.samples()[start..end], batch: 16)
  expect findings.size == end - start
  for index, finding in findings {
    expect finding.cycle == index
    truth = run.cycles[start + index]
    role = if truth.settled < end { truth.role } else { :queued }
    expect finding.labels.any(label => label.name == role.name)
    if finding.is_certain { expect finding.labels.size == 1 }

    action = run.actions.first_where(each => each.last == start + index and each.fetched >= start)
    if action is some(real) {
      expect finding.events.any(event => run.is_action(event, real))
    } else {
      expect not finding.is_event_certain
    }

    if finding.is_event_certain { expect finding.events.size == 1 }
    if finding.is_certain { expect finding.is_event_certain == (action is not none) }
  }

  findings
}

test "the truth is always among the readings of a capture" (
  seed: Int,
  code: Code,
  start: u8,
  size: u8,
) {
  _ = check_against_truth(machine.random_run(seed, 512, code), start, Int(start) + size)
}

test "nearly all of a long capture is certain, even of random code" {
  findings = check_against_truth(machine.random_run(each(1..4), 3100), 100, 3100)
  expect findings.count(finding => finding.is_certain) >= 2850
}

test "the verdicts don't depend on how often the decoder looks back" (
  seed: Int,
  code: Code,
  batch: u8,
) {
  samples = machine.random_run(seed, 300, code).samples()
  expect decode(samples, batch) == decode(samples, 1000)
}

test "verdicts come out while the capture is still being read" {
  var decoder = Decoder(16), delivered = 0
  for index, sample in machine.random_run(1, 2000).samples() {
    decoder.push(sample, _ => { delivered += 1 })
    expect index - delivered < 200
  }
}

test "a skipped byte isn't executed, though the addresses never break their run" {
  // BNE is taken and skips INA, so the only sign of it is the timing of the STA that follows.
  run = run_of([0x41, 0x02, 0x01, 0x01, 0x28, 0x01, 0x02], 16)
  fetches = run.samples().filter(sample => sample.strobe is :read)
  for index, fetch in fetches { expect fetch.address == 0xF000 + index }

  findings = check_against_truth(run, 0, 16)
  expect findings[6].labels == [:discarded] and findings[7].labels == [:discarded]
  expect findings[7..13].all(finding => finding.is_certain)
  expect not findings.any(finding => finding.events.any(event => {
    event is :executed(done) and done.instruction is :ina
  }))
}

test "two readings that look the same and then meet stay uncertain until they meet" {
  // BNE skips two bytes and reaches JMP $F058. If it hadn't, those bytes and JMP's opcode would be
  // NOP and BEQ $F058, which jumps in the very same cycle.
  run = run_of([0x41, 0x02, 0x00, 0x40, 0x50, 0x58, 0xF0], 40)
  findings = check_against_truth(run, 0, 40)
  expect findings[6].labels == [:opcode, :discarded]
  expect findings[12].events.size == 2
  expect findings[6..=12].all(finding => not finding.is_certain)
  expect findings[13..30].all(finding => finding.is_certain)
}

expect decode([]) == []

fn ending_of(event: Event) -> Ending {
  match event {
    :reset => :reset
    :interrupt(source) => :interrupted(source.vector)
    :executed(done) => {
      bytes = concat([[done.instruction.opcode], done.operand.le_bytes()])
      :ran(done.address, copy bytes[..done.instruction.form.size], done.jumped)
    }
  }
}

// Expects the finding to say all that the readings do of their cycle `at`, and nothing more.
fn check_against_readings(finding: Finding, readings: [Reading], at: Int) {
  expect Set.of(finding.labels.map(label => "{label}"))
    == Set.of(readings.map(each => "{each.roles[at]}"))

  endings = readings.filter_map(each => each.endings[at])
  distinct = Set.of(endings)
  expect Set.of(finding.events.map(ending_of)) == distinct and finding.events.size == distinct.size
  expect finding.is_event_certain == (endings.size == readings.size and distinct.size == 1)

  first = readings[0]
  expect finding.is_certain == readings.all(each => {
    (each.roles[at], each.endings[at]) == (first.roles[at], first.endings[at])
      and each.states[at..=at + 1] == first.states[at..=at + 1]
  })
}

fn check_against_plain(samples: [Sample]) {
  findings = decode(samples, batch: 4)
  var start = 0
  while start < samples.size {
    readings = plain.longest_readings(samples[start..])
    end = start + readings[0].roles.size
    for at, finding in findings[start..end] { check_against_readings(finding, readings, at) }
    if end < samples.size { expect findings[end].labels == [:unexplained] }
    start = end + 1
  }
}

test "a cycle is uncertain exactly where whole readings differ" (
  seed: Int,
  code: Code,
  start: u8,
  size: u8,
) {
  set_time_limit(120s)
  check_against_plain(machine.random_run(seed, 300, code).samples()[start..Int(start) + size % 32])
}

// The sample with one thing wrong, in each of the ways that a rule of the processor could notice.
fn near_misses(sample: Sample) -> List<Sample> {
  [
    capture.idle,
    Sample { ..sample, strobe: if sample.strobe is :read { :write } else { :read } },
    Sample { ..sample, address: sample.address ^ 1 },
    Sample { ..sample, address: sample.address ^ 2 },
    Sample { ..sample, address: sample.address ^ 0x200 },
    Sample { ..sample, address: 0xF000 },
    Sample { ..sample, byte: sample.byte ^ 1 },
  ]
}

// An opcode from each row of PROCESSOR.md's table.
const one_of_each_form: [u8] = [
  0x00, 0x08, 0x10, 0x18, 0x20, 0x28, 0x2A, 0x30, 0x31, 0x32, 0x33, 0x40, 0x50, 0x51, 0x52, 0x53,
]

test "wherever a capture begins, a wrong cycle is unexplained just when no reading is left" {
  set_time_limit(120s)

  opcode = one_of_each_form.get(each(0..=one_of_each_form.size))
  var run = machine.with_program([(0xF000, [opcode else 0, 0x02, 0x01])])
  if opcode is none { run.interrupt(0xFFFC) } else { run.run_instruction() }
  end = run.cycles.size + 1
  run.run_until(end)

  for start in 0..end {
    samples = copy run.samples()[start..end]
    for at, sample in samples {
      check_against_plain(samples[..=at])
      for wrong in near_misses(sample) { check_against_plain(samples[..at] + [wrong]) }
    }
  }
}

test "a reset in any cycle of an instruction or interrupt is listed in its place" {
  opcode = one_of_each_form.get(each(0..=one_of_each_form.size))
  var run = run_of([0x28, 0x00, 0x02, opcode else 0, 0x02, 0x01], 9)
  if opcode is none { run.interrupt(0xFFFC) } else { run.run_instruction() }
  at = each(9..run.cycles.size)
  run.reset_at(at)
  run.run_instruction()

  findings = check_against_truth(run, 0, run.cycles.size)
  expect findings[9..=at].flat_map(finding => finding.events) == [:reset]
  expect findings[at].is_event_certain and findings[at + 4].is_event_certain
  for start in 0..=at { check_against_plain(run.samples()[start..]) }
}

test "a cycle that fits no reading ends one capture, and the next begins another" (seed: Int) {
  // This ends as a CALL jumps, so the bus can't be idle next.
  first = copy run_of([0x51, 0x00, 0xE0], 11).samples()
  second = machine.random_run(seed, 60).samples()
  findings = decode(first + [capture.idle] + second)
  expect findings[..11] == decode(first)
  expect findings[11].labels == [:unexplained] and findings[11].events.is_empty()
  expect findings[12..]
    == decode(second).map(finding => Finding { ..finding, cycle: finding.cycle + 12 })
}

data Damage { at: u8, replacement: Sample? }

test "every cycle of a damaged capture gets one verdict, in order" (
  seed: Int,
  damage: List<Damage>,
) {
  var samples = machine.random_run(seed, 100).samples()
  for each_one in damage {
    at = each_one.at % samples.size
    if each_one.replacement is some(sample) {
      samples[at] = sample
    } else if samples.size > 1 {
      samples.remove(at)
    }
  }

  check_one_verdict_each(samples)
}

test "every cycle of noise gets one verdict, in order" (samples: List<Sample>) {
  check_one_verdict_each(samples)
}

fn check_one_verdict_each(samples: [Sample]) {
  findings = decode(samples, batch: 8)
  expect findings.map(finding => finding.cycle) == List.filled_by(samples.size, cycle => cycle)
  expect findings.all(finding => not finding.labels.is_empty())
}

test "nothing explains a cycle with both strobes" (seed: Int, at: u8) {
  var samples = machine.random_run(seed, 256).samples()
  samples[at].strobe = :both
  expect decode(samples).filter(finding => finding.labels == [:unexplained]).map(each => each.cycle)
    == [at]
}

test "a stretch with no jump stays open until a later cycle settles it" {
  // Any byte of this run of LDA #$10 could be an opcode, until the STA at its end shows which.
  var run = machine.with_program([(0xF000, List.filled(400, u8(0x10)) + [0x28, 0x00, 0x02])])
  run.run_until(420)
  expect check_against_truth(run, 1, 390)[10..380]
    .all(finding => finding.labels == [:opcode, :operand])
  expect check_against_truth(run, 1, 420)[10..400].all(finding => finding.is_certain)
}

// The most samples that the decoder ever holds.
fn most_held(samples: [Sample], batch: Int = 1024) -> Int {
  var decoder = Decoder(batch), most = 0
  for sample in samples {
    decoder.push(sample, _ => {})
    most = max(most, decoder.samples.size)
  }

  most
}

test "a loop whose one jump is in step with the look-back isn't held" {
  code = concat([[0x00, 0x00, 0x08], List.filled(507, u8(0x00)), [0x50, 0x02, 0xF0]])
  var run = machine.with_program([(0xF000, code)])
  run.run_until(10 * 1024)
  samples = run.samples()
  start = samples[..2048].find_last_where(sample => sample.address == 0xF002) else panic("no loop")
  expect most_held(samples[start + each(0, 1)..]) < 3 * 1024
}

// Each of these goes back to the start of a loop.
type LoopEnd = jump | call | branch | interrupt | reset

test "no loop is held, however it ends and however it falls against the look-back" (
  end: LoopEnd,
  top: u8,
  length: u8,
  start: u8,
) {
  (address, multiplies) = (top % 2, 12 + length % 40)
  last: List<u8> = match end {
    :jump => [0x50, address, 0xF0]
    :call => [0x51, address, 0xF0]
    :branch => [0x43, 0xFE - multiplies]
    :interrupt | :reset => []
  }

  code = concat([List.filled(multiplies, u8(0x08)), last])
  var run = machine.with_program([(0xF000 + Int(address), code), (0xFFFA, [address, 0xF0])])
  if address > 0 { run.run_instruction() }

  var period = 0
  for _ in 0..12 {
    first = run.cycles.size
    for _ in 0..multiplies { run.run_instruction() }
    match end {
      :jump | :call | :branch => run.run_instruction()
      :interrupt => run.interrupt(0xFFFA)
      :reset => run.reset_at(run.cycles.size)
    }

    period = run.cycles.size - first
  }

  expect most_held(run.samples()[start % period..], batch: period) < 4 * period
}

// Among LDA #$10s, a BNE over two bytes shows only in the depth of the queue. This has two of them,
// after `lead` loads. Had the first not been taken, the NOP would fill the queue. Nothing ever
// shows whether the second was.
fn hidden_branches(lead: Int, delay: Int) -> List<Sample> {
  (before, between) = (List.filled(2 * lead, u8(0x10)), List.filled(2 + 2 * delay, u8(0x10)))
  after = List.filled(600, u8(0x10))
  code = concat([before, [0x41, 0x02], between, [0x41, 0x02], between, [0x00], after])
  var run = machine.with_program([(0xF000, code)])
  run.run_until(code.size - 10)
  run.samples()
}

test "a jump frees what's before it, however late the readings turn out to share it" (
  batch: u8,
  lead: u8,
  delay: u8,
) {
  var decoder = Decoder(batch), delivered = 0
  loads = 500 + Int(lead)
  for sample in hidden_branches(loads, delay) {
    decoder.push(sample, _ => { delivered += 1 })
  }

  expect delivered > 2 * loads - batch - 100
}

test "a fetch has no verdict while a branch that may have discarded it is in doubt" {
  // The NOP lets a skipped byte be fetched before the readings part, and the STA shows the truth.
  loads = List.filled(201, u8(0x10))
  code = concat([[0x00], loads[..80], [0x41, 0x03], loads, [0x28, 0x00, 0x02]])
  samples = run_of(code, 300).samples()
  expect decode(samples, each(lookahead..100)) == decode(samples, samples.size + 1)
}

test "a processor that's reset every few cycles isn't held, though no cycle may be certain" {
  var run = machine.with_program([(0xF000, [each(one_of_each_form)])])
  run.run_until(4)
  turn = copy run.samples()[..each(1..=4)]
  expect most_held(List.filled(400, turn).join([]), batch: lookahead) < 3 * lookahead
}

// Code that's full of loads and short branches, so that readings part and meet with bytes waiting.
fn doubtful_run(seed: Int) -> List<Sample> {
  pieces: List<List<u8>> = [[0x41, 0x02], [0x41, 0x03], [0x00], [0x40, 0x02], [0x08], [0x32]]
  var rng = random.new(seed), code = List<u8>()
  while code.size < 500 {
    code.grow_by(rng.below(if rng.below(4) == 0 { 100 } else { 6 }), 0x10)
    code.extend(pieces[rng.below(pieces.size)])
  }

  run_of(code, 400).samples()
}

test "the verdicts don't depend on when the decoder is asked for them" (
  seed: Int,
  batch: u8,
  period: u8,
  glitch: u16?,
) {
  var samples = doubtful_run(seed), decoder = Decoder(batch), findings = List<Finding>()
  if glitch is some(at) { samples[at % samples.size].strobe = :both }
  for index, sample in samples {
    decoder.push(sample, verdict => findings.push(keep(verdict, samples)))
    if index % (1 + period % 16) == 0 {
      decoder.release(verdict => findings.push(keep(verdict, samples)))
    }
  }

  decoder.finish(verdict => findings.push(keep(verdict, samples)))
  expect findings == decode(samples, samples.size + 1)
}

test "once enough cycles follow a certain one, it's released along with all before it" (
  seed: Int,
  batch: u8,
  size: u16,
) {
  run = doubtful_run(seed)
  samples = run[..size % run.size]
  var decoder = Decoder(batch), delivered = 0
  for sample in samples {
    decoder.push(sample, _ => { delivered += 1 })
    decoder.release(_ => { delivered += 1 })
  }

  // A byte that's still waiting there has to be certain too.
  findings = decode(samples)
  for end in longest_wait..=samples.size - longest_wait {
    if findings[end - longest_wait..end].all(finding => finding.is_certain) {
      expect delivered >= end
    }
  }
}

test "a jump is released, though the readings part at once and wherever it falls in a batch" {
  // Nothing ever shows whether the BNE after the JMP was taken.
  lead = each(0..40)
  code = concat([List.filled(2 * lead, u8(0x10)), [0x50, 0x00, 0xF1]])
  var run =
    machine.with_program([(0xF000, code), (0xF100, [0x41, 0x02] + List.filled(200, u8(0x10)))])
  for _ in 0..=lead { run.run_instruction() }
  jumped = run.cycles.size
  run.run_until(jumped + 150)

  var decoder = Decoder(lookahead), delivered = 0
  for index, sample in run.samples() {
    decoder.push(sample, _ => { delivered += 1 })
    decoder.release(_ => { delivered += 1 })
    if index + 1 >= jumped + longest_wait { expect delivered >= jumped }
  }

  expect delivered < jumped + 5
}
