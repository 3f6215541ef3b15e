import ./candidate { Event, Move }
import ./labels { Label }
import ./machine { Action, Code, Machine }

// A verdict that owns its parts.
data Finding {
  cycle: Int,
  labels: List<Label>,
  is_certain: Bool,
  events: List<Event>,
  is_event_certain: Bool,
}

fn decode(samples: [Sample], batch: Int = 1024) -> List<Finding> {
  var decoder = Decoder(batch), findings = List<Finding>()
  for sample in samples {
    decoder.push(sample, verdict => findings.push(keep(verdict, samples)))
  }

  decoder.finish(verdict => findings.push(keep(verdict, samples)))
  findings
}

fn keep(verdict: Verdict, all: [Sample]) -> Finding {
  expect verdict.samples == all[..verdict.cycle + 1].last_items(verdict.samples.size)
  Finding {
    cycle: verdict.cycle,
    labels: verdict.opinion.labels.list(),
    is_certain: verdict.opinion.is_certain,
    events: copy verdict.opinion.events,
    is_event_certain: verdict.opinion.is_event_certain,
  }
}

fn is_action(event: Event, action: Action, run: Machine) -> Bool {
  match event {
    :interrupt(source) => {
      action.bytes.is_empty() and source.vector == run.cycles[action.last - 2].sample.address
    }
    :executed(done) => {
      bytes = [done.instruction.opcode, u8.wrap(done.operand), u8(done.operand >> 8)]
      (done.address, done.jumped) == (action.address, action.jumped)
        and bytes[..done.instruction.form.size] == action.bytes
    }
  }
}

// Decodes the cycles from `start` up to `end`, and compares that with what the machine really did.
fn check_against_truth(run: Machine, start: Int, end: Int) -> List<Finding> {
  findings = decode(run.samples()[start..end], batch: 16)
  expect findings.size == end - start
  for index, finding in findings {
    expect finding.cycle == index
    truth = run.cycles[start + index]
    role = if truth.settled < end { truth.role } else { :queued }
    expect finding.labels.any(label => label.name == role.name)
    if finding.is_certain { expect finding.labels.size == 1 }

    action = run.actions.first_where(each => each.last == start + index and each.fetched >= start)
    if action is some(real) {
      expect finding.events.any(event => is_action(event, real, run))
    } else {
      expect not finding.is_event_certain
    }

    if finding.is_event_certain { expect finding.events.size == 1 }
    if finding.is_certain { expect finding.is_event_certain == (action is not none) }
  }

  findings
}

test "the truth is always among the readings of a capture" (
  seed: Int,
  code: Code,
  start: u8,
  size: u8,
) {
  _ = check_against_truth(machine.random_run(seed, 512, code), start, Int(start) + size)
}

test "nearly all of a long capture is certain, even of random code" {
  findings = check_against_truth(machine.random_run(each(1..4), 3100), 100, 3100)
  expect findings.count(finding => finding.is_certain) >= 2850
}

test "the verdicts don't depend on how often the decoder looks back" (
  seed: Int,
  code: Code,
  batch: u8,
) {
  samples = machine.random_run(seed, 300, code).samples()
  expect decode(samples, batch) == decode(samples, 1000)
}

test "verdicts come out while the capture is still being read" {
  var decoder = Decoder(16), reported = 0
  for index, sample in machine.random_run(1, 2000).samples() {
    decoder.push(sample, _ => { reported += 1 })
    expect index - reported < 200
  }
}

// Runs a store to get the decoder in step, and then the code, which begins at $F003.
fn run_of(code: List<u8>, cycles: Int) -> Machine {
  var run = machine.with_program([(0xF000, [0x28, 0x00, 0x02] + code)])
  run.run_until(cycles)
  run
}

test "a skipped byte isn't executed, though the addresses never break their run" {
  // BNE is taken and skips INA, so the only sign of it is the timing of the STA that follows.
  run = run_of([0x41, 0x02, 0x01, 0x01, 0x28, 0x01, 0x02], 16)
  fetches = run.samples().filter(sample => sample.strobe is :read)
  for index, fetch in fetches { expect fetch.address == 0xF000 + index }

  findings = check_against_truth(run, 0, 16)
  expect findings[6].labels == [:discarded] and findings[7].labels == [:discarded]
  expect findings[7..13].all(finding => finding.is_certain)
  expect not findings.any(finding => finding.events.any(event => {
    event is :executed(done) and done.instruction is :ina
  }))
}

test "two readings that look the same and then meet stay uncertain until they meet" {
  // BNE skips two bytes and reaches JMP $F058. If it hadn't, those bytes and JMP's opcode would be
  // NOP and BEQ $F058, which jumps in the very same cycle.
  run = run_of([0x41, 0x02, 0x00, 0x40, 0x50, 0x58, 0xF0], 40)
  findings = check_against_truth(run, 0, 40)
  expect findings[6].labels == [:opcode, :discarded]
  expect findings[12].events.size == 2
  expect findings[6..=12].all(finding => not finding.is_certain)
  expect findings[13..30].all(finding => finding.is_certain)
}

expect decode([]) == []

// A plain version of the decoder. It keeps each reading whole, never merges two, and labels a
// fetched byte when it's used. It shares `Candidate.advance`, which the machine checks.
data Reading {
  states: List<Candidate>,
  moves: List<Move> = [],
  labels: List<Label> = [],
  waiting: List<Int?>,  // The cycle that fetched each byte of the queue, if it's in the capture.
}

fn Reading.extended(self, next: Candidate, move: Move) -> Reading {
  var reading = copy self
  reading.states.push(next)
  reading.moves.push(move)
  if move.bus is :fetch(_) { reading.waiting.push(@labels.size) }
  reading.labels.push(match move.bus {
    :fetch(_) => :queued
    :idle => :idle
    :read => :read
    :write => :write
    :push => :push
    :pop => :pop
    :vector => :vector
  })

  (count, fate) = match move.queue {
    :untouched => (0, Label.queued)
    :took_opcode => (1, Label.opcode)
    :took_operand => (1, Label.operand)
    :discarded => (reading.waiting.size, Label.discarded)
  }

  for _ in 0..count {
    if reading.waiting.remove(0) is some(cycle) { reading.labels[cycle] = fate }
  }

  reading
}

fn all_readings(samples: [Sample]) -> List<Reading> {
  var readings = candidate.at_start.map(state => Reading {
    states: [state],
    waiting: List.filled<Int?>(state.queue.depth, none),
  })

  for index, sample in samples {
    var longer = List<Reading>()
    for reading in readings {
      reading.states[index].advance(
        sample,
        (next, move) => longer.push(reading.extended(next, move)),
      )
    }

    readings = longer
  }

  readings
}

test "a cycle is uncertain exactly where whole readings differ" (seed: Int, start: u8, size: u8) {
  set_time_limit(120s)
  samples = copy machine.random_run(seed, 300).samples()[start..Int(start) + size % 32]
  readings = all_readings(samples)
  for at, finding in decode(samples, batch: 4) {
    expect finding.labels
      == Label.all.filter(label => readings.any(each => each.labels[at] == label))

    events = readings.filter_map(each => each.moves[at].finished)
    expect events.all(event => finding.events.has(event))
    expect finding.events.all(event => events.has(event))
    expect finding.is_event_certain
      == (events.size == readings.size and events.all(event => event == events[0]))

    first = readings[0]
    expect finding.is_certain == readings.all(each => {
      (each.labels[at], each.moves[at]) == (first.labels[at], first.moves[at])
        and each.states[at..=at + 1] == first.states[at..=at + 1]
    })
  }
}

test "a cycle that fits no reading ends one capture, and the next begins another" (seed: Int) {
  // This ends as a CALL jumps, so the bus can't be idle next.
  first = copy run_of([0x51, 0x00, 0xE0], 11).samples()
  second = machine.random_run(seed, 60).samples()
  findings = decode(first + [capture.idle] + second)
  expect findings[..11] == decode(first)
  expect findings[11].labels == [:unexplained] and findings[11].events.is_empty()
  expect findings[12..]
    == decode(second).map(finding => Finding { ..finding, cycle: finding.cycle + 12 })
}

data Damage { at: u8, replacement: Sample? }

test "every cycle of a damaged capture gets one verdict, in order" (
  seed: Int,
  damage: List<Damage>,
) {
  var samples = machine.random_run(seed, 100).samples()
  for each_one in damage {
    at = each_one.at % samples.size
    if each_one.replacement is some(sample) {
      samples[at] = sample
    } else if samples.size > 1 {
      samples.remove(at)
    }
  }

  check_one_verdict_each(samples)
}

test "every cycle of noise gets one verdict, in order" (samples: List<Sample>) {
  check_one_verdict_each(samples)
}

fn check_one_verdict_each(samples: [Sample]) {
  findings = decode(samples, batch: 8)
  expect findings.map(finding => finding.cycle) == List.filled_by(samples.size, cycle => cycle)
  expect findings.all(finding => not finding.labels.is_empty())
}

test "nothing explains a cycle with both strobes" (seed: Int, at: u8) {
  var samples = machine.random_run(seed, 256).samples()
  samples[at].strobe = :both
  expect decode(samples).filter(finding => finding.labels == [:unexplained]).map(each => each.cycle)
    == [at]
}

test "a stretch with no jump stays open until a later cycle settles it" {
  // Any byte of this run of LDA #$10 could be an opcode, until the STA at its end shows which.
  var run = machine.with_program([(0xF000, List.filled(400, u8(0x10)) + [0x28, 0x00, 0x02])])
  run.run_until(420)
  expect check_against_truth(run, 1, 390)[10..380]
    .all(finding => finding.labels == [:opcode, :operand])
  expect check_against_truth(run, 1, 420)[10..400].all(finding => finding.is_certain)
}
