import ./machine { Action, Code, Machine }

fn cause_of(action: Action) -> Cause {
  if action.bytes.first() is some(opcode) {
    return :instruction(isa.decode(opcode) else panic("no such opcode"))
  }

  vector = action.vector else panic("a reset has no cause")
  :interrupt(isa.source_with_vector(vector) else panic("no such vector"))
}

fn cycles_of(run: Machine) -> List<Cycle> {
  var cycles = run.samples().map(sample => Cycle { sample, begins: none, condition: false })
  for action in run.abandoned { cycles[action.first].begins = cause_of(action) }
  for action in run.actions {
    cycles[action.first].is_reset = action.is_reset()
    if not action.is_reset() { cycles[action.first].begins = cause_of(action) }
    cycles[action.last].condition = action.jumped
  }

  cycles
}

// The same state, as a capture that begins there finds it.
spec fn State.unseen(self) -> State {
  State {
    queue: @queue.map(fetched => Fetched { ..fetched, is_seen: false }),
    pc: @pc,
    job: @job.map(job => Job { ..job, is_whole: false }),
  }
}

spec fn window(cycles: [Cycle], from: Size, to: Size) -> Run {
  require from <= to <= cycles.size

  from_reset = Run { start: State { pc: 0xF000 }, cycles }
  Run { start: from_reset.state(from).unseen(), cycles: cycles[from..to] }
}

spec fn has_labels(run: Run, expected: [Label?]) -> Bool {
  every at, label in expected { run.label(at) == label }
}

spec fn has_actions(run: Run, ended: [Action?], truth: Machine) -> Bool {
  every at, action in ended {
    match run.move(at).finished {
      none => action is none
      some(event) => action is some(real) and truth.is_action(event, real)
    }
  }
}

// If the proofs' processor couldn't do all that the real one does, they'd say nothing of the rest.
test "any window of a simulated run is a real Run, with the same labels and events" (
  seed: Int,
  code: Code,
  start: u8,
) {
  truth = machine.random_run(seed, 100, code)
  (from, to) = (Int(start % 32), Int(start % 32) + 48)
  cycles = cycles_of(truth)
  labels = truth.cycles[from..to].map(cycle => {
    Label.from_name(if cycle.settled < to { cycle.role.name } else { "queued" })
  })

  var ended = List.filled<Action?>(to - from, none)
  for action in truth.actions {
    if from <= action.fetched and action.last < to { ended[action.last - from] = action }
  }

  claim window(cycles, from, to).is_real()
  claim has_labels(window(cycles, from, to), labels)
  claim has_actions(window(cycles, from, to), ended, truth)
}
