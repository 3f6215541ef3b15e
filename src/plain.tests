// A plain decoder for the tests. It keeps each reading whole, never merges two, and labels a
// fetched byte when it's used. It's written from PROCESSOR.md and NOTES.md, and deliberately shares
// no table or rule with the real one, so it shows a reading that's wrongly kept as well as one
// that's lost.
import ./capture { Sample }
import ./machine { Role }

type Step =
  | opcode
  | operand
  | work
  | read
  | write
  | read_p
  | write_p
  | push
  | push_high
  | push_low
  | pop
  | pop_target
  | vector_low
  | vector_high
  | branch
  | jump

const interrupt_steps: List<Step> = [
  :work,
  :push_high,
  :push_low,
  :push,
  :vector_low,
  :vector_high,
  :jump,
]

fn steps_of(opcode: u8) -> List<Step>? {
  after_opcode: List<Step> = match opcode {
    0x00..=0x07 => [:work]
    0x08 => [:work, :work, :work, :work]
    0x10..=0x14 => [:operand]
    0x18 => [:operand, :operand]
    0x20..=0x24 => [:operand, :operand, :read]
    0x28 => [:operand, :operand, :write]
    0x2A | 0x2B => [:operand, :operand, :read, :work, :write]
    0x30 => [:read_p]
    0x31 => [:write_p]
    0x32 => [:push]
    0x33 => [:pop]
    0x40..=0x43 => [:operand, :branch]
    0x50 => [:operand, :operand, :jump]
    0x51 => [:operand, :operand, :push_high, :push_low, :jump]
    0x52 => [:pop_target, :pop_target, :jump]
    0x53 => [:pop, :pop_target, :pop_target, :jump]
    else => return none
  }

  [Step.opcode] + after_opcode
}

// An instruction or interrupt that's under way. If it isn't whole, the capture missed its start.
// `word` has the bytes of its operand, its return address or its vector, with none for each that
// was on the bus before the capture.
data Job {
  steps: List<Step>,
  done: Int = 0,
  is_whole: Bool,
  bytes: List<u8> = [],
  word: List<u8?> = [],
  vector: u16? = none,
  stack: u16? = none,  // This is where its latest push or pop in the capture was.
}

// A byte of the queue is none if it was fetched before the capture. `pcs` lists, in order, every
// address that the next byte to be taken could have, or is none if it could have any.
pub type State { queue: List<u8?> = [], pcs: List<u16>? = none, job: Job? = none }

// What a reading has the capture show in full.
pub type Ending =
  | ran(address: u16, bytes: List<u8>, jumped: Bool)
  | interrupted(vector: u16)
  | reset

// `fate` is what became of the bytes that left the queue in this cycle.
data Outcome { state: State, role: Role, fate: Role = :queued, ending: Ending? = none }

// Every address with these low and high bytes, in order, or none if neither is known.
fn addresses_with(low: u8?, high: u8?) -> List<u16>? {
  if low is none and high is none { return none }
  values_of(high).flat_map(page => values_of(low).map(offset => u16(256 * page + offset)))
}

fn values_of(byte: u8?) -> List<Int> {
  if byte is some(seen) { [seen] } else { List.filled_by(256, value => value) }
}

fn Job.addresses(self) -> List<u16>? { addresses_with(@word[0], @word[1]) }

fn Job.is_next_on_stack(self, address: u16, direction: Int) -> Bool {
  last = @stack else return 0x100 <= address <= 0x1FF
  address == 0x100 + (Int(last) + direction) % 0x100
}

// Drops each pc that the sample rules out.
fn State.pcs_given(self, step: Step, sample: Sample) -> List<u16>? {
  shown: List<u16>? = match step {
    :push_high => addresses_with(none, sample.byte)
    :push_low => addresses_with(sample.byte, none)
    _ if @role_of(step) is :queued => [sample.address -% u16(@queue.size)]
    else => none
  }

  if @pcs is some(pcs) and shown is some(those) { return pcs.filter(pc => those.has(pc)) }
  shown else @pcs
}

fn State.jobs(self) -> List<Job> {
  if @job is some(job) { return [job] }

  var jobs: List<Job> = [Job { steps: interrupt_steps, is_whole: true }]
  if @queue.is_empty() { return jobs + [Job { steps: [:work], is_whole: false }] }
  opcodes: List<u8> = if @queue[0] is some(seen) { [seen] } else { List.filled_by(256, n => u8(n)) }
  for steps in opcodes.filter_map(steps_of) {
    jobs.push_unique(Job { steps, is_whole: @queue[0] is not none })
  }

  jobs
}

fn State.role_of(self, step: Step) -> Role {
  match step {
    :opcode | :operand | :work | :branch | :jump => if @queue.size < 4 { :queued } else { :idle }
    :read | :read_p => :read
    :write | :write_p => :write
    :push | :push_high | :push_low => :push
    :pop | :pop_target => :pop
    :vector_low | :vector_high => :vector
  }
}

fn State.allows(self, job: Job, sample: Sample) -> Bool {
  step = job.steps[job.done]
  address = sample.address
  fits_role = match @role_of(step) {
    :idle => sample.strobe is :idle
    :write => sample.strobe is :write
    :pop => sample.strobe is :read and job.is_next_on_stack(address, 1)
    :push => sample.strobe is :write and job.is_next_on_stack(address, -1)
    else => sample.strobe is :read
  }

  fits_role and @pcs_given(step, sample)?.size != 0 and match step {
    :read | :write => job.addresses()?.has(address) else true
    :vector_low => address is 0xFFFA | 0xFFFC | 0xFFFE
    :vector_high if job.vector is some(low) => address == low + 1
    :vector_high => address is 0xFFFB | 0xFFFD | 0xFFFF
    else => true
  }
}

// This doesn't ask whether the sample fits.
fn State.outcomes(self, started: Job, sample: Sample) -> List<Outcome> {
  step = started.steps[started.done]
  role = @role_of(step)
  var state = copy self, job = Job { ..started, done: started.done + 1 }, fate = Role.queued
  state.pcs = @pcs_given(step, sample)
  if role is :queued { state.queue.push(sample.byte) }

  if step is :opcode | :operand {
    fate = if step is :opcode { :opcode } else { :operand }
    state.pcs = state.pcs.map(pcs => pcs.map(pc => pc +% 1).sorted())
    taken = state.queue.remove(0)
    if step is :operand { job.word.push(taken) }
    if taken is some(byte) and job.is_whole { job.bytes.push(byte) }
  }

  if step is :read {
    job.word = [u8.wrap(sample.address), u8(sample.address / 256)]
  }

  if role is :push | :pop { job.stack = sample.address }
  if step is :vector_low { job.vector = sample.address }
  if step is :pop_target or role is :vector { job.word.push(sample.byte) }

  var outcomes = List<Outcome>()
  if step is not :jump {
    state.job = if job.done < job.steps.size { job } else { none }
    outcomes.push(Outcome { state, role, fate, ending: state.ending(job, jumped: false) })
  }

  if step is :jump | :branch {
    target = State { pcs: state.targets(job, step) }
    ending = state.ending(job, jumped: true)
    outcomes.push(Outcome { state: target, role, fate: :discarded, ending })
  }

  outcomes
}

// What a reset does, whatever the state.
fn reset(sample: Sample) -> Outcome? {
  if sample.strobe is not :read or sample.address != 0xF000 { return none }
  state = State { queue: [sample.byte], pcs: [0xF000] }
  Outcome { state, role: :queued, fate: :discarded, ending: :reset }
}

fn State.targets(self, job: Job, step: Step) -> List<u16>? {
  if step is :jump { return job.addresses() }
  offsets = values_of(job.word[0]).map(byte => if byte < 128 { byte } else { byte - 256 })
  (try @pcs).flat_map(pc => offsets.map(offset => u16.wrap(pc + offset))).sorted()
}

fn State.ending(self, job: Job, jumped: Bool) -> Ending? {
  if job.done < job.steps.size or not job.is_whole { return none }
  if job.vector is some(vector) { return :interrupted(vector) }
  :ran((try @pcs)[0] -% u16(job.bytes.size), job.bytes, jumped)
}

// What's known of this state if a capture begins in it.
fn State.unseen(self) -> State {
  State {
    queue: List.filled<u8?>(@queue.size, none),
    job: @job.map(job => Job {
      steps: job.steps,
      done: job.done,
      is_whole: false,
      word: List.filled<u8?>(job.word.size, none),
    }),
  }
}

const starts: List<State> = reachable_from_reset()

fn reachable_from_reset() -> List<State> {
  var found: List<State> = [State {}], at = 0
  while at < found.size {
    state = copy found[at]
    for job in state.jobs() {
      for outcome in state.outcomes(job, capture.idle) { found.push_unique(outcome.state.unseen()) }
    }

    at += 1
  }

  found
}

// It has a role and an ending for each cycle, and a state on each side of each.
pub type Reading {
  pub readonly states: List<Frozen<State>>,
  pub readonly roles: List<Role> = [],
  pub readonly endings: List<Ending?> = [],
  waiting: List<Int?>,  // The cycle that fetched each byte of the queue, if it's in the capture.
}

fn Reading.extended(self, outcome: Outcome) -> Reading {
  var reading = copy self
  if outcome.role is :queued { reading.waiting.push(@roles.size) }
  reading.states.push(Frozen.of(outcome.state))
  reading.roles.push(outcome.role)
  reading.endings.push(outcome.ending)
  while reading.waiting.size > outcome.state.queue.size {
    if reading.waiting.remove(0) is some(cycle) { reading.roles[cycle] = outcome.fate }
  }

  reading
}

// The readings of as many of the first samples as have any.
pub fn longest_readings(samples: [Sample]) -> List<Reading> {
  var readings = starts.map(state => Reading {
    states: [Frozen.of(state)],
    waiting: List.filled<Int?>(state.queue.size, none),
  })

  for index, sample in samples {
    var longer = List<Reading>()
    for reading in readings {
      state = reading.states[index]
      for job in state.jobs().filter(each => state.allows(each, sample)) {
        for outcome in state.outcomes(job, sample) { longer.push(reading.extended(outcome)) }
      }

      if reset(sample) is some(outcome) { longer.push(reading.extended(outcome)) }
    }

    if longer.is_empty() { break }
    readings = longer
  }

  readings
}
