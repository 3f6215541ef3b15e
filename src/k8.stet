// The real processor, as the proofs see it: PROCESSOR.md, with nothing unknown. None of this is in
// the built program. It takes each instruction's opcode and steps from the tables in isa.stet, and
// deliberately calls nothing else of the decoder's.
//
// It has no registers or memory, so it can do all that a K8 can and more: a read may give any byte,
// a branch may go either way, an interrupt may come before any instruction, and the stack pointer
// may be anywhere when an instruction or an interrupt begins.
import ./candidate { BusUse, Event, Executed, Move, QueueUse }
import ./capture { Sample }
import ./isa { Form, Instruction, Source, Step }
import ./labels { Label }

// `is_seen` says that it was fetched during the capture.
pub data Fetched { byte: u8, is_seen: Bool }

pub type Cause = instruction(Instruction) | interrupt(Source)

// An instruction or an interrupt that's under way. It's whole if the capture has its start, and its
// opcode's fetch. `word` gathers its operand, its return address or what its vector holds.
pub data Job {
  cause: Cause,
  address: u16,
  is_whole: Bool,
  done: u8 = 0,
  word: u16 = 0,
  stack_pointer: u8? = none,  // This is none until the job has pushed or popped.
}

// The processor between two cycles. `pc` is the address of the next byte that it will take.
pub spec data State { queue: List<Fetched> = [], pc: u16, job: Job? = none }

// A cycle's sample, and what the bus doesn't show. `begins` only matters if no job is under way,
// and is none to wait for an opcode. `condition` only matters to a branch. A reset overrides both.
pub data Cycle { sample: Sample, begins: Cause?, condition: Bool, is_reset: Bool = false }

pub spec fn Job.form(self) -> Form {
  if @cause is :instruction(instruction) { instruction.form } else { :interrupt }
}

spec fn State.job_in(self, cycle: Cycle) -> Job? {
  if @job is not none { return @job }
  cause = try cycle.begins
  is_whole = cause is :interrupt(_) or (@queue.size > 0 and @queue[0].is_seen)
  Job { cause, address: @pc, is_whole }
}

// A wait acts as `work`, and a branch as `jump` or `work`.
pub spec fn State.step_in(self, cycle: Cycle) -> Step {
  job = @job_in(cycle) else return :work
  step = job.form().steps().get(job.done) else return :work
  if step is not :branch { step } else if cycle.condition { :jump } else { :work }
}

spec fn State.bus_use(self, cycle: Cycle) -> BusUse {
  has_room = @queue.size < 4
  match @step_in(cycle) {
    :take_opcode | :take_low | :take_high if has_room => :fetch(u8(max(@queue.size - 1, 0)))
    :work | :jump if has_room => :fetch(u8(@queue.size))
    :read_operand | :read_pointer => :read
    :write_operand | :write_pointer => :write
    :push_byte | :push_high | :push_low => :push
    :pop_byte | :pop_low | :pop_high => :pop
    :vector_low | :vector_high => :vector
    else => :idle
  }
}

spec fn State.queue_use(self, cycle: Cycle) -> QueueUse {
  match @step_in(cycle) {
    _ if cycle.is_reset => :replaced
    :take_opcode => :took_opcode
    :take_low | :take_high => :took_operand
    :jump => :discarded
    else => :untouched
  }
}

spec fn State.is_on_stack(self, address: u16, above_pointer: Int) -> Bool {
  pointer = @job?.stack_pointer else return 0x100 <= address <= 0x1FF
  address == 0x100 + (pointer + above_pointer) % 256
}

// Whether the processor can go through this cycle next.
pub spec fn State.allows(self, cycle: Cycle) -> Bool {
  opaque
  (strobe, address, byte) = (cycle.sample.strobe, cycle.sample.address, cycle.sample.byte)
  if cycle.is_reset { return strobe is :read and address == 0xF000 }

  begins_rightly = @job is not none or match cycle.begins {
    none => @queue.size == 0
    some(:instruction(instruction)) => @queue.size > 0 and @queue[0].byte == instruction.opcode
    some(:interrupt(_)) => true
  }

  uses_bus_rightly = match @bus_use(cycle) {
    :idle => strobe is :idle
    :fetch(_) => strobe is :read and address == (@pc + @queue.size) % 0x10000
    :read | :vector => strobe is :read
    :write => strobe is :write
    :pop => strobe is :read and @is_on_stack(address, above_pointer: 1)
    :push => strobe is :write and @is_on_stack(address, above_pointer: 0)
  }

  begins_rightly and uses_bus_rightly and match @step_in(cycle) {
    :read_operand | :write_operand => @job is some(job) and address == job.word
    :push_high => byte == @pc / 256
    :push_low => byte == @pc % 256
    :vector_low => @job?.cause is some(:interrupt(source)) and address == source.vector
    :vector_high => @job?.cause is some(:interrupt(source)) and address == source.vector + 1
    else => true
  }
}

// The job once it has done this cycle's step, even if that was its last.
spec fn State.job_after(self, cycle: Cycle) -> Job? {
  job = try @job_in(cycle)
  step = @step_in(cycle)
  byte = if step is :take_low | :take_high and @queue.size > 0 {
    @queue[0].byte
  } else {
    cycle.sample.byte
  }

  word: u16 = match step {
    :take_low | :pop_low | :vector_low => byte
    :take_high | :pop_high | :vector_high => u16(job.word % 256 + 256 * byte)
    else => job.word
  }

  // A push writes at the pointer and then lowers it, and a pop raises it and then reads.
  stack_pointer: u8? = match @bus_use(cycle) {
    :push => u8((cycle.sample.address + 255) % 256)
    :pop => u8(cycle.sample.address % 256)
    else => job.stack_pointer
  }

  Job { ..job, done: job.done +% 1, word, stack_pointer }
}

spec fn Job.is_over(self) -> Bool { @done >= @form().steps().size }

pub spec fn State.after(self, cycle: Cycle) -> State {
  opaque
  job = if @job_after(cycle) is some(going) and not going.is_over() { some(going) } else { none }
  fetched = Fetched { byte: cycle.sample.byte, is_seen: true }
  queue = if @bus_use(cycle) is :fetch(_) { @queue + [fetched] } else { @queue }
  match @queue_use(cycle) {
    :untouched => State { queue, pc: @pc, job }
    :took_opcode | :took_operand => State { queue: queue[min(1, queue.size)..], pc: @pc +% 1, job }
    :discarded => State { pc: @target(cycle) }
    :replaced => State { queue: [fetched], pc: 0xF000 }
  }
}

spec fn State.target(self, cycle: Cycle) -> u16 {
  job = @job_in(cycle) else return @pc
  if job.form() is not :branch { return job.word }
  offset = job.word % 256
  u16((@pc + offset + if offset < 0x80 { 0 } else { 0xFF00 }) % 0x10000)
}

// What really happens in the cycle. It only finishes an event that's wholly in the capture.
pub spec fn State.move(self, cycle: Cycle) -> Move {
  opaque
  if cycle.is_reset {
    return Move { bus: :fetch(0), queue: :replaced, finished: :reset }
  }

  Move { bus: @bus_use(cycle), queue: @queue_use(cycle), finished: @finished(cycle) }
}

spec fn State.finished(self, cycle: Cycle) -> Event? {
  job = try @job_after(cycle)
  if not (job.is_whole and job.is_over()) { return none }
  match job.cause {
    :interrupt(source) => :interrupt(source)
    :instruction(instruction) => {
      jumped = @step_in(cycle) is :jump
      :executed(Executed { address: job.address, instruction, operand: job.word, jumped })
    }
  }
}

// This is true of every state that the processor reaches, as the lemma below shows.
pub spec fn State.is_possible(self) -> Bool {
  job = @job else return @queue.size <= 4
  0 < job.done
    and not job.is_over()
    and @queue.size <= 4
    and can_hold(job.form(), job.done, u8(@queue.size))
}

// Whether the queue can have this depth after some of a form's steps. Only work makes it deeper.
pub fn can_hold(form: Form, done: u8, depth: u8) -> Bool {
  works = form.steps().first_items(done).count(step => step is :work)
  min(works + Int(form is not :interrupt), 4) <= depth <= min(3 + works, 4)
}

pub proof fn every_state_is_possible(state: State, cycle: Cycle) {
  claim State { pc: 0xF000 }.is_possible()
  claim if state.is_possible() and state.allows(cycle) { state.after(cycle).is_possible() }
}

// A capture can begin anywhere, and has then seen nothing.
pub spec fn State.can_begin_capture(self) -> Bool {
  opaque
  @is_possible() and @job?.is_whole != true and every fetched in @queue { not fetched.is_seen }
}

// What went on during a capture. If several runs have the same samples, each is a reading of them.
pub spec data Run { start: State, cycles: List<Cycle> }

// The state before the cycle `at`.
pub spec fn Run.state(self, at: Int) -> State {
  opaque
  if 0 < at <= @cycles.size { @state(at - 1).after(@cycles[at - 1]) } else { @start }
}

pub spec fn Run.is_real(self) -> Bool {
  opaque
  @start.can_begin_capture() and every at, cycle in @cycles { @state(at).allows(cycle) }
}

// The run is real, and these are its samples from the cycle `offset` on. It may have more.
pub spec fn Run.shows(self, samples: [Sample], offset: Int) -> Bool {
  @is_real()
    and 0 <= offset
    and offset + samples.size <= @cycles.size
    and every at, sample in samples { @cycles[offset + at].sample == sample }
}

// The run could be what the capture shows. It may go on for longer, unless the capture is over.
pub spec fn Run.is_reading_of(self, samples: [Sample], is_over: Bool) -> Bool {
  @shows(samples, 0) and (not is_over or @cycles.size == samples.size)
}

pub spec fn has_reading(samples: [Sample]) -> Bool {
  opaque
  any run: Run { run.is_reading_of(samples, is_over: true) }
}

// Nothing happens outside the capture.
pub spec fn Run.move(self, at: Int) -> Move {
  opaque
  cycle = @cycles.get(at) else return Move { bus: :idle, queue: :untouched, finished: none }
  @state(at).move(cycle)
}

// What becomes of the byte that's in this slot of the queue before the cycle `at`.
pub spec fn Run.fate(self, at: Int, slot: Int) -> Label {
  opaque

  decreases @cycles.size - at

  if at >= @cycles.size { return :queued }
  match @move(at).queue {
    :untouched => @fate(at + 1, slot)
    :discarded | :replaced => :discarded
    _ if slot > 0 => @fate(at + 1, slot - 1)
    :took_opcode => :opcode
    :took_operand => :operand
  }
}

// What the cycle was really for.
pub spec fn Run.label(self, at: Int) -> Label {
  opaque
  match @move(at).bus {
    :fetch(_) if @move(at).queue is :discarded => :discarded
    :fetch(slot) => @fate(at + 1, slot)
    :idle => :idle
    :read => :read
    :write => :write
    :push => :push
    :pop => :pop
    :vector => :vector
  }
}
