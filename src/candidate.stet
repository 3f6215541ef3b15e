// One guess at the processor's state between two cycles, and the ways it can explain the next one.
// Registers and flags aren't followed, so a branch may go either way and an interrupt may come
// before any instruction. A reset may come before any cycle.
must not panic

part candidate_exact, candidate_proofs

import ./address { Address }
import ./capture { Sample }
import ./isa { Form, Instruction, Source, Step }
import ./k8
import ./queue { Queue, Slot }

// `jumped` tells a branch that was taken from one that wasn't.
pub data Executed { address: u16, instruction: Instruction, operand: u16, jumped: Bool }

pub type Event = executed(Executed) | interrupt(Source) | reset

const reset_steps: List<Step> = [:work]

// It has a step for each of its cycles.
pub fn Event.steps(self) -> [Step] {
  match self {
    :executed(done) => done.instruction.form.steps()
    :interrupt(_) => Form.interrupt.steps()
    :reset => reset_steps
  }
}

// That many samples are enough for all of its steps, and its operand is no wider than its form's.
pub spec fn Event.is_printable(self, samples: Int) -> Bool {
  @steps().size <= samples and match self {
    :executed(done) => done.instruction.form.size != 2 or done.operand <= 0xFF
    :interrupt(_) | :reset => true
  }
}

// A fetch says which slot of the queue its byte is in when the cycle ends.
pub type BusUse = idle | fetch(slot: Slot) | read | write | push | pop | vector

// A jump discards the queue along with this cycle's fetch. A reset replaces it with that fetch.
pub type QueueUse = untouched | took_opcode | took_operand | discarded | replaced

// What a candidate says happened in a cycle. `finished` is the event whose last cycle this is.
pub data Move { bus: BusUse, queue: QueueUse, finished: Event? }

// What the bus doesn't show about a cycle. `unseen` begins an instruction whose opcode was fetched
// before the capture.
pub type Guess = carry_on | take_branch | interrupt | unseen(Form) | reset

// An instruction or an interrupt that's under way.
type Task {
  form: Form,
  step: u8 = 0,
  // This is none if the task began, or its opcode was fetched, before the capture. It's then never
  // an event.
  origin: Origin?,
  // These are the bytes of its operand, its return address or its vector, as far as they're seen.
  low: u8? = none,
  high: u8? = none,
  stack_pointer: u8? = none,  // This is none until the capture shows one of its pushes or pops.
}
  claim @step < @form.steps().size

// An interrupt's source is known once it has read its vector. One that began before the capture is
// followed from there on, as an `earlier_interrupt`, but isn't an event.
type Origin = instruction(Instruction) | interrupt(Source?) | earlier_interrupt(Source)

pub type Candidate { pub readonly queue: Queue, fetch_address: Address, task: Task? }
  // Any fetch in the capture shows the address.
  claim @fetch_address is :exactly(_) or @queue.unseen == @queue.depth
  // The queue can't run dry within a task, so only an opcode is ever waited for.
  claim if @task is some(task) { @queue.depth > 0 and task.suits(@queue, @fetch_address) }

// If an opcode's fetch was seen, so were its address and all the bytes after it.
spec fn Task.suits(self, waiting: Queue, fetch_address: Address) -> Bool {
  (@form.size != 2 or @high is none) and match @origin {
    none => true
    some(:instruction(instruction)) =>
      @form == instruction.form and waiting.unseen == 0 and fetch_address is :exactly(_)
    some(:interrupt(none)) => @form is :interrupt and @step <= vector_step
    some(:interrupt(_)) | some(:earlier_interrupt(_)) => @form is :interrupt
  }
}

const vector_step = Form.interrupt.steps().find(:vector_low) else panic("an interrupt has a vector")

// Every state that the processor can be in when a capture begins.
pub const at_start: List<Candidate> = list_starts()

fn list_starts() -> List<Candidate> {
  var starts = List<Candidate>()
  for first_depth in 0..=queue.capacity {
    starts.push(unknown_state(first_depth, none))
    for form in Form.all {
      if first_depth == 0 and form is not :interrupt { continue }
      var depth = first_depth
      for index, step in form.steps() {
        if index > 0 {
          starts.push_unique(unknown_state(depth, Task { form, step: u8(index), origin: none }))
        }

        if not step.has_bus() and depth < queue.capacity { depth += 1 }
        if step.takes_byte() { depth -= 1 }
      }
    }
  }

  starts
}

fn unknown_state(depth: Int, task: Task?) -> Candidate {
  require 0 <= depth <= queue.capacity
  proved require if task is some(begun) {
    depth > 0 and begun.origin is none and begun.high is none
  }

  Candidate { queue: Queue.of_unseen(u8(depth)), fetch_address: :unknown, task }
}

const within_task: List<Guess> = [:carry_on, :reset]
const at_branch: List<Guess> = [:carry_on, :take_branch, :reset]
const between_tasks: List<Guess> = [:interrupt, :carry_on, :reset]

const at_unseen_opcode: List<Guess> = [Guess.interrupt]
  + Form.all.filter(form => form is not :interrupt).map(form => Guess.unseen(form))
  + [Guess.reset]

// Each way that the next cycle could go.
pub inline fn Candidate.guesses(self) -> [Guess] {
  if @task is some(task) {
    return if task.form is :branch and task.next_step() is :branch {
      at_branch
    } else {
      within_task
    }
  }

  if @queue.is_empty() or @queue.oldest() is not none { between_tasks } else { at_unseen_opcode }
}

// The state that the guess leads to, and what it says of the cycle, or none if the sample
// contradicts it.
pub inline fn Candidate.advance(self, sample: Sample, guess: Guess) -> (Candidate, Move)? {
  match guess {
    :reset => reset(sample)
    _ if @task is some(task) => @perform(task, sample, guess)
    :interrupt => @perform(Task { form: :interrupt, origin: :interrupt(none) }, sample, guess)
    _ if @queue.is_empty() => @wait_for_opcode(sample)
    :unseen(form) => @perform(Task { form, origin: none }, sample, guess)
    :carry_on | :take_branch => {
      instruction = try isa.decode(try @queue.oldest())
      @perform(Task { form: instruction.form, origin: :instruction(instruction) }, sample, guess)
    }
  }
}

pub spec fn Candidate.can_move(self, sample: Sample, next: Candidate, move: Move) -> Bool {
  opaque
  any guess in @guesses() { @advance(sample, guess) == (next, move) }
}

const after_reset = Candidate {
  queue: queue.empty,
  fetch_address: :exactly(isa.reset_address),
  task: none,
}

fn reset(sample: Sample) -> (Candidate, Move)? {
  (next, bus) = try after_reset.prefetch(sample)
  (next, Move { bus, queue: :replaced, finished: :reset })
}

fn Candidate.wait_for_opcode(self, sample: Sample) -> (Candidate, Move)? {
  (next, bus) = try @prefetch(sample)
  (next, Move { bus, queue: :untouched, finished: none })
}

// Does the task's next step, if the sample allows it.
inline fn Candidate.perform(self, task: Task, sample: Sample, guess: Guess) -> (Candidate, Move)? {
  proved require task.suits(@queue, @fetch_address), @queue.depth > 0 or task.next_step() is :work

  step = task.next_step()
  if step.has_bus() {
    bus = try task.access(step, sample)
    next = if step is :push_high | :push_low { try @after_pushing(step, sample.byte) } else { self }
    return next.end_step(task.after_access(step, sample), bus, :untouched)
  }

  (fetched, bus) = try @prefetch(sample)
  if step.takes_byte() {
    byte = @queue.oldest()
    next = Candidate { ..fetched, queue: fetched.queue.without_oldest() }
    slot_used: BusUse = if bus is :fetch(slot) { :fetch(slot - 1) } else { bus }
    taken: QueueUse = if step is :take_opcode { :took_opcode } else { :took_operand }
    return next.end_step(task.with_byte(step, byte), slot_used, taken)
  }

  if step is :jump or (step is :branch and guess is :take_branch) {
    next = Candidate { queue: queue.empty, fetch_address: fetched.target(task), task: none }
    return (next, Move { bus, queue: :discarded, finished: @event(task, jumped: true) })
  }

  fetched.end_step(task, bus, :untouched)
}

inline fn Candidate.end_step(self, task: Task, bus: BusUse, used: QueueUse) -> (Candidate, Move) {
  proved require task.suits(@queue, @fetch_address), @queue.depth > 0
  proved require task.origin is not some(:interrupt(none)) or task.step < vector_step

  if task.step + 1 < task.form.steps().size {
    next = Candidate { ..self, task: Task { ..task, step: task.step + 1 } }
    (next, Move { bus, queue: used, finished: none })
  } else {
    finished = @event(task, jumped: false)
    (Candidate { ..self, task: none }, Move { bus, queue: used, finished })
  }
}

// The state after the prefetcher has had the bus, or none if the sample isn't what it would do.
fn Candidate.prefetch(self, sample: Sample) -> (Candidate, BusUse)? {
  if @queue.is_full() {
    return if sample.strobe is :idle { (self, :idle) } else { none }
  }

  if sample.strobe is not :read or not @fetch_address.may_be(sample.address) { return none }

  next = Candidate {
    ..self,
    queue: @queue.with_newest(sample.byte),
    fetch_address: :exactly(sample.address +% 1),
  }

  (next, :fetch(@queue.depth))
}

// What a step that has the bus uses it for, or none if the sample isn't that access.
fn Task.access(self, step: Step, sample: Sample) -> BusUse? {
  is_read = sample.strobe is :read
  is_write = sample.strobe is :write
  is_operand = @address().may_be(sample.address)
  match step {
    :read_operand if is_read and is_operand => :read
    :write_operand if is_write and is_operand => :write
    :read_pointer if is_read => :read
    :write_pointer if is_write => :write
    :pop_byte | :pop_low | :pop_high if is_read and @may_use_stack(sample, 1) => :pop
    :push_byte | :push_high | :push_low if is_write and @may_use_stack(sample, 0) => :push
    :vector_low if is_read and isa.source_with_vector(sample.address) is not none => :vector
    :vector_high if is_read and @may_have_vector(sample.address -% 1) => :vector
    else => none
  }
}

// Whether the sample's address may be that far above the stack pointer.
fn Task.may_use_stack(self, sample: Sample, offset: u8) -> Bool {
  pointer = @stack_pointer else return sample.address >> 8 == isa.stack_page
  sample.address == address.word(pointer +% offset, isa.stack_page)
}

// A return address on the stack shows exactly which of the fetched bytes have been taken.
fn Candidate.after_pushing(self, step: Step, byte: u8) -> Candidate? {
  next = @next_address()
  pushed = try if step is :push_high { next.with_high(byte) } else { next.with_low(byte) }
  Candidate { ..self, fetch_address: pushed.plus(@queue.depth) }
}

// The address of the next byte that the processor will take.
fn Candidate.next_address(self) -> Address { @fetch_address.plus(-Int(@queue.depth)) }

// Where the task jumps to. The task has taken all of its bytes.
fn Candidate.target(self, task: Task) -> Address {
  if task.form is not :branch { return task.address() }
  :exactly(next) = @next_address() else return :unknown
  offset = task.low else return :from(isa.branch_target(next, farthest_back))
  :exactly(isa.branch_target(next, offset))
}

const farthest_back = u8.wrap(-128)

// The event of a task that has taken all of its bytes and is ending.
fn Candidate.event(self, task: Task, jumped: Bool) -> Event? {
  proved require task.suits(@queue, @fetch_address), task.origin is not some(:interrupt(none))

  match try task.origin {
    :interrupt(source) => :interrupt(source else panic("an interrupt ends after its vector"))
    :earlier_interrupt(_) => none
    :instruction(instruction) => {
      :exactly(next) = @next_address() else panic("the fetch of the opcode showed the address")
      start = next -% u16(task.form.size)
      :executed(Executed { address: start, instruction, operand: task.operand(), jumped })
    }
  }
}

fn Task.next_step(self) -> Step { @form.steps()[@step] }

fn Task.address(self) -> Address { Address.of_bytes(@low, @high) }

// A byte that its form doesn't have is 0.
fn Task.operand(self) -> u16 { address.word(@low else 0, @high else 0) }

// Keeps the byte that the step took or read, if it's part of an operand or of where to jump.
fn Task.with_byte(self, step: Step, byte: u8?) -> Task {
  match step {
    :take_low | :pop_low | :vector_low => Task { ..self, low: byte, high: none }
    :take_high | :pop_high | :vector_high => Task { ..self, high: byte }
    else => self
  }
}

fn Task.after_access(self, step: Step, sample: Sample) -> Task {
  // INC and DEC write where they read, even if their operand was fetched before the capture.
  if step is :read_operand {
    return Task { ..self, low: u8.wrap(sample.address), high: u8(sample.address >> 8) }
  }

  task = @with_byte(step, sample.byte)
  if step is :push_byte | :push_high | :push_low {
    return Task { ..task, stack_pointer: u8.wrap(sample.address) -% 1 }
  }

  if step is :pop_byte | :pop_low | :pop_high {
    return Task { ..task, stack_pointer: u8.wrap(sample.address) }
  }

  if step is :vector_low | :vector_high
      and isa.source_with_vector(sample.address & 0xFFFE) is some(source) {
    is_whole = @origin is some(:interrupt(_))
    origin: Origin = if is_whole { :interrupt(source) } else { :earlier_interrupt(source) }
    return Task { ..task, origin }
  }

  task
}

fn Task.may_have_vector(self, vector: u16) -> Bool {
  match @origin {
    some(:interrupt(some(source))) | some(:earlier_interrupt(source)) => source.vector == vector
    else => isa.source_with_vector(vector) is not none
  }
}
