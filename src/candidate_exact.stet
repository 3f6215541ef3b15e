// The converse of `truth_survives`: a candidate forgets nothing that the capture has shown, so it
// makes no move that the real processor couldn't. The proof goes backward through a cycle, since
// it's the later cycles that show what was in the queue when the capture began.
part of candidate

// What's true of every candidate that a capture can lead to.
pub spec fn Candidate.is_possible(self) -> Bool {
  opaque
  is_address_partial = @fetch_address is :from(_) | :ending_in(_)
  task = @task else return @queue.depth == 0 or not is_address_partial
  has_source = task.origin is some(:interrupt(some(_)) | :earlier_interrupt(_))
  task.step > 0
    and k8.can_hold(task.form, task.step, @queue.depth)
    and (task.has_done(:push_high) or not is_address_partial)
    and (task.step > vector_step or not has_source)
    and if task.origin is some(:instruction(_)) {
      (task.low is not none, task.high is not none) == (task.has_low(), task.has_high())
    } else {
      (task.low is none or task.has_low()) and (task.high is none or task.has_high())
    }
}

spec fn Task.has_done(self, step: Step) -> Bool { @form.steps()[..@step].has(step) }

spec fn Task.has_low(self) -> Bool {
  @has_done(:take_low) or @has_done(:pop_low) or @has_done(:vector_low)
}

spec fn Task.has_high(self) -> Bool {
  @has_done(:take_high) or @has_done(:pop_high) or @has_done(:vector_high)
}

// The job that has come as far as this task, with as much of the word as it has gathered.
spec fn Task.as_job(self, cause: k8.Cause, pc: u16, word: u16) -> k8.Job {
  k8.Job {
    cause,
    address: pc -% u16(min(@step, @form.size)),
    is_whole: @origin is some(:instruction(_) | :interrupt(_)),
    done: @step,
    word: if @has_high() { word } else if @has_low() { word % 256 } else { 0 },
    stack_pointer: @stack_pointer,
  }
}

// The candidate is true of the state, whose job holds only what its steps so far would put there.
pub spec fn Candidate.stands_for(self, state: k8.State) -> Bool {
  opaque
  @is_true_of(state)
    and if @task is some(task) and state.job is some(job) {
      job == task.as_job(job.cause, state.pc, job.word)
    }
}

const cause_by_form: List<k8.Cause> = Form.all.map(form => {
  found = Instruction.all.first_where(each => each.form == form)
  if found is some(instruction) { k8.Cause.instruction(instruction) } else { :interrupt(:timer) }
})

spec fn Task.some_cause(self) -> k8.Cause {
  match @origin {
    some(:instruction(instruction)) => :instruction(instruction)
    some(:interrupt(some(source))) | some(:earlier_interrupt(source)) => :interrupt(source)
    else => cause_by_form[Int(@form)]
  }
}

spec fn some_address(known: Address) -> u16 {
  match known {
    :exactly(first) | :from(first) => first
    :ending_in(low) => low
    :unknown => 0
  }
}

// One of the states that the candidate stands for.
pub spec fn Candidate.some_state(self) -> k8.State {
  opaque
  @state_with(some_address(@next_address()), @task?.operand() else 0)
}

spec fn Candidate.state_with(self, pc: u16, word: u16) -> k8.State {
  k8.State {
    queue: range_list(0, @queue.depth).map(slot => @fetched(slot, 0)),
    pc,
    job: @task.map(task => task.as_job(task.some_cause(), pc, word)),
  }
}

spec fn Candidate.fetched(self, slot: Int, if_unseen: u8) -> k8.Fetched {
  k8.Fetched {
    byte: @queue.byte_at(slot) else if_unseen,
    is_seen: @queue.byte_at(slot) is not none,
  }
}

// A state that the candidate stands for, from which this move leads to `after`.
pub spec fn Candidate.state_before(self, sample: Sample, move: Move, after: k8.State) -> k8.State {
  opaque
  if move.queue is :replaced { return @some_state() }
  if move.queue is :discarded {
    fetch_address = if move.bus is :fetch(_) {
      sample.address
    } else {
      some_address(@fetch_address)
    }

    from = fetch_address -% u16(@queue.depth)
    return @state_with(from, if @task?.form is some(:branch) { after.pc -% from } else { after.pc })
  }

  word = after.job?.word
    else if move.bus is :read | :write { sample.address } else { @task?.operand() else 0 }
  taken = match (@task?.next_step(), after.job?.cause) {
    (none, some(:instruction(instruction))) => instruction.opcode
    (some(:take_high), _) => u8(word / 256)
    else => u8(word % 256)
  }

  took = move.queue is not :untouched
  waiting = if took { [@fetched(0, taken)] + after.queue } else { after.queue }
  pc = after.pc -% u16(Int(took))
  k8.State {
    queue: waiting[..min(@queue.depth, waiting.size)],
    pc,
    job: @task.map(task => task.as_job(after.job?.cause else task.some_cause(), pc, word)),
  }
}

pub spec fn cycle_before(sample: Sample, move: Move, after: k8.State) -> k8.Cycle {
  k8.Cycle {
    sample,
    begins: after.job?.cause,
    condition: move.queue is :discarded,
    is_reset: move.queue is :replaced,
  }
}

pub proof fn start_is_real(start: Candidate) {
  require at_start.has(start)

  claim start.is_possible()
  claim every state: k8.State {
    if start.stands_for(state) { state.can_begin_capture() }
  }

  prove every each in at_start {
    each.is_possible() and each.queue.unseen == each.queue.depth and each.task?.origin is none
  }
}

pub proof fn moves_stay_possible(was: Candidate, sample: Sample, next: Candidate, move: Move) {
  require was.is_possible(), was.can_move(sample, next, move)

  claim next.is_possible()
}

pub proof fn stands_for_some_state(current: Candidate) {
  require current.is_possible()

  claim current.stands_for(current.some_state())
}

// The real processor can make the same move, into any state that the new candidate stands for.
pub proof fn move_is_real(
  was: Candidate,
  sample: Sample,
  guess: Guess,
  next: Candidate,
  move: Move,
  after: k8.State,
) {
  (state, cycle) = (was.state_before(sample, move, after), cycle_before(sample, move, after))

  require was.is_possible(), was.guesses().has(guess), was.advance(sample, guess) == (next, move)
  require next.stands_for(after)

  claim was.stands_for(state) and state.allows(cycle)
  claim state.move(cycle) == move and state.after(cycle) == after

  step = was.task?.next_step() else :take_opcode
  prove state.queue.size == was.queue.depth
  prove every slot, fetched in state.queue {
    was.queue.byte_at(slot) == if fetched.is_seen { some(fetched.byte) } else { none }
  } by {
    cases move.queue
  }

  prove was.fetch_address.may_be(u16((state.pc + state.queue.size) % 0x10000)) by { cases step }
  prove if was.task is some(task) { state.job is some(job) and task.is_true_of(job, state.pc) } by {
    cases step
  }

  prove was.is_true_of(state)
  prove was.stands_for(state)
  prove if was.task is none { state.allows(cycle) } by { cases guess }
  prove state.allows(cycle) by { cases step }
  prove right_guess(state, cycle) == guess by { cases step }
  truth_survives(was, state, cycle)
  prove state.after(cycle).pc == after.pc by { cases step }
  prove state.after(cycle).job == after.job by { cases step }
  prove state.after(cycle).queue == after.queue by { cases move.queue }
}
