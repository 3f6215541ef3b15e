// What follows from the rules for one cycle. Above all, the candidates never lose the real
// processor.
part of candidate

// Whether the candidate is right about the real processor, in all that it knows.
pub spec fn Candidate.is_true_of(self, state: k8.State) -> Bool {
  opaque
  @queue.depth == state.queue.size
    and every slot, fetched in state.queue {
      @queue.byte_at(slot) == if fetched.is_seen { some(fetched.byte) } else { none }
    }
    and @fetch_address.may_be(u16((state.pc + state.queue.size) % 0x10000))
    and match state.job {
      none => @task is none
      some(job) => @task is some(task) and task.is_true_of(job, state.pc)
    }
}

spec fn Task.is_true_of(self, job: k8.Job, pc: u16) -> Bool {
  has_bytes =
    (@low is none or @low == job.word % 256) and (@high is none or @high == job.word / 256)
  has_stack = @stack_pointer is none or @stack_pointer == job.stack_pointer
  (@form, @step) == (job.form(), job.done)
    and @step > 0
    and has_bytes
    and has_stack
    and match @origin {
      none => not job.is_whole
      some(:instruction(instruction)) => job.is_whole
        and job.cause == :instruction(instruction)
        and @operand() == job.word
        and pc == job.address +% u16(min(@step, @form.size))
      some(:interrupt(none)) => job.is_whole
      some(:interrupt(some(source))) => job.is_whole and job.cause == :interrupt(source)
      some(:earlier_interrupt(source)) =>
        not job.is_whole and job.cause == :interrupt(source) and @step > vector_step
    }
}

pub spec fn right_guess(state: k8.State, cycle: k8.Cycle) -> Guess {
  opaque
  if cycle.is_reset { return :reset }
  if state.job is some(job) {
    return if job.form() is :branch and state.step_in(cycle) is :jump {
      :take_branch
    } else {
      :carry_on
    }
  }

  match cycle.begins {
    some(:interrupt(_)) => :interrupt
    some(:instruction(begun)) if state.queue.size > 0 and not state.queue[0].is_seen =>
      :unseen(begun.form)
    else => :carry_on
  }
}

// Whatever the processor does next, a true candidate has a guess that says just that, and stays
// true.
pub proof fn truth_survives(was: Candidate, state: k8.State, cycle: k8.Cycle) {
  require was.is_true_of(state), state.allows(cycle)

  claim was.guesses().has(right_guess(state, cycle))
  claim was.advance(cycle.sample, right_guess(state, cycle)) is some((next, move))
    and move == state.move(cycle)
    and next.is_true_of(state.after(cycle))

  if was.advance(cycle.sample, right_guess(state, cycle)) is some((next, _)) {
    after = state.after(cycle)
    prove next.fetch_address.may_be(u16((after.pc + after.queue.size) % 0x10000)) by {
      cases state.step_in(cycle)
    }

    prove if after.job is some(job) {
      next.task is some(task) and task.is_true_of(job, after.pc)
    } by {
      cases state.step_in(cycle)
    }
  }
}

pub proof fn a_start_is_true(state: k8.State) {
  require state.can_begin_capture()

  claim any start in at_start { start.is_true_of(state) }

  // The true one knows just the depth of the queue, and which step of which form is next.
  depth = u8(state.queue.size)
  if state.job is some(job) {
    start_is_listed(job.form(), job.done, depth)
  } else {
    start_is_listed(:interrupt, 0, depth)
  }
}

fn start_at(form: Form, step: u8, depth: queue.Depth) -> Candidate {
  is_within = depth > 0 and 0 < step < form.steps().size
  unknown_state(depth, if is_within { Task { form, step, origin: none } } else { none })
}

// The prover can't search `at_start`, so the build tells it where to look.
const start_places: List<List<List<Int>>> = Form.all.map(form => {
  List.filled_by(form.steps().size, step => {
    List.filled_by(5, depth => at_start.find(start_at(form, u8(step), u8(depth))) else 0)
  })
})

proof fn start_is_listed(form: Form, step: u8, depth: queue.Depth) {
  require step < form.steps().size, step == 0 or k8.can_hold(form, step, depth)

  claim at_start.has(start_at(form, step, depth))

  prove at_start[start_places[Int(form)][step][depth]] == start_at(form, step, depth) by {
    cases form
  }
}

// How many cycles back the candidate's event would begin, if it has one under way.
spec fn Candidate.reach(self) -> Int {
  if @task is some(task) and task.origin is some(:instruction(_) | :interrupt(_)) {
    task.step
  } else {
    0
  }
}

pub spec fn reach_within(candidates: [Candidate], cycles: Int) -> Bool {
  opaque
  every current in candidates { current.reach() <= cycles }
}

pub proof fn move_reaches_one_more(
  was: Candidate,
  sample: Sample,
  next: Candidate,
  move: Move,
  cycles: Int,
) {
  require was.can_move(sample, next, move), reach_within([was], cycles)

  claim reach_within([next], cycles + 1)
  claim if move.finished is some(event) { event.is_printable(cycles + 1) }
}
