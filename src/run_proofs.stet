// The proof that no byte waits for long, so its fate is known without the rest of the run.
import ./capture { Sample }
import ./k8 { Cycle, Run, State }
import ./queue { longest_wait }

// The run's first `size` cycles.
pub spec fn cut(run: Run, size: Int) -> Run {
  Run { start: run.start, cycles: run.cycles[..min(max(size, 0), run.cycles.size)] }
}

proof fn cut_keeps_states(run: Run, size: Int, at: Int) {
  require run.is_real(), 0 <= at <= size <= run.cycles.size

  claim cut(run, size).state(at) == run.state(at) and run.state(at).is_possible()

  if at > 0 {
    cut_keeps_states(run, size, at - 1)
    k8.every_state_is_possible(run.state(at - 1), run.cycles[at - 1])
  }
}

pub proof fn cut_is_a_reading(run: Run, heard: [Sample]) {
  require run.is_reading_of(heard, is_over: false)

  claim cut(run, heard.size).is_reading_of(heard, is_over: true)

  prove every at in 0..heard.size { cut(run, heard.size).state(at) == run.state(at) }
}

// The byte in this slot leaves the queue within that many cycles. It waits for the job that's under
// way, at most six cycles for each byte ahead of it, and then perhaps seven for an interrupt.
pub spec fn wait_of(state: State, slot: Int) -> Int {
  job = state.job else return Int(state.queue.size == 0) + 6 * slot + 7
  left = job.form().steps().size - job.done
  if job.form() is :interrupt { left } else { left + 6 * slot + 7 }
}

proof fn wait_shrinks(state: State, cycle: Cycle, slot: Int) {
  require state.is_possible(), state.allows(cycle), 0 <= slot

  claim match state.move(cycle).queue {
    :untouched => wait_of(state.after(cycle), slot) < wait_of(state, slot)
    :took_opcode | :took_operand => wait_of(state.after(cycle), slot - 1) < wait_of(state, slot)
    :discarded | :replaced => true
  }
}

proof fn cut_keeps_fate(run: Run, size: Int, at: Int, slot: Int) {
  require run.is_real(), 0 <= at <= size <= run.cycles.size, 0 <= slot
  require at + wait_of(run.state(at), slot) <= size
  decreases size - at

  claim cut(run, size).fate(at, slot) == run.fate(at, slot)

  cut_keeps_states(run, size, at)
  wait_shrinks(run.state(at), run.cycles[at], slot)
  match run.move(at).queue {
    :untouched => cut_keeps_fate(run, size, at + 1, slot)
    :took_opcode | :took_operand if slot > 0 => cut_keeps_fate(run, size, at + 1, slot - 1)
    else => {}
  }
}

pub proof fn cut_keeps_cycle(run: Run, size: Int, at: Int) {
  require run.is_real(), 0 <= at, at + longest_wait < size <= run.cycles.size

  claim cut(run, size).move(at) == run.move(at) and cut(run, size).label(at) == run.label(at)

  if run.move(at).bus is :fetch(slot) { cut_keeps_fate(run, size, at + 1, slot) }
}
