// The proof that every way through the candidates is a run of the real processor.
import ./candidate { Candidate, Event, Guess, Move }
import ./capture { Sample }
import ./k8 { Cycle, Run, State }
import ./survivors { left_after }

// In some reading of the samples, just this ends in the cycle `at`.
pub spec fn may_finish(heard: [Sample], at: Int, finished: Event?) -> Bool {
  opaque
  any run: Run {
    run.is_reading_of(heard, is_over: true) and run.move(at).finished == finished
  }
}

// Some such reading ends in this state.
spec fn may_end_in(state: State, heard: [Sample], at: Int, finished: Event?) -> Bool {
  opaque
  any run: Run {
    run.is_reading_of(heard, is_over: true)
      and run.move(at).finished == finished
      and run.state(heard.size) == state
  }
}

// One ends in each state that the candidate stands for.
spec fn is_reached(current: Candidate, heard: [Sample], at: Int, finished: Event?) -> Bool {
  opaque
  current.is_possible() and every state: State {
    if current.stands_for(state) { may_end_in(state, heard, at, finished) }
  }
}

// The candidate has a way through all the samples from `at` on.
pub spec fn goes_on(current: Candidate, heard: [Sample], at: Int) -> Bool {
  opaque

  decreases heard.size - at

  sample = heard.get(at) else return true
  any guess in current.guesses() {
    current.advance(sample, guess) is some((next, _)) and goes_on(next, heard, at + 1)
  }
}

proof fn reading_extends(state: State, cycle: Cycle, heard: [Sample], at: Int, finished: Event?) {
  (after, longer) = (state.after(cycle), heard + [cycle.sample])

  require may_end_in(state, heard, at, finished), at < heard.size, state.allows(cycle)

  claim may_end_in(after, longer, at, finished)
  claim may_end_in(after, longer, heard.size, state.move(cycle).finished)

  prove every run: Run {
    if run.is_reading_of(heard, is_over: true) and run.state(heard.size) == state {
      may_end_in(after, longer, at, run.move(at).finished)
        and may_end_in(after, longer, heard.size, state.move(cycle).finished)
    }
  } by {
    extended = Run { start: run.start, cycles: run.cycles + [cycle] }
    prove extended.is_reading_of(longer, is_over: true)
  }
}

proof fn next_is_reached(
  was: Candidate,
  sample: Sample,
  guess: Guess,
  heard: [Sample],
  at: Int,
  finished: Event?,
) {
  require is_reached(was, heard, at, finished), at < heard.size, was.guesses().has(guess)

  claim if was.advance(sample, guess) is some((next, move)) {
    is_reached(next, heard + [sample], at, finished)
      and is_reached(next, heard + [sample], heard.size, move.finished)
  }

  (next, move) = was.advance(sample, guess) else return
  candidate.moves_stay_possible(was, sample, next, move)
  prove every after: State {
    if next.stands_for(after) {
      may_end_in(after, heard + [sample], at, finished)
        and may_end_in(after, heard + [sample], heard.size, move.finished)
    }
  } by {
    candidate.move_is_real(was, sample, guess, next, move, after)
    cycle = candidate.cycle_before(sample, move, after)
    reading_extends(was.state_before(sample, move, after), cycle, heard, at, finished)
  }
}

// Nothing ends before the capture, so a cycle of -1 asks nothing of the reading.
proof fn survivor_is_reached(current: Candidate, heard: [Sample]) {
  require left_after(heard).has(current)
  decreases heard.size

  claim is_reached(current, heard, -1, none)

  if heard.size == 0 {
    candidate.start_is_real(current)
    prove every state: State {
      if current.stands_for(state) { may_end_in(state, heard, -1, none) }
    } by {
      run = Run { start: state, cycles: [] }
      prove run.is_reading_of(heard, is_over: true)
        and run.move(-1).finished is none
        and run.state(0) == state
    }

    return
  }

  (earlier, sample) = (heard[..heard.size - 1], heard[heard.size - 1])
  survivors.survivor_has_moved(left_after(earlier), sample, current)
  prove every was in left_after(earlier) {
    every guess in was.guesses() {
      if was.advance(sample, guess)?.0 == current { is_reached(current, heard, -1, none) }
    }
  } by {
    survivor_is_reached(was, earlier)
    next_is_reached(was, sample, guess, earlier, -1, none)
  }
}

proof fn reading_goes_on(
  current: Candidate,
  heard: [Sample],
  size: Int,
  at: Int,
  finished: Event?,
) {
  require at < size, 0 <= size <= heard.size
  require is_reached(current, heard[..size], at, finished), goes_on(current, heard, size)
  decreases heard.size - size

  claim may_finish(heard, at, finished)

  candidate.stands_for_some_state(current)
  if size == heard.size { return }
  prove every guess in current.guesses() {
    if current.advance(heard[size], guess) is some((next, _)) and goes_on(next, heard, size + 1) {
      may_finish(heard, at, finished)
    }
  } by {
    next_is_reached(current, heard[size], guess, heard[..size], at, finished)
    if current.advance(heard[size], guess) is some((next, _)) {
      reading_goes_on(next, heard, size + 1, at, finished)
    }
  }
}

// If any candidate is left, the samples have a reading.
pub proof fn survivor_has_a_reading(heard: [Sample]) {
  claim if left_after(heard).size > 0 { k8.has_reading(heard) }

  current = left_after(heard).first() else return
  survivor_is_reached(current, heard)
  reading_goes_on(current, heard, heard.size, -1, none)
}

// A survivor's move is in some reading, unless a later sample contradicts where it leads.
pub proof fn move_has_a_reading(
  was: Candidate,
  next: Candidate,
  move: Move,
  heard: [Sample],
  at: Int,
) {
  require 0 <= at < heard.size, left_after(heard[..at]).has(was)
  require was.can_move(heard[at], next, move), goes_on(next, heard, at + 1)

  claim may_finish(heard, at, move.finished) and goes_on(was, heard, at)

  survivor_is_reached(was, heard[..at])
  if was.guesses().first_where(each => was.advance(heard[at], each) == (next, move))
      is some(guess) {
    next_is_reached(was, heard[at], guess, heard[..at], -1, none)
    reading_goes_on(next, heard, at + 1, at, move.finished)
  }
}
