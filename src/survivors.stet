// Which candidates are left after some samples, and in what order. This is only for proofs. The
// decoder drops a graph and builds it again from its samples, and relies on getting the same one.
import ./candidate { Candidate, Move, reach_within }
import ./capture { Sample }
import ./k8 { Run }

// Adds the states that the candidate's first `count` guesses lead to.
pub spec fn with_guesses(
  found: [Candidate],
  was: Candidate,
  sample: Sample,
  count: Int,
) -> [Candidate] {
  guess = was.guesses().get(count - 1) else return found
  earlier = with_guesses(found, was, sample, count - 1)
  (next, _) = was.advance(sample, guess) else return earlier
  if earlier.has(next) { earlier } else { earlier + [next] }
}

pub spec fn after_one(start: [Candidate], sample: Sample) -> [Candidate] {
  last = start.last() else return []
  with_guesses(after_one(start[..start.size - 1], sample), last, sample, last.guesses().size)
}

pub spec fn after_all(start: [Candidate], samples: [Sample]) -> [Candidate] {
  opaque
  last = samples.last() else return start
  after_one(after_all(start, samples[..samples.size - 1]), last)
}

// The candidates after these first samples of a capture.
pub spec fn left_after(samples: [Sample]) -> [Candidate] { after_all(candidate.at_start, samples) }

pub proof fn in_two_parts(start: [Candidate], samples: [Sample], at: Int) {
  require 0 <= at <= samples.size

  claim after_all(start, samples) == after_all(after_all(start, samples[..at]), samples[at..])

  if at < samples.size { in_two_parts(start, samples[..samples.size - 1], at) }
}

pub proof fn none_come_back(start: [Candidate], samples: [Sample], at: Int) {
  require 0 <= at <= samples.size, after_all(start, samples).size > 0

  claim after_all(start, samples[..at]).size > 0

  if at < samples.size { none_come_back(start, samples[..samples.size - 1], at) }
}

proof fn guesses_survive(found: [Candidate], was: Candidate, sample: Sample, count: Int) {
  require 0 <= count <= was.guesses().size

  claim found.is_prefix_of(with_guesses(found, was, sample, count))
  claim every at in 0..count {
    if was.advance(sample, was.guesses()[at]) is some((next, _)) {
      with_guesses(found, was, sample, count).has(next)
    }
  }

  if count > 0 { guesses_survive(found, was, sample, count - 1) }
}

pub proof fn move_survives(
  start: [Candidate],
  was: Candidate,
  sample: Sample,
  next: Candidate,
  move: Move,
) {
  require start.has(was), was.can_move(sample, next, move)

  claim after_one(start, sample).has(next)

  (others, last) = (start[..start.size - 1], start[start.size - 1])
  guesses_survive(after_one(others, sample), last, sample, last.guesses().size)
  if last != was { move_survives(others, was, sample, next, move) }
}

proof fn survivor_was_guessed(
  found: [Candidate],
  was: Candidate,
  sample: Sample,
  count: Int,
  next: Candidate,
) {
  require with_guesses(found, was, sample, count).has(next)

  claim found.has(next) or any guess in was.guesses() { was.advance(sample, guess)?.0 == next }
}

pub proof fn survivor_has_moved(start: [Candidate], sample: Sample, next: Candidate) {
  require after_one(start, sample).has(next)

  claim any was in start {
    any guess in was.guesses() { was.advance(sample, guess)?.0 == next }
  }

  (others, last) = (start[..start.size - 1], start[start.size - 1])
  survivor_was_guessed(after_one(others, sample), last, sample, last.guesses().size, next)
  if after_one(others, sample).has(next) { survivor_has_moved(others, sample, next) }
}

proof fn guesses_reach(
  found: [Candidate],
  was: Candidate,
  sample: Sample,
  count: Int,
  cycles: Int,
) {
  require reach_within(found, cycles + 1), reach_within([was], cycles)

  claim reach_within(with_guesses(found, was, sample, count), cycles + 1)

  if was.guesses().get(count - 1) is some(guess) {
    guesses_reach(found, was, sample, count - 1, cycles)
    if was.advance(sample, guess) is some((next, move)) {
      candidate.move_reaches_one_more(was, sample, next, move, cycles)
    }
  }
}

proof fn one_reaches(start: [Candidate], sample: Sample, cycles: Int) {
  require reach_within(start, cycles)

  claim reach_within(after_one(start, sample), cycles + 1)

  if start.last() is some(last) {
    others = start[..start.size - 1]
    one_reaches(others, sample, cycles)
    guesses_reach(after_one(others, sample), last, sample, last.guesses().size, cycles)
  }
}

// No event begins before the samples that the decoder still holds.
pub proof fn all_reach(start: [Candidate], samples: [Sample], cycles: Int) {
  require reach_within(start, cycles)

  claim reach_within(after_all(start, samples), cycles + samples.size)

  if samples.last() is some(last) {
    earlier = samples[..samples.size - 1]
    all_reach(start, earlier, cycles)
    one_reaches(after_all(start, earlier), last, cycles + earlier.size)
  }
}

// One of the candidates is true before the run's cycle `at`.
pub spec fn has_truth(candidates: [Candidate], run: Run, at: Int) -> Bool {
  opaque
  any current in candidates { current.is_true_of(run.state(at)) }
}

pub proof fn truth_is_left(start: [Candidate], samples: [Sample], run: Run, offset: Int) {
  require run.shows(samples, offset), has_truth(start, run, offset)

  claim has_truth(after_all(start, samples), run, offset + samples.size)

  if samples.size == 0 { return }
  earlier = samples[..samples.size - 1]
  (state, cycle) = (run.state(offset + earlier.size), run.cycles[offset + earlier.size])
  truth_is_left(start, earlier, run, offset)
  if after_all(start, earlier).first_where(each => each.is_true_of(state)) is some(was) {
    candidate.truth_survives(was, state, cycle)
    if was.advance(cycle.sample, candidate.right_guess(state, cycle)) is some((next, move)) {
      move_survives(after_all(start, earlier), was, cycle.sample, next, move)
    }
  }
}
