// The proof that releasing cycles early, and parking them, leaves each verdict true.
part of decoder

// Where the sample `at` is among those that it has heard.
spec fn Decoder.place(self, at: Int) -> Int { @heard.size - @samples.size + at }

// In every reading, one of the candidates is true before the cycle `at`.
spec fn starts_truly(start: [Candidate], heard: [Sample], at: Int) -> Bool {
  opaque
  every run: Run {
    if run.is_reading_of(heard, is_over: false) { has_truth(start, run, at) }
  }
}

// These are true fates for the candidates before the sample `at`.
spec fn Decoder.is_ending(self, fates: [Fates], at: Int, is_over: Bool) -> Bool {
  opaque
  if not (0 <= at <= @samples.size) { return false }
  layer = after_all(@origin, @samples[..at])
  fates.size == layer.size and every run: Run {
    if run.is_reading_of(@heard, is_over) { graph.has_true_fates(layer, fates, run, @place(at)) }
  }
}

// The first `count` cycles of a survey that begins at the sample `at` are true of every reading.
spec fn Decoder.is_true(self, survey: Survey, at: Int, count: Int, is_over: Bool) -> Bool {
  opaque
  every run: Run {
    if run.is_reading_of(@heard, is_over) { survey.is_true_of(count, run, @place(at)) }
  }
}

proof fn any_start_is_true() {
  claim starts_truly(candidate.at_start, [], 0)

  prove every run: Run {
    if run.is_real() { has_truth(candidate.at_start, run, 0) }
  } by {
    candidate.a_start_is_true(run.start)
  }
}

proof fn readings_leave_a_candidate(state: Decoder, sample: Sample) {
  claim every run: Run {
    if run.is_reading_of(state.heard + [sample], is_over: false) {
      after_all(state.origin, state.samples + [sample]).size > 0
    }
  } by {
    survivors.truth_is_left(state.origin, state.samples + [sample], run, state.place(0))
  }
}

// The graph is of the decoder's samples from `at` on, or of some of them.
spec fn Decoder.has_stretch(self, stretch: Graph, at: Int) -> Bool {
  0 <= at
    and at + stretch.samples.size <= @samples.size
    and stretch.samples == @samples[at..at + stretch.samples.size]
    and stretch.first_candidates == after_all(@origin, @samples[..at])
}

proof fn stretch_follows(state: Decoder, stretch: Graph, at: Int, run: Run) {
  require state.has_stretch(stretch, at), run.is_reading_of(state.heard, is_over: false)

  claim stretch.follows(run, state.place(at))

  survivors.truth_is_left(state.origin, state.samples[..at], run, state.place(0))
}

proof fn stretch_is_true(
  state: Decoder,
  stretch: Graph,
  survey: Survey,
  ending: [Fates],
  at: Int,
  is_over: Bool,
) {
  require state.has_stretch(stretch, at), survey.is_of(stretch, ending)
  require state.is_ending(ending, at + stretch.cycles(), is_over)

  claim state.is_true(survey, at, stretch.cycles(), is_over)
  claim state.is_ending(survey.first_fates, at, is_over)

  survivors.in_two_parts(state.origin, state.samples[..at + stretch.cycles()], at)
  prove every run: Run {
    if run.is_reading_of(state.heard, is_over) {
      survey.is_true_of(stretch.cycles(), run, state.place(at))
        and graph.has_true_fates(stretch.first_candidates, survey.first_fates, run, state.place(at))
    }
  } by {
    stretch_follows(state, stretch, at, run)
    graph.survey_is_true(stretch, survey, ending, run, state.place(at), stretch.cycles())
  }
}

proof fn graph_is_true(state: Decoder, survey: Survey, count: Size) {
  (last, at, is_over) = (state.graph, state.graph_start(), count == state.graph.cycles())

  require survey.is_of(last, last.open_ending()),
    is_over or (count > 0 and count == survey.final_cycles)

  claim state.is_true(survey, at, count, is_over)
  claim state.is_ending(survey.first_fates, at, is_over)

  prove every run: Run {
    if run.is_reading_of(state.heard, is_over) {
      survey.is_true_of(count, run, state.place(at))
        and graph.has_true_fates(last.first_candidates, survey.first_fates, run, state.place(at))
    }
  } by {
    stretch_follows(state, last, at, run)
    graph.survey_is_true(last, survey, last.open_ending(), run, state.place(at), count)
  }
}

proof fn jump_is_true(state: Decoder, survey: Survey) {
  (at, count) = (state.graph_start(), survey.final_cycles)

  require survey.is_of(state.graph, state.graph.open_ending()), count > 0

  claim starts_truly([candidate.after_jump], state.heard, state.place(at + count))

  prove every run: Run {
    if run.is_reading_of(state.heard, is_over: false) {
      has_truth([candidate.after_jump], run, state.place(at + count))
    }
  } by {
    stretch_follows(state, state.graph, at, run)
    graph.shared_jump_is_true(state.graph, survey, run, state.place(at))
  }
}
