// The proof that releasing cycles early, and parking them, leaves each verdict true.
part of decoder

// Where the cycle is among those that it has heard.
spec fn Decoder.place(self, cycle: Int) -> Int { cycle - @first_heard() }

// These are true fates for the candidates before the cycle, and one that was contradicted has none.
spec fn Decoder.is_ending(self, fates: [Fates], cycle: Int, is_over: Bool) -> Bool {
  ends_truly(fates, @heard, @place(cycle), is_over)
}

spec fn ends_truly(fates: [Fates], heard: [Sample], at: Int, is_over: Bool) -> Bool {
  opaque
  if not (0 <= at <= heard.size) { return false }
  layer = left_after(heard[..at])
  fates.size == layer.size and graph.all_go_on(layer, fates, heard, at) and every run: Run {
    if run.is_reading_of(heard, is_over) { graph.has_true_fates(layer, fates, run, at) }
  }
}

// A survey that begins at the cycle `first` can be printed, and says just what the readings do.
spec fn Decoder.is_true(self, survey: Survey, first: Int, is_over: Bool) -> Bool {
  opaque
  survey.is_printable(@place(first))
    and every index in 0..survey.cycles() {
      survey.opinion(index).is_borne_out(@heard, @place(first) + index)
    }
    and every run: Run {
      if run.is_reading_of(@heard, is_over) { survey.is_true_of(run, @place(first)) }
    }
}

proof fn truth_is_left(heard: [Sample], run: Run) {
  require run.is_reading_of(heard, is_over: false)

  claim survivors.has_truth(left_after(heard), run, heard.size)

  candidate.a_start_is_true(run.start)
  survivors.truth_is_left(candidate.at_start, heard, run, 0)
}

proof fn readings_leave_a_candidate(heard: [Sample]) {
  claim every run: Run {
    if run.is_reading_of(heard, is_over: false) { left_after(heard).size > 0 }
  } by {
    truth_is_left(heard, run)
  }
}

proof fn stretch_is_true(
  state: Decoder,
  stretch: Graph,
  survey: Survey,
  ending: [Fates],
  first: Int,
  is_over: Bool,
) {
  at = state.place(first)

  require stretch.is_part_of(state.heard, at), survey.is_of(stretch, ending)
  require state.is_ending(ending, first + stretch.cycles(), is_over)

  claim state.is_true(survey, first, is_over)
  claim state.is_ending(survey.first_fates, first, is_over)

  survivors.all_reach(candidate.at_start, state.heard[..at], 0)
  graph.rows_are_borne_out(stretch, survey, ending, state.heard, at, 0)
  graph.survey_is_printable(stretch, survey, ending, at)
  prove every run: Run {
    if run.is_reading_of(state.heard, is_over) {
      survey.is_true_of(run, at)
        and graph.has_true_fates(stretch.first_candidates, survey.first_fates, run, at)
    }
  } by {
    truth_is_left(state.heard[..at], run)
    graph.survey_is_true(stretch, survey, ending, run, at)
  }
}

proof fn open_ending_is_true(state: Decoder) {
  claim state.is_ending(state.graph.open_ending(), state.cycles, is_over: true)
}

// A long enough graph shows the fates of the bytes that it began with, whatever comes next.
proof fn graph_ends_parked(state: Decoder, survey: Survey) {
  (last, at) = (state.graph, state.place(state.graph_start()))

  require survey.is_of(last, last.open_ending()), last.cycles() >= longest_wait

  claim state.is_ending(survey.first_fates, state.graph_start(), is_over: false)

  open_ending_is_true(state)
  stretch_is_true(state, last, survey, last.open_ending(), state.graph_start(), is_over: true)
  prove every run: Run {
    if run.is_reading_of(state.heard, is_over: false) {
      graph.has_true_fates(last.first_candidates, survey.first_fates, run, at)
    }
  } by {
    run_proofs.cut_is_a_reading(run, state.heard)
    so_far = run_proofs.cut(run, state.heard.size)
    prove graph.has_true_fates(last.first_candidates, survey.first_fates, so_far, at)
    prove every slot in 0..4 { so_far.fate(at, slot) == run.fate(at, slot) } by {
      run_proofs.cut_keeps_fate(run, state.heard.size, at, slot)
    }
  }
}
