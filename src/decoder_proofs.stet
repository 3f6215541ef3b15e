// The proof that releasing cycles early, and parking them, leaves each verdict true.
part of decoder

// Where the cycle is among those that it has heard.
spec fn Decoder.place(self, cycle: Int) -> Int { cycle - @first_heard() }

// These are true fates for the candidates before the cycle, if the capture ends with what it has
// heard. One that was contradicted has none.
spec fn Decoder.is_ending(self, fates: [Fates], cycle: Int) -> Bool {
  ends_truly(fates, @heard, @place(cycle))
}

spec fn ends_truly(fates: [Fates], heard: [Sample], at: Int) -> Bool {
  opaque
  if not (0 <= at <= heard.size) { return false }
  layer = left_after(heard[..at])
  fates.size == layer.size and graph.all_go_on(layer, fates, heard, at) and every run: Run {
    if run.is_reading_of(heard, is_over: true) { graph.has_true_fates(layer, fates, run, at) }
  }
}

// A survey that begins at the cycle `first` is true, and gives the stretch before it a true ending.
spec fn Decoder.is_true_survey(self, survey: Survey, first: Int) -> Bool {
  surveys_truly(survey, @heard, @place(first)) and @is_ending(survey.first_fates, first)
}

// It can be printed, and says just what the readings do if the capture ends with `heard`.
spec fn surveys_truly(survey: Survey, heard: [Sample], at: Int) -> Bool {
  opaque
  survey.is_printable(at)
    and every index in 0..survey.cycles() { survey.opinion(index).is_borne_out(heard, at + index) }
    and every run: Run {
      if run.is_reading_of(heard, is_over: true) { survey.is_true_of(run, at) }
    }
}

// Unless the capture is over, the fate of each byte that's fetched before `end` has been heard.
spec fn Decoder.can_deliver_up_to(self, end: Int, is_over: Bool) -> Bool {
  @delivered <= end <= @cycles - if is_over { 0 } else { longest_wait }
}

proof fn truth_is_left(heard: [Sample], run: Run) {
  require run.is_reading_of(heard, is_over: false)

  claim survivors.has_truth(left_after(heard), run, heard.size)

  candidate.a_start_is_true(run.start)
  survivors.truth_is_left(candidate.at_start, heard, run, 0)
}

proof fn readings_leave_a_candidate(heard: [Sample]) {
  claim every run: Run {
    if run.is_reading_of(heard, is_over: false) { left_after(heard).size > 0 }
  } by {
    truth_is_left(heard, run)
  }
}

proof fn stretch_is_true(
  state: Decoder,
  stretch: Graph,
  survey: Survey,
  ending: [Fates],
  first: Int,
) {
  at = state.place(first)

  require stretch.is_part_of(state.heard, at), survey.is_of(stretch, ending)
  require state.is_ending(ending, first + stretch.cycles())

  claim state.is_true_survey(survey, first)

  survivors.all_reach(candidate.at_start, state.heard[..at], 0)
  graph.rows_are_borne_out(stretch, survey, ending, state.heard, at, 0)
  graph.survey_is_printable(stretch, survey, ending, at)
  prove every run: Run {
    if run.is_reading_of(state.heard, is_over: true) {
      survey.is_true_of(run, at)
        and graph.has_true_fates(stretch.first_candidates, survey.first_fates, run, at)
    }
  } by {
    truth_is_left(state.heard[..at], run)
    graph.survey_is_true(stretch, survey, ending, run, at)
  }
}

proof fn open_ending_is_true(state: Decoder) {
  claim state.is_ending(state.graph.open_ending(), state.cycles)
}

// An opinion of a cycle that enough others follow is true, whatever comes next.
proof fn opinion_stays_true(heard: [Sample], opinion: Opinion, at: Int, is_over: Bool) {
  require 0 <= at, is_over or at + longest_wait < heard.size
  require every run: Run {
    if run.is_reading_of(heard, is_over: true) { opinion.is_true_of(run, at) }
  }

  claim every run: Run {
    if run.is_reading_of(heard, is_over) { opinion.is_true_of(run, at) }
  } by {
    run_proofs.cut_is_a_reading(run, heard)
    if not is_over { run_proofs.cut_keeps_cycle(run, heard.size, at) }

    // It's true of the run that stops with what was heard, and that has the same label and event.
    prove opinion.is_true_of(run_proofs.cut(run, heard.size), at)
  }
}
