// Turns a stream of samples into a verdict on each cycle, holding each one back until nothing that
// comes later can change it.
part decoder_proofs

import ./candidate { Candidate }
import ./capture { Sample }
import ./graph { Graph, Opinion, Survey }
import ./k8 { Run }
import ./labels { Fates, Labels }
import ./survivors { after_all, has_truth }

// `samples` ends with this cycle's, and includes all the cycles of its events.
pub type Verdict {
  pub readonly cycle: Int,
  pub readonly samples: [Sample],
  pub readonly opinion: Opinion,
}
  claim 0 < @samples.size <= @cycle + 1
  claim every event in @opinion.events { event.is_printable(@samples.size) }

// The verdict has the samples up to its cycle, and is true of every reading of `heard`. That's the
// capture so far, which began at the cycle `first`.
pub spec fn Verdict.is_true(self, heard: [Sample], first: Int, is_over: Bool) -> Bool {
  opaque
  at = @cycle - first
  @samples.size <= at + 1 <= heard.size
    and @samples == heard[at + 1 - @samples.size..at + 1]
    and every run: Run {
      if run.is_reading_of(heard, is_over) { @opinion.is_true_of(run, at) }
    }
}

// A stretch whose graph was dropped before it was final, and can be rebuilt from its samples. A
// runaway processor can go on forever without a jump, and a graph is far larger than its samples.
data Parked { start: List<Candidate>, from: Size, to: Size }

// `samples` has the cycles with no verdict yet. The parked stretches come first, and then the
// graph.
pub type Decoder {
  cycles: Int = 0,  // This counts all the samples that it has been given.
  samples: List<Sample> = [],
  parked: List<Parked> = [],
  graph: Graph,
  batch: Int,
  until_look_back: Int,
  origin: ProofOnly<List<Candidate>>,  // These are the candidates before the first of `samples`.
  // These are all the samples since the capture began, or since its last unexplained cycle.
  heard: ProofOnly<List<Sample>> = proof_only([]),
}
  claim @samples.size <= @heard.size and @samples == @heard[@heard.size - @samples.size..]
  claim starts_truly(@origin, @heard, @heard.size - @samples.size)
  claim @graph.samples.size <= @samples.size <= @cycles
  claim after_all(@origin, @samples).size > 0 and candidate.reach_within(@origin, 0)
  claim every index, stretch in @parked {
    stretch.from == end_of(@parked[..index])
      and stretch.from <= stretch.to <= @samples.size
      and stretch.start == after_all(@origin, @samples[..stretch.from])
  }
  claim end_of(@parked) == @samples.size - @graph.samples.size
  claim @graph.samples == @samples[end_of(@parked)..]
  claim @graph.first_candidates == after_all(@origin, @samples[..end_of(@parked)])

spec fn end_of(parked: [Parked]) -> Int { parked.last()?.to else 0 }

// The decoder looks back once in `batch` cycles. The verdicts don't depend on it.
pub fn Decoder.new(batch: Int = 1024) -> Decoder {
  claim result.cycles == 0 and result.heard == []

  start = candidate.at_start
  proof any_start_is_true()
  Decoder { graph: Graph(start), batch, until_look_back: batch, origin: proof_only(start) }
}

// The first cycle with no verdict yet.
fn Decoder.first_cycle(self) -> Int { @cycles - @samples.size }

spec fn Decoder.first_heard(self) -> Int { @cycles - @heard.size }

// Takes the next cycle, and reports any earlier ones that have become final.
pub inline fn Decoder.push<E>(edit self, sample: Sample, report: fn(Verdict) fails E) {
  // Each verdict is on the first cycle that has none yet.
  claim before deliver(verdict, _) {
    verdict.cycle == (old self).first_cycle() + deliver.calls.size
  }

  claim if succeeds {
    @first_cycle() == (old self).first_cycle() + deliver.calls.size
  }

  claim if succeeds { @cycles == old @cycles + 1 }

  // Each verdict is true, however the capture goes on.
  claim before deliver(verdict, _) {
    verdict.is_true(old @heard + [sample], (old self).first_heard(), is_over: false)
  }

  // It only starts over at a sample that no run of the processor could have led to.
  claim every run: Run {
    if succeeds and run.is_reading_of(old @heard + [sample], is_over: false) {
      @heard == old @heard + [sample]
    }
  }

  claim if succeeds { @heard == old @heard + [sample] or @heard == [] }

  proof survivors.in_two_parts(@origin, @samples + [sample], @graph_start())
  proof readings_leave_a_candidate(self, sample)
  if not @graph.follow(sample) { return @start_over(sample, report) }
  @samples.push(sample)
  @heard = proof_only(@heard + [sample])
  @cycles += 1
  @until_look_back -= 1
  if @until_look_back <= 0 { @release_or_park(report) }
}

fn Decoder.release_or_park<E>(edit self, report: fn(Verdict) fails E) {
  claim before deliver(verdict, _) {
    verdict.is_true(old @heard, (old self).first_heard(), is_over: false)
  }

  claim @heard == old @heard

  @until_look_back = @batch
  survey = @graph.look_back(@graph.open_ending())
  if survey.final_cycles > 0 {
    proof graph.rest_fits(@graph, survey, @graph.open_ending())
    proof jump_is_true(self, survey)
    @release(survey, survey.final_cycles, report)
    @restart([candidate.after_jump], @graph_start() + survey.final_cycles, proof_only(@heard))
  } else {
    proof survivors.in_two_parts(@origin, @samples, @graph_start())
    @parked.push(Parked { start: @graph.first_candidates, from: @graph_start(), to: @samples.size })
    @graph.rebuild(copy @graph.candidates, [])
  }
}

// Ends the capture, and reports all the cycles that are left.
pub fn Decoder.finish<E>(edit self, report: fn(Verdict) fails E) {
  // Every cycle that has no verdict yet gets one, in order.
  claim before deliver(verdict, _) {
    verdict.cycle == (old self).first_cycle() + deliver.calls.size
  }

  claim if succeeds {
    @first_cycle() == (old self).first_cycle() + deliver.calls.size
  }

  claim if succeeds { @first_cycle() == @cycles and @cycles == old @cycles }

  // Each verdict is true, given that the capture ends here.
  claim before deliver(verdict, _) {
    verdict.is_true(old @heard, (old self).first_heard(), is_over: true)
  }

  claim if succeeds { @heard == [] }

  @release(@graph.look_back(@graph.open_ending()), @graph.cycles(), report)
  proof any_start_is_true()
  @restart(candidate.at_start, @samples.size, proof_only([]))
}

// Treats a sample that fits no reading as the end of one capture, and the next as the start of
// another.
fn Decoder.start_over<E>(edit self, sample: Sample, report: fn(Verdict) fails E) {
  @finish(report)
  opinion = Opinion {
    labels: Labels.of(:unexplained),
    is_certain: false,
    events: [],
    is_event_certain: false,
  }

  deliver(Verdict { cycle: @cycles, samples: [sample], opinion }, report)
  @cycles += 1
}

fn Decoder.graph_start(self) -> Size { @samples.size - @graph.cycles() }

// Forgets the first `count` samples, and follows the rest from `start`.
fn Decoder.restart(edit self, start: [Candidate], count: Size, heard: ProofOnly<List<Sample>>) {
  proved require count <= @samples.size and after_all(start, @samples[count..]).size > 0
  proved require start == candidate.at_start or start == [candidate.after_jump]
  proved require heard == @heard or (heard == [] and count == @samples.size)
  proved require starts_truly(start, heard, heard.size - (@samples.size - count))

  proof candidate.starts_reach_nowhere()
  @parked.clear()
  @samples.remove_range(0, count)
  (@origin, @heard) = (proof_only(start), heard)
  @graph.rebuild(start, @samples)
}

// Reports the parked stretches and the first `count` cycles of the graph.
fn Decoder.release<E>(self, survey: Survey, count: Size, report: fn(Verdict) fails E) {
  proved require survey.is_of(@graph, @graph.open_ending()), count <= @graph.cycles()
  proved require count == @graph.cycles() or (count > 0 and count == survey.final_cycles)
  claim before deliver(verdict, _) {
    verdict.is_true(@heard, @first_heard(), is_over: count == @graph.cycles())
  }

  is_over: ProofOnly<Bool> = proof_only(count == @graph.cycles())
  proof graph_is_true(self, survey, count)
  if not @parked.is_empty() { @report_parked(survey.first_fates, is_over, report) }
  proof survivors.all_reach(@origin, @samples[..@graph_start()], 0)
  proof graph.survey_is_printable(@graph, survey, @graph.open_ending(), @graph_start())
  @report_survey(survey, @graph_start(), count, is_over, report)
}

// Each stretch's ending depends on the stretch after it, so this goes backward and then forward.
fn Decoder.report_parked<E>(
  self,
  ending: [Fates],
  is_over: ProofOnly<Bool>,
  report: fn(Verdict) fails E,
) {
  proved require @parked.size > 0, @is_ending(ending, @graph_start(), is_over)
  claim before deliver(verdict, _) { verdict.is_true(@heard, @first_heard(), is_over) }
  claim before deliver(verdict, _) { verdict.cycle == @first_cycle() + deliver.calls.size }
  claim if succeeds { deliver.calls.size == @graph_start() }

  var scratch = Graph([]), endings = List.filled(@parked.size, List<Fates>())
  endings[@parked.size - 1] = copy ending
  for index in reverse 1..@parked.size {
    invariant every later in index - 1..@parked.size {
      @is_ending(endings[later], @parked[later].to, is_over)
    }

    endings[index - 1] = @survey_parked(index, endings[index], is_over, edit scratch).first_fates
  }

  for index, stretch in @parked {
    invariant deliver.calls.size == end_of(@parked[..index])

    survey = @survey_parked(index, endings[index], is_over, edit scratch)
    @report_survey(survey, stretch.from, survey.cycles(), is_over, report)
  }
}

fn Decoder.survey_parked(
  self,
  index: Size,
  ending: [Fates],
  is_over: ProofOnly<Bool>,
  edit scratch: Graph,
) -> Survey {
  proved require index < @parked.size and @is_ending(ending, @parked[index].to, is_over)
  claim result.cycles() == @parked[index].to - @parked[index].from
  claim result.is_printable(@parked[index].from)
  claim @is_true(result, @parked[index].from, result.cycles(), is_over)
  claim @is_ending(result.first_fates, @parked[index].from, is_over)

  stretch = @parked[index]
  proof survivors.none_come_back(@origin, @samples, stretch.to)
  proof survivors.in_two_parts(@origin, @samples[..stretch.to], stretch.from)
  scratch.rebuild(stretch.start, @samples[stretch.from..stretch.to])
  survey = scratch.look_back(copy ending)
  proof survivors.all_reach(@origin, @samples[..stretch.from], 0)
  proof graph.survey_is_printable(scratch, survey, ending, stretch.from)
  proof stretch_is_true(self, scratch, survey, ending, stretch.from, is_over)
  survey
}

fn Decoder.report_survey<E>(
  self,
  survey: Survey,
  start: Size,
  count: Size,
  is_over: ProofOnly<Bool>,
  report: fn(Verdict) fails E,
) {
  proved require count <= survey.cycles(),
    start + count <= @samples.size,
    survey.is_printable(start)
  proved require @is_true(survey, start, count, is_over)
  claim before deliver(verdict, _) { verdict.is_true(@heard, @first_heard(), is_over) }
  claim before deliver(verdict, _) { verdict.cycle == @first_cycle() + start + deliver.calls.size }
  claim if succeeds { deliver.calls.size == count }

  for index in 0..count {
    at = start + index
    opinion = survey.opinion(index)
    deliver(Verdict { cycle: @first_cycle() + at, samples: @samples[..=at], opinion }, report)
  }
}

// Every verdict leaves through here, so that claims can speak of them.
fn deliver<E>(verdict: Verdict, report: fn(Verdict) fails E) { report(verdict) }
