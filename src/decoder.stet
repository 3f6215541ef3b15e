// Turns a stream of samples into a verdict on each cycle, holding each one back until nothing that
// comes later can change it.
import ./candidate { Candidate }
import ./capture { Sample }
import ./graph { Graph, Opinion, Survey }
import ./labels { Fates, Labels }

pub data Verdict {
  cycle: Int,
  samples: [Sample],  // These end with this cycle's, and include all the cycles of its events.
  opinion: Opinion,
}

// A stretch whose graph was dropped before it was final, and can be rebuilt from its samples. A
// runaway processor can go on forever without a jump, and a graph is far larger than its samples.
data Parked { start: List<Candidate>, from: Int, to: Int }

// `samples` has the cycles with no verdict yet. The parked stretches come first, and then the
// graph.
pub type Decoder {
  first_cycle: Int = 0,
  samples: List<Sample> = [],
  parked: List<Parked> = [],
  graph: Graph,
  batch: Int,
  until_look_back: Int,
}

// The decoder looks back once in `batch` cycles. The verdicts don't depend on it.
pub fn Decoder.new(batch: Int = 1024) -> Decoder {
  Decoder { graph: Graph(candidate.at_start), batch, until_look_back: batch }
}

// Takes the next cycle, and reports any earlier ones that have become final.
pub inline fn Decoder.push<E>(edit self, sample: Sample, report: fn(Verdict) fails E) {
  if not @graph.follow(sample) { return @start_over(sample, report) }
  @samples.push(sample)
  @until_look_back -= 1
  if @until_look_back > 0 { return }

  @until_look_back = @batch
  survey = @graph.look_back(@graph.open_ending())
  if survey.final_cycles > 0 {
    @release(survey, survey.final_cycles, report)
    @graph.rebuild([candidate.after_jump], @samples)
  } else {
    @parked.push(Parked { start: @graph.first_candidates, from: @graph_start(), to: @samples.size })
    @graph.rebuild(copy @graph.candidates, [])
  }
}

// Ends the capture, and reports all the cycles that are left.
pub fn Decoder.finish<E>(edit self, report: fn(Verdict) fails E) {
  @release(@graph.look_back(@graph.open_ending()), @graph.cycles(), report)
  @graph.rebuild(candidate.at_start, [])
}

// Treats a sample that fits no reading as the end of one capture, and the next as the start of
// another.
fn Decoder.start_over<E>(edit self, sample: Sample, report: fn(Verdict) fails E) {
  @finish(report)
  opinion = Opinion {
    labels: Labels.of(:unexplained),
    is_certain: false,
    events: [],
    is_event_certain: false,
  }

  report(Verdict { cycle: @first_cycle, samples: [sample], opinion })
  @first_cycle += 1
}

fn Decoder.graph_start(self) -> Int { @samples.size - @graph.cycles() }

// Reports the parked stretches and the first `count` cycles of the graph, and forgets their
// samples.
fn Decoder.release<E>(edit self, survey: Survey, count: Size, report: fn(Verdict) fails E) {
  proved require count <= survey.cycles()

  if not @parked.is_empty() { @report_parked(survey.first_fates, report) }
  start = @graph_start()
  @report_survey(survey, start, count, report)
  @parked.clear()
  @samples.remove_range(0, start + count)
  @first_cycle += start + count
}

// Each stretch's ending depends on the stretch after it, so this goes backward and then forward.
fn Decoder.report_parked<E>(self, ending: [Fates], report: fn(Verdict) fails E) {
  var scratch = Graph([]), endings: List<List<Fates>> = [copy ending]
  for stretch in reverse @parked[1..] {
    scratch.rebuild(stretch.start, @samples[stretch.from..stretch.to])
    endings.push(scratch.look_back(endings[endings.size - 1]).first_fates)
  }

  for index, stretch in @parked {
    scratch.rebuild(stretch.start, @samples[stretch.from..stretch.to])
    survey = scratch.look_back(endings[endings.size - 1 - index])
    @report_survey(survey, stretch.from, scratch.cycles(), report)
  }
}

fn Decoder.report_survey<E>(
  self,
  survey: Survey,
  start: Int,
  count: Int,
  report: fn(Verdict) fails E,
) {
  proved require count <= survey.cycles()

  for index in 0..count {
    at = start + index
    opinion = survey.opinion(index)
    report(Verdict { cycle: @first_cycle + at, samples: @samples[..=at], opinion })
  }
}
