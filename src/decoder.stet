// Turns a stream of samples into a verdict on each cycle, holding each one back until nothing that
// comes later can change it.
part decoder_proofs

import ./candidate { Candidate }
import ./capture { Sample }
import ./graph { Graph, Opinion, Survey }
import ./isa
import ./k8 { Run }
import ./labels { Fates, Labels }
import ./queue { longest_wait }
import ./run_proofs
import ./survivors { left_after }
import ./witness

// The decoder hears this many cycles after a stretch before it asks whether the stretch is final.
const lookahead = 2 * longest_wait

// `samples` ends with this cycle's, and includes all the cycles of its events.
pub type Verdict {
  pub readonly cycle: Int,
  pub readonly samples: [Sample],
  pub readonly opinion: Opinion,
}
  claim 0 < @samples.size <= @cycle + 1
  claim every event in @opinion.events { event.is_printable(@samples.size) }

pub fn Verdict.sample(self) -> Sample { @samples[@samples.size - 1] }

// The verdict has the samples up to its cycle, is true of every reading of `heard`, and has no
// event or doubt of one that they don't bear out. `heard` is the capture so far, which began at the
// cycle `first`.
pub spec fn Verdict.is_true(self, heard: [Sample], first: Int, is_over: Bool) -> Bool {
  opaque
  at = @cycle - first
  @samples.size <= at + 1 <= heard.size
    and @samples == heard[at + 1 - @samples.size..at + 1]
    and every run: Run {
      if run.is_reading_of(heard, is_over) {
        @opinion.is_true_of(run, at) and @opinion.is_borne_out(heard, at)
      }
    }
}

// The cycles from `from` up to `to`, which aren't final yet. Their graph is rebuilt when it's
// needed, since readings can stay apart forever, and a graph is far larger than its samples.
data Parked {
  start: List<Candidate>,
  from: Int,
  to: Int,
  last_ending: List<Fates> = [],  // Looking back from this ending again would find nothing new.
}

// The cycles with no verdict yet are the parked stretches, and then the graph.
pub type Decoder {
  cycles: Int = 0,  // This counts all the samples that it has been given.
  // These are the cycles with no verdict yet, and a few before them in which an event may begin.
  samples: List<Sample> = [],
  parked: List<Parked> = [],
  graph: Graph,
  last_graph: Graph,  // This is the last parked stretch's, so an ordinary capture rebuilds none.
  batch: Int,
  // These are all the samples since the capture began, or since its last unexplained cycle.
  heard: ProofOnly<List<Sample>> = proof_only([]),
}
  claim @graph.cycles() <= @heard.size <= @cycles and left_after(@heard).size > 0
  claim @samples.size <= @heard.size and @samples == @heard[@heard.size - @samples.size..]
  claim @first_heard() <= @first_cycle() <= @graph_start()
  claim @samples.size >= min(@heard.size, @cycles - @first_cycle() + isa.most_steps)
  claim @graph.is_part_of(@heard, @place(@graph_start()))
  claim every index, stretch in @parked {
    @first_cycle() <= stretch.from <= stretch.to <= @graph_start()
      and stretch.to == @start_of(index + 1)
      and stretch.start == left_after(@heard[..@place(stretch.from)])
  }
  claim every index, stretch in @parked {
    every later in index..@parked.size { stretch.from <= @parked[later].from }
  }
  claim if @parked.last() is some(last) {
    @last_graph.is_part_of(@heard, @place(last.from))
      and @last_graph.cycles() == last.to - last.from
  }

// The decoder looks back once in `batch` cycles, or in `lookahead` if that's more. The verdicts
// don't depend on it.
pub fn Decoder.new(batch: Int = 1024) -> Decoder {
  claim result.cycles == 0 and result.heard == []

  Decoder { graph: Graph(candidate.at_start), last_graph: Graph([]), batch: max(batch, lookahead) }
}

fn Decoder.graph_start(self) -> Int { @cycles - @graph.cycles() }

// The first cycle of a parked stretch, or of the graph if there's no such stretch.
fn Decoder.start_of(self, index: Int) -> Int { @parked.get(index)?.from else @graph_start() }

// The first cycle with no verdict yet.
fn Decoder.first_cycle(self) -> Int { @start_of(0) }

spec fn Decoder.first_heard(self) -> Int { @cycles - @heard.size }

// Takes the next cycle, and reports any earlier ones that have become final.
pub inline fn Decoder.push<E>(edit self, sample: Sample, report: fn(Verdict) fails E) {
  // Each verdict is on the first cycle that has none yet.
  claim before deliver(verdict, _) {
    verdict.cycle == (old self).first_cycle() + deliver.calls.size
  }

  claim if succeeds {
    @first_cycle() == (old self).first_cycle() + deliver.calls.size
  }

  claim if succeeds { @cycles == old @cycles + 1 }

  // Each verdict is true, however the capture goes on.
  claim before deliver(verdict, _) {
    verdict.is_true(old @heard + [sample], (old self).first_heard(), is_over: false)
  }

  // It only starts over at a sample that no run of the processor could have led to.
  claim every run: Run {
    if succeeds and run.is_reading_of(old @heard + [sample], is_over: false) {
      @heard == old @heard + [sample]
    }
  }

  // And it does start over at every such sample.
  claim if succeeds {
    (@heard == old @heard + [sample] and k8.has_reading(@heard)) or @heard == []
  }

  proof survivors.in_two_parts(candidate.at_start, @heard + [sample], @place(@graph_start()))
  proof readings_leave_a_candidate(@heard + [sample])
  proof witness.survivor_has_a_reading(@heard + [sample])
  if not @graph.follow(sample) { return @start_over(sample, report) }
  @samples.push(sample)
  @heard = proof_only(@heard + [sample])
  @cycles += 1
  if @graph.cycles() == lookahead { @release(report) }
  if @graph.cycles() == @batch { @park() }
}

fn Decoder.park(edit self) {
  claim @first_cycle() == (old self).first_cycle()

  @parked.push(Parked { start: @graph.first_candidates, from: @graph_start(), to: @cycles })
  swap(edit @graph, edit @last_graph)
  @graph.rebuild(@last_graph.candidates, [])
}

// Reports the parked stretches that are final. Where all readings meet in one state, no later cycle
// can choose among the ways there. It can only settle the fates of the bytes that are still
// waiting.
fn Decoder.release<E>(edit self, report: fn(Verdict) fails E) {
  proved require @graph.cycles() >= longest_wait
  claim before deliver(verdict, _) {
    verdict.is_true(old @heard, (old self).first_heard(), is_over: false)
  }

  claim before deliver(verdict, _) {
    verdict.cycle == (old self).first_cycle() + deliver.calls.size
  }

  claim if succeeds {
    @first_cycle() == (old self).first_cycle() + deliver.calls.size
  }

  claim @heard == old @heard

  (count, ending) = @find_final() else return
  @report_parked(count, ending, is_over: proof_only(false), report)
  @parked.remove_range(0, count)
  @samples.remove_range(0, max(@position(@first_cycle()) - isa.most_steps, 0))
}

// How many of the parked stretches are final, if any are, and the ending of the last of those.
fn Decoder.find_final(edit self) -> (Size, List<Fates>)? {
  proved require @graph.cycles() >= longest_wait
  claim @first_cycle() == (old self).first_cycle()
  claim if result is some((count, ending)) {
    0 < count <= @parked.size and @is_ending(ending, @start_of(count), is_over: false)
  }

  var survey = @graph.look_back(@graph.open_ending()), meet_later = false
  proof graph_ends_parked(self, survey)
  for index in reverse 0..@parked.size {
    invariant @is_ending(survey.first_fates, @start_of(index), is_over: false)

    if meet_later or survey.last_meeting >= longest_wait { return (index + 1, survey.first_fates) }
    meet_later = survey.last_meeting > 0
    if not meet_later and @parked[index].last_ending == survey.first_fates { break }
    @parked[index].last_ending = survey.first_fates
    survey = @survey_parked(index, survey.first_fates, is_over: proof_only(false))
  }

  none
}

// Ends the capture, and reports all the cycles that are left.
pub fn Decoder.finish<E>(edit self, report: fn(Verdict) fails E) {
  // Every cycle that has no verdict yet gets one, in order.
  claim before deliver(verdict, _) {
    verdict.cycle == (old self).first_cycle() + deliver.calls.size
  }

  claim if succeeds {
    @first_cycle() == (old self).first_cycle() + deliver.calls.size
  }

  claim if succeeds { @first_cycle() == @cycles and @cycles == old @cycles }

  // Each verdict is true, given that the capture ends here.
  claim before deliver(verdict, _) {
    verdict.is_true(old @heard, (old self).first_heard(), is_over: true)
  }

  claim if succeeds { @heard == [] and @parked.is_empty() }

  survey = @graph.look_back(@graph.open_ending())
  is_over: ProofOnly<Bool> = proof_only(true)
  proof open_ending_is_true(self)
  proof stretch_is_true(self, @graph, survey, @graph.open_ending(), @graph_start(), is_over)
  if not @parked.is_empty() {
    @report_parked(@parked.size, survey.first_fates, is_over, report)
  }

  @report_survey(survey, @graph_start(), is_over, report)
  @parked.clear()
  @samples.clear()
  @heard = proof_only([])
  @graph.rebuild(candidate.at_start, [])
}

// Treats a sample that fits no reading as the end of one capture, and the next as the start of
// another.
fn Decoder.start_over<E>(edit self, sample: Sample, report: fn(Verdict) fails E) {
  @finish(report)
  opinion = Opinion {
    labels: Labels.of(:unexplained),
    is_certain: false,
    events: [],
    is_event_certain: false,
  }

  deliver(Verdict { cycle: @cycles, samples: [sample], opinion }, report)
  @cycles += 1
}

// Where the cycle is in `samples`.
fn Decoder.position(self, cycle: Int) -> Size {
  proved require @first_cycle() <= cycle <= @cycles

  @samples.size - (@cycles - cycle)
}

// Reports the first `count` stretches. Each one's ending depends on the stretch after it, so this
// goes backward and then forward.
fn Decoder.report_parked<E>(
  self,
  count: Size,
  ending: [Fates],
  is_over: ProofOnly<Bool>,
  report: fn(Verdict) fails E,
) {
  proved require 0 < count <= @parked.size, @is_ending(ending, @start_of(count), is_over)
  claim before deliver(verdict, _) { verdict.is_true(@heard, @first_heard(), is_over) }
  claim before deliver(verdict, _) { verdict.cycle == @first_cycle() + deliver.calls.size }
  claim if succeeds { @first_cycle() + deliver.calls.size == @start_of(count) }

  var endings = List.filled(count, List<Fates>())
  endings[count - 1] = copy ending
  for index in reverse 1..count {
    invariant every later in index - 1..count {
      @is_ending(endings[later], @parked[later].to, is_over)
    }

    endings[index - 1] = @survey_parked(index, endings[index], is_over).first_fates
  }

  for index in 0..count {
    invariant @first_cycle() + deliver.calls.size == @start_of(index)

    survey = @survey_parked(index, endings[index], is_over)
    @report_survey(survey, @parked[index].from, is_over, report)
  }
}

fn Decoder.survey_parked(self, index: Size, ending: [Fates], is_over: ProofOnly<Bool>) -> Survey {
  proved require index < @parked.size and @is_ending(ending, @parked[index].to, is_over)
  claim result.cycles() == @parked[index].to - @parked[index].from
  claim @is_true(result, @parked[index].from, is_over)
  claim @is_ending(result.first_fates, @parked[index].from, is_over)

  stretch = @parked[index]
  if index == @parked.size - 1 {
    survey = @last_graph.look_back(copy ending)
    proof stretch_is_true(self, @last_graph, survey, ending, stretch.from, is_over)
    return survey
  }

  proof survivors.none_come_back(candidate.at_start, @heard, @place(stretch.to))
  proof survivors.in_two_parts(
    candidate.at_start,
    @heard[..@place(stretch.to)],
    @place(stretch.from),
  )
  var rebuilt = Graph([])
  rebuilt.rebuild(stretch.start, @samples[@position(stretch.from)..@position(stretch.to)])
  survey = rebuilt.look_back(copy ending)
  proof stretch_is_true(self, rebuilt, survey, ending, stretch.from, is_over)
  survey
}

fn Decoder.report_survey<E>(
  self,
  survey: Survey,
  first: Int,
  is_over: ProofOnly<Bool>,
  report: fn(Verdict) fails E,
) {
  proved require @first_cycle() <= first, first + survey.cycles() <= @cycles
  proved require @is_true(survey, first, is_over)
  claim before deliver(verdict, _) { verdict.is_true(@heard, @first_heard(), is_over) }
  claim before deliver(verdict, _) { verdict.cycle == first + deliver.calls.size }
  claim if succeeds { deliver.calls.size == survey.cycles() }

  start = @position(first)
  for index in 0..survey.cycles() {
    opinion = survey.opinion(index)
    deliver(Verdict { cycle: first + index, samples: @samples[..=start + index], opinion }, report)
  }
}

// Every verdict leaves through here, so that claims can speak of them.
fn deliver<E>(verdict: Verdict, report: fn(Verdict) fails E) { report(verdict) }
