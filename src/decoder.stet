// Turns a stream of samples into a verdict on each cycle, holding each one back until nothing that
// comes later can change it.
part decoder_proofs

import ./candidate { Candidate, Event }
import ./capture { Sample }
import ./graph { Graph, Opinion, Survey }
import ./isa
import ./k8 { Run }
import ./labels { Fates, Labels }
import ./queue { longest_wait }
import ./run_proofs
import ./survivors { left_after }
import ./witness

// Unless it's asked sooner, the decoder looks back once it has heard this many cycles after a
// stretch.
const lookahead = 2 * longest_wait

// `samples` ends with this cycle's, and includes all the cycles of its events.
pub type Verdict {
  pub readonly cycle: Int,
  pub readonly samples: [Sample],
  pub readonly opinion: Opinion,
}
  claim 0 < @samples.size <= @cycle + 1
  claim every event in @opinion.events { event.is_printable(@samples.size) }

pub fn Verdict.sample(self) -> Sample { @samples[@samples.size - 1] }

// There's one for each step of the event, which has to be among the verdict's.
pub inline fn Verdict.samples_of(self, event: Event) -> [Sample] {
  @samples.last_items(event.steps().size)
}

pub fn Verdict.is_unexplained(self) -> Bool { @opinion.labels.has(:unexplained) }

// The verdict has the samples up to its cycle, is true of every reading of `heard`, and has no
// event or doubt of one that they don't bear out. `heard` is the capture so far, which began at the
// cycle `first`.
pub spec fn Verdict.is_true(self, heard: [Sample], first: Int, is_over: Bool) -> Bool {
  opaque
  at = @cycle - first
  @samples.size <= at + 1 <= heard.size
    and @samples == heard[at + 1 - @samples.size..at + 1]
    and every run: Run {
      if run.is_reading_of(heard, is_over) {
        @opinion.is_true_of(run, at) and @opinion.is_borne_out(heard, at)
      }
    }
}

// The cycles from `from` up to `to`, which aren't all final yet. Their graph is rebuilt when it's
// needed, since readings can stay apart forever, and a graph is far larger than its samples.
data Parked {
  start: List<Candidate>,
  from: Int,
  to: Int,
  last_ending: List<Fates> = [],  // Looking back from this ending again would find nothing new.
}

// The decoder holds the parked stretches, and then the graph. These places lie along the capture,
// and each is the number of the cycle that begins there:
//
//     first_held     delivered     final_before     graph_start           cycles
//     |--------------+-------------+----------------|---------------------|
//     |               parked stretches              |        graph        |
//
// - `first_held` begins the oldest stretch that's held, which is kept until all of it is delivered.
// - `delivered` is the first cycle that has no verdict yet.
// - `final_before` is how far it has found that no later sample can change a verdict. `release`
//   delivers up to there, except for the last `longest_wait` cycles. `finish` delivers all, and so
//   leaves it behind.
// - `graph_start` follows the last parked cycle, and is `first_held` if nothing is parked.
//   `delivered` and `final_before` may lie on either side of it.
// - `cycles` is the next cycle to be pushed.
pub type Decoder {
  cycles: Int = 0,
  delivered: Int = 0,
  final_before: Int = 0,
  // These are the cycles that it holds, and a few before them in which an event may begin.
  samples: List<Sample> = [],
  parked: List<Parked> = [],
  graph: Graph,
  last_graph: Graph,  // This is the last parked stretch's, so an ordinary capture rebuilds none.
  batch: Int,
  // These are all the samples since the capture began, or since its last unexplained cycle.
  heard: ProofOnly<List<Sample>> = proof_only([]),
}
  claim @graph.cycles() <= @heard.size <= @cycles and left_after(@heard).size > 0
  claim @samples.size <= @heard.size and @samples == @heard[@heard.size - @samples.size..]
  claim @first_heard() <= @first_held() <= @graph_start() and @first_held() <= @delivered <= @cycles
  claim @samples.size >= min(@heard.size, @cycles - @first_held() + isa.most_steps)
  claim @graph.is_part_of(@heard, @place(@graph_start()))
  claim every index, stretch in @parked {
    @first_held() <= stretch.from <= stretch.to <= @graph_start()
      and stretch.to == @start_of(index + 1)
      and stretch.start == left_after(@heard[..@place(stretch.from)])
  }
  claim every index, stretch in @parked {
    every later in index..@parked.size { stretch.from <= @parked[later].from }
  }
  claim if @parked.last() is some(last) {
    @last_graph.is_part_of(@heard, @place(last.from))
      and @last_graph.cycles() == last.to - last.from
  }

// The decoder looks back once in `batch` cycles, or in `lookahead` if that's more. The verdicts
// don't depend on it.
pub fn Decoder.new(batch: Int = 1024) -> Decoder {
  claim result.cycles == 0 and result.delivered == 0 and result.heard == []

  Decoder { graph: Graph(candidate.at_start), last_graph: Graph([]), batch: max(batch, lookahead) }
}

fn Decoder.graph_start(self) -> Int { @cycles - @graph.cycles() }

// The first cycle of a parked stretch, or of the graph if there's no such stretch.
fn Decoder.start_of(self, index: Int) -> Int { @parked.get(index)?.from else @graph_start() }

fn Decoder.first_held(self) -> Int { @start_of(0) }

spec fn Decoder.first_heard(self) -> Int { @cycles - @heard.size }

// Takes the next cycle, and delivers the verdicts on any earlier ones that have become final.
pub inline fn Decoder.push<E>(edit self, sample: Sample, visit: fn(Verdict) fails E) {
  // Each verdict is on the first cycle that has none yet.
  claim before deliver(verdict, _) { verdict.cycle == old @delivered + deliver.calls.size }

  claim if succeeds { @delivered == old @delivered + deliver.calls.size }

  claim if succeeds { @cycles == old @cycles + 1 }

  // Each verdict is true, however the capture goes on.
  claim before deliver(verdict, _) {
    verdict.is_true(old @heard + [sample], (old self).first_heard(), is_over: false)
  }

  // It only starts over at a sample that no run of the processor could have led to.
  claim every run: Run {
    if succeeds and run.is_reading_of(old @heard + [sample], is_over: false) {
      @heard == old @heard + [sample]
    }
  }

  // And it does start over at every such sample.
  claim if succeeds {
    (@heard == old @heard + [sample] and k8.has_reading(@heard)) or @heard == []
  }

  proof survivors.in_two_parts(candidate.at_start, @heard + [sample], @place(@graph_start()))
  proof readings_leave_a_candidate(@heard + [sample])
  proof witness.survivor_has_a_reading(@heard + [sample])
  if not @graph.follow(sample) { return @start_over(sample, visit) }
  @samples.push(sample)
  @heard = proof_only(@heard + [sample])
  @cycles += 1

  // Parking at `batch` keeps the graph small, but a stretch's last cycles can't be final until more
  // have followed. So the release comes `lookahead` cycles into the next graph, when the stretch
  // can usually go whole, and there's little else to look back over.
  if @graph.cycles() == lookahead { @release(visit) }
  if @graph.cycles() == @batch { @park() }
}

fn Decoder.park(edit self) {
  claim @delivered == old @delivered

  @parked.push(Parked { start: @graph.first_candidates, from: @graph_start(), to: @cycles })
  swap(edit @graph, edit @last_graph)
  @graph.rebuild(@last_graph.candidates, [])
}

// Delivers a verdict on each cycle that has become final. `push` only does so once in a batch.
pub fn Decoder.release<E>(edit self, visit: fn(Verdict) fails E) {
  claim before deliver(verdict, _) {
    verdict.is_true(old @heard, (old self).first_heard(), is_over: false)
  }

  claim before deliver(verdict, _) { verdict.cycle == old @delivered + deliver.calls.size }

  claim if succeeds { @delivered == old @delivered + deliver.calls.size }

  claim @heard == old @heard and @cycles == old @cycles

  latest = @survey_graph()
  @find_final(latest)

  // The proof that a verdict is true relies on the cycles that follow it, not on `final_before`.
  end = min(@final_before, @cycles - longest_wait)
  if end <= @delivered { return }

  @deliver_up_to(end, latest, is_over: proof_only(false), visit)
  @delivered = end
  @parked.remove_range(0, @parked.find_where(stretch => stretch.to > end) else @parked.size)
  @samples.remove_range(0, max(@position(@first_held()) - isa.most_steps, 0))
}

// Looks back from the graph's survey, as far as that could make any more cycles final.
fn Decoder.find_final(edit self, latest: Survey) {
  proved require @is_true_survey(latest, @graph_start()) and latest.cycles() == @graph.cycles()
  claim @delivered == old @delivered and @first_held() == (old self).first_held()

  if latest.final_before is some(row) { @final_before = max(@final_before, @graph_start() + row) }
  var ending = copy latest.first_fates
  for index in reverse 0..@parked.size {
    invariant @is_ending(ending, @start_of(index))

    if @final_before >= @parked[index].to or @parked[index].last_ending == ending { break }
    survey = @survey_parked(index, ending)
    if survey.final_before is some(row) {
      @final_before = max(@final_before, @parked[index].from + row)
    }

    @parked[index].last_ending = ending
    ending = survey.first_fates
  }
}

// Ends the capture, and delivers the verdicts on all the cycles that are left.
pub fn Decoder.finish<E>(edit self, visit: fn(Verdict) fails E) {
  // Every cycle that has no verdict yet gets one, in order.
  claim before deliver(verdict, _) { verdict.cycle == old @delivered + deliver.calls.size }

  claim if succeeds { @delivered == old @delivered + deliver.calls.size }

  claim if succeeds { @delivered == @cycles and @cycles == old @cycles }

  // Each verdict is true, given that the capture ends here.
  claim before deliver(verdict, _) {
    verdict.is_true(old @heard, (old self).first_heard(), is_over: true)
  }

  claim if succeeds { @heard == [] and @parked.is_empty() }

  @deliver_up_to(@cycles, @survey_graph(), is_over: proof_only(true), visit)
  @delivered = @cycles
  @parked.clear()
  @samples.clear()
  @heard = proof_only([])
  @graph.rebuild(candidate.at_start, [])
}

// Treats a sample that fits no reading as the end of one capture, and the next as the start of
// another.
fn Decoder.start_over<E>(edit self, sample: Sample, visit: fn(Verdict) fails E) {
  @finish(visit)
  opinion = Opinion {
    labels: Labels.of(:unexplained),
    is_certain: false,
    events: [],
    is_event_certain: false,
  }

  deliver(Verdict { cycle: @cycles, samples: [sample], opinion }, visit)
  @cycles += 1
  @delivered = @cycles
}

// Where the cycle is in `samples`.
fn Decoder.position(self, cycle: Int) -> Size {
  proved require @first_held() <= cycle <= @cycles

  @samples.size - (@cycles - cycle)
}

// Delivers verdicts on the cycles before `end` that have none. `latest` is the graph's survey. Each
// stretch's ending depends on the stretch after it, so this goes backward and then forward.
fn Decoder.deliver_up_to<E>(
  self,
  end: Int,
  latest: Survey,
  is_over: ProofOnly<Bool>,
  visit: fn(Verdict) fails E,
) {
  proved require @can_deliver_up_to(end, is_over)
  proved require @is_true_survey(latest, @graph_start()) and latest.cycles() == @graph.cycles()
  claim before deliver(verdict, _) { verdict.is_true(@heard, @first_heard(), is_over) }
  claim before deliver(verdict, _) { verdict.cycle == @delivered + deliver.calls.size }
  claim if succeeds { @delivered + deliver.calls.size == end }

  count = @parked.size
  var endings = List.filled(count, latest.first_fates)
  for index in reverse 1..count {
    invariant every later in max(index - 1, 0)..count {
      @is_ending(endings[later], @parked[later].to)
    }

    endings[index - 1] = @survey_parked(index, endings[index]).first_fates
  }

  for index, stretch in @parked {
    invariant @delivered + deliver.calls.size == @start_of(index).clamp(@delivered, end)

    if stretch.from < end {
      @deliver_survey(@survey_parked(index, endings[index]), stretch.from, end, is_over, visit)
    }
  }

  @deliver_survey(latest, @graph_start(), end, is_over, visit)
}

// What the graph's cycles would be if the capture ended here.
fn Decoder.survey_graph(self) -> Survey {
  claim result.cycles() == @graph.cycles() and @is_true_survey(result, @graph_start())

  survey = @graph.look_back(@graph.open_ending())
  proof open_ending_is_true(self)
  proof stretch_is_true(self, @graph, survey, @graph.open_ending(), @graph_start())
  survey
}

fn Decoder.survey_parked(self, index: Size, ending: [Fates]) -> Survey {
  proved require index < @parked.size and @is_ending(ending, @parked[index].to)
  claim result.cycles() == @parked[index].to - @parked[index].from
  claim @is_true_survey(result, @parked[index].from)

  stretch = @parked[index]
  if index == @parked.size - 1 {
    survey = @last_graph.look_back(copy ending)

    // The graph that was kept is as good as one that's rebuilt.
    proof stretch_is_true(self, @last_graph, survey, ending, stretch.from)
    return survey
  }

  proof survivors.none_come_back(candidate.at_start, @heard, @place(stretch.to))
  proof survivors.in_two_parts(
    candidate.at_start,
    @heard[..@place(stretch.to)],
    @place(stretch.from),
  )
  var rebuilt = Graph([])
  rebuilt.rebuild(stretch.start, @samples[@position(stretch.from)..@position(stretch.to)])
  survey = rebuilt.look_back(copy ending)
  proof stretch_is_true(self, rebuilt, survey, ending, stretch.from)
  survey
}

// Delivers verdicts on those of the survey's cycles that have none, and are before `end`.
fn Decoder.deliver_survey<E>(
  self,
  survey: Survey,
  first: Int,
  end: Int,
  is_over: ProofOnly<Bool>,
  visit: fn(Verdict) fails E,
) {
  proved require @first_held() <= first, first + survey.cycles() <= @cycles
  proved require @is_true_survey(survey, first), @can_deliver_up_to(end, is_over)
  spec from = first.clamp(@delivered, end)
  claim before deliver(verdict, _) { verdict.is_true(@heard, @first_heard(), is_over) }
  claim before deliver(verdict, _) { verdict.cycle == from + deliver.calls.size }
  claim if succeeds {
    from + deliver.calls.size == (first + survey.cycles()).clamp(@delivered, end)
  }

  start = @position(first)
  for index in max(@delivered - first, 0)..min(end - first, survey.cycles()) {
    opinion = survey.opinion(index)
    proof opinion_stays_true(@heard, opinion, @place(first) + index, is_over)
    deliver(Verdict { cycle: first + index, samples: @samples[..=start + index], opinion }, visit)
  }
}

// Every verdict leaves through here, so that claims can speak of them.
fn deliver<E>(verdict: Verdict, visit: fn(Verdict) fails E) { visit(verdict) }
