// All the readings of a stretch of cycles.
//
// Going forward, a graph follows every candidate that fits, merges those that reach the same state,
// and keeps each move as an edge. A path through it is a reading. Going backward from the
// candidates that are left, it drops the edges that lead nowhere, and carries the fate of each byte
// back to the cycle that fetched it.
must not panic

part graph_exact, graph_proofs, graph_truth

import ./candidate { Candidate, Event, Guess, Move }
import ./capture { Sample }
import ./k8 { Run }
import ./labels { Fates, Labels, no_fates }
import ./queue { Depth, longest_wait }
import ./survivors { after_all, left_after }
import ./witness { may_finish }

// What the readings say about one cycle.
pub data Opinion {
  labels: Labels,
  // The readings agree on the label, and are in the same state before and after the cycle.
  is_certain: Bool,
  // What ends in this cycle in any reading, and whether it's the same one event in all of them.
  events: [Event],
  is_event_certain: Bool,
}

// The opinion has the true label and event of the run's cycle `at`, and is sure of nothing else.
pub spec fn Opinion.is_true_of(self, run: Run, at: Int) -> Bool {
  opaque
  @labels.has(run.label(at))
    and (not @is_certain or @labels.agreed() == run.label(at))
    and match run.move(at).finished {
      some(event) if @is_event_certain => @events == [event]
      some(event) => @events.has(event) and not @is_certain
      none => not @is_event_certain and (@events.size == 0 or not @is_certain)
    }
}

// Each event is in some reading of the samples, and is only in doubt if some reading lacks it.
pub spec fn Opinion.is_borne_out(self, heard: [Sample], at: Int) -> Bool {
  opaque
  every event in @events {
    may_finish(heard, at, event)
      and (@is_event_certain
        or any other: Event? { other != event and may_finish(heard, at, other) })
  }
}

// What's given as certain really ran, so it's never made of bytes that were discarded.
pub proof fn only_what_ran_is_certain(opinion: Opinion, run: Run, at: Int) {
  require opinion.is_true_of(run, at), opinion.is_event_certain or opinion.is_certain

  claim every event in opinion.events { run.move(at).finished == event }
}

// Wherever two readings differ in a label or an event, the opinion says that it's uncertain.
pub proof fn two_readings_are_uncertain(opinion: Opinion, one: Run, other: Run, at: Int) {
  require opinion.is_true_of(one, at), opinion.is_true_of(other, at)

  claim if one.label(at) != other.label(at) {
    not opinion.is_certain and opinion.labels.agreed() is :uncertain
  }

  claim if one.move(at).finished != other.move(at).finished {
    not opinion.is_certain and not opinion.is_event_certain
  }
}

// `from` and `to` are positions among the candidates before and after the cycle. `waiting` is the
// depth of the queue after it.
data Edge { from: Size, to: Size, move: Move, waiting: Depth }

// One cycle, whose edges run from `start` up to `end`. `candidates` counts those that it began
// with.
data Row { candidates: Size, start: Size, end: Size }

pub type Graph {
  pub readonly first_candidates: List<Candidate>,
  pub readonly candidates: List<Candidate>,
  survivors: List<Candidate> = [],  // This is scratch space, kept to save allocations.
  rows: List<Row> = [],
  edges: List<Edge> = [],
  layers: ProofOnly<List<List<Candidate>>>,  // These are the candidates on each side of each row.
  pub readonly samples: ProofOnly<List<Sample>> = proof_only([]),
}
  claim @samples.size == @rows.size and @layers.size == @rows.size + 1
  claim every index, layer in @layers { layer == after_all(@first_candidates, @samples[..index]) }
  claim @layers[0] == @first_candidates and @layers[@rows.size] == @candidates
  claim every index, row in @rows {
    row.start <= row.end <= @edges.size
      and row.candidates == @layers[index].size
      and has_only_moves(
        @edges[row.start..row.end],
        @layers[index],
        @samples[index],
        @layers[index + 1],
      )
  }
  claim every index, row in @rows {
    has_all_moves(@edges[row.start..row.end], @layers[index], @samples[index], @layers[index + 1])
  }

// What looking back over a graph found.
pub type Survey {
  // No later sample can change the opinions before this row, which may be before the graph's first.
  // It's none if the readings never meet.
  pub readonly final_before: Int?,
  pub readonly first_fates: List<Fates>,  // There's one for each of the first candidates.
  tallies: List<Tally>,                   // There's one for each row.
  events: List<Event>,
  fates: ProofOnly<List<List<Fates>>>,
}
  claim if @final_before is some(row) { row <= @tallies.size }
  claim every tally in @tallies { tally.start <= tally.end <= @events.size }

// What a row's live edges say. Its events run from `start` up to `end`.
data Tally {
  live_edges: Size = 0,
  labels: Labels = labels.no_labels,
  all_finish: Bool = true,
  start: Size = 0,
  end: Size = 0,
}

pub fn Graph.new(start: [Candidate]) -> Graph {
  Graph { first_candidates: copy start, candidates: copy start, layers: proof_only([start]) }
}

// Forgets all cycles, and then follows the samples, which are known to fit.
pub fn Graph.rebuild(edit self, start: [Candidate], samples: [Sample]) {
  proved require after_all(start, samples).size > 0
  claim @first_candidates == start and @samples == samples

  (@first_candidates, @candidates) = (copy start, copy start)
  (@layers, @samples) = (proof_only([start]), proof_only([]))
  @rows.clear()
  @edges.clear()
  for at, sample in samples {
    invariant @first_candidates == start and @samples == samples[..at]

    proof survivors.none_come_back(start, samples, at + 1)
    if not @follow(sample) { panic("these samples have been followed before") }
  }
}

pub fn Graph.cycles(self) -> Size { @rows.size }

// Adds a row for the sample. Returns false, and adds nothing, if it contradicts every candidate.
pub inline fn Graph.follow(edit self, sample: Sample) -> Bool {
  claim result == (after_all(old @first_candidates, old @samples + [sample]).size > 0)
  claim @first_candidates == old @first_candidates
  claim @samples == if result { old @samples + [sample] } else { old @samples }

  start = @edges.size
  add_edges(edit @edges, edit @survivors, @candidates, sample)
  if @survivors.is_empty() { return false }

  @rows.push(Row { candidates: @candidates.size, start, end: @edges.size })
  (@layers, @samples) = (proof_only(@layers + [@survivors]), proof_only(@samples + [sample]))
  swap(edit @candidates, edit @survivors)
  true
}

inline fn add_edges(
  edit edges: List<Edge>,
  edit found: List<Candidate>,
  was: [Candidate],
  sample: Sample,
) {
  spec start = old edges.size
  claim start <= edges.size and edges[..start] == old edges
  claim has_only_moves(edges[start..], was, sample, found)
  claim has_all_moves(edges[start..], was, sample, found)
  claim found == survivors.after_one(was, sample)

  found.clear()
  for from, current in was {
    for count, guess in current.guesses() {
      invariant has_only_moves(edges[start..], was, sample, found)
      invariant has_all_moves(edges[start..], was[..from], sample, found)
      invariant every tried in current.guesses()[..count] {
        has_move(edges[start..], from, current, sample, tried, found)
      }

      (next, move) = current.advance(sample, guess) else continue
      to = found.find(next) else found.size
      if to == found.size { found.push(next) }
      edges.push(Edge { from, to, move, waiting: next.queue.depth })
    }
  }
}

// The fates of the last candidates' bytes if the capture ends here.
pub fn Graph.open_ending(self) -> List<Fates> { List.filled(@candidates.size, Fates.all(:queued)) }

// Labels every cycle, given the fates for each of the last candidates.
pub fn Graph.look_back(self, take ending: List<Fates>) -> Survey {
  require ending.size == @candidates.size
  claim result.is_of(self, old ending)
  claim result.cycles() == @cycles() and result.first_fates.size == @first_candidates.size

  var tallies = List.filled(@rows.size, Tally {}), events = List<Event>(), final_before: Int? = none

  // A candidate with no fates is one that no surviving reading passes through. The two lists
  // take turns, to save allocations.
  var after = ending, before = List<Fates>()
  spec var fates = @layers.map(_ => after)
  for index, row in reverse @rows {
    invariant after.size >= @layers[index].size
    invariant @is_tallied(index, tallies, events, fates)
    invariant fates[index] == after[..@layers[index].size] and fates[@rows.size] == old ending

    if before.size < row.candidates { before.grow_to(row.candidates, no_fates) }
    tally = step_back(@edges[row.start..row.end], edit before[..row.candidates], after, edit events)
    tallies[index] = tally
    spec fates = fates.with_item_at(index, before[..row.candidates])
    if (final_before else index) <= index
        and changeable_cycles(@edges[row.start..row.end], after) is some(count) {
      end = index + 1 - count
      final_before = max(final_before else end, end)
    }

    swap(edit before, edit after)
  }

  after.truncate(@first_candidates.size)
  Survey { final_before, first_fates: after, tallies, events, fates: proof_only(fates) }
}

// Where a row's live edges all lead to one candidate, no later cycle can choose among the ways
// there. It can only decide the fates of the bytes that are still waiting. Returns how many of the
// cycles up to here that could change, or none if the readings don't meet.
fn changeable_cycles(edges: [Edge], after: [Fates]) -> Size? {
  proved require every edge in edges { edge.to < after.size }

  live = try edges.first_where(edge => after[edge.to] != no_fates)
  if edges.any(edge => after[edge.to] != no_fates and edge.to != live.to) { return none }
  if after[live.to].are_known(live.waiting) { 0 } else { longest_wait }
}

// Carries the fates back over one row's edges.
inline fn step_back(
  edges: [Edge],
  edit before: [Fates],
  after: [Fates],
  edit events: List<Event>,
) -> Tally {
  proved require every edge in edges { edge.from < before.size and edge.to < after.size }
  claim result.start == old events.size and result.start <= result.end and result.end == events.size
  claim events[..result.start] == old events
  claim result.misses_nothing(events[result.start..], edges, before, after)
  claim result.adds_nothing(events[result.start..], edges, before, after)

  for edit fates in before { fates = no_fates }
  var tally = Tally { start: events.size }
  for at, edge in edges {
    invariant tally.misses_nothing(events[tally.start..], edges[..at], before, after)

    fates = after[edge.to]
    if fates == no_fates { continue }

    before[edge.from] = before[edge.from].union(fates_before(edge.move, fates))
    tally.live_edges += 1
    tally.labels = tally.labels.union(labels_of(edge.move, fates))
    match edge.move.finished {
      none => tally.all_finish = false
      some(event) => if not events[tally.start..].has(event) { events.push(event) }
    }
  }

  Tally { ..tally, end: events.size }
}

fn labels_of(move: Move, after: Fates) -> Labels {
  match move.bus {
    :fetch(_) if move.queue is :discarded => Labels.of(:discarded)
    :fetch(slot) => after.of_slot(slot)
    :idle => Labels.of(:idle)
    :read => Labels.of(:read)
    :write => Labels.of(:write)
    :push => Labels.of(:push)
    :pop => Labels.of(:pop)
    :vector => Labels.of(:vector)
  }
}

fn fates_before(move: Move, after: Fates) -> Fates {
  match move.queue {
    :untouched => after
    :took_opcode => after.before_taking(:opcode)
    :took_operand => after.before_taking(:operand)
    :discarded | :replaced => Fates.all(:discarded)
  }
}

pub fn Survey.cycles(self) -> Size { @tallies.size }

pub inline fn Survey.opinion(self, index: Size) -> Opinion {
  proved require index < @cycles()

  tally = @tallies[index]
  Opinion {
    labels: tally.labels,
    is_certain: tally.live_edges == 1 and tally.labels.agreed() is not :uncertain,
    events: @events[tally.start..tally.end],
    is_event_certain: tally.all_finish and tally.end - tally.start == 1,
  }
}
