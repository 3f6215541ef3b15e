// The proof that a survey is true of every run of the real processor that its samples could be
// from.
part of graph

// There's an edge for the guess, unless the sample contradicts it.
spec fn has_move(
  edges: [Edge],
  from: Int,
  was: Candidate,
  sample: Sample,
  guess: Guess,
  next: [Candidate],
) -> Bool {
  opaque
  (state, move) = was.advance(sample, guess) else return true
  any edge in edges {
    edge.from == from and edge.move == move and next.get(edge.to) == state
  }
}

spec fn has_all_moves(edges: [Edge], was: [Candidate], sample: Sample, next: [Candidate]) -> Bool {
  opaque
  every from, current in was {
    every guess in current.guesses() { has_move(edges, from, current, sample, guess, next) }
  }
}

// The tally, its events and the fates in `before` have all that any live edge says.
spec fn Tally.misses_nothing(
  self,
  events: [Event],
  edges: [Edge],
  before: [Fates],
  after: [Fates],
) -> Bool {
  opaque
  every edge in edges {
    fates = fates_at(after, edge.to)
    if edge.is_live(after) {
      fates_at(before, edge.from).includes(fates_before(edge.move, fates))
        and @labels.includes(labels_of(edge.move, fates))
        and if edge.move.finished is some(event) { events.has(event) } else { not @all_finish }
    }
  }
}

spec fn are_true_fates(fates: Fates, run: Run, at: Int) -> Bool {
  opaque
  every slot in 0..4 { fates.of_slot(u8(slot)).has(run.fate(at, slot)) }
}

// Each candidate that's true before the run's cycle `at` has the true fate for each of its bytes.
pub spec fn has_true_fates(layer: [Candidate], fates: [Fates], run: Run, at: Int) -> Bool {
  opaque
  every place, current in layer {
    if current.is_true_of(run.state(at)) { are_true_fates(fates_at(fates, place), run, at) }
  }
}

proof fn true_move_carries_fate(run: Run, at: Int, after: Fates, slot: u8) {
  require 0 <= at < run.cycles.size, slot < 4, are_true_fates(after, run, at + 1)

  claim fates_before(run.move(at), after).of_slot(slot).has(run.fate(at, slot))
}

proof fn true_move_carries_fates(run: Run, at: Int, before: Fates, after: Fates, found: Labels) {
  require 0 <= at < run.cycles.size
  require are_true_fates(after, run, at + 1)
  require before.includes(fates_before(run.move(at), after))
  require found.includes(labels_of(run.move(at), after))

  claim are_true_fates(before, run, at)
  claim found.has(run.label(at))

  labels.more_labels_have(found, labels_of(run.move(at), after), run.label(at))
  prove every slot in 0..4 { before.of_slot(u8(slot)).has(run.fate(at, slot)) } by {
    true_move_carries_fate(run, at, after, u8(slot))
    labels.more_fates_have(before, fates_before(run.move(at), after), u8(slot), run.fate(at, slot))
  }
}

// The graph's samples are the run's from `offset` on, and one of its first candidates is true.
pub spec fn Graph.follows(self, run: Run, offset: Int) -> Bool {
  run.shows(@samples, offset) and survivors.has_truth(@first_candidates, run, offset)
}

spec fn Graph.true_edge(self, run: Run, offset: Int, index: Int, from: Int) -> Edge? {
  opaque
  next = try @layers.get(index + 1)
  @edges_of(index).first_where(edge => {
    edge.from == from
      and edge.move == run.move(offset + index)
      and next.get(edge.to) is some(state)
      and state.is_true_of(run.state(offset + index + 1))
  })
}

proof fn has_true_edge(graph: Graph, run: Run, offset: Int, index: Int, from: Int) {
  require graph.follows(run, offset), 0 <= index < graph.rows.size
  require 0 <= from < graph.layers[index].size
  require graph.layers[index][from].is_true_of(run.state(offset + index))

  claim graph.true_edge(run, offset, index, from) is some(edge)
    and graph.edges_of(index).has(edge)
    and edge.from == from
    and edge.move == run.move(offset + index)
    and edge.to < graph.layers[index + 1].size
    and graph.layers[index + 1][edge.to].is_true_of(run.state(offset + index + 1))

  (was, state, cycle) =
    (graph.layers[index][from], run.state(offset + index), run.cycles[offset + index])
  candidate.truth_survives(was, state, cycle)
  prove has_move(
    graph.edges_of(index),
    from,
    was,
    cycle.sample,
    candidate.right_guess(state, cycle),
    graph.layers[index + 1],
  )
}

proof fn live_edge_is_tallied(
  tally: Tally,
  events: [Event],
  edges: [Edge],
  before: [Fates],
  after: [Fates],
  edge: Edge,
) {
  require tally.adds_nothing(events, edges, before, after),
    tally.misses_nothing(events, edges, before, after)
  require edges.has(edge), edge.is_live(after)

  claim if edge.move.finished is some(event) { events.has(event) } else { not tally.all_finish }
  claim if tally.live_edges == 1 {
    events.size == Int(edge.move.finished is not none) and tally.all_finish == (events.size == 1)
  }

  prove if tally.live_edges == 1 {
    every other in edges { other == edge or not other.is_live(after) }
  }
}

// If a row's true edge leads to true fates, the row is true.
proof fn edge_makes_row_true(
  graph: Graph,
  survey: Survey,
  ending: [Fates],
  run: Run,
  at: Int,
  index: Size,
  edge: Edge,
) {
  require survey.is_of(graph, ending), index < survey.cycles(), index + 1 < survey.fates.size
  require 0 <= at < run.cycles.size, graph.edges_of(index).has(edge), edge.move == run.move(at)
  require are_true_fates(fates_at(survey.fates[index + 1], edge.to), run, at + 1)

  claim survey.opinion(index).is_true_of(run, at)
  claim are_true_fates(fates_at(survey.fates[index], edge.from), run, at)

  (tally, before, after) = (survey.tallies[index], survey.fates[index], survey.fates[index + 1])

  events = survey.opinion(index).events
  live_edge_is_tallied(tally, events, graph.edges_of(index), before, after, edge)
  true_move_carries_fates(
    run,
    at,
    fates_at(before, edge.from),
    fates_at(after, edge.to),
    tally.labels,
  )
  labels.agreed_is_the_only_one(tally.labels, run.label(at))
}

// The survey is of a graph of the run, and looks back from a true ending.
pub spec fn Survey.looks_back_on(
  self,
  graph: Graph,
  ending: [Fates],
  run: Run,
  offset: Int,
) -> Bool {
  @is_of(graph, ending)
    and graph.follows(run, offset)
    and has_true_fates(graph.candidates, ending, run, offset + graph.cycles())
}

proof fn rows_are_true(
  graph: Graph,
  survey: Survey,
  ending: [Fates],
  run: Run,
  offset: Int,
  index: Size,
) {
  count = survey.cycles()

  require survey.looks_back_on(graph, ending, run, offset), index < count
  require count < survey.fates.size, count == graph.rows.size
  decreases count - index

  claim every row in index..count { survey.opinion(row).is_true_of(run, offset + row) }
  claim has_true_fates(graph.layers[index], survey.fates[index], run, offset + index)

  if index + 1 < count { rows_are_true(graph, survey, ending, run, offset, index + 1) }

  survivors.truth_is_left(graph.first_candidates, graph.samples[..index], run, offset)
  prove every from, current in graph.layers[index] {
    if current.is_true_of(run.state(offset + index)) {
      survey.opinion(index).is_true_of(run, offset + index)
        and are_true_fates(fates_at(survey.fates[index], from), run, offset + index)
    }
  } by {
    has_true_edge(graph, run, offset, index, from)
    if graph.true_edge(run, offset, index, from) is some(edge) {
      edge_makes_row_true(graph, survey, ending, run, offset + index, index, edge)
    }
  }
}

pub spec fn Survey.is_true_of(self, run: Run, offset: Int) -> Bool {
  opaque
  every index in 0..@cycles() { @opinion(index).is_true_of(run, offset + index) }
}

pub proof fn survey_is_true(graph: Graph, survey: Survey, ending: [Fates], run: Run, offset: Int) {
  require survey.looks_back_on(graph, ending, run, offset)

  claim survey.is_true_of(run, offset)
  claim has_true_fates(graph.first_candidates, survey.first_fates, run, offset)

  if survey.cycles() > 0 { rows_are_true(graph, survey, ending, run, offset, 0) }
}
