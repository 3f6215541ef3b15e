// The proof that a survey offers an event, or doubts one, only where some reading does.
part of graph

// Each of the candidates that's live has a way through all the samples from `at` on.
pub spec fn all_go_on(layer: [Candidate], fates: [Fates], heard: [Sample], at: Int) -> Bool {
  opaque
  every place, current in layer {
    if fates_at(fates, place) != no_fates { witness.goes_on(current, heard, at) }
  }
}

// The graph is of a capture's samples from `at` on, or of some of them.
pub spec fn Graph.is_part_of(self, heard: [Sample], at: Int) -> Bool {
  end = at + @samples.size
  0 <= at
    and end <= heard.size
    and @samples == heard[at..end]
    and @first_candidates == left_after(heard[..at])
    and @candidates == left_after(heard[..end])
}

proof fn tally_is_borne_out(
  tally: Tally,
  opinion: Opinion,
  edges: [Edge],
  before: [Fates],
  after: [Fates],
  heard: [Sample],
  at: Int,
) {
  events = opinion.events

  require tally.adds_nothing(events, edges, before, after)
  require opinion.is_event_certain == (tally.all_finish and events.size == 1)
  require every edge in edges {
    if edge.is_live(after) { may_finish(heard, at, edge.move.finished) }
  }

  claim opinion.is_borne_out(heard, at)
}

proof fn row_is_borne_out(
  graph: Graph,
  survey: Survey,
  ending: [Fates],
  heard: [Sample],
  offset: Int,
  index: Size,
) {
  at = offset + index

  require survey.is_of(graph, ending), graph.is_part_of(heard, offset)
  require index < survey.cycles(), index < graph.rows.size, index + 1 < survey.fates.size
  require all_go_on(graph.layers[index + 1], survey.fates[index + 1], heard, at + 1)

  claim survey.opinion(index).is_borne_out(heard, at)
  claim all_go_on(graph.layers[index], survey.fates[index], heard, at)

  (was, next) = (graph.layers[index], graph.layers[index + 1])
  (tally, before, after) = (survey.tallies[index], survey.fates[index], survey.fates[index + 1])
  (opinion, edges) = (survey.opinion(index), graph.edges_of(index))
  prove tally.adds_nothing(opinion.events, edges, before, after)
  survivors.in_two_parts(candidate.at_start, heard[..at], offset)
  prove every edge in edges {
    if edge.is_live(after) {
      may_finish(heard, at, edge.move.finished) and witness.goes_on(was[edge.from], heard, at)
    }
  } by {
    witness.move_has_a_reading(was[edge.from], next[edge.to], edge.move, heard, at)
  }

  tally_is_borne_out(tally, opinion, edges, before, after, heard, at)
}

pub proof fn rows_are_borne_out(
  graph: Graph,
  survey: Survey,
  ending: [Fates],
  heard: [Sample],
  offset: Int,
  first: Size,
) {
  require survey.is_of(graph, ending), graph.is_part_of(heard, offset), first <= graph.cycles()
  require all_go_on(graph.candidates, ending, heard, offset + graph.cycles())
  decreases graph.cycles() - first

  claim every index in first..survey.cycles() {
    survey.opinion(index).is_borne_out(heard, offset + index)
  }

  claim all_go_on(graph.layers[first], survey.fates[first], heard, offset + first)

  if first < graph.cycles() {
    rows_are_borne_out(graph, survey, ending, heard, offset, first + 1)
    row_is_borne_out(graph, survey, ending, heard, offset, first)
  }
}
