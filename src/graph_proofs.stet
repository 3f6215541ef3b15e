// What a graph and its survey hold, and what follows from that.
part of graph

// Each edge is a move from one of the candidates in `was` to one of those in `next`.
spec fn has_only_moves(edges: [Edge], was: [Candidate], sample: Sample, next: [Candidate]) -> Bool {
  opaque
  every edge in edges {
    edge.from < was.size
      and edge.to < next.size
      and was[edge.from].can_move(sample, next[edge.to], edge.move)
  }
}

spec fn Graph.edges_of(self, index: Int) -> [Edge] {
  row = @rows.get(index) else return []
  @edges[row.start..row.end]
}

spec fn fates_at(layer: [Fates], at: Int) -> Fates { layer.get(at) else no_fates }

spec fn Edge.is_live(self, after: [Fates]) -> Bool { fates_at(after, @to) != no_fates }

// The tally, its events and the fates in `before` say nothing that no live edge says.
spec fn Tally.adds_nothing(
  self,
  events: [Event],
  edges: [Edge],
  before: [Fates],
  after: [Fates],
) -> Bool {
  opaque
  @live_edges == edges.count(edge => edge.is_live(after))
    and events.size <= @live_edges
    and (events.size < 2 or events[0] != events[1])
    and (@all_finish or any edge in edges { edge.is_live(after) and edge.move.finished is none })
    and every event in events {
      any edge in edges { edge.is_live(after) and edge.move.finished == event }
    }
    and every from, fates in before {
      fates == no_fates or any edge in edges { edge.is_live(after) and edge.from == from }
    }
}

// The rows from `first` on are tallied. `fates` has those of the candidates on each side of each
// row.
spec fn Graph.is_tallied(
  self,
  first: Int,
  tallies: [Tally],
  events: [Event],
  fates: [List<Fates>],
) -> Bool {
  0 <= first
    and tallies.size == @rows.size
    and fates.size == @rows.size + 1
    and every index in first..@rows.size {
      tally = tallies[index]
      tally.start <= tally.end <= events.size
        and tally.misses_nothing(
          events[tally.start..tally.end],
          @edges_of(index),
          fates[index],
          fates[index + 1],
        )
        and tally.adds_nothing(
          events[tally.start..tally.end],
          @edges_of(index),
          fates[index],
          fates[index + 1],
        )
    }
}

// This is what looking back over the graph from that ending finds.
pub spec fn Survey.is_of(self, graph: Graph, ending: [Fates]) -> Bool {
  opaque
  graph.is_tallied(0, @tallies, @events, @fates)
    and @first_fates.size == graph.first_candidates.size
    and @fates[0] == @first_fates
    and @fates[graph.rows.size] == ending
}

// Each event can be printed from the samples up to its cycle, if `lead` more come before the first.
pub spec fn Survey.is_printable(self, lead: Int) -> Bool {
  opaque
  every index in 0..@cycles() {
    every event in @opinion(index).events { event.is_printable(lead + index + 1) }
  }
}

proof fn row_is_printable(graph: Graph, survey: Survey, ending: [Fates], lead: Int, index: Size) {
  require survey.is_of(graph, ending), candidate.reach_within(graph.first_candidates, lead)
  require index < survey.cycles()

  claim every event in survey.opinion(index).events { event.is_printable(lead + index + 1) }

  survivors.all_reach(graph.first_candidates, graph.samples[..index], lead)
  (was, sample, next) = (graph.layers[index], graph.samples[index], graph.layers[index + 1])
  prove every edge in graph.edges_of(index) {
    if edge.move.finished is some(event) { event.is_printable(lead + index + 1) }
  } by {
    candidate.move_reaches_one_more(was[edge.from], sample, next[edge.to], edge.move, lead + index)
  }
}

pub proof fn survey_is_printable(graph: Graph, survey: Survey, ending: [Fates], lead: Int) {
  require survey.is_of(graph, ending), candidate.reach_within(graph.first_candidates, lead)

  claim survey.is_printable(lead)

  prove every index in 0..survey.cycles() {
    every event in survey.opinion(index).events { event.is_printable(lead + index + 1) }
  } by {
    row_is_printable(graph, survey, ending, lead, index)
  }
}
