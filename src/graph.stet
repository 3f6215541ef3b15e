// All the readings of a stretch of cycles.
//
// Going forward, a graph follows every candidate that fits, merges those that reach the same state,
// and keeps each move as an edge. A path through it is a reading. Going backward from the
// candidates that are left, it drops the edges that lead nowhere, and carries the fate of each byte
// back to the cycle that fetched it.
import ./candidate { Candidate, Event, Move }
import ./capture { Sample }
import ./labels { Fates, Labels, no_fates }

// What the readings say about one cycle.
pub data Opinion {
  labels: Labels,
  // The readings agree on the label, and are in the same state before and after the cycle.
  is_certain: Bool,
  // What ends in this cycle in any reading, and whether it's the same one event in all of them.
  events: [Event],
  is_event_certain: Bool,
}

// `from` and `to` are positions among the candidates before and after the cycle.
data Edge { from: u16, to: u16, move: Move, is_live: Bool = true }

// One cycle. `candidates` counts those that it began with.
data Row { candidates: u16, edges: u16, live_edges: u16 = 0, labels: Labels }

pub type Graph {
  pub readonly first_candidates: List<Candidate>,
  pub readonly candidates: List<Candidate>,
  // `look_back` sets these, one for each of the first candidates.
  pub readonly first_fates: List<Fates> = [],
  survivors: List<Candidate> = [],  // This is scratch space, kept to save allocations.
  rows: List<Row> = [],
  edges: List<Edge> = [],
}

pub fn Graph.new(start: [Candidate]) -> Graph {
  Graph { first_candidates: copy start, candidates: copy start }
}

// Forgets all cycles, and then follows the samples, which are known to fit.
pub fn Graph.rebuild(edit self, start: [Candidate], samples: [Sample]) {
  (@first_candidates, @candidates) = (copy start, copy start)
  @rows.clear()
  @edges.clear()
  for sample in samples {
    if not @follow(sample) { panic("these samples have been followed before") }
  }
}

pub fn Graph.cycles(self) -> Int { @rows.size }

// Adds a row for the sample. Returns false, and adds nothing, if it contradicts every candidate.
pub fn Graph.follow(edit self, sample: Sample) -> Bool {
  first_edge = @edges.size
  @survivors.clear()
  for from, current in @candidates {
    for guess in current.guesses() {
      (next, move) = current.advance(sample, guess) else continue
      add_edge(edit @edges, edit @survivors, from, next, move)
    }
  }

  if @survivors.is_empty() { return false }
  edges = u16(@edges.size - first_edge)
  @rows.push(Row { candidates: u16(@candidates.size), edges, labels: labels.no_labels })
  swap(edit @candidates, edit @survivors)
  true
}

inline fn add_edge(
  edit edges: List<Edge>,
  edit survivors: List<Candidate>,
  from: Int,
  next: Candidate,
  move: Move,
) {
  to = survivors.find(next) else survivors.size
  if to == survivors.size { survivors.push(next) }
  edges.push(Edge { from: u16(from), to: u16(to), move })
}

// The fates of the last candidates' bytes if the capture ends here.
pub fn Graph.open_ending(self) -> List<Fates> { List.filled(@candidates.size, Fates.all(:queued)) }

// Labels every cycle, given the fates for each of the last candidates. Returns how many cycles are
// final whatever comes next: those up to the last jump that all readings share, since it empties
// the queue. That leaves at least one cycle, whose fetch shows where the jump went.
pub fn Graph.look_back(edit self, take ending: List<Fates>) -> Int {
  // A candidate with no fates is one that no surviving reading passes through. The two lists
  // take turns, and each is wiped once it has been read.
  var after = ending, before = List<Fates>()
  var end = @edges.size, final_rows = 0
  for index in reverse 0..@rows.size {
    edit row = @rows[index]
    if before.size < row.candidates { before.grow_to(row.candidates, no_fates) }
    var live_edges = u16(0), found = labels.no_labels, has_jump = false
    for edit edge in @edges[end - row.edges..end] {
      fates = after[edge.to]
      edge.is_live = fates != no_fates
      if not edge.is_live { continue }

      live_edges += 1
      found = found.union(labels_of(edge.move, fates))
      has_jump = has_jump or edge.move.queue is :discarded
      before[edge.from] = before[edge.from].union(fates_before(edge.move, fates))
    }

    (row.live_edges, row.labels) = (live_edges, found)
    is_shared_jump = live_edges == 1 and has_jump
    if final_rows == 0 and is_shared_jump and index + 1 < @rows.size { final_rows = index + 1 }
    for edge in @edges[end - row.edges..end] { after[edge.to] = no_fates }
    end -= row.edges
    swap(edit before, edit after)
  }

  after.truncate(@first_candidates.size)
  @first_fates = after
  final_rows
}

fn labels_of(move: Move, after: Fates) -> Labels {
  match move.bus {
    :fetch(_) if move.queue is :discarded => Labels.of(:discarded)
    :fetch(slot) => after.of_slot(slot)
    :idle => Labels.of(:idle)
    :read => Labels.of(:read)
    :write => Labels.of(:write)
    :push => Labels.of(:push)
    :pop => Labels.of(:pop)
    :vector => Labels.of(:vector)
  }
}

fn fates_before(move: Move, after: Fates) -> Fates {
  match move.queue {
    :untouched => after
    :took_opcode => after.before_taking(:opcode)
    :took_operand => after.before_taking(:operand)
    :discarded => Fates.all(:discarded)
  }
}

// Visits the first `count` cycles as `look_back` left them.
pub fn Graph.each_opinion<E>(self, count: Int, visit: fn(Int, Opinion) fails E) {
  var start = 0, events = List<Event>()
  for index, row in @rows[..count] {
    events.clear()
    var all_finish = true
    for edge in @edges[start..start + row.edges] {
      if not edge.is_live { continue }
      if edge.move.finished is some(event) { events.push_unique(event) } else { all_finish = false }
    }

    start += row.edges
    visit(index, Opinion {
      labels: row.labels,
      is_certain: row.live_edges == 1 and row.labels.agreed() is not :uncertain,
      events,
      is_event_certain: all_finish and events.size == 1,
    })
  }
}
