// Turns samples into a verdict on each cycle.
//
// Going forward, the decoder follows every candidate that fits, merges those that reach the same
// state, and keeps each move as an edge of a graph. A path through that graph is a reading. Going
// backward from the candidates that are left, it drops the edges that lead nowhere, and carries the
// fate of each byte back to the cycle that fetched it.
import ./candidate { Candidate, Event, Move }
import ./capture { Sample }
import ./labels { Fates, Label, Labels, no_fates }

pub data Verdict {
  cycle: Int,
  samples: [Sample],  // These end with this cycle's, and include all the cycles of its events.
  labels: Labels,
  // The readings agree on this cycle's label, and are in the same state before and after it.
  is_certain: Bool,
  // What ends in this cycle in any reading, and whether it's the same one event in all of them.
  events: [Event],
  is_event_certain: Bool,
}

// `from` and `to` are positions among the candidates before and after the cycle.
data Edge { from: u16, to: u16, move: Move, is_live: Bool = true }

// A cycle that has no verdict yet. `candidates` counts those that it began with.
data Row { candidates: u16, edges: u16, live_edges: u16 = 0, labels: Labels }

pub type Decoder {
  candidates: List<Candidate> = candidate.at_start,
  survivors: List<Candidate> = [],  // This is scratch space, kept to save allocations.
  first_cycle: Int = 0,             // The next three lists begin at this cycle.
  samples: List<Sample> = [],
  rows: List<Row> = [],
  edges: List<Edge> = [],
  batch: Int,
  next_look_back: Int,
}

// The decoder looks back about once in `batch` cycles. The verdicts don't depend on it.
pub fn Decoder.new(batch: Int = 1024) -> Decoder { Decoder { batch, next_look_back: batch } }

// Takes the next cycle, and reports any earlier ones that nothing can change any more.
pub fn Decoder.push<E>(edit self, sample: Sample, report: fn(Verdict) fails E) {
  if not @follow(sample) { return @start_over(sample, report) }
  if @rows.size >= @next_look_back {
    @release(@look_back(), report)

    // Doubling keeps the work linear when a long stretch stays open.
    @next_look_back = 2 * @rows.size + @batch
  }
}

// Reports all the cycles that are left.
pub fn Decoder.finish<E>(edit self, report: fn(Verdict) fails E) {
  _ = @look_back()
  @release(@rows.size, report)
}

// Treats a sample that fits no reading as the end of one capture, and the next as the start of
// another.
fn Decoder.start_over<E>(edit self, sample: Sample, report: fn(Verdict) fails E) {
  @finish(report)
  report(Verdict {
    cycle: @first_cycle,
    samples: [sample],
    labels: Labels.of(:unexplained),
    is_certain: false,
    events: [],
    is_event_certain: false,
  })

  @first_cycle += 1
  @candidates = candidate.at_start
  @next_look_back = @batch
}

// Adds a row for the sample. Returns false, and adds nothing, if it contradicts every candidate.
fn Decoder.follow(edit self, sample: Sample) -> Bool {
  first_edge = @edges.size
  @survivors.clear()
  for from, current in @candidates {
    current.advance(sample, (next, move) => {
      to = @survivors.find(next) else @survivors.size
      if to == @survivors.size { @survivors.push(next) }
      @edges.push(Edge { from: u16(from), to: u16(to), move })
    })
  }

  if @survivors.is_empty() { return false }
  @samples.push(sample)
  edges = u16(@edges.size - first_edge)
  @rows.push(Row { candidates: u16(@candidates.size), edges, labels: labels.no_labels })
  swap(edit @candidates, edit @survivors)
  true
}

// Labels every row as if the capture ended here. Returns how many of the rows are final whatever
// comes next: those up to the last jump that all readings share, since it empties the queue.
fn Decoder.look_back(edit self) -> Int {
  // A candidate with no fates is one that no surviving reading passes through.
  var after = List.filled(@candidates.size, Fates.all(:queued)), before = List<Fates>()
  var end = @edges.size, final_rows = 0
  for index in reverse 0..@rows.size {
    edit row = @rows[index]
    before.clear()
    before.grow_to(row.candidates, no_fates)
    var live_edges = u16(0), found = labels.no_labels, has_jump = false
    for edit edge in @edges[end - row.edges..end] {
      fates = after[edge.to]
      edge.is_live = fates != no_fates
      if not edge.is_live { continue }

      live_edges += 1
      found = found.union(labels_of(edge.move, fates))
      has_jump = has_jump or edge.move.queue is :discarded
      before[edge.from] = before[edge.from].union(fates_before(edge.move, fates))
    }

    (row.live_edges, row.labels) = (live_edges, found)
    if final_rows == 0 and live_edges == 1 and has_jump { final_rows = index + 1 }
    end -= row.edges
    swap(edit before, edit after)
  }

  final_rows
}

fn labels_of(move: Move, after: Fates) -> Labels {
  match move.bus {
    :fetch(_) if move.queue is :discarded => Labels.of(:discarded)
    :fetch(slot) => after.of_slot(slot)
    :idle => Labels.of(:idle)
    :read => Labels.of(:read)
    :write => Labels.of(:write)
    :push => Labels.of(:push)
    :pop => Labels.of(:pop)
    :vector => Labels.of(:vector)
  }
}

fn fates_before(move: Move, after: Fates) -> Fates {
  match move.queue {
    :untouched => after
    :took_opcode => after.before_taking(:opcode)
    :took_operand => after.before_taking(:operand)
    :discarded => Fates.all(:discarded)
  }
}

// Reports the first `count` rows as `look_back` left them, and forgets them.
fn Decoder.release<E>(edit self, count: Int, report: fn(Verdict) fails E) {
  var start = 0, events = List<Event>()
  for index, row in @rows[..count] {
    events.clear()
    var all_finish = true
    for edge in @edges[start..start + row.edges] {
      if not edge.is_live { continue }
      if edge.move.finished is some(event) { events.push_unique(event) } else { all_finish = false }
    }

    start += row.edges
    report(Verdict {
      cycle: @first_cycle + index,
      samples: @samples[..index + 1],
      labels: row.labels,
      is_certain: row.live_edges == 1 and row.labels.agreed() is not :uncertain,
      events,
      is_event_certain: all_finish and events.size == 1,
    })
  }

  @first_cycle += count
  @samples.remove_range(0, count)
  @rows.remove_range(0, count)
  @edges.remove_range(0, start)
}
