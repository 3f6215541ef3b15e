// Prints a search's hits and the lines around them, with the gaps and the marks that they need.
import ./candidate { Event }
import ./capture { Cycle, Sample }
import ./decoder { Verdict }
import ./listing { Listing }
import ./marks { Mark }

// An array's size can't be isa.most_steps, but the prover checks that it's enough.
const most_steps = 7

// An event with its own copy of its samples, so that its line needn't be written unless it's shown.
pub type EventLine { event: Event, is_certain: Bool, last: Cycle, samples: [Sample; most_steps] }
  claim @event.is_printable(min(@last + 1, most_steps))

pub inline fn EventLine.new(event: Event, verdict: Verdict) -> EventLine {
  proved require verdict.opinion.events.has(event)

  var samples = [capture.idle; most_steps]
  samples[..event.steps().size].copy_from(verdict.samples_of(event))
  EventLine { event, is_certain: verdict.opinion.is_event_certain, last: verdict.cycle, samples }
}

pub type Line = event(EventLine) | report(Cycle) | unlisted(Cycle, Sample)

pub fn Line.first(self) -> Cycle {
  if self is :event(line) { line.last - (line.event.steps().size - 1) } else { @last() }
}

// Lines are in the order of their last cycles.
fn Line.last(self) -> Cycle {
  match self {
    :event(line) => line.last
    :report(cycle) | :unlisted(cycle, _) => cycle
  }
}

// What came before the next line.
type Previous = nothing_printed | printed | gap

pub type LineCount = Int where 0 <= it <= 10_000

// How many lines to print on each side of a hit.
pub data Context { before: LineCount = 0, after: LineCount = 0 }

pub type Excerpt {
  context: Context,
  held: Deque<Line> = Deque(),  // These lines are printed if a hit comes soon enough.
  owed: LineCount = 0,          // This many more lines are printed because of the last hit.
  previous: Previous = :nothing_printed,
  marks: Deque<Mark> = Deque(),  // No line below these has been printed or skipped yet.
  stretch: Mark? = none,         // This began the uncertain stretch that the previous line is in.
}

pub fn Excerpt.new(context: Context) -> Excerpt { Excerpt { context } }

pub fn Excerpt.add_mark(edit self, mark: Mark) { @marks.push_back(mark) }

// The marks up to the line's last cycle have to be added first.
pub inline fn Excerpt.add(edit self, line: Line, is_hit: Bool, edit listing: Listing) {
  if is_hit {
    while @held.pop_front() is some(earlier) { @print(earlier, edit listing, is_hit: false) }
    @print(line, edit listing, is_hit)
    @owed = @context.after
  } else if @owed > 0 {
    @print(line, edit listing, is_hit)
    @owed -= 1
  } else {
    @held.push_back(line)
    @hold_at_most(@context.before, edit listing)
  }
}

pub fn Excerpt.finish(edit self, edit listing: Listing) { @hold_at_most(0, edit listing) }

// A report is always printed, but it waits behind any lines that a hit may yet call for.
inline fn Excerpt.hold_at_most(edit self, count: LineCount, edit listing: Listing) {
  while (@held.size > count or @held.first() is some(:report(_)))
      and @held.pop_front() is some(line) {
    if line is :report(_) { @print(line, edit listing, is_hit: false) } else { @skip(line) }
  }
}

inline fn Excerpt.skip(edit self, line: Line) {
  @pass_marks(line, _ => {})
  if @previous is :printed { @previous = :gap }
}

fn Excerpt.print(edit self, line: Line, edit listing: Listing, is_hit: Bool) {
  if @previous is :printed {
    @pass_marks(line, mark => listing.add_mark(mark))
  } else {
    @pass_marks(line, _ => {})
    if @previous is :gap { listing.add_gap() }
    if @stretch is some(mark) { listing.add_mark(mark) }
  }

  @previous = :printed
  match line {
    :event(EventLine { event, is_certain, last, samples }) =>
      listing.add_line(event, last, samples[..event.steps().size], is_certain, is_hit)
    :report(cycle) => listing.add_report(cycle)
    :unlisted(cycle, write) => listing.add_unlisted(cycle, write)
  }
}

// Visits the marks between the previous line and this one.
inline fn Excerpt.pass_marks(edit self, line: Line, visit: fn(Mark)) {
  while @marks.first() is some(mark) and mark.cycle <= line.last() {
    visit(mark)
    @stretch = if mark.is_uncertain { mark } else { none }
    @marks.pop_front()
  }

  if line is :report(_) { @stretch = none }
}
