// Decides which lines and marks the decoder's verdicts call for.
import ./candidate { Event }
import ./capture { Cycle }
import ./decoder { Verdict }
import ./line { EventLine }
import ./marks { Marks }
import ./page { Page, View }
import ./window { Window, whole_capture }

// The unexplained cycles on one side of the window, of which `nearest` is the closest to it.
data Damage { count: Int = 0, nearest: Cycle = 0 }

pub type Listing {
  pub page: Page = Page(),
  view: View,
  pub readonly window: Window,
  marks: Marks = Marks(),
  pub readonly unexplained: Int = 0,
  before: Damage = Damage {},  // This is emptied once its line is written.
  after: Damage = Damage {},
}

pub fn Listing.new(view: View, shown: Window = whole_capture) -> Listing {
  Listing { view, window: shown }
}

pub fn Listing.add(edit self, verdict: Verdict) {
  claim terminates
  claim @marks.is_uncertain
    == not (verdict.opinion.is_certain or verdict.opinion.labels.has(:unexplained))

  // A cycle gets a line just if it's in the window.
  claim Page.print_cycle.calls.size
    == Int(@view is :cycles and @window.from <= verdict.cycle <= @window.to)

  @add_opening(verdict.cycle)
  @mark_change(verdict)
  match @view {
    :events => each_event(verdict, event => @add_if_in_window(event, verdict))
    :cycles => if @window.has(verdict.cycle) { @page.print_cycle(verdict) }
  }
}

// Adds what stands above all of the window's lines and marks, if it's due at this cycle.
pub inline fn Listing.add_opening(edit self, cycle: Cycle) {
  if cycle == 0 { @page.print_heading(@view) }
  if cycle == @window.from { @add_count_before() }
}

// Adds what's still due once the capture has ended, which may be before the window begins.
pub fn Listing.finish(edit self) {
  @add_count_before()
  Damage { count, nearest } = @after
  if count > 0 { @page.print_count_after(count, first: nearest) }
}

fn Listing.add_count_before(edit self) {
  Damage { count, nearest } = replace(edit @before, Damage {})
  if count > 0 { @page.print_count_before(count, last: nearest) }
}

// Adds a line where a stretch of uncertainty begins or ends, or where the readings ran out. Outside
// the window, that's only counted.
fn Listing.mark_change(edit self, verdict: Verdict) {
  spec is_unexplained = verdict.opinion.labels.has(:unexplained)
  claim @unexplained == old @unexplained + Int(is_unexplained)
  claim @marks.is_uncertain == not (verdict.opinion.is_certain or is_unexplained)

  // In the window, no mark is held back. An uncertain stretch is marked at its first cycle, and no
  // mark ends it early.
  claim if @window.has(verdict.cycle) { @marks.held.is_empty() }
  claim if @marks.is_uncertain and @window.has(verdict.cycle) and (old @marks).held.is_empty() {
    mark = "-- uncertain from cycle {verdict.cycle}\n"
    @page.text
      == if (old @marks).is_uncertain { old @page.text } else { old @page.text + mark.bytes }
  }

  // A stretch that began before the window gets the mark that was held for it.
  claim if @marks.is_uncertain
      and (old @marks).is_uncertain
      and @window.has(verdict.cycle)
      and (old @marks).held.size == 1
      and (old @marks).held[0].is_uncertain {
    @page.text == old @page.text + "-- uncertain from cycle {(old @marks).held[0].cycle}\n".bytes
  }

  // No window hides damage: it's either reported or counted, and on the right side.
  claim if is_unexplained {
    report = "-- cycle {verdict.cycle} fits no reading, so the lines just above may be wrong\n"
    @page.text
      == if @window.has(verdict.cycle) { old @page.text + report.bytes } else { old @page.text }
  }

  claim @before.count == old @before.count + Int(is_unexplained and verdict.cycle < @window.from)
  claim @after.count == old @after.count + Int(is_unexplained and verdict.cycle > @window.to)

  @marks.add(verdict, @window)
  if @window.has(verdict.cycle) { @add_held_marks() }
  if verdict.is_unexplained() {
    if @window.has(verdict.cycle) {
      @add_report(verdict.cycle)
    } else {
      @count_outside(verdict.cycle)
    }
  }
}

inline fn Listing.add_held_marks(edit self) {
  while @marks.next() is some(mark) { @page.print_mark(mark) }
}

pub fn Listing.count_report(edit self) { @unexplained += 1 }

fn Listing.add_report(edit self, cycle: Cycle) {
  @count_report()
  @page.print_line(:report(cycle), is_hit: false)
}

// Takes the place of a report for an unexplained cycle that's outside the window.
pub fn Listing.count_outside(edit self, cycle: Cycle) {
  proved require not @window.has(cycle)

  @unexplained += 1
  if cycle < @window.from {
    @before.nearest = cycle
    @before.count += 1
  } else {
    if @after.count == 0 { @after.nearest = cycle }
    @after.count += 1
  }
}

// Visits the events in the order of their lines. A reset follows any other that ends in its cycle.
pub inline fn each_event(verdict: Verdict, visit: fn(Event)) {
  events = verdict.opinion.events
  for event in events {
    if event is not :reset { visit(event) }
  }

  if events.has(:reset) { visit(:reset) }
}

inline fn Listing.add_if_in_window(edit self, event: Event, verdict: Verdict) {
  proved require verdict.opinion.events.has(event)
  claim if @window.has_event(event, verdict.cycle) {
    Listing.add_event_line(event: event) called
  } else {
    @page.text == old @page.text
  }

  if @window.has_event(event, verdict.cycle) {
    @add_held_marks()
    @add_event_line(event, verdict)
  }
}

fn Listing.add_event_line(edit self, event: Event, verdict: Verdict) {
  proved require verdict.opinion.events.has(event), @marks.held.is_empty()

  // The line begins with `?` unless all readings have the event.
  claim @page.text.get(old @page.text.size)
    == if verdict.opinion.is_event_certain { ' ' } else { '?' }

  @page.print_line(:event(EventLine(event, verdict)), is_hit: false)
}
