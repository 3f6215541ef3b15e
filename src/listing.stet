// Decides which lines and marks the decoder's verdicts call for.
import ./candidate { Event }
import ./capture { Cycle }
import ./damage { Damage }
import ./decoder { Verdict }
import ./line { EventLine }
import ./marks { Marks }
import ./page { Page, View }
import ./window { Window, whole_capture }

pub type Listing {
  pub page: Page = Page(),
  view: View,
  pub readonly window: Window,
  marks: Marks = Marks(),
  pub readonly damage: Damage = Damage(),
  has_window_begun: Bool = false,
}

pub fn Listing.new(view: View, shown: Window = whole_capture) -> Listing {
  Listing { view, window: shown }
}

pub fn Listing.add(edit self, verdict: Verdict) {
  claim terminates
  claim @marks.is_uncertain
    == not (verdict.opinion.is_certain or verdict.opinion.labels.has(:unexplained))

  // A cycle gets a line just if it's in the window.
  claim Page.print_cycle.calls.size
    == Int(@view is :cycles and @window.from <= verdict.cycle <= @window.to)

  @add_opening(verdict.cycle)
  @list_marks(verdict)
  @list_damage(verdict)
  match @view {
    :events => each_event(verdict, event => @add_if_in_window(event, verdict))
    :cycles => if @window.has(verdict.cycle) { @page.print_cycle(verdict) }
  }
}

// Adds what stands above all of the window's lines and marks, if it's due at this cycle.
pub inline fn Listing.add_opening(edit self, cycle: Cycle) {
  if cycle == 0 { @page.print_heading(@view) }
  if cycle == @window.from { @begin_window() }
}

fn Listing.begin_window(edit self) {
  @has_window_begun = true
  early = @damage.early
  if early.count > 0 { @page.print_count_before(early.count, last: early.nearest) }
}

// Adds what's still due once the capture has ended, which may be before the window begins.
pub fn Listing.finish(edit self) {
  if not @has_window_begun { @begin_window() }
  late = @damage.late
  if late.count > 0 { @page.print_count_after(late.count, first: late.nearest) }
}

// Notes where an uncertain stretch begins or ends, and lists the marks that are due in the window.
fn Listing.list_marks(edit self, verdict: Verdict) {
  spec is_unexplained = verdict.opinion.labels.has(:unexplained)
  claim @marks.is_uncertain == not (verdict.opinion.is_certain or is_unexplained)

  // In the window, no mark is held back. An uncertain stretch is marked at its first cycle, and no
  // mark ends it early.
  claim if @window.has(verdict.cycle) { @marks.held.is_empty() }
  claim if @marks.is_uncertain and @window.has(verdict.cycle) and (old @marks).held.is_empty() {
    mark = "-- uncertain from cycle {verdict.cycle}\n"
    @page.text
      == if (old @marks).is_uncertain { old @page.text } else { old @page.text + mark.bytes }
  }

  // A stretch that began before the window gets the mark that was held for it.
  claim if @marks.is_uncertain
      and (old @marks).is_uncertain
      and @window.has(verdict.cycle)
      and (old @marks).held.size == 1
      and (old @marks).held[0].is_uncertain {
    @page.text == old @page.text + "-- uncertain from cycle {(old @marks).held[0].cycle}\n".bytes
  }

  // A report stands in no stretch.
  claim if is_unexplained { @page.text == old @page.text }

  @marks.add(verdict, @window)
  if @window.has(verdict.cycle) { @add_held_marks() }
}

// Counts an unexplained cycle, and reports it too if it's in the window.
fn Listing.list_damage(edit self, verdict: Verdict) {
  // No window hides damage: it's either reported or counted, and on the right side.
  spec is_unexplained = verdict.opinion.labels.has(:unexplained)
  claim @damage.total == old @damage.total + Int(is_unexplained)
  claim @damage.early.count
    == old @damage.early.count + Int(is_unexplained and verdict.cycle < @window.from)
  claim @damage.late.count
    == old @damage.late.count + Int(is_unexplained and verdict.cycle > @window.to)
  claim @page.text
    == if is_unexplained and @window.has(verdict.cycle) {
      report = "-- cycle {verdict.cycle} fits no reading, so the lines just above may be wrong\n"
      old @page.text + report.bytes
    } else {
      old @page.text
    }

  if not verdict.is_unexplained() { return }
  @count(verdict.cycle)
  if @window.has(verdict.cycle) { @page.print_line(:report(verdict.cycle), is_hit: false) }
}

pub fn Listing.count(edit self, cycle: Cycle) { @damage.add(cycle, @window) }

inline fn Listing.add_held_marks(edit self) {
  while @marks.next() is some(mark) { @page.print_mark(mark) }
}

// Visits the events in the order of their lines. A reset follows any other that ends in its cycle.
pub inline fn each_event(verdict: Verdict, visit: fn(Event)) {
  events = verdict.opinion.events
  for event in events {
    if event is not :reset { visit(event) }
  }

  if events.has(:reset) { visit(:reset) }
}

inline fn Listing.add_if_in_window(edit self, event: Event, verdict: Verdict) {
  proved require verdict.opinion.events.has(event)
  claim if @window.has_event(event, verdict.cycle) {
    Listing.add_event_line(event: event) called
  } else {
    @page.text == old @page.text
  }

  if @window.has_event(event, verdict.cycle) {
    @add_held_marks()
    @add_event_line(event, verdict)
  }
}

fn Listing.add_event_line(edit self, event: Event, verdict: Verdict) {
  proved require verdict.opinion.events.has(event), @marks.held.is_empty()

  // The line begins with `?` unless all readings have the event.
  claim @page.text.get(old @page.text.size)
    == if verdict.opinion.is_event_certain { ' ' } else { '?' }

  @page.print_line(:event(EventLine(event, verdict)), is_hit: false)
}
