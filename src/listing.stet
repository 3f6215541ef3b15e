// Decides which lines and marks the decoder's verdicts call for in the window. They go straight to
// the page, unless there's a search to choose among them.
import ./candidate { Event }
import ./damage { Damage }
import ./decoder { Verdict }
import ./line { EventLine, Line }
import ./marks { Marks, is_in_doubt }
import ./page { Page, View }
import ./search { Search }
import ./window { Window, whole_capture }

pub type Listing {
  pub page: Page = Page(),
  pub readonly damage: Damage = Damage(),
  view: View,
  window: Window,
  search: Search? = none,
  marks: Marks = Marks(),
  has_window_begun: Bool = false,
}

pub fn Listing.new(view: View, shown: Window = whole_capture) -> Listing {
  Listing { view, window: shown }
}

pub fn Listing.with_search(take search: Search, shown: Window) -> Listing {
  Listing { view: :events, window: shown, search }
}

pub fn Listing.add(edit self, verdict: Verdict) {
  claim terminates
  claim @marks.is_uncertain == is_in_doubt(verdict)
  claim @damage.total == old @damage.total + Int(verdict.opinion.labels.has(:unexplained))

  // A cycle gets a line just if it's in the window.
  claim Page.print_cycle.calls.size
    == Int(@view is :cycles and @window.from <= verdict.cycle <= @window.to)

  if verdict.cycle == 0 { @page.print_heading(@view) }
  if verdict.cycle == @window.from { @begin_window() }
  @list_marks(verdict)
  @list_damage(verdict)
  if @window.has(verdict.cycle) { @list_cycle(verdict) }
  if @view is :events and not verdict.opinion.events.is_empty() { @list_events(verdict) }
  if edit @search is some(search) {
    if @window.is_over_at(verdict) { search.stop_waiting(edit @page) }
    search.end_cycle(verdict, edit @page)
  }
}

// Lists what's still due once the capture has ended, which may be before the window begins.
pub fn Listing.finish(edit self) {
  if not @has_window_begun { @begin_window() }
  if edit @search is some(search) { search.stop_waiting(edit @page) }
  late = @damage.late
  if late.count > 0 { @page.print_count_after(late.count, first: late.nearest) }
}

// The count of earlier damage stands above all of the window's lines and marks.
fn Listing.begin_window(edit self) {
  @has_window_begun = true
  early = @damage.early
  if early.count > 0 { @page.print_count_before(early.count, last: early.nearest) }
}

// Notes where an uncertain stretch begins or ends, and lists the marks that are due in the window.
inline fn Listing.list_marks(edit self, verdict: Verdict) {
  spec is_printing = (old @search) is none and (old @window).has(verdict.cycle)
  claim @marks.is_uncertain == is_in_doubt(verdict)

  // In the window, no mark is held back. An uncertain stretch is marked at its first cycle, and no
  // mark ends it early.
  claim if @window.has(verdict.cycle) { @marks.held.is_empty() }
  claim if is_printing and @marks.is_uncertain and (old @marks).held.is_empty() {
    mark = "-- uncertain from cycle {verdict.cycle}\n"
    @page.text
      == if (old @marks).is_uncertain { old @page.text } else { old @page.text + mark.bytes }
  }

  // A stretch that began before the window gets the mark that was held for it.
  claim if is_printing
      and @marks.is_uncertain
      and (old @marks).is_uncertain
      and (old @marks).held.size == 1
      and (old @marks).held[0].is_uncertain {
    @page.text == old @page.text + "-- uncertain from cycle {(old @marks).held[0].cycle}\n".bytes
  }

  // A report stands in no stretch.
  claim if verdict.opinion.labels.has(:unexplained) { @page.text == old @page.text }

  @marks.add(verdict, @window)
  if @marks.has_held() and @window.has(verdict.cycle) { @pass_on_marks() }
}

// Counts an unexplained cycle, and reports it too if it's in the window.
inline fn Listing.list_damage(edit self, verdict: Verdict) {
  // No window hides damage: it's either reported or counted, and on the right side.
  spec is_unexplained = verdict.opinion.labels.has(:unexplained)
  claim @damage.total == old @damage.total + Int(is_unexplained)
  claim @damage.early.count
    == old @damage.early.count + Int(is_unexplained and verdict.cycle < @window.from)

  claim @damage.late.count
    == old @damage.late.count + Int(is_unexplained and verdict.cycle > @window.to)

  claim if old @search is none and is_unexplained {
    report = "-- cycle {verdict.cycle} fits no reading, so the lines just above may be wrong\n"
    @page.text
      == if @window.has(verdict.cycle) { old @page.text + report.bytes } else { old @page.text }
  }

  claim if not is_unexplained { @page.text == old @page.text }

  if not verdict.is_unexplained() { return }
  @damage.add(verdict.cycle, @window)
  if @window.has(verdict.cycle) { @pass_on(:report(verdict.cycle)) }
}

// A cycle of the window has a line in the cycles' view, and a search may give one to its write.
inline fn Listing.list_cycle(edit self, verdict: Verdict) {
  if @view is :cycles { @page.print_cycle(verdict) }
  if edit @search is some(search) { search.add_access(verdict.cycle, verdict.sample()) }
}

// A reset follows any other event that ends in its cycle.
inline fn Listing.list_events(edit self, verdict: Verdict) {
  events = verdict.opinion.events
  for event in events {
    if event is not :reset { @list_if_in_window(event, verdict) }
  }

  if events.has(:reset) { @list_if_in_window(:reset, verdict) }
}

fn Listing.list_if_in_window(edit self, event: Event, verdict: Verdict) {
  proved require verdict.opinion.events.has(event)
  claim if @window.has_event(event, verdict.cycle) {
    Listing.list_event(event: event) called
  } else {
    @page.text == old @page.text
  }

  if @window.has_event(event, verdict.cycle) {
    if @marks.has_held() { @pass_on_marks() }
    @list_event(event, verdict)
  }
}

inline fn Listing.list_event(edit self, event: Event, verdict: Verdict) {
  proved require verdict.opinion.events.has(event), @marks.held.is_empty()

  // The line begins with `?` unless all readings have the event.
  claim if old @search is none {
    @page.text.get(old @page.text.size) == if verdict.opinion.is_event_certain { ' ' } else { '?' }
  }

  @pass_on(:event(EventLine(event, verdict)))
}

inline fn Listing.pass_on(edit self, line: Line) {
  if edit @search is some(search) {
    search.add_line(line, edit @page)
  } else {
    @page.print_line(line, is_hit: false)
  }
}

fn Listing.pass_on_marks(edit self) {
  claim if old @search is none
      and (old @marks).held.size == 1
      and (old @marks).held[0].is_uncertain {
    @page.text == old @page.text + "-- uncertain from cycle {(old @marks).held[0].cycle}\n".bytes
  }

  while @marks.next() is some(mark) {
    if edit @search is some(search) { search.add_mark(mark) } else { @page.print_mark(mark) }
  }
}
