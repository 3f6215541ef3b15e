// Finds the hits among a listing's lines, and gives a line to each matching write that has none.
//
// For each cycle, the listing adds any marks, any report, the access and the events' lines, in that
// order and as far as they're in its window. Then it calls `end_cycle`, even outside the window.
import ./calls { Calls }
import ./capture { Cycle, Sample }
import ./decoder { Verdict }
import ./excerpt { Context, Excerpt }
import ./line { Line }
import ./marks { Mark }
import ./page { Page }
import ./query { Query }

// This is where a line begins that never comes.
const no_line = Int.max_value()

pub type Search {
  query: Query,
  excerpt: Excerpt,
  calls: Calls?,                             // This is none unless callers are shown.
  writes: Deque<(Cycle, Sample)> = Deque(),  // These match, and came after the last line.
}

pub fn Search.new(take query: Query, context: Context, shows_calls: Bool) -> Search {
  Search { query, excerpt: Excerpt(context), calls: if shows_calls { Calls() } else { none } }
}

pub fn Search.add_mark(edit self, mark: Mark) { @excerpt.add_mark(mark) }

// A matching write waits for the next line, which may show it.
pub inline fn Search.add_access(edit self, cycle: Cycle, sample: Sample) {
  if sample.strobe is :write and @query.matches_access(sample) {
    @writes.push_back((cycle, sample))
  }
}

// A line shows each write in its cycles, and only the first line after a write can do so. That's
// because a write is an instruction's last step, unless it's one of a CALL's or an interrupt's
// pushes. No reading ends anything else between those and their jump.
pub inline fn Search.add_line(edit self, line: Line, edit page: Page) {
  if not @writes.is_empty() { @add_unlisted(line.first(), edit page) }
  @pass_on(line, @is_hit(line), edit page)
}

inline fn Search.is_hit(self, line: Line) -> Bool {
  match line {
    :event(event_line) => @query.matches_event(event_line.event, event_line.samples())
    :report(_) => @query.finds_unexplained
    :unlisted(_, write) => @query.matches_access(write)
  }
}

// Any event ends the wait of the writes before it, even if its line is past the window. They can't
// wait longer, since it may be a call that takes the place of one of their callers.
pub inline fn Search.end_cycle(edit self, verdict: Verdict, edit page: Page) {
  if not (@writes.is_empty() or verdict.opinion.events.is_empty()) {
    @add_unlisted(no_line, edit page)
  }

  if edit @calls is some(calls) { calls.add(verdict) }
}

// Prints what was waiting for a later line, once the window or the capture can have no more.
pub inline fn Search.stop_waiting(edit self, edit page: Page) {
  if @writes.is_empty() and not @excerpt.holds_lines() { return }

  @add_unlisted(no_line, edit page)
  @excerpt.stop_waiting(edit page)
}

// Gives each waiting write a line of its own, unless it's in the line that begins at `shown_from`.
fn Search.add_unlisted(edit self, shown_from: Cycle, edit page: Page) {
  while @writes.pop_front() is some((cycle, write)) {
    if cycle < shown_from { @pass_on(:unlisted(cycle, write), true, edit page) }
  }
}

inline fn Search.pass_on(edit self, line: Line, is_hit: Bool, edit page: Page) {
  @excerpt.add(line, is_hit, edit page)
  if is_hit and edit @calls is some(calls) {
    calls.each_open(line.first(), call => page.print_caller(call))
  }
}
