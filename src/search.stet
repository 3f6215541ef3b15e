// Finds the lines that match a query, as the decoder's verdicts arrive.
import ./calls { Calls }
import ./capture { Cycle, Sample }
import ./decoder { Verdict }
import ./excerpt { Context, Excerpt }
import ./isa
import ./line { EventLine, Line }
import ./listing { Listing, each_event }
import ./marks { Marks }
import ./query { Query }

pub type Search {
  query: Query,
  excerpt: Excerpt,
  calls: Calls?,  // This is none unless callers are shown.
  marks: Marks = Marks(),
  writes: Deque<(Cycle, Sample)> = Deque(),  // These match, and came after the last line.
}

pub fn Search.new(take query: Query, context: Context, shows_calls: Bool) -> Search {
  Search { query, excerpt: Excerpt(context), calls: if shows_calls { Calls() } else { none } }
}

// This takes the place of `Listing.add`, and searches the listing's window.
pub fn Search.add(edit self, verdict: Verdict, edit listing: Listing) {
  listing.add_opening(verdict.cycle)
  @marks.add(verdict, listing.window)
  is_unexplained = verdict.is_unexplained()
  if is_unexplained { listing.count(verdict.cycle) }
  if listing.window.has(verdict.cycle) {
    @add_held_marks()
    if is_unexplained {
      @add_line(:report(verdict.cycle), @query.finds_unexplained, edit listing)
    }

    sample = verdict.sample()
    if sample.strobe is :write and @query.matches_access(sample) {
      @writes.push_back((verdict.cycle, sample))
    }
  }

  each_event(verdict, event => {
    if listing.window.has_event(event, verdict.cycle) {
      @add_held_marks()
      is_hit = @query.matches_event(event, verdict.samples_of(event))
      @add_line(:event(EventLine(event, verdict)), is_hit, edit listing)
    } else {
      // The window's last writes can't wait for the capture's end, or their callers would be lost.
      @add_unlisted(verdict.cycle, edit listing)
    }
  })

  // Nothing has to wait for a later line once none can begin in the window.
  cycles_past = verdict.cycle - listing.window.to
  if cycles_past == isa.most_steps or (cycles_past > 0 and is_unexplained) { @finish(edit listing) }
  if edit @calls is some(calls) { calls.add(verdict) }
}

// Prints what's still due once the capture or the window is over. This comes before
// `Listing.finish`.
pub fn Search.finish(edit self, edit listing: Listing) {
  @add_unlisted(Int.max_value(), edit listing)
  @excerpt.finish(edit listing.page)
}

inline fn Search.add_held_marks(edit self) {
  while @marks.next() is some(mark) { @excerpt.add_mark(mark) }
}

// A line shows each write in its cycles, and only the first line after a write can do so. That's
// because a write is an instruction's last step, unless it's one of a CALL's or an interrupt's
// pushes. No reading ends anything else between those and their jump.
inline fn Search.add_line(edit self, line: Line, is_hit: Bool, edit listing: Listing) {
  if not @writes.is_empty() { @add_unlisted(line.first(), edit listing) }
  @pass_on(line, is_hit, edit listing)
}

// Gives each waiting write a line of its own, unless it's in the line that begins at `shown_from`.
fn Search.add_unlisted(edit self, shown_from: Cycle, edit listing: Listing) {
  while @writes.pop_front() is some((cycle, write)) {
    if cycle < shown_from { @pass_on(:unlisted(cycle, write), true, edit listing) }
  }
}

inline fn Search.pass_on(edit self, line: Line, is_hit: Bool, edit listing: Listing) {
  @excerpt.add(line, is_hit, edit listing.page)
  if is_hit and edit @calls is some(calls) {
    calls.each_open(line.first(), call => listing.page.print_caller(call))
  }
}
