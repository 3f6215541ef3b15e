// Finds the lines that match a query, as the decoder's verdicts arrive.
import ./capture { Sample }
import ./decoder { Verdict }
import ./excerpt { Context, EventLine, Excerpt, Line }
import ./listing { Cycle, Listing, Mark, each_event }
import ./query { Query }

pub type Search {
  query: Query,
  excerpt: Excerpt,
  is_uncertain: Bool = false,
  writes: List<(Cycle, Sample)> = [],  // These match, and came after the last line.
}

pub fn Search.new(take query: Query, context: Context) -> Search {
  Search { query, excerpt: Excerpt(context) }
}

// This takes the place of `Listing.add`.
pub fn Search.add(edit self, verdict: Verdict, edit listing: Listing) {
  if verdict.cycle == 0 { listing.add_heading() }
  if verdict.opinion.labels.has(:unexplained) {
    @is_uncertain = false
    @add_line(:report(verdict.cycle), @query.finds_unexplained, edit listing)
  } else if verdict.opinion.is_certain == @is_uncertain {
    @is_uncertain = not verdict.opinion.is_certain
    @excerpt.add_mark(Mark { cycle: verdict.cycle, is_uncertain: @is_uncertain })
  }

  sample = verdict.sample()
  if sample.strobe is :write and @query.matches_access(sample) {
    @writes.push((verdict.cycle, sample))
  }

  each_event(verdict, event => {
    is_hit = @query.matches_event(event, verdict.samples.last_items(event.steps().size))
    @add_line(:event(EventLine(event, verdict)), is_hit, edit listing)
  })
}

// Prints what's still due once the capture has ended.
pub fn Search.finish(edit self, edit listing: Listing) {
  for (cycle, write) in @writes { @excerpt.add(:unlisted(cycle, write), true, edit listing) }
  @writes.clear()
  @excerpt.finish(edit listing)
}

// A line shows each write in its cycles, and only the first line after a write can do so. That's
// because a write is an instruction's last step, unless it's one of a CALL's or an interrupt's
// pushes. No reading ends anything else between those and their jump.
inline fn Search.add_line(edit self, line: Line, is_hit: Bool, edit listing: Listing) {
  for (cycle, write) in @writes {
    if cycle < line.first() { @excerpt.add(:unlisted(cycle, write), true, edit listing) }
  }

  @writes.clear()
  @excerpt.add(line, is_hit, edit listing)
}
