// Finds the lines that match a query, as the decoder's verdicts arrive.
import ./decoder { Verdict }
import ./excerpt { Context, EventLine, Excerpt }
import ./listing { Listing, Mark, each_event }
import ./query { Query }

pub type Search { query: Query, excerpt: Excerpt, is_uncertain: Bool = false }

pub fn Search.new(take query: Query, context: Context) -> Search {
  Search { query, excerpt: Excerpt(context) }
}

// This takes the place of `Listing.add`.
pub fn Search.add(edit self, verdict: Verdict, edit listing: Listing) {
  if verdict.cycle == 0 { listing.add_heading() }
  if verdict.opinion.labels.has(:unexplained) {
    @is_uncertain = false
    @excerpt.add(:report(verdict.cycle), @query.finds_unexplained, edit listing)
  } else if verdict.opinion.is_certain == @is_uncertain {
    @is_uncertain = not verdict.opinion.is_certain
    @excerpt.add_mark(Mark { cycle: verdict.cycle, is_uncertain: @is_uncertain })
  }

  each_event(verdict, event => {
    is_hit = @query.matches_event(event, verdict.samples.last_items(event.steps().size))
    @excerpt.add(:event(EventLine(event, verdict)), is_hit, edit listing)
  })
}

// Prints what's still due once the capture has ended.
pub fn Search.finish(edit self, edit listing: Listing) { @excerpt.finish(edit listing) }
