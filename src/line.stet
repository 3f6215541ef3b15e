// The lines that a search can match or skip, before they're turned into text.
import ./candidate { Event }
import ./capture { Cycle, Sample }
import ./decoder { Verdict }

// An array's size can't be isa.most_steps, but the prover checks that it's enough.
const most_steps = 7

// An event with its own copy of its samples, so that its line needn't be written unless it's shown.
pub type EventLine {
  pub readonly event: Event,
  pub readonly is_certain: Bool,
  pub readonly last: Cycle,
  held: [Sample; most_steps],  // These end with its last cycle's, and may begin before its first.
}
  claim @event.is_printable(min(@last + 1, most_steps))

pub inline fn EventLine.new(event: Event, verdict: Verdict) -> EventLine {
  proved require verdict.opinion.events.has(event)

  // It's quicker to copy a fixed number of samples than just the event's.
  var held = [capture.idle; most_steps]
  if verdict.samples.size >= most_steps {
    held.copy_from(verdict.samples[verdict.samples.size - most_steps..])
  } else {
    held[most_steps - verdict.samples.size..].copy_from(verdict.samples)
  }

  EventLine { event, is_certain: verdict.opinion.is_event_certain, last: verdict.cycle, held }
}

pub inline fn EventLine.first(self) -> Cycle { @last - (@event.steps().size - 1) }

// There's one for each of the event's steps.
pub inline fn EventLine.samples(self) -> [Sample] { @held[most_steps - @event.steps().size..] }

pub type Line = event(EventLine) | report(Cycle) | unlisted(Cycle, Sample)

pub fn Line.first(self) -> Cycle {
  if self is :event(line) { line.first() } else { @last() }
}

// Lines are in the order of their last cycles.
pub fn Line.last(self) -> Cycle {
  match self {
    :event(line) => line.last
    :report(cycle) | :unlisted(cycle, _) => cycle
  }
}
