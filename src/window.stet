// The cycles whose lines are to be shown.
import ./candidate { Event }
import ./capture { Cycle }

// Both ends are included.
pub data Window { from: Cycle, to: Cycle } where from <= to

pub const whole_capture = Window { from: 0, to: Int.max_value() }

pub fn Window.has(self, cycle: Cycle) -> Bool { @from <= cycle <= @to }

// Whether it has any cycle of the event that ends in the cycle `last`.
pub inline fn Window.has_event(self, event: Event, last: Cycle) -> Bool {
  @from <= last and last - event.steps().size < @to
}
