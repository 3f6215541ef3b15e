// The cycles whose lines are to be shown.
import ./candidate { Event }
import ./capture { Cycle }
import ./decoder { Verdict }
import ./isa

// Both ends are included.
pub data Window { from: Cycle, to: Cycle } where from <= to

pub const whole_capture = Window { from: 0, to: Int.max_value() }

pub fn Window.has(self, cycle: Int) -> Bool { @from <= cycle <= @to }

// Whether it has any cycle of the event that ends in the cycle `last`.
pub inline fn Window.has_event(self, event: Event, last: Cycle) -> Bool {
  claim result == any cycle in last - event.steps().size + 1..=last { @has(cycle) }

  @from <= last and last - event.steps().size < @to
}

// Whether a line that ends in this cycle or later may have begun by the window's end.
pub fn Window.is_in_reach_of(self, cycle: Cycle) -> Bool { cycle - @to < isa.most_steps }

// Whether no later verdict can have a line in the window. None reaches back past an unexplained
// cycle.
pub inline fn Window.is_over_at(self, verdict: Verdict) -> Bool {
  verdict.cycle > @to and (verdict.is_unexplained() or not @is_in_reach_of(verdict.cycle))
}

// A cycle's number as it was typed, without its leading zeros. It may be too large for an Int.
pub type Bound { digits: Text, cycle: Cycle }

pub Bound is Shown {
  fn text(self) -> Text { @digits }
}

pub Bound is FromText {
  misfit = "must be a decimal number, 0 or more"

  fn read(text: Str) -> Bound? {
    if text.is_empty() or not text.bytes.all(byte => byte.is_digit()) { return none }

    // No capture reaches the largest Int, so that stands for any larger number too.
    cycle = text.parse_digits(10) else Int.max_value()
    Bound { digits: text[min(text.skip(0, "0"), text.size - 1)..], cycle }
  }
}

fn Bound.is_after(self, other: Bound) -> Bool {
  if @cycle != other.cycle { return @cycle > other.cycle }
  (@digits.size, @digits[..]) > (other.digits.size, other.digits[..])
}

// Returns none if the window would end before it begins.
pub fn Window.between(from: Bound?, to: Bound?) -> Window? {
  if from is some(first) and to is some(last) and first.is_after(last) { return none }

  Window { from: from?.cycle else whole_capture.from, to: to?.cycle else whole_capture.to }
}
