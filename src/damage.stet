// Counts the unexplained cycles, for the exit code and for the lines on each side of a window.
import ./capture { Cycle }
import ./window { Window }

// The unexplained cycles on one side of the window, of which `nearest` is the closest to it.
pub data Side { count: Int = 0, nearest: Cycle = 0 }

// `total` includes those in the window.
pub type Damage {
  pub readonly total: Int = 0,
  pub readonly early: Side = Side {},
  pub readonly late: Side = Side {},
}

pub fn Damage.new() -> Damage { Damage {} }

// The cycles have to come in order.
pub fn Damage.add(edit self, cycle: Cycle, shown: Window) {
  @total += 1
  if cycle < shown.from {
    @early.nearest = cycle
    @early.count += 1
  } else if cycle > shown.to {
    if @late.count == 0 { @late.nearest = cycle }
    @late.count += 1
  }
}
