// Finds where uncertain stretches begin and end, and holds each mark until a window needs it.
import ./candidate { Event }
import ./capture { Cycle }
import ./decoder { Verdict }
import ./window { Window }

// Where a stretch of uncertainty begins, or where a certain one follows it.
pub data Mark { cycle: Cycle, is_uncertain: Bool }

// Before the window, `held` has the mark of the uncertain stretch that's under way. After it, it
// has those that may yet stand above a line which began in the window.
pub type Marks { pub readonly is_uncertain: Bool = false, pub readonly held: Deque<Mark> = Deque() }

pub fn Marks.new() -> Marks { Marks {} }

// The cycle is in an uncertain stretch. An unexplained one is in none.
pub spec fn is_in_doubt(verdict: Verdict) -> Bool {
  not (verdict.opinion.is_certain or verdict.opinion.labels.has(:unexplained))
}

pub inline fn Marks.add(edit self, verdict: Verdict, shown: Window) {
  claim @is_uncertain == is_in_doubt(verdict)

  // An uncertain stretch gets its mark if any line of the window could stand in it, and that mark
  // isn't dropped or followed by another while the stretch lasts.
  claim if @is_uncertain and old @is_uncertain { @held == old @held }
  claim every event: Event {
    if @is_uncertain and not old @is_uncertain and verdict.cycle - event.steps().size < shown.to {
      @held.last() == Mark { cycle: verdict.cycle, is_uncertain: true }
    }
  }

  (cycle, is_certain) = (verdict.cycle, verdict.opinion.is_certain)
  if verdict.is_unexplained() {
    @is_uncertain = false
    @held.clear()
  } else if is_certain == @is_uncertain {
    @is_uncertain = not is_certain
    if cycle <= shown.from { @held.clear() }
    may_be_shown = if cycle < shown.from { @is_uncertain } else { shown.is_in_reach_of(cycle) }
    if may_be_shown { @held.push_back(Mark { cycle, is_uncertain: @is_uncertain }) }
  }
}

// Nearly every cycle has none, and asking is quicker than looping over them.
pub fn Marks.has_held(self) -> Bool { not @held.is_empty() }

// Takes the oldest mark. They're all due in each of the window's cycles, and above each of its
// lines.
pub inline fn Marks.next(edit self) -> Mark? { @held.pop_front() }
