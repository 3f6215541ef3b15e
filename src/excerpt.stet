// Prints a search's hits and the lines around them, with the gaps and the marks that they need.
import ./line { Line }
import ./marks { Mark }
import ./page { Page }

// What came before the next line.
type Previous = nothing_printed | printed | gap

pub type LineCount = Int where 0 <= it <= 10_000

// How many lines to print on each side of a hit.
pub data Context { before: LineCount = 0, after: LineCount = 0 }

pub type Excerpt {
  context: Context,
  held: Deque<Line> = Deque(),  // These lines are printed if a hit comes soon enough.
  owed: LineCount = 0,          // This many more lines are printed because of the last hit.
  previous: Previous = :nothing_printed,
  marks: Deque<Mark> = Deque(),  // No line below these has been printed or skipped yet.
  stretch: Mark? = none,         // This began the uncertain stretch that the previous line is in.
}

pub fn Excerpt.new(context: Context) -> Excerpt { Excerpt { context } }

pub fn Excerpt.add_mark(edit self, mark: Mark) { @marks.push_back(mark) }

// The marks up to the line's last cycle have to be added first.
pub inline fn Excerpt.add(edit self, line: Line, is_hit: Bool, edit page: Page) {
  if is_hit {
    while @held.pop_front() is some(earlier) { @print(earlier, edit page, is_hit: false) }
    @print(line, edit page, is_hit)
    @owed = @context.after
  } else if @owed > 0 {
    @print(line, edit page, is_hit)
    @owed -= 1
  } else {
    @held.push_back(line)
    @hold_at_most(@context.before, edit page)
  }
}

pub fn Excerpt.holds_lines(self) -> Bool { not @held.is_empty() }

// No later hit can call for the lines that are held.
pub fn Excerpt.stop_waiting(edit self, edit page: Page) { @hold_at_most(0, edit page) }

// A report is always printed, but it waits behind any lines that a hit may yet call for.
inline fn Excerpt.hold_at_most(edit self, count: LineCount, edit page: Page) {
  while (@held.size > count or @held.first() is some(:report(_)))
      and @held.pop_front() is some(line) {
    if line is :report(_) { @print(line, edit page, is_hit: false) } else { @skip(line) }
  }
}

inline fn Excerpt.skip(edit self, line: Line) {
  @pass_marks(line, _ => {})
  if @previous is :printed { @previous = :gap }
}

fn Excerpt.print(edit self, line: Line, edit page: Page, is_hit: Bool) {
  if @previous is :printed {
    @pass_marks(line, mark => page.print_mark(mark))
  } else {
    @pass_marks(line, _ => {})
    if @previous is :gap { page.print_gap() }
    if @stretch is some(mark) { page.print_mark(mark) }
  }

  @previous = :printed
  page.print_line(line, is_hit)
}

// Visits the marks between the previous line and this one.
inline fn Excerpt.pass_marks(edit self, line: Line, visit: fn(Mark)) {
  while @marks.first() is some(mark) and mark.cycle <= line.last() {
    visit(mark)
    @stretch = if mark.is_uncertain { mark } else { none }
    @marks.pop_front()
  }

  if line is :report(_) { @stretch = none }
}
