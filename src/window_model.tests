// A plain window for the tests, which is cut from the whole text of a listing. It's written from
// what README.md and NOTES.md say of windows, and deliberately shares no rule with the real one.
import ./window { Window }

// A window for a capture of a few hundred cycles. It's often short, and may lie past the end.
pub type Choice = whole | from(u8) | to(u8) | between(u8, u8) | short(u8, u8)

pub fn Choice.window(self, cycles: Int) -> Window {
  places = cycles + 2
  match self {
    :whole => window.whole_capture
    :from(at) => Window { ..window.whole_capture, from: at % places }
    :to(at) => Window { from: 0, to: at % places }
    :between(at, more) => Window { from: at % places, to: at % places + more }
    :short(at, more) => Window { from: at % places, to: at % places + more % 8 }
  }
}

// The first and last cycle of any line but the heading.
fn span_of(line: Str) -> (Int, Int) {
  head = if line.starts_with("--") { line } else { line[1..19] }
  cycles = head.words().filter_map(word => word.to_int())
  (cycles[0], cycles[cycles.size - 1])
}

fn is_mark(line: Str) -> Bool { line.contains("certain from") }

fn is_in(line: Str, shown: Window) -> Bool {
  (first, last) = span_of(line)
  for cycle in first..=last {
    if shown.from <= cycle <= shown.to { return true }
  }

  false
}

// `listing` has its heading, and is of a capture with that many cycles.
pub fn cut(listing: [Text], cycles: Int, shown: Window) -> List<Text> {
  with_counts(kept_lines(listing, cycles, shown), listing, shown)
}

// Adds to `lines` the counts of the listing's reports that are outside the window.
pub fn with_counts(lines: [Text], listing: [Text], shown: Window) -> List<Text> {
  damage = listing.filter(line => line.contains("fits no reading")).map(line => span_of(line).0)
  (early, late) = (damage.filter(at => at < shown.from), damage.filter(at => at > shown.to))
  var all = copy lines
  if early.max() is some(last) {
    all.insert(1, "-- unexplained cycles before the window: {early.size}, the last at cycle {last}")
  }

  if late.min() is some(first) {
    all.push("-- unexplained cycles after the window: {late.size}, the first at cycle {first}")
  }

  all
}

// The heading, and the window's lines with their marks.
pub fn kept_lines(listing: [Text], cycles: Int, shown: Window) -> List<Text> {
  var lines = copy listing[..1]
  for at in 1..listing.size {
    (line, below) = (listing[at][..], listing[at + 1..])
    is_kept = if is_in(line, shown) {
      true
    } else if not is_mark(line) {
      false
    } else if span_of(line).0 > shown.to {
      below.any(later => is_in(later, shown))
    } else {
      end = below.first_where(later => later.starts_with("--")).map(next => span_of(next).0)
      line.contains("uncertain") and shown.from < (end else cycles)
    }

    if is_kept { lines.push(line) }
  }

  lines
}
