// A plain search for the tests, which works on the whole text of a full listing. It's written from
// what README.md and NOTES.md say of searches, and deliberately shares no rule with the real one.
import ./capture { Sample }
import ./query { Range, Term }
import ./window { Window }
import ./window_model

// A line of the full listing, with the marks just above it and the mark of its uncertain stretch.
pub data Row { text: Text, first: Int, last: Int, marks: List<Text>, stretch: Text? }

pub fn Row.is_report(self) -> Bool { @text.starts_with("--") }

fn numbers_in(line: Str) -> List<Int> { line[2..].words().filter_map(word => word.to_int()) }

fn is_mark(line: Str) -> Bool { line.contains("certain from") }

// `lines` has no heading.
pub fn read_rows(lines: [Text]) -> List<Row> {
  var rows = List<Row>(), marks = List<Text>(), stretch: Text? = none
  for text in lines {
    if text.starts_with("--") {
      stretch = if text.contains("uncertain") { text } else { none }
    }

    if is_mark(text) {
      marks.push(text)
    } else {
      cycles = numbers_in(text).first_items(2)
      last = cycles[cycles.size - 1]
      rows.push(Row { text, first: cycles[0], last, marks: replace(edit marks, []), stretch })
    }
  }

  rows
}

fn from_hex(digits: Str) -> Int { digits.parse_digits(16) else panic("not hex") }

fn hex(number: Int, width: Int) -> Text { number.hex(width).upper_ascii() }

pub fn write_text(sample: Sample) -> Text { "W {hex(sample.address, 4)}={hex(sample.byte, 2)}" }

fn is_within(address: Str, range: Range) -> Bool { range.low <= from_hex(address) <= range.high }

fn shows_access(line: Str, strobe: Str, range: Range, byte: u8?) -> Bool {
  line.split_text("  ").any(part => {
    part.trim().cut(' ') is (letter, some(access))
      and letter == strobe
      and is_within(access[..4], range)
      and (byte is none or byte == u8(from_hex(access[5..])))
  })
}

fn Row.matches(self, term: Term) -> Bool {
  if @is_report() { return term is :unexplained }
  words = @text[21..].words().list()
  match term {
    :read(range, byte) => shows_access(@text, "R", range, byte)
    :write(range, byte) => shows_access(@text, "W", range, byte)
    :at(range) => words[1].size == 2 and is_within(words[0], range)
    :reset => words[1] == "reset"
    :interrupt(none) => words[1] == "interrupt"
    :interrupt(some(source)) => words[1] == "interrupt" and words[2] == source.name
    :unexplained => false
  }
}

pub fn Row.shows_write(self, cycle: Int, sample: Sample) -> Bool {
  @first <= cycle <= @last and @text.contains(write_text(sample))
}

// Gives a line to each matching write that has none.
fn with_unlisted(listing: [Text], samples: [Sample], terms: [Term]) -> List<Text> {
  rows = read_rows(listing)
  var lines = copy listing
  for cycle, sample in samples {
    if sample.strobe is not :write or rows.any(row => row.shows_write(cycle, sample)) { continue }
    number = "{cycle}".pad_start(9)
    line = " {number}{number}  ----  unlisted              {write_text(sample)}"
    if terms.any(term => read_rows([line])[0].matches(term)) {
      later = lines.find_where(each => numbers_in(each).first_items(2).any(n => n > cycle))
      lines.insert(later else lines.size, line)
    }
  }

  lines
}

// What's asked for besides the hits. If callers are, `labels` has each cycle's line from --cycles.
pub data Extras { before: Int = 0, after: Int = 0, labels: List<Text>? = none }

fn callers(rows: [Row], labels: [Text], cycle: Int) -> List<Text> {
  var lines = List<Text>()
  for call in reverse rows {
    if call.is_report() or call.text[0] == '?' or call.last >= cycle { continue }
    words = call.text[21..].words().list()
    name = match words {
      [_, "interrupt", source, ..] => "interrupt {source}"
      [_, "51", _, _, _, target, ..] => "CALL {target}"
      else => continue
    }

    slots = words.filter(word => word.contains("="))[..2].map(word => word[..4])
    is_spoiled = labels[call.last + 1..cycle].any(line => {
      slots.any(
        slot => line.contains("W {slot}") or (line.contains("R {slot}") and line.contains("pop"))
      )
    })

    is_cut_off =
      rows.any(row => call.last < row.last < cycle and (row.is_report() or row.matches(:reset)))
    if not (is_spoiled or is_cut_off) {
      lines.push("{" ".repeat(21)}in {name} from {words[0]} at cycle {call.first}")
    }
  }

  lines
}

pub fn search(
  listing: [Text],
  samples: [Sample],
  terms: [Term],
  extras: Extras,
  shown: Window,
) -> List<Text> {
  full = listing[..1] + with_unlisted(listing[1..], samples, terms)
  all_rows = read_rows(full[1..])
  rows = read_rows(window_model.kept_lines(full, samples.size, shown)[1..])
  hits = rows.map(row => terms.any(term => row.matches(term)))

  var lines = copy listing[..1], previous: Int? = none
  for at, row in rows {
    is_near_hit = hits[max(at - extras.after, 0)..min(at + extras.before + 1, hits.size)].has(true)
    if not (is_near_hit or row.is_report()) { continue }
    if previous == at - 1 {
      lines.extend(row.marks)
    } else {
      if previous is not none { lines.push("...") }
      if row.stretch is some(mark) { lines.push(mark) }
    }

    is_flagged = hits[at] and not row.is_report()
    lines.push(if is_flagged { "{row.text[..1]}>{row.text[2..]}" } else { row.text })
    if hits[at] and extras.labels is some(labels) {
      lines.append(callers(all_rows, labels, row.first))
    }

    previous = at
  }

  window_model.with_counts(lines, listing, shown)
}
