// Writes the decoder's verdicts as lines of text.
import ./calls { Call }
import ./candidate { Event, Executed }
import ./capture { Cycle, Sample }
import ./decoder { Verdict }
import ./isa { Form }
import ./marks { Mark, Marks }
import ./window { Window, whole_capture }

// A listing has a line either for each instruction, interrupt and reset, or for each cycle.
pub table View | heading: Str {
  events       | "     first     last  at    bytes     instruction data\n"
  cycles       | "     cycle  bus        label\n"
}

// Where each column of an event's line begins, counting from its address.
const bytes_column = 6
const instruction_column = 16
const data_column = 28

const label_column = 11  // This counts from where a cycle's line shows the bus.

// The unexplained cycles on one side of the window, of which `nearest` is the closest to it.
data Damage { count: Int = 0, nearest: Cycle = 0 }

// `output` has the lines that the caller hasn't taken yet.
pub type Listing {
  pub output: List<u8> = [],
  view: View,
  pub readonly window: Window,
  marks: Marks = Marks(),
  pub readonly unexplained: Int = 0,
  before: Damage = Damage {},  // This is emptied once its line is written.
  after: Damage = Damage {},
}

pub fn Listing.new(view: View, shown: Window = whole_capture) -> Listing {
  Listing { view, window: shown }
}

pub fn Listing.add(edit self, verdict: Verdict) {
  claim terminates
  claim @marks.is_uncertain
    == not (verdict.opinion.is_certain or verdict.opinion.labels.has(:unexplained))

  // A cycle gets a line just if it's in the window.
  claim Listing.add_cycle_line.calls.size
    == Int(@view is :cycles and @window.from <= verdict.cycle <= @window.to)

  @add_opening(verdict.cycle)
  @mark_change(verdict)
  match @view {
    :events => each_event(verdict, event => @add_if_in_window(event, verdict))
    :cycles => if @window.has(verdict.cycle) { @add_cycle_line(verdict) }
  }
}

// Adds what stands above all of the window's lines and marks, if it's due at this cycle.
pub inline fn Listing.add_opening(edit self, cycle: Cycle) {
  if cycle == 0 { @output.extend(@view.heading) }
  if cycle == @window.from { @add_count_before() }
}

// Adds what's still due once the capture has ended, which may be before the window begins.
pub fn Listing.finish(edit self) {
  @add_count_before()
  Damage { count, nearest } = @after
  if count > 0 {
    @output.extend(
      "-- unexplained cycles after the window: {count}, the first at cycle {nearest}\n"
    )
  }
}

fn Listing.add_count_before(edit self) {
  Damage { count, nearest } = replace(edit @before, Damage {})
  if count > 0 {
    @output.extend(
      "-- unexplained cycles before the window: {count}, the last at cycle {nearest}\n"
    )
  }
}

// Adds a line where a stretch of uncertainty begins or ends, or where the readings ran out. Outside
// the window, that's only counted.
fn Listing.mark_change(edit self, verdict: Verdict) {
  spec is_unexplained = verdict.opinion.labels.has(:unexplained)
  claim @unexplained == old @unexplained + Int(is_unexplained)
  claim @marks.is_uncertain == not (verdict.opinion.is_certain or is_unexplained)

  // In the window, no mark is held back. An uncertain stretch is marked at its first cycle, and no
  // mark ends it early.
  claim if @window.has(verdict.cycle) { @marks.held.is_empty() }
  claim if @marks.is_uncertain and @window.has(verdict.cycle) and (old @marks).held.is_empty() {
    mark = "-- uncertain from cycle {verdict.cycle}\n"
    @output == if (old @marks).is_uncertain { old @output } else { old @output + mark.bytes }
  }

  // A stretch that began before the window gets the mark that was held for it.
  claim if @marks.is_uncertain
      and (old @marks).is_uncertain
      and @window.has(verdict.cycle)
      and (old @marks).held.size == 1
      and (old @marks).held[0].is_uncertain {
    @output == old @output + "-- uncertain from cycle {(old @marks).held[0].cycle}\n".bytes
  }

  // No window hides damage: it's either reported or counted, and on the right side.
  claim if is_unexplained {
    report = "-- cycle {verdict.cycle} fits no reading, so the lines just above may be wrong\n"
    @output == if @window.has(verdict.cycle) { old @output + report.bytes } else { old @output }
  }

  claim @before.count == old @before.count + Int(is_unexplained and verdict.cycle < @window.from)
  claim @after.count == old @after.count + Int(is_unexplained and verdict.cycle > @window.to)

  @marks.add(verdict, @window)
  if @window.has(verdict.cycle) { @add_held_marks() }
  if verdict.is_unexplained() {
    if @window.has(verdict.cycle) {
      @add_report(verdict.cycle)
    } else {
      @count_outside(verdict.cycle)
    }
  }
}

inline fn Listing.add_held_marks(edit self) {
  while @marks.next() is some(mark) { @add_mark(mark) }
}

pub fn Listing.add_report(edit self, cycle: Cycle) {
  @unexplained += 1
  @output.extend("-- cycle {cycle} fits no reading, so the lines just above may be wrong\n")
}

// Takes the place of a report for an unexplained cycle that's outside the window.
pub fn Listing.count_outside(edit self, cycle: Cycle) {
  proved require not @window.has(cycle)

  @unexplained += 1
  if cycle < @window.from {
    @before.nearest = cycle
    @before.count += 1
  } else {
    if @after.count == 0 { @after.nearest = cycle }
    @after.count += 1
  }
}

pub fn Listing.add_mark(edit self, mark: Mark) {
  @output.extend(if mark.is_uncertain { "-- uncertain" } else { "-- certain" })
  @output.extend(" from cycle {mark.cycle}\n")
}

// This stands for lines that a search skipped.
pub fn Listing.add_gap(edit self) { @output.extend("...\n") }

fn Listing.add_cycle_line(edit self, verdict: Verdict) {
  @add_decimal(' ', verdict.cycle, width: 9)
  @output.extend("  ")
  start = @output.size
  sample = verdict.sample()
  if sample.strobe is :idle { @output.extend(sample.strobe.symbol) } else { @add_access(sample) }

  @pad_to(start + label_column)
  label = verdict.opinion.labels.agreed()
  @output.extend(label.name)
  if label is :uncertain {
    @output.extend(" ({verdict.opinion.labels.list().map(each => each.name).join(" or ")})")
  }

  @output.push('\n')
}

// Visits the events in the order of their lines. A reset follows any other that ends in its cycle.
pub inline fn each_event(verdict: Verdict, visit: fn(Event)) {
  events = verdict.opinion.events
  for event in events {
    if event is not :reset { visit(event) }
  }

  if events.has(:reset) { visit(:reset) }
}

inline fn Listing.add_if_in_window(edit self, event: Event, verdict: Verdict) {
  proved require verdict.opinion.events.has(event)
  claim if @window.has_event(event, verdict.cycle) {
    Listing.add_event_line(event: event) called
  } else {
    @output == old @output
  }

  if @window.has_event(event, verdict.cycle) {
    @add_held_marks()
    @add_event_line(event, verdict)
  }
}

fn Listing.add_event_line(edit self, event: Event, verdict: Verdict) {
  proved require verdict.opinion.events.has(event), @marks.held.is_empty()

  // The line begins with `?` unless all readings have the event.
  claim @output.get(old @output.size) == if verdict.opinion.is_event_certain { ' ' } else { '?' }

  samples = verdict.samples_of(event)
  @add_line(event, verdict.cycle, samples, verdict.opinion.is_event_certain, is_hit: false)
}

// `samples` has one for each of the event's cycles, of which `last` is the last.
pub fn Listing.add_line(
  edit self,
  event: Event,
  last: Cycle,
  samples: [Sample],
  is_certain: Bool,
  is_hit: Bool,
) {
  proved require samples.size == event.steps().size <= last + 1, event.is_printable(samples.size)
  claim @output.get(old @output.size) == if is_certain { ' ' } else { '?' }

  @add_margin(last - (samples.size - 1), last, is_certain, is_hit)
  @add_event(event, samples)
  @output.push('\n')
}

// A search's hit on a write that no event's line shows.
pub fn Listing.add_unlisted(edit self, cycle: Cycle, write: Sample) {
  @add_margin(cycle, cycle, is_certain: true, is_hit: true)
  start = @output.size
  @output.extend("----  unlisted")
  @pad_to(start + data_column)
  @add_access(write)
  @output.push('\n')
}

pub fn Listing.add_caller(edit self, call: Call) {
  @output.extend("                     in ")
  match call.callee {
    :routine(target) => {
      @output.extend("CALL $")
      @add_word(target)
    }
    :handler(source) => {
      @output.extend("interrupt ")
      @output.extend(source.name)
    }
  }

  @output.extend(" from ")
  @add_word(call.from)
  @output.extend(" at cycle")
  @add_decimal(' ', call.first, width: 1)
  @output.push('\n')
}

// Begins a line, as far as its address.
inline fn Listing.add_margin(edit self, first: Cycle, last: Cycle, is_certain: Bool, is_hit: Bool) {
  @output.push(if is_certain { ' ' } else { '?' })
  @add_decimal(if is_hit { '>' } else { ' ' }, first, width: 8)
  @add_decimal(' ', last, width: 8)
  @output.extend("  ")
}

fn Listing.add_event(edit self, event: Event, samples: [Sample]) {
  proved require samples.size == event.steps().size, event.is_printable(samples.size)
  claim (old @output).is_prefix_of(@output)

  start = @output.size
  match event {
    :executed(done) => {
      @add_word(done.address)
      @pad_to(start + bytes_column)
      @add_bytes(done)
      @pad_to(start + instruction_column)
      @add_assembly(done)
      if done.instruction.form is :branch {
        @pad_to(start + data_column)
        @output.extend(if done.jumped { "taken" } else { "not taken" })
      }
    }
    :interrupt(source) => {
      // It arrived before the instruction whose address it pushed.
      for index, step in Form.interrupt.steps() {
        if step is :push_high | :push_low { @add_byte(samples[index].byte) }
      }

      @pad_to(start + bytes_column)
      @output.extend("interrupt ")
      @output.extend(source.name)
    }
    :reset => {
      @add_word(isa.reset_address)
      @pad_to(start + bytes_column)
      @output.extend("reset")
    }
  }

  for index, step in event.steps() {
    if step.has_bus() {
      @pad_to(start + data_column)
      @add_access(samples[index])
    }
  }
}

fn Listing.add_bytes(edit self, done: Executed) {
  @add_byte(done.instruction.opcode)
  for index in 1..done.instruction.form.size {
    @output.push(' ')
    @add_byte(done.operand.le_bytes()[index - 1])
  }
}

fn Listing.add_assembly(edit self, done: Executed) {
  proved require done.instruction.form.size != 2 or done.operand <= 0xFF

  @output.extend(done.instruction.mnemonic)
  match done.instruction.form {
    :implied | :multiply | :push | :pop | :leave_call | :leave_interrupt | :interrupt => {}
    :load_by_pointer | :store_by_pointer => @output.extend(" (P)")
    :immediate => {
      @output.extend(" #$")
      @add_byte(u8(done.operand))
    }
    :wide_immediate => {
      @output.extend(" #$")
      @add_word(done.operand)
    }
    :load | :store | :modify | :jump | :call => {
      @output.extend(" $")
      @add_word(done.operand)
    }
    :branch => {
      @output.extend(" $")
      @add_word(isa.branch_target(done.address +% u16(Form.branch.size), u8(done.operand)))
    }
  }
}

fn Listing.add_access(edit self, sample: Sample) {
  @output.extend(sample.strobe.symbol)
  @output.push(' ')
  @add_word(sample.address)
  @output.push('=')
  @add_byte(sample.byte)
}

const hex_digits: [u8] = "0123456789ABCDEF".bytes

fn Listing.add_byte(edit self, byte: u8) {
  @output.extend([hex_digits[byte >> 4], hex_digits[byte & 15]])
}

fn Listing.add_word(edit self, word: u16) {
  for byte in word.be_bytes() { @add_byte(byte) }
}

// Adds the one character, and then the number, aligned to the right.
fn Listing.add_decimal(edit self, lead: u8, number: Int, width: Int) {
  proved require number >= 0, 0 < width < 20

  var digits = [u8(' '); 20], start = digits.size, left = u64(number)
  loop {
    invariant 2 <= start <= 20 and left < 10.power(start - 1)

    start -= 1
    digits[start] = '0' + u8(left % 10)
    left /= 10
    if left == 0 { break }
  }

  from = min(start, digits.size - width) - 1
  digits[from] = lead
  @output.extend(digits[from..])
}

// Leaves a gap of at least two spaces.
fn Listing.pad_to(edit self, position: Int) {
  @output.grow_to(max(position, @output.size + 2), ' ')
}
