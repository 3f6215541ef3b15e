// Writes each kind of line as text, and decides nothing about which are printed. A `print_` method
// writes a whole line, and an `add_` method part of one.
part page_assembly, page_digits

import ./calls { Call }
import ./candidate { Event, Executed }
import ./capture { Cycle, Sample }
import ./decoder { Verdict }
import ./isa { Form }
import ./line { EventLine, Line }
import ./marks { Mark }

// A listing has a line either for each instruction, interrupt and reset, or for each cycle.
pub table View | heading: Str {
  events       | "     first     last  at    bytes     instruction data\n"
  cycles       | "     cycle  bus        label\n"
}

// Where each column of an event's line begins, counting from its address.
const bytes_column = 6
const instruction_column = 16
const data_column = 28

const label_column = 11  // This counts from where a cycle's line shows the bus.

// `text` has the lines that haven't been written out yet.
pub type Page { pub text: List<u8> = [] }

pub fn Page.new() -> Page { Page {} }

pub fn Page.print_heading(edit self, view: View) { @text.extend(view.heading) }

pub fn Page.print_mark(edit self, mark: Mark) {
  @text.extend(if mark.is_uncertain { "-- uncertain" } else { "-- certain" })
  @text.extend(" from cycle {mark.cycle}\n")
}

pub fn Page.print_count_before(edit self, count: Int, last: Cycle) {
  @text.extend("-- unexplained cycles before the window: {count}, the last at cycle {last}\n")
}

pub fn Page.print_count_after(edit self, count: Int, first: Cycle) {
  @text.extend("-- unexplained cycles after the window: {count}, the first at cycle {first}\n")
}

// This stands for lines that a search skipped.
pub fn Page.print_gap(edit self) { @text.extend("...\n") }

// Only an event's line shows `is_hit`. A report never has a `>`, and an unlisted write always does.
pub inline fn Page.print_line(edit self, line: Line, is_hit: Bool) {
  match line {
    :event(event_line) => @print_event(event_line, is_hit)
    :report(cycle) => @print_report(cycle)
    :unlisted(cycle, write) => @print_unlisted(cycle, write)
  }
}

fn Page.print_event(edit self, line: EventLine, is_hit: Bool) {
  claim @text.get(old @text.size) == if line.is_certain { ' ' } else { '?' }

  @add_margin(line.first(), line.last, line.is_certain, is_hit)
  @add_event_columns(line.event, line.samples())
  @text.push('\n')
}

fn Page.print_report(edit self, cycle: Cycle) {
  @text.extend("-- cycle {cycle} fits no reading, so the lines just above may be wrong\n")
}

// A search's hit on a write that no event's line shows.
fn Page.print_unlisted(edit self, cycle: Cycle, write: Sample) {
  @add_margin(cycle, cycle, is_certain: true, is_hit: true)
  start = @text.size
  @text.extend("----  unlisted")
  @pad_to(start + data_column)
  @add_access(write)
  @text.push('\n')
}

pub fn Page.print_caller(edit self, call: Call) {
  @text.extend("                     in ")
  match call.callee {
    :routine(target) => {
      @text.extend("CALL $")
      @add_word(target)
    }
    :handler(source) => {
      @text.extend("interrupt ")
      @text.extend(source.name)
    }
  }

  @text.extend(" from ")
  @add_word(call.from)
  @text.extend(" at cycle")
  @add_decimal(' ', call.first, width: 1)
  @text.push('\n')
}

pub fn Page.print_cycle(edit self, verdict: Verdict) {
  @add_decimal(' ', verdict.cycle, width: 9)
  @text.extend("  ")
  start = @text.size
  sample = verdict.sample()
  if sample.strobe is :idle { @text.extend(sample.strobe.symbol) } else { @add_access(sample) }

  @pad_to(start + label_column)
  label = verdict.opinion.labels.agreed()
  @text.extend(label.name)
  if label is :uncertain {
    @text.extend(" ({verdict.opinion.labels.list().map(each => each.name).join(" or ")})")
  }

  @text.push('\n')
}

// Begins a line, as far as its address.
inline fn Page.add_margin(edit self, first: Cycle, last: Cycle, is_certain: Bool, is_hit: Bool) {
  @text.push(if is_certain { ' ' } else { '?' })
  @add_decimal(if is_hit { '>' } else { ' ' }, first, width: 8)
  @add_decimal(' ', last, width: 8)
  @text.extend("  ")
}

fn Page.add_event_columns(edit self, event: Event, samples: [Sample]) {
  proved require samples.size == event.steps().size, event.is_printable(samples.size)
  claim (old @text).is_prefix_of(@text)

  start = @text.size
  match event {
    :executed(done) => {
      @add_word(done.address)
      @pad_to(start + bytes_column)
      @add_bytes(done)
      @pad_to(start + instruction_column)
      @add_assembly(done)
      if done.instruction.form is :branch {
        @pad_to(start + data_column)
        @text.extend(if done.jumped { "taken" } else { "not taken" })
      }
    }
    :interrupt(source) => {
      // It arrived before the instruction whose address it pushed.
      for index, step in Form.interrupt.steps() {
        if step is :push_high | :push_low { @add_byte(samples[index].byte) }
      }

      @pad_to(start + bytes_column)
      @text.extend("interrupt ")
      @text.extend(source.name)
    }
    :reset => {
      @add_word(isa.reset_address)
      @pad_to(start + bytes_column)
      @text.extend("reset")
    }
  }

  for index, step in event.steps() {
    if step.has_bus() {
      @pad_to(start + data_column)
      @add_access(samples[index])
    }
  }
}

fn Page.add_access(edit self, sample: Sample) {
  @text.extend(sample.strobe.symbol)
  @text.push(' ')
  @add_word(sample.address)
  @text.push('=')
  @add_byte(sample.byte)
}

// Leaves a gap of at least two spaces.
fn Page.pad_to(edit self, position: Int) { @text.grow_to(max(position, @text.size + 2), ' ') }
