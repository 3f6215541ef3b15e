// busdecode [--binary] [--from N] [--to N]
//     [--cycles | --find TERM... [--before N] [--after N] [--calls]] [FILE]
//
// Reads a capture of a K8's bus from the file or from standard input, and prints what ran.
must only panic explicitly

import cli
import io
import ./capture { Sample }
import ./decoder { Decoder, Verdict }
import ./splitter { Splitter }
import ./listing { Listing }
import ./options { Options }

const flush_bytes = 1 << 16
const byte_order_mark = "\u{FEFF}"

// What has been read of a text so far.
data Progress { lines: Int = 0, has_comment: Bool = false, has_cycle: Bool = false }

// A binary capture can look like that, since a comment may hold any bytes.
fn Progress.has_only_comments(self) -> Bool { @has_comment and not @has_cycle }

// Why a capture couldn't be read to its end.
type InputError =
  | unreadable(io.Error)
  | bad_line(Progress, capture.Problem)
  | only_comments
  | cut_short(cycle: Int)

type OutputLost { cause: io.Error }

// Turns samples into output.
type Printer { decoder: Decoder = Decoder(), listing: Listing }

inline fn Printer.push(edit self, sample: Sample) {
  @decoder.push(sample, verdict => print_verdict(edit @listing, verdict))
}

// Writes what's ready, before the input is read again. A stream may pause there, so then the
// decoder doesn't wait for its batch to end.
fn Printer.catch_up(edit self, input: io.Reader) {
  if input.size() is none {
    @decoder.release(verdict => print_verdict(edit @listing, verdict))
  }

  if not @listing.page.text.is_empty() { flush(edit @listing) }
}

fn Printer.finish(edit self) {
  @decoder.finish(verdict => print_verdict(edit @listing, verdict))
  @listing.finish()
  flush(edit @listing)
}

fn read_capture(options: Options, edit printer: Printer) {
  {
    input = io.reader_or_stdin(options.file?.path())
    if options.binary { read_records(input, edit printer) } else { read_text(input, edit printer) }
  } catch io.Error(error) {
    fail InputError.unreadable(error)
  }
}

fn read_text(take input: io.Reader, edit printer: Printer) {
  _ = input.fill(byte_order_mark.size)
  if input.buffered().starts_with(byte_order_mark) { input.skip(byte_order_mark.size) }

  var splitter = Splitter(), progress = Progress {}
  while input.fill(1) > 0 {
    splitter.push(input.buffered(), line => read_line(line, edit progress, edit printer))
    input.skip(input.buffered().size)
    printer.catch_up(input)
  }

  splitter.finish(line => read_line(line, edit progress, edit printer))
  if progress.has_only_comments() { fail InputError.only_comments }
}

inline fn read_line(line: [u8], edit progress: Progress, edit printer: Printer) {
  progress.lines += 1
  parsed = capture.parse_line(line) catch problem { fail InputError.bad_line(progress, problem) }
  if parsed is some(sample) {
    progress.has_cycle = true
    printer.push(sample)
  } else if line.has('#') {
    progress.has_comment = true
  }
}

fn read_records(take input: io.Reader, edit printer: Printer) {
  size = capture.record_size
  while input.fill(size) >= size {
    bytes = input.buffered()
    whole = bytes.size - bytes.size % size
    for at in 0..whole by size { printer.push(capture.parse_record(bytes[at..at + size])) }
    input.skip(whole)
    printer.catch_up(input)
  }

  if not input.buffered().is_empty() { fail InputError.cut_short(input.position() / size) }
}

fn flush(edit listing: Listing) {
  io.with_stdout(print => print(listing.page.text)) catch cause { fail OutputLost { cause } }
  listing.page.text.clear()
}

inline fn print_verdict(edit listing: Listing, verdict: Verdict) {
  listing.add(verdict)
  if listing.page.text.size >= flush_bytes { flush(edit listing) }
}

// Returns the exit code. Whatever was read before an error in the input is still decoded.
fn run(options: Options, take listing: Listing) -> u8 {
  var printer = Printer { listing }
  var input_error: InputError? = none
  read_capture(options, edit printer) catch InputError(error) { input_error = error }
  printer.finish()
  unexplained = printer.listing.damage.total
  match input_error {
    none if unexplained == 0 => 0
    none => io.report(1, "busdecode: {unexplained} of the cycles fit no reading")
    some(:unreadable(error)) => io.report(2, "busdecode: {error}")
    some(:cut_short(cycle)) =>
      io.report(2, "busdecode: the capture ends partway through cycle {cycle}")
    some(:only_comments) => report_only_comments()
    some(:bad_line(progress, problem)) => {
      code = io.report(2, "busdecode: line {progress.lines}: {problem.message}")
      if progress.has_only_comments() { report_only_comments() } else { code }
    }
  }
}

fn report_only_comments() -> u8 {
  io.report(2, "busdecode: the text has a comment but no cycle, so it may need --binary")
}

fn main() -> u8 {
  options = cli.read<Options>("busdecode") catch e { return cli.report(e) }
  listing = options.listing() catch e { return cli.report(e) }
  run(options, listing) catch lost {
    io.report(3, "busdecode: the output is incomplete: {lost.cause}")
  }
}
