// Reads a capture in either format, a piece at a time, from a file or from standard input.
import io
import ./capture { Sample }
import ./splitter { Splitter }

const byte_order_mark = "\u{FEFF}"

// What can be wrong with the input.
pub type InputError =
  | unreadable(io.Error)
  | bad_line(number: Int, capture.Problem)
  | only_comments  // A binary capture can look like that, since a comment may hold any bytes.
  | cut_short(cycle: Int)

pub fn InputError.message(self) -> LogLine {
  match self {
    :unreadable(error) => "{error}"
    :bad_line(number, problem) => "line {number}: {problem.message}"
    :only_comments => "the text has a comment but no cycle, so it may need --binary"
    :cut_short(cycle) => "the capture ends partway through cycle {cycle}"
  }
}

// What has been read of a text so far.
data Progress { lines: Int = 0, has_comment: Bool = false, has_cycle: Bool = false }

// An error ends the input, so `errors` is empty until it `is_over`.
pub type Reader {
  pub readonly is_over: Bool = false,
  pub readonly errors: List<InputError> = [],
  input: io.Reader,
  is_binary: Bool,
  splitter: Splitter = Splitter(),
  progress: Progress = Progress {},
}

// Reads standard input if there's no path.
pub fn Reader.open(path: Path?, is_binary: Bool) -> Reader fails io.Error {
  var input = io.reader_or_stdin(path)
  if not is_binary {
    _ = input.fill(byte_order_mark.size)
    if input.buffered().starts_with(byte_order_mark) { input.skip(byte_order_mark.size) }
  }

  Reader { input, is_binary }
}

// A pipe may keep the next read waiting for any length of time, but a file doesn't.
pub fn Reader.may_pause(self) -> Bool { @input.size() is none }

// Waits for more input, and visits each cycle in what has arrived.
pub fn Reader.read_piece<E>(edit self, visit: fn(Sample) fails E) {
  (if @is_binary { @read_records(visit) } else { @read_text(visit) }) catch io.Error(error) {
    @end_with(:unreadable(error))
  }
}

fn Reader.end_with(edit self, error: InputError) {
  @is_over = true
  @errors.push(error)
}

fn Reader.read_records<E>(edit self, visit: fn(Sample) fails E) {
  size = capture.record_size
  arrived = @input.fill(size)
  if arrived == 0 {
    @is_over = true
  } else if arrived < size {
    @end_with(:cut_short(@input.position() / size))
  } else {
    bytes = @input.buffered()
    whole = bytes.size - bytes.size % size
    for at in 0..whole by size { visit(capture.parse_record(bytes[at..at + size])) }
    @input.skip(whole)
  }
}

fn Reader.read_text<E>(edit self, visit: fn(Sample) fails E) {
  @read_lines(visit) catch capture.Problem(problem) {
    @end_with(:bad_line(@progress.lines, problem))
  }

  if @is_over and @progress.has_comment and not @progress.has_cycle { @errors.push(:only_comments) }
}

fn Reader.read_lines<E>(edit self, visit: fn(Sample) fails E) {
  if @input.fill(1) == 0 {
    @is_over = true
    @splitter.finish(line => @progress.read_line(line, visit))
  } else {
    @splitter.push(@input.buffered(), line => @progress.read_line(line, visit))
    @input.skip(@input.buffered().size)
  }
}

inline fn Progress.read_line<E>(edit self, line: [u8], visit: fn(Sample) fails E) {
  @lines += 1
  if capture.parse_line(line) is some(sample) {
    @has_cycle = true
    visit(sample)
  } else if line.has('#') {
    @has_comment = true
  }
}
