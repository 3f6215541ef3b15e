// Splits a text capture into lines as it arrives, in constant memory. A line ends in LF, CR LF or
// CR, and may be of any length, since its spacing and its comment needn't be kept.

const line_ends = ascii_set("\r\n")

// A line that fills this much isn't a cycle, and the first thing that's wrong with it is in there.
const max_held = "R F000 2A x".size

// `held` has the start of a line that began in an earlier piece, with one space after each word.
// Once nothing more can matter, the line is passed on, and the rest of it is skipped.
pub type Splitter {
  held: [u8; max_held] = [0; max_held],
  held_size: Size = 0,
  is_skipping: Bool = false,
  is_after_cr: Bool = false,
}
  claim @held_size < max_held

pub fn Splitter.new() -> Splitter { Splitter {} }

// Visits each line once: either whole, or shortened in a way that `capture.parse_line` can't tell.
pub inline fn Splitter.push<E>(edit self, piece: [u8], visit: fn([u8]) fails E) {
  var rest = piece
  while rest.first() is some(first) {
    if replace(edit @is_after_cr, false) and first == '\n' {
      rest = rest[1..]
      continue
    }

    end = rest.find_in(line_ends) else return @hold(rest, visit)
    if @held_size == 0 and not @is_skipping {
      visit(rest[..end])
    } else {
      @hold(rest[..end], visit)
      @finish(visit)
    }

    @is_after_cr = rest[end] == '\r'
    rest = rest[end + 1..]
  }
}

// Ends the line that's held, if there is one. A text's last line needs no ending.
pub fn Splitter.finish<E>(edit self, visit: fn([u8]) fails E) {
  size = replace(edit @held_size, 0)
  @is_skipping = false
  if size > 0 { visit(@held[..size]) }
}

fn Splitter.hold<E>(edit self, bytes: [u8], visit: fn([u8]) fails E) {
  for byte in bytes {
    if @is_skipping { return }
    if byte.is_space() and @held[..@held_size].last() is none | some(' ') { continue }

    @held[@held_size] = if byte.is_space() { ' ' } else { byte }
    size = @held_size + 1
    @is_skipping = byte == '#' or size == max_held
    @held_size = if @is_skipping { 0 } else { size }
    if @is_skipping { visit(@held[..size]) }
  }
}
