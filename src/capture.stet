// The samples of a capture, and how they're written down.
must not panic

pub table Strobe | symbol: Str {
  idle           | "-"
  read           | "R"
  write          | "W"
  both           | "X"  // The processor never does this, but a probe that has slipped can show it.
}

// The bus during one cycle. The lines float when it's idle, so then the address and byte are 0.
pub data Sample { strobe: Strobe, address: u16, byte: u8 }

// A cycle's place in the capture.
pub type Cycle = Int where it >= 0

pub const idle = Sample { strobe: :idle, address: 0, byte: 0 }

pub table Problem | message: LogLine {
  bad_strobe      | "a cycle begins with R, W or -"
  bad_address     | "expected an address of four hex digits"
  bad_byte        | "expected a data byte of two hex digits"
  extra_text      | "there's more text after the cycle"
}

// Reads a line such as "R F000 2A". Returns none if it's blank or only a comment.
pub inline fn parse_line(line: [u8]) -> Sample? fails Problem {
  claim terminates

  if parse_compact(line) is some(sample) { sample } else { parse_words(line) }
}

// The value of each hex digit. Any other byte has one that's too large for a digit.
const digit_values: [u32; 256] = list_digit_values()

fn list_digit_values() -> [u32; 256] {
  var values = [u32(16); 256]
  for byte in 0..256 {
    if u8(byte).to_digit(16) is some(digit) { values[byte] = u32(digit) }
  }

  values
}

// A fast path for an access with single spaces and no comment, which is nearly every line.
inline fn parse_compact(line: [u8]) -> Sample? {
  [letter, ' ', a3, a2, a1, a0, ' ', d1, d0] = line else return none
  var number = u32(0), all_digits = u32(0)
  for digit in [a3, a2, a1, a0, d1, d0] {
    number = (number <<% 4) | digit_values[digit]
    all_digits |= digit_values[digit]
  }

  if all_digits > 15 or letter is not 'R' | 'W' { return none }
  strobe: Strobe = if letter == 'R' { :read } else { :write }
  Sample { strobe, address: u16.wrap(number >> 8), byte: u8.wrap(number) }
}

fn parse_words(line: [u8]) -> Sample? fails Problem {
  var words = line.cut('#').0.words()
  first = try words.next()
  sample = match first {
    ['-'] => idle
    ['R'] | ['W'] => {
      address = parse_hex(words.next(), 4) else fail Problem.bad_address
      byte = parse_hex(words.next(), 2) else fail Problem.bad_byte
      Sample {
        strobe: if first[0] == 'R' { :read } else { :write },
        address: u16.of(address) else fail Problem.bad_address,
        byte: u8.of(byte) else fail Problem.bad_byte,
      }
    }
    else => fail Problem.bad_strobe
  }

  if words.next() is not none { fail Problem.extra_text }
  sample
}

// The width is exact so that a line that was cut short isn't read as a smaller number.
pub fn parse_hex(word: [u8]?, width: Int) -> Int? {
  digits = try word
  if digits.size == width { digits.parse_digits(16) } else { none }
}

pub const record_size = 4

// Reads one cycle of a logic analyzer's dump: the address (low byte first), the data, and a byte
// whose bits 0 and 1 are the read and write strobes. Its other bits are spare channels.
pub fn parse_record(record: [u8]) -> Sample {
  require record.size == record_size

  strobe: Strobe = match record[3] & 3 {
    0 => return idle
    1 => :read
    2 => :write
    else => :both
  }

  Sample { strobe, address: record.load_le16(0), byte: record[2] }
}
