// The samples of a capture, and how they're written down.
must not panic

pub table Strobe | symbol: Str {
  idle           | "-"
  read           | "R"
  write          | "W"
  both           | "X"  // The processor never does this, but a probe that has slipped can show it.
}

// The bus during one cycle. The lines float when it's idle, so then the address and byte are 0.
pub data Sample { strobe: Strobe, address: u16, byte: u8 }

pub const idle = Sample { strobe: :idle, address: 0, byte: 0 }

pub table Problem | message: LogLine {
  bad_strobe      | "a cycle begins with R, W or -"
  bad_address     | "expected an address of four hex digits"
  bad_byte        | "expected a data byte of two hex digits"
  extra_text      | "there's more text after the cycle"
}

// Reads a line such as "R F000 2A". Returns none if it's blank or only a comment.
pub fn parse_line(line: [u8]) -> Sample? fails Problem {
  var words = line.cut('#').0.words()
  first = try words.next()
  sample = match first {
    ['-'] => idle
    ['R'] | ['W'] => {
      address = parse_hex(words.next(), 4) else fail Problem.bad_address
      byte = parse_hex(words.next(), 2) else fail Problem.bad_byte
      Sample {
        strobe: if first[0] == 'R' { :read } else { :write },
        address: u16.of(address) else fail Problem.bad_address,
        byte: u8.of(byte) else fail Problem.bad_byte,
      }
    }
    else => fail Problem.bad_strobe
  }

  if words.next() is not none { fail Problem.extra_text }
  sample
}

// The width is exact so that a line that was cut short isn't read as a smaller number.
fn parse_hex(word: [u8]?, width: Int) -> Int? {
  digits = try word
  if digits.size == width { digits.parse_digits(16) } else { none }
}

pub const record_size = 4

// Reads one cycle of a logic analyzer's dump: the address (low byte first), the data, and a byte
// whose bits 0 and 1 are the read and write strobes. Its other bits are spare channels.
pub fn parse_record(record: [u8]) -> Sample {
  require record.size == record_size

  strobe: Strobe = match record[3] & 3 {
    0 => return idle
    1 => :read
    2 => :write
    else => :both
  }

  Sample { strobe, address: record.load_le16(0), byte: record[2] }
}
