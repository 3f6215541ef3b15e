test "a line is a read, a write or an idle cycle" {
  expect parse_line("R F000 2A") == Sample { strobe: :read, address: 0xF000, byte: 0x2A }
  expect parse_line("W 01ff 0c") == Sample { strobe: :write, address: 0x01FF, byte: 0x0C }
  expect parse_line("-") == idle
}

test "spacing is free, and comments and blank lines aren't cycles" {
  expect parse_line(" R\tF000   2A # the first fetch") == parse_line("R F000 2A")
  expect parse_line(each("", "  \t", "# R F000 2A")) is none
}

test "a malformed line is refused with the reason" {
  expect parse_line(each("r F000 2A", "RW F000 2A", "F000 2A")) fails :bad_strobe
  expect parse_line(
    each("R", "R F00 2A", "R 0F000 2A", "R +F00 2A", "R F0G0 2A")
  ) fails :bad_address
  expect parse_line(each("W F000", "W F000 2", "W F000 2AA", "W F000 -1")) fails :bad_byte
  expect parse_line(each("R F000 2A 00", "- F000 2A")) fails :extra_text
}

test "any access reads back from its line" (is_write: Bool, address: u16, byte: u8) {
  sample = Sample { strobe: if is_write { :write } else { :read }, address, byte }
  expect parse_line("{sample.strobe.symbol} {Int(address).hex(4)} {Int(byte).hex(2)}") == sample
}

test parse_record {
  [0x34, 0x12, 0xAB, 0x01] => Sample { strobe: :read, address: 0x1234, byte: 0xAB }
  [0x34, 0x12, 0xAB, 0xFE] => Sample { strobe: :write, address: 0x1234, byte: 0xAB }
  [0x34, 0x12, 0xAB, 0x03] => Sample { strobe: :both, address: 0x1234, byte: 0xAB }
  [0x34, 0x12, 0xAB, 0xFC] => idle
}

test "the fast path agrees with the plain one, whichever byte of a line is changed" {
  var line = copy "W 9aF0 c7".bytes
  at = each(0..9)
  for byte in 0..256 {
    line[at] = u8(byte)
    if parse_compact(line) is some(sample) { expect parse_words(line) == sample }
  }

  expect parse_compact("W 9aF0 c7") is not none
}
