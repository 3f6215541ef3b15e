// Writes numbers straight into the page, since every line has several.
part of page

const hex_digits: [u8] = "0123456789ABCDEF".bytes

fn Page.add_byte(edit self, byte: u8) {
  @text.extend([hex_digits[byte >> 4], hex_digits[byte & 15]])
}

fn Page.add_word(edit self, word: u16) {
  for byte in word.be_bytes() { @add_byte(byte) }
}

// Adds the one character, and then the number, aligned to the right.
fn Page.add_decimal(edit self, lead: u8, number: Int, width: Int) {
  proved require number >= 0, 0 < width < 20

  var digits = [u8(' '); 20], start = digits.size, left = u64(number)
  loop {
    invariant 2 <= start <= 20 and left < 10.power(start - 1)

    start -= 1
    digits[start] = '0' + u8(left % 10)
    left /= 10
    if left == 0 { break }
  }

  from = min(start, digits.size - width) - 1
  digits[from] = lead
  @text.extend(digits[from..])
}
