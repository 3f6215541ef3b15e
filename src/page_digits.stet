// Writes numbers straight into the page, since every line has several.
part of page

const hex_digits: [u8] = "0123456789ABCDEF".bytes

const hex_pairs: List<[u8; 2]> =
  List.filled_by(256, byte => [hex_digits[byte / 16], hex_digits[byte % 16]])

fn Page.add_byte(edit self, byte: u8) { @text.extend(hex_pairs[byte]) }

fn Page.add_word(edit self, word: u16) {
  (high, low) = (hex_pairs[word >> 8], hex_pairs[word & 0xFF])
  @text.extend([high[0], high[1], low[0], low[1]])
}

// Adds the one character, and then the number, aligned to the right.
fn Page.add_decimal(edit self, lead: u8, number: Int, width: Int) {
  proved require number >= 0, 0 < width < 20

  var digits = [u8(' '); 20], start = digits.size, left = u64(number)
  loop {
    invariant 2 <= start <= 20 and left < 10.power(start - 1)

    start -= 1
    digits[start] = '0' + u8(left % 10)
    left /= 10
    if left == 0 { break }
  }

  from = min(start, digits.size - width) - 1
  digits[from] = lead
  @text.extend(digits[from..])
}
