import ./capture

// What a line is read as: its cycle, or its problem.
fn read(line: [u8]) -> Text {
  (capture.parse_line(line).map(sample => "{sample}") else "blank") catch problem {
    "{problem.name}"
  }
}

fn read_in_pieces(pieces: [[u8]]) -> List<Text> {
  var splitter = Splitter(), found = List<Text>()
  for piece in pieces { splitter.push(piece, line => found.push(read(line))) }
  splitter.finish(line => found.push(read(line)))
  found
}

// Whole cycles and endings are here often enough that a drawn text has good lines among its bad.
const tokens: List<Str> = [
  "R F000 2A", "W 01ff 0c", "-", "R", "F000", "2A", "0", " ", " ", " \t  ", "#", "\n", "\n", "\r",
  "\r\n",
]

test "a text is read as its whole lines are, wherever it's cut into pieces" (
  choices: List<u8>,
  piece_size: u8,
) {
  text = choices.map(choice => tokens[choice % tokens.size]).join("") + "-"
  expected = text.replace("\r\n", "\n").replace("\r", "\n").split('\n').map(line => read(line))
  expect read_in_pieces(text.bytes.chunks(1 + piece_size % 24).list()) == expected
}

test "a line is read the same wherever it's cut, and whichever byte of it is changed" {
  var line = copy " W  9aF0\tc7  # ".bytes
  line[each(0..line.size)] = each(u8('0'), 'x', ' ', '#', 0)
  for at in 0..line.size {
    expect read_in_pieces([line[..at], line[at..], "\n"]) == [read(line)]
  }
}

test "spacing and comments may be of any length" {
  (gap, comment) = (" ".repeat(100_000), "x".repeat(100_000))
  text = "{gap}R{gap}F000{gap}2A{gap}#{comment}\n-"
  expect read_in_pieces(text.bytes.chunks(4096).list()) == [read("R F000 2A"), read("-")]
}
