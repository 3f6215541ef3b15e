import ./candidate { Executed }

test parse_term {
  "read:C001"          => :read(Range { low: 0xC001, high: 0xC001 }, none)
  "read:0000-FFFF=fe"  => :read(Range { low: 0, high: 0xFFFF }, 0xFE)
  "write:c000-C0fF=00" => :write(Range { low: 0xC000, high: 0xC0FF }, 0)
  "at:F019-F019"       => :at(Range { low: 0xF019, high: 0xF019 })
  "reset"              => :reset
  "interrupt"          => :interrupt(none)
  "interrupt:overheat" => :interrupt(:overheat)
  "unexplained"        => :unexplained
}

test "a term that's nearly right is refused, for the right reason" {
  expect parse_term(
    each("", "read", "C001", "Reset", "reset:", "unexplained:1", " at:F000")
  ) fails :unknown_term
  expect parse_term(each("interrupt:", "interrupt:Door", "interrupt:door:")) fails :unknown_source
  expect parse_term(
    "at:" + each("", "F00", "0F000", "+F00", "F00G", "F000-", "-F000", "F000=10")
  ) fails :bad_range
  expect parse_term("read:0000-0001-0002") fails :bad_range
  expect parse_term("write:C001-C000") fails :backward_range
  expect parse_term("write:C001=" + each("", "1", "001", "+1", "01=01")) fails :bad_byte
}

fn query_of(terms: [Str]) -> Query {
  var query = Query()
  for term in terms { query.add(parse_term(term)) }
  query
}

test "an access matches at both ends of a range, and only with the term's strobe and byte" {
  query = query_of(["write:C000-C0FF=01", "write:FFFF=FF", "read:FFFE-FFFF"])
  address = each<u16>(0, 0xBFFF, 0xC000, 0xC0FF, 0xC100, 0xFFFE, 0xFFFF)
  sample = Sample { strobe: each(capture.Strobe.all), address, byte: each(0, 1, 2, 0xFF) }
  expected = match (sample.strobe, address, sample.byte) {
    (:write, 0xC000 | 0xC0FF, 1) | (:write, 0xFFFF, 0xFF) | (:read, 0xFFFE | 0xFFFF, _) => true
    else => false
  }

  expect query.matches_access(sample) == expected
}

test "an instruction matches by its opcode's address and its data, and not by a fetch" {
  load = Executed { address: 0xF000, instruction: :lda_memory, operand: 0xC000, jumped: false }
  samples = ["R F001 00", "R F002 C0", "R F003 24", "R C000 B4"].filter_map(
    line => capture.parse_line(line)
  )
  expect query_of([each("at:F000", "read:C000=B4")]).matches_event(:executed(load), samples)
  expect not query_of(["at:F001-FFFF", "read:F000-FFFF", "write:C000", "reset", "interrupt"])
    .matches_event(:executed(load), samples)
}
