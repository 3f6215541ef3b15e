// What a search looks for.
import bitset { BitSet }
import ./candidate { Event }
import ./capture { Sample, parse_hex }
import ./isa { Source }

// Both ends are included.
pub data Range { low: u16, high: u16 } where low <= high

// A term with no byte, or no source, matches any.
pub type Term =
  | read(Range, u8?)
  | write(Range, u8?)
  | at(Range)
  | reset
  | interrupt(Source?)
  | unexplained

spec fn Range.has(self, address: u16) -> Bool { @low <= address <= @high }

spec fn Term.matches_access(self, sample: Sample) -> Bool {
  match (self, sample.strobe) {
    (:read(range, byte), :read) | (:write(range, byte), :write) =>
      range.has(sample.address) and (byte is none or byte == sample.byte)
    else => false
  }
}

// Whether the term matches the event, whatever its data.
spec fn Term.names(self, event: Event) -> Bool {
  match (self, event) {
    (:at(range), :executed(done)) => range.has(done.address)
    (:interrupt(wanted), :interrupt(source)) => wanted is none or wanted == source
    (:reset, :reset) => true
    else => false
  }
}

pub table Problem | message: LogLine {
  unknown_term    | "expected read:, write:, at:, reset, interrupt or unexplained"
  unknown_source  | "expected the source timer, door or overheat"
  bad_range       | "expected an address of four hex digits, or two with - between them"
  backward_range  | "the range ends before it begins"
  bad_byte        | "expected a byte of two hex digits after ="
}

// Reads a term such as "write:C000-C0FF=01".
pub fn parse_term(text: Str) -> Term fails Problem {
  match text.cut(':') {
    ("read", some(access)) => :read(parse_range(access.cut('=').0), parse_byte(access))
    ("write", some(access)) => :write(parse_range(access.cut('=').0), parse_byte(access))
    ("at", some(range)) => :at(parse_range(range))
    ("reset", none) => :reset
    ("interrupt", none) => :interrupt(none)
    ("interrupt", some(name)) => :interrupt(Source.from_name(name) else fail Problem.unknown_source)
    ("unexplained", none) => :unexplained
    else => fail Problem.unknown_term
  }
}

fn parse_range(text: Str) -> Range fails Problem {
  (first, last) = text.cut('-')
  (low, high) = (parse_address(first), parse_address(last else first))
  if low > high { fail Problem.backward_range }
  Range { low, high }
}

fn parse_address(text: Str) -> u16 fails Problem {
  number = parse_hex(text.bytes, 4) else fail Problem.bad_range
  u16.of(number) else fail Problem.bad_range
}

fn parse_byte(access: Str) -> u8? fails Problem {
  digits = try access.cut('=').1
  number = parse_hex(digits.bytes, 2) else fail Problem.bad_byte
  u8.of(number) else fail Problem.bad_byte
}

// The terms are merged into sets, so that a search with many is as fast as a search with one.
pub type Query {
  reads: BitSet = BitSet(),  // These two hold an `access_key` for each address of each term.
  writes: BitSet = BitSet(),
  opcode_addresses: BitSet = BitSet(),
  sources: List<Source> = [],
  finds_resets: Bool = false,
  pub readonly finds_unexplained: Bool = false,
}

// Each byte has an address space to itself, after the one that stands for any byte.
fn access_key(address: u16, byte: u8?) -> Size {
  if byte is some(exact) { (Int(exact) + 1) * 0x10000 + address } else { address }
}

pub fn Query.new() -> Query {
  claim every sample: Sample { not result.matches_access(sample) }
  claim every event: Event { not result.names(event) }
  claim not result.finds_unexplained

  Query {}
}

pub fn Query.add(edit self, term: Term) {
  // It then matches just what it did before, and what the term does.
  claim every sample: Sample {
    @matches_access(sample) == ((old self).matches_access(sample) or term.matches_access(sample))
  }

  claim every event: Event {
    @names(event) == ((old self).names(event) or term.names(event))
  }

  claim @finds_unexplained == (old @finds_unexplained or term is :unexplained)

  match term {
    :read(range, byte) => add_range(edit @reads, range, byte)
    :write(range, byte) => add_range(edit @writes, range, byte)
    :at(range) => add_range(edit @opcode_addresses, range, none)
    :reset => @finds_resets = true
    :interrupt(none) => @sources = copy Source.all
    :interrupt(some(source)) => _ = @sources.push_unique(source)
    :unexplained => @finds_unexplained = true
  }
}

fn add_range(edit keys: BitSet, range: Range, byte: u8?) {
  _ = keys.add_range(access_key(range.low, byte), access_key(range.high, byte) + 1)
}

inline fn has_access(keys: BitSet, sample: Sample) -> Bool {
  keys.has(access_key(sample.address, none)) or keys.has(access_key(sample.address, sample.byte))
}

pub inline fn Query.matches_access(self, sample: Sample) -> Bool {
  match sample.strobe {
    :read => has_access(@reads, sample)
    :write => has_access(@writes, sample)
    :idle | :both => false
  }
}

inline fn Query.names(self, event: Event) -> Bool {
  match event {
    :executed(done) => @opcode_addresses.has(done.address)
    :interrupt(source) => @sources.has(source)
    :reset => @finds_resets
  }
}

// Whether the event's line matches. It has a sample for each step, but only shows those of data.
pub inline fn Query.matches_event(self, event: Event, samples: [Sample]) -> Bool {
  proved require samples.size == event.steps().size
  claim result
    == (@names(event)
      or any index, step in event.steps() { step.has_bus() and @matches_access(samples[index]) })

  if @names(event) { return true }
  for index, step in event.steps() {
    if step.has_bus() and @matches_access(samples[index]) { return true }
  }

  false
}
