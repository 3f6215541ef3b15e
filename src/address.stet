// What a capture has shown of an address. That's all of it, except in a capture's first cycles.
must not panic

pub type Address =
  | exactly(u16)
  | from(u16)  // It's one of the 256 that begin here.
  | ending_in(u8)
  | unknown

// A byte is none if it hasn't been seen.
pub fn Address.of_bytes(low: u8?, high: u8?) -> Address {
  claim every address: u16 {
    result.may_be(address)
      == ((low is none or low == address % 256) and (high is none or high == address / 256))
  }

  match (low, high) {
    (some(offset), some(page)) => :exactly(word(offset, page))
    (none, some(page)) => :from(word(0, page))
    (some(offset), none) => :ending_in(offset)
    (none, none) => :unknown
  }
}

pub fn word(low: u8, high: u8) -> u16 { u16(low) + 256 * u16(high) }

pub inline fn Address.may_be(self, address: u16) -> Bool {
  match self {
    :exactly(known) => address == known
    :from(first) => address -% first < 256
    :ending_in(low) => u8.wrap(address) == low
    :unknown => true
  }
}

pub inline fn Address.plus(self, offset: Int) -> Address {
  claim every address: u16 {
    result.may_be(address +% u16.wrap(offset)) == @may_be(address)
  }

  match self {
    :exactly(known) => :exactly(known +% u16.wrap(offset))
    :from(first) => :from(first +% u16.wrap(offset))
    :ending_in(low) => :ending_in(low +% u8.wrap(offset))
    :unknown => :unknown
  }
}

// What's known once the high byte has been seen, or none if it can't be that. A high byte is pushed
// first, so this gains nothing from an address that's only known in part.
pub fn Address.with_high(self, high: u8) -> Address? {
  :exactly(known) = self else return Address.of_bytes(none, high)
  if known >> 8 == high { self } else { none }
}

// What's known once the low byte has been seen, or none if it can't be that.
pub fn Address.with_low(self, low: u8) -> Address? {
  claim every address: u16 {
    (result is some(known) and known.may_be(address)) == (@may_be(address) and address % 256 == low)
  }

  match self {
    :exactly(known) => if u8.wrap(known) == low { self } else { none }
    :from(first) => Address.exactly(first +% u16(low -% u8.wrap(first)))
    :ending_in(known) => if known == low { self } else { none }
    :unknown => Address.ending_in(low)
  }
}
