// What a bus cycle was for.
import ./queue { Depth, Slot }

// The first four are the fates of a fetched byte. It's `queued` if the capture ends too soon to
// say.
pub type Label =
  | opcode
  | operand
  | discarded
  | queued
  | read
  | write
  | push
  | pop
  | vector
  | idle
  | uncertain
  | unexplained  // The cycle contradicts every reading.

pub type Fate = Label where it is :opcode | :operand | :discarded | :queued

// The labels that the remaining readings give to one cycle.
pub type Labels { bits: u16 = 0 }
  claim @bits < 1 << Label.all.size

pub const no_labels = Labels {}

pub fn Labels.of(label: Label) -> Labels { Labels { bits: u16(1) << Int(label) } }

pub fn Labels.has(self, label: Label) -> Bool { @bits & Labels.of(label).bits != 0 }

pub fn Labels.union(self, other: Labels) -> Labels { Labels { bits: @bits | other.bits } }

pub spec fn Labels.includes(self, other: Labels) -> Bool { @bits | other.bits == @bits }

pub fn Labels.list(self) -> List<Label> { Label.all.filter(label => @has(label)) }

// The cycle's one label.
pub fn Labels.agreed(self) -> Label {
  claim result is :uncertain or self == Labels.of(result)

  if @bits.count_ones() == 1 { Label.all[@bits.trailing_zeros()] } else { :uncertain }
}

// What may become of each byte in a queue: four bits of Labels for each slot, oldest lowest. The
// slots beyond the queue's depth mean nothing.
pub type Fates { bits: u16 = 0 }

pub const no_fates = Fates {}

pub fn Fates.all(fate: Fate) -> Fates { Fates { bits: Labels.of(fate).bits * 0x1111 } }

pub fn Fates.union(self, other: Fates) -> Fates { Fates { bits: @bits | other.bits } }

pub spec fn Fates.includes(self, other: Fates) -> Bool { @bits | other.bits == @bits }

pub fn Fates.of_slot(self, slot: Slot) -> Labels { Labels { bits: (@bits >> (4 * slot)) & 0xF } }

// Whether each byte in a queue of this depth is known to leave it, and in just one way.
pub fn Fates.are_known(self, depth: Depth) -> Bool {
  for slot in 0..depth {
    if @of_slot(slot).agreed() is :uncertain | :queued { return false }
  }

  true
}

// The fates of the queue as it was before its oldest byte was taken.
pub fn Fates.before_taking(self, fate: Fate) -> Fates {
  claim result.of_slot(0) == Labels.of(fate)
  claim every slot in 1..4 { result.of_slot(u8(slot)) == @of_slot(u8(slot - 1)) }

  Fates { bits: (@bits <<% 4) | Labels.of(fate).bits }
}

pub Fates is Equal

pub proof fn more_labels_have(more: Labels, fewer: Labels, label: Label) {
  require more.includes(fewer), fewer.has(label)

  claim more.has(label)
}

pub proof fn more_fates_have(more: Fates, fewer: Fates, slot: Slot, label: Label) {
  require more.includes(fewer), fewer.of_slot(slot).has(label)

  claim more.of_slot(slot).has(label)
}

pub proof fn agreed_is_the_only_one(found: Labels, label: Label) {
  require found.has(label)

  claim found.agreed() is :uncertain or found.agreed() == label
}
