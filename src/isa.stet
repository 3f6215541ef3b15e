// The K8's instructions, and what each one does in each of its cycles. PROCESSOR.md is the source.

pub const stack_page = 0x01
pub const reset_address: u16 = 0xF000

// What the processor does in one cycle.
pub type Step =
  | take_opcode
  | take_low  // These two take the bytes of the operand.
  | take_high
  | work
  | read_operand  // These two go to the address in the operand.
  | write_operand
  | read_pointer  // These two go to the address in P, which the bus doesn't otherwise show.
  | write_pointer
  | push_byte
  | pop_byte
  | push_high  // These four move a return address.
  | push_low
  | pop_low
  | pop_high
  | vector_low
  | vector_high
  | branch  // This acts as `jump` or as `work`, depending on a flag.
  | jump

pub fn Step.takes_byte(self) -> Bool { self is :take_opcode | :take_low | :take_high }

// Any other step leaves the bus to the prefetcher.
pub fn Step.has_bus(self) -> Bool { not (@takes_byte() or self is :work | :branch | :jump) }

// Instructions of one form look alike on the bus. `size` counts the opcode and the operand.
pub table Form     | size: u8 {
  implied          | 1
  multiply         | 1
  immediate        | 2
  wide_immediate   | 3
  load             | 3
  store            | 3
  modify           | 3
  load_by_pointer  | 1
  store_by_pointer | 1
  push             | 1
  pop              | 1
  branch           | 2
  jump             | 3
  call             | 3
  leave_call       | 1
  leave_interrupt  | 1
  interrupt        | 0
}

fn list_steps(form: Form) -> List<Step> {
  match form {
    :implied => [:take_opcode, :work]
    :multiply => [:take_opcode, :work, :work, :work, :work]
    :immediate => [:take_opcode, :take_low]
    :wide_immediate => [:take_opcode, :take_low, :take_high]
    :load => [:take_opcode, :take_low, :take_high, :read_operand]
    :store => [:take_opcode, :take_low, :take_high, :write_operand]
    :modify => [:take_opcode, :take_low, :take_high, :read_operand, :work, :write_operand]
    :load_by_pointer => [:take_opcode, :read_pointer]
    :store_by_pointer => [:take_opcode, :write_pointer]
    :push => [:take_opcode, :push_byte]
    :pop => [:take_opcode, :pop_byte]
    :branch => [:take_opcode, :take_low, :branch]
    :jump => [:take_opcode, :take_low, :take_high, :jump]
    :call => [:take_opcode, :take_low, :take_high, :push_high, :push_low, :jump]
    :leave_call => [:take_opcode, :pop_low, :pop_high, :jump]
    :leave_interrupt => [:take_opcode, :pop_byte, :pop_low, :pop_high, :jump]
    :interrupt => [:work, :push_high, :push_low, :push_byte, :vector_low, :vector_high, :jump]
  }
}

const steps_by_form: List<List<Step>> = Form.all.map(form => list_steps(form))

pub fn Form.steps(self) -> [Step] { steps_by_form[Int(self)] }

pub const most_steps = steps_by_form.map(steps => steps.size).max() else panic("there are forms")

pub table Instruction | opcode: u8 | mnemonic: Str | form: Form {
  nop                 | 0x00       | "NOP"         | :implied
  ina                 | 0x01       | "INA"         | :implied
  dea                 | 0x02       | "DEA"         | :implied
  tab                 | 0x03       | "TAB"         | :implied
  tba                 | 0x04       | "TBA"         | :implied
  inp                 | 0x05       | "INP"         | :implied
  ei                  | 0x06       | "EI"          | :implied
  di                  | 0x07       | "DI"          | :implied
  mul                 | 0x08       | "MUL"         | :multiply
  lda_constant        | 0x10       | "LDA"         | :immediate
  add_constant        | 0x11       | "ADD"         | :immediate
  sub_constant        | 0x12       | "SUB"         | :immediate
  and_constant        | 0x13       | "AND"         | :immediate
  cmp_constant        | 0x14       | "CMP"         | :immediate
  ldp                 | 0x18       | "LDP"         | :wide_immediate
  lda_memory          | 0x20       | "LDA"         | :load
  add_memory          | 0x21       | "ADD"         | :load
  sub_memory          | 0x22       | "SUB"         | :load
  and_memory          | 0x23       | "AND"         | :load
  cmp_memory          | 0x24       | "CMP"         | :load
  sta_memory          | 0x28       | "STA"         | :store
  inc                 | 0x2A       | "INC"         | :modify
  dec                 | 0x2B       | "DEC"         | :modify
  lda_pointer         | 0x30       | "LDA"         | :load_by_pointer
  sta_pointer         | 0x31       | "STA"         | :store_by_pointer
  psh                 | 0x32       | "PSH"         | :push
  pop                 | 0x33       | "POP"         | :pop
  beq                 | 0x40       | "BEQ"         | :branch
  bne                 | 0x41       | "BNE"         | :branch
  bcs                 | 0x42       | "BCS"         | :branch
  bcc                 | 0x43       | "BCC"         | :branch
  jmp                 | 0x50       | "JMP"         | :jump
  call                | 0x51       | "CALL"        | :call
  ret                 | 0x52       | "RET"         | :leave_call
  rti                 | 0x53       | "RTI"         | :leave_interrupt
}

const by_opcode: List<Instruction?> = List.filled_by(256, opcode => {
  Instruction.all.first_where(instruction => instruction.opcode == opcode)
})

// Returns none for an opcode that isn't defined.
pub fn decode(opcode: u8) -> Instruction? {
  claim if result is some(instruction) { instruction.opcode == opcode }

  by_opcode[opcode]
}

// `next` is the address of the instruction after the branch.
pub fn branch_target(next: u16, offset: u8) -> u16 { next +% u16.wrap(i8.wrap(offset)) }

pub table Source | vector: u16 {
  timer          | 0xFFFA
  door           | 0xFFFC
  overheat       | 0xFFFE
}

pub fn source_with_vector(address: u16) -> Source? {
  Source.all.first_where(source => source.vector == address)
}
