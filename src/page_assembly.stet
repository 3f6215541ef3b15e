// Writes an instruction as its bytes and as assembly text.
part of page

fn Page.add_bytes(edit self, done: Executed) {
  @add_byte(done.instruction.opcode)
  for index in 1..done.instruction.form.size {
    @text.push(' ')
    @add_byte(done.operand.le_bytes()[index - 1])
  }
}

fn Page.add_assembly(edit self, done: Executed) {
  proved require done.instruction.form.size != 2 or done.operand <= 0xFF

  @text.extend(done.instruction.mnemonic)
  match done.instruction.form {
    :implied | :multiply | :push | :pop | :leave_call | :leave_interrupt | :interrupt => {}
    :load_by_pointer | :store_by_pointer => @text.extend(" (P)")
    :immediate => {
      @text.extend(" #$")
      @add_byte(u8(done.operand))
    }
    :wide_immediate => {
      @text.extend(" #$")
      @add_word(done.operand)
    }
    :load | :store | :modify | :jump | :call => {
      @text.extend(" $")
      @add_word(done.operand)
    }
    :branch => {
      @text.extend(" $")
      @add_word(isa.branch_target(done.address +% u16(Form.branch.size), u8(done.operand)))
    }
  }
}
