test "each instruction has an opcode of its own, and no other opcode is defined" {
  for instruction in Instruction.all { expect decode(instruction.opcode) == instruction }
  expect by_opcode.count(entry => entry is not none) == Instruction.all.size
}

test "a form takes as many bytes as its size, and can only jump in its last step" {
  form = each(Form.all)
  steps = form.steps()
  expect steps.count(step => step is :take_opcode | :take_low | :take_high) == form.size
  expect not steps[..steps.size - 1].any(step => step is :jump | :branch)
}

test "a branch goes either way, and wraps around the address space" {
  expect branch_target(0xF010, 0x7F) == 0xF08F
  expect branch_target(0xF010, 0x80) == 0xEF90
  expect branch_target(0xFFFF, 0x02) == 0x0001
  expect branch_target(0x0000, 0xFE) == 0xFFFE
}

expect source_with_vector(0xFFFC) == :door
expect source_with_vector(0xFFFB) is none
