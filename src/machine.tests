// A whole K8 for the tests, which makes captures and knows the truth about each cycle. It's written
// from PROCESSOR.md, and deliberately shares no table or rule with the decoder.
import random
import ./candidate { Event }
import ./capture { Sample }

pub type Role = opcode | operand | discarded | queued | read | write | push | pop | vector | idle

// `settled` is the cycle in which the role became known, which for a fetch is a later one.
pub data Cycle { sample: Sample, role: Role, settled: Int, overwritten: u8? = none }

// An instruction, or an interrupt or a reset if it has no bytes. `fetched` is the first cycle
// that's about it, and its steps are the cycles from `first` to `last`.
pub data Action {
  fetched: Int,
  first: Int,
  last: Int,
  address: u16,
  bytes: List<u8>,
  jumped: Bool,
  vector: u16? = none,
}

pub fn Action.is_reset(self) -> Bool { @bytes.is_empty() and @vector is none }

pub type Machine {
  pub readonly cycles: List<Cycle> = [],
  pub readonly actions: List<Action> = [],
  pub readonly abandoned: List<Action> = [],  // These are as they would have been, but for a reset.
  pub memory: List<u8>,
  queue: List<Int> = [],  // These are the cycles that fetched the waiting bytes.
  fetch_address: u16 = 0xF000,
  pc: u16 = 0xF000,
  taken: List<u8> = [],
  jumped: Bool = false,
  a: u8 = 0,
  b: u8 = 0,
  p: u16 = 0,
  s: u8 = 0xFF,
  zero: Bool = false,
  carry: Bool = false,
  allows_interrupts: Bool = false,
}

// Each part is an address and the bytes that go there.
pub fn with_program(parts: [(Int, List<u8>)]) -> Machine {
  var memory = List.filled(1 << 16, u8(0))
  for (address, bytes) in parts { memory[address..address + bytes.size].copy_from(bytes) }
  Machine { memory }
}

const opcode_runs = [
  (0x00, 0x08),
  (0x10, 0x14),
  (0x18, 0x18),
  (0x20, 0x24),
  (0x28, 0x28),
  (0x2A, 0x2B),
  (0x30, 0x33),
  (0x40, 0x43),
  (0x50, 0x53),
]

fn is_defined(opcode: u8) -> Bool { opcode_runs.any(((low, high)) => low <= opcode <= high) }

// Kinds of code that are hard on a decoder. With `only_opcodes`, every byte is a valid opcode, so
// the code makes sense from any starting point. With `odd_operands`, it branches backward, wraps
// around the address space, and reads the vectors and the stack as data. With `resets`, it's reset
// in any cycle, and also reads $F000, jumps there and runs into it.
pub type Code = only_opcodes | odd_operands | resets

const bytes_near_reset: [u8] = [0x00, 0x00, 0x00, 0xF0, 0xF0, 0xF0, 0xEF, 0xFC, 0xFE, 0xFF, 0x30]
const odd_bytes: [u8] = [0x00, 0x01, 0x02, 0x7F, 0x80, 0xFA, 0xFB, 0xFC, 0xFE, 0xFF, 0xFF, 0xFF]

fn random_opcode(edit rng: random.Rng) -> u8 {
  loop {
    byte = u8(rng.below(0x54))
    if is_defined(byte) { return byte }
  }
}

fn random_byte(code: Code, edit rng: random.Rng) -> u8 {
  if code is :only_opcodes { return random_opcode(edit rng) }
  if code is :resets { return bytes_near_reset[rng.below(bytes_near_reset.size)] }
  if rng.below(4) == 0 { u8(rng.below(256)) } else { odd_bytes[rng.below(odd_bytes.size)] }
}

// Runs random code with random interrupts.
pub fn random_run(seed: Int, cycles: Int, code: Code = :only_opcodes) -> Machine {
  var rng = random.new(seed), pattern = List<u8>()
  while pattern.size < 509 { pattern.push(random_byte(code, edit rng)) }

  var memory = List<u8>()
  while memory.size < 1 << 16 { memory.extend(pattern) }
  memory.truncate(1 << 16)

  var machine = Machine { memory, allows_interrupts: true }
  while machine.cycles.size < cycles {
    if rng.below(2) == 0 { machine.wait_for_opcode() }
    if code is not :only_opcodes and (rng.below(2) == 0 or not is_defined(machine.next_opcode())) {
      machine.replace_next_opcode(random_opcode(edit rng))
    }

    // The program may have overwritten itself with an undefined opcode. Interrupt it if so.
    if rng.below(20) == 0 or not is_defined(machine.next_opcode()) {
      machine.interrupt(u16(0xFFFA + 2 * rng.below(3)))
    } else {
      machine.run_instruction()
    }

    while code is :resets and rng.below(8) == 0 {
      last = machine.actions[machine.actions.size - 1]
      machine.reset_at(last.first + 1 + rng.below(last.last - last.first + 1))
    }
  }

  machine
}

pub fn Machine.samples(self) -> List<Sample> { @cycles.map(cycle => cycle.sample) }

pub fn Machine.is_action(self, event: Event, action: Action) -> Bool {
  match event {
    :reset => action.is_reset()
    :interrupt(source) => action.vector == source.vector
    :executed(done) => {
      bytes = [done.instruction.opcode, u8.wrap(done.operand), u8(done.operand >> 8)]
      (done.address, done.jumped) == (action.address, action.jumped)
        and bytes[..done.instruction.form.size] == action.bytes
    }
  }
}

pub fn Machine.run_until(edit self, cycle: Int) {
  while @cycles.size < cycle { @run_instruction() }
}

pub fn Machine.interrupt(edit self, vector: u16) {
  (first, address) = (@cycles.size, @pc)
  @work()
  @push_word(address)
  @push(u8(Int(@zero) + 2 * Int(@carry) + 4 * Int(@allows_interrupts)))
  @allows_interrupts = false
  low = @load(vector, :vector)
  high = @load(vector + 1, :vector)
  @jump(word(low, high))
  last = @cycles.size - 1
  @actions.push(Action { fetched: first, first, last, address, bytes: [], jumped: true, vector })
}

// The cycle may be partway through the last action, whose later cycles are then undone.
pub fn Machine.reset_at(edit self, cycle: Int) {
  for undone in reverse @cycles.split_off(cycle) {
    if undone.overwritten is some(byte) { @memory[undone.sample.address] = byte }
  }

  for edit kept in @cycles {
    if kept.role is :queued or kept.settled >= cycle {
      (kept.role, kept.settled) = (:discarded, cycle)
    }
  }

  @abandoned.append(@actions.filter(action => action.last >= cycle))
  @actions.retain(action => action.last < cycle)
  @actions.push(Action {
    fetched: cycle,
    first: cycle,
    last: cycle,
    address: 0xF000,
    bytes: [],
    jumped: false,
  })

  self = Machine { cycles: @cycles, actions: @actions, abandoned: @abandoned, memory: @memory }
  @wait_for_opcode()
}

pub fn Machine.run_instruction(edit self) {
  @wait_for_opcode()
  (fetched, first, address) = (@queue[0], @cycles.size, @pc)
  @taken = []
  @jumped = false
  @execute(@take_byte(:opcode))
  last = @cycles.size - 1
  @actions.push(Action { fetched, first, last, address, bytes: @taken, jumped: @jumped })
}

fn Machine.wait_for_opcode(edit self) {
  if @queue.is_empty() { @work() }
}

fn Machine.execute(edit self, opcode: u8) {
  match opcode {
    0x00..=0x07 => {
      @work()
      match opcode {
        0x01 => @set_a(@a +% 1)
        0x02 => @set_a(@a -% 1)
        0x03 => @b = @a
        0x04 => @set_a(@b)
        0x05 => @p +%= 1
        0x06 | 0x07 => @allows_interrupts = opcode == 0x06
        else => {}
      }
    }
    0x08 => {
      for _ in 0..4 { @work() }
      @set_a(u8((Int(@a) * Int(@b)) >> 8))
    }
    0x10..=0x14 => @calculate(opcode - 0x10, @take_byte(:operand))
    0x18 => @p = @take_word()
    0x20..=0x24 => @calculate(opcode - 0x20, @load(@take_word(), :read))
    0x28 => @store(@take_word(), @a, :write)
    0x2A | 0x2B => {
      address = @take_word()
      value = @load(address, :read) +% if opcode == 0x2A { 1 } else { 0xFF }
      @work()
      @store(address, value, :write)
      @zero = value == 0
    }
    0x30 => @set_a(@load(@p, :read))
    0x31 => @store(@p, @a, :write)
    0x32 => @push(@a)
    0x33 => @set_a(@pop())
    0x40..=0x43 => {
      offset = Int(@take_byte(:operand))
      target = u16.wrap(Int(@pc) + if offset < 128 { offset } else { offset - 256 })
      if [@zero, not @zero, @carry, not @carry][opcode - 0x40] { @jump(target) } else { @work() }
    }
    0x50 | 0x51 => {
      target = @take_word()
      if opcode == 0x51 { @push_word(@pc) }
      @jump(target)
    }
    0x52 | 0x53 => {
      if opcode == 0x53 {
        flags = @pop()
        (@zero, @carry, @allows_interrupts) = (flags & 1 != 0, flags & 2 != 0, flags & 4 != 0)
      }

      low = @pop()
      high = @pop()
      @jump(word(low, high))
    }
    else => panic("the test program ran an undefined opcode")
  }
}

// The operations are numbered as their opcodes are: LDA, ADD, SUB, AND, CMP.
fn Machine.calculate(edit self, operation: u8, value: u8) {
  answer = [value, @a +% value, @a -% value, @a & value, @a -% value][operation]
  if operation == 1 { @carry = answer < value }
  if operation == 2 or operation == 4 { @carry = @a < value }
  if operation == 4 { @zero = answer == 0 } else { @set_a(answer) }
}

fn Machine.set_a(edit self, value: u8) { (@a, @zero) = (value, value == 0) }

fn word(low: u8, high: u8) -> u16 { u16(low) + 256 * u16(high) }

fn Machine.next_opcode(self) -> u8 {
  if @queue.first() is some(cycle) { @cycles[cycle].sample.byte } else { @memory[@pc] }
}

// Nothing has depended on that byte yet, so it's as if memory had held this one.
fn Machine.replace_next_opcode(edit self, opcode: u8) {
  @memory[@pc] = opcode
  if @queue.first() is some(cycle) { @cycles[cycle].sample.byte = opcode }
}

fn Machine.record(edit self, sample: Sample, role: Role) {
  @cycles.push(Cycle { sample, role, settled: @cycles.size })
}

// One cycle that leaves the bus to the prefetcher.
fn Machine.work(edit self) {
  if @queue.size == 4 { return @record(capture.idle, :idle) }
  @queue.push(@cycles.size)
  _ = @load(@fetch_address, :queued)
  @fetch_address +%= 1
}

fn Machine.settle_oldest(edit self, role: Role) -> u8 {
  cycle = @queue.remove(0)
  @cycles[cycle].role = role
  @cycles[cycle].settled = @cycles.size - 1
  @cycles[cycle].sample.byte
}

fn Machine.take_byte(edit self, role: Role) -> u8 {
  expect not @queue.is_empty()
  @work()
  byte = @settle_oldest(role)
  @taken.push(byte)
  @pc +%= 1
  byte
}

fn Machine.take_word(edit self) -> u16 {
  low = @take_byte(:operand)
  word(low, @take_byte(:operand))
}

fn Machine.jump(edit self, target: u16) {
  @work()
  while not @queue.is_empty() { _ = @settle_oldest(:discarded) }
  (@pc, @fetch_address, @jumped) = (target, target, true)
}

fn Machine.load(edit self, address: u16, role: Role) -> u8 {
  @record(Sample { strobe: :read, address, byte: @memory[address] }, role)
  @memory[address]
}

fn Machine.store(edit self, address: u16, byte: u8, role: Role) {
  @record(Sample { strobe: :write, address, byte }, role)
  @cycles[@cycles.size - 1].overwritten = replace(edit @memory[address], byte)
}

fn Machine.push(edit self, byte: u8) {
  @store(word(@s, 1), byte, :push)
  @s -%= 1
}

fn Machine.push_word(edit self, value: u16) {
  @push(u8(value >> 8))
  @push(u8.wrap(value))
}

fn Machine.pop(edit self) -> u8 {
  @s +%= 1
  @load(word(@s, 1), :pop)
}

test "a branch over one byte, worked by hand" {
  // MUL fills the queue and sets Z. Then BEQ skips INA, and PSH runs.
  var machine = with_program([(0xF000, [0x08, 0x40, 0x01, 0x01, 0x32])])
  machine.run_until(12)
  expect machine.cycles.map(cycle => "{Int(cycle.sample.address).hex(4)} {cycle.role.name}") == [
    "f000 opcode", "f001 opcode", "f002 operand", "f003 discarded", "f004 discarded", "0000 idle",
    "0000 idle", "f005 discarded", "f006 discarded", "f004 opcode", "f005 queued", "01ff push",
  ]
  expect machine.actions.map(action => (action.address, action.last, action.jumped))
    == [(0xF000, 5, false), (0xF001, 8, true), (0xF004, 11, false)]
}

test "random runs reach every opcode" {
  var opcodes = Set<u8>()
  for seed in 0..20 {
    for action in random_run(seed, 400).actions { opcodes.extend(action.bytes.first_items(1)) }
  }

  expect opcodes.size == 35
}

test "odd operands reach the corners of the address space" {
  runs = List.filled_by(20, seed => random_run(seed, 400, :odd_operands))
  actions = runs.flat_map(run => run.actions)
  expect actions.any(action => action.jumped and action.bytes is [0x40..=0x43, 0x80..=0xFF])
  expect actions.any(action => Int(action.address) + action.bytes.size > 1 << 16)

  reads = runs.flat_map(run => run.cycles.filter(cycle => cycle.role is :read))
  expect reads.any(cycle => cycle.sample.address == 0xFFFA)
  expect reads.any(cycle => cycle.sample.address >> 8 == 1)
}

test "a reset within a CALL, worked by hand" {
  var machine = with_program([(0xF000, [0x51, 0x00, 0xE0])])
  machine.run_instruction()
  machine.reset_at(5)
  expect machine.cycles.map(cycle => "{Int(cycle.sample.address).hex(4)} {cycle.role.name}")
    == ["f000 opcode", "f001 operand", "f002 operand", "f003 discarded", "01ff push", "f000 queued"]
  expect machine.actions.map(action => (action.first, action.is_reset())) == [(5, true)]
  expect machine.memory[0x01FE..0x0200] == [0x00, 0xF0]
}

test "runs with resets also reach $F000 in each other way" {
  runs = List.filled_by(100, seed => random_run(seed, 400, :resets))
  actions = runs.flat_map(run => run.actions)
  expect actions.any(action => action.is_reset())
  expect actions.any(action => action.bytes is [0x50, 0x00, 0xF0])
  expect actions.any(action => action.bytes is [0x20..=0x24, 0x00, 0xF0])
  expect actions.any(action => action.address == 0xEFFF)
}
