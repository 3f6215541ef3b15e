// Follows which CALLs and interrupts are open. Its memory is bounded, and its work for each cycle
// doesn't depend on how deep they go.
import ./address
import ./capture { Cycle }
import ./decoder { Verdict }
import ./isa { Source }

pub type Callee = routine(u16) | handler(Source)

// A CALL or an interrupt that surely ran. `from` is the address on its line. It pushed its return
// address into the slots `high` and `low` of the stack's page.
pub data Call { callee: Callee, from: u16, first: Cycle, last: Cycle, high: u8, low: u8 }

// The call whose line ends in the verdict's cycle, if there's one that has no `?`.
inline fn certain_call(verdict: Verdict) -> Call? {
  if not verdict.opinion.is_event_certain { return none }
  event = try verdict.opinion.events.first()
  callee: Callee = match event {
    :executed(done) if done.instruction is :call => :routine(done.operand)
    :interrupt(source) => :handler(source)
    else => return none
  }

  samples = verdict.samples.last_items(event.steps().size)
  push = event.steps().find(:push_high) else panic("a call pushes its return address")
  (high, low) = (samples[push], samples[push + 1])
  Call {
    callee,
    from: if event is :executed(done) { done.address } else { address.word(low.byte, high.byte) },
    first: verdict.cycle - (samples.size - 1),
    last: verdict.cycle,
    high: u8.wrap(high.address),
    low: u8.wrap(low.address),
  }
}

const stack_size = 256
const not_yet = Int.max_value()

// `owner` is the last cycle of the latest call whose return address went into this byte of the
// stack, and `closed` is the first cycle since then that wrote or popped it.
data Slot { owner: Int = 0, closed: Int = 0 }

// `all_closed` is the first cycle since the latest call that has a reset or is unexplained.
data Stack { slots: [Slot; stack_size] = [Slot {}; stack_size], all_closed: Int = not_yet }

// Whether no cycle before this one has closed the call.
inline fn Stack.holds(self, call: Call, cycle: Int) -> Bool {
  (high, low) = (@slots[call.high], @slots[call.low])
  high.owner == call.last
    and low.owner == call.last
    and cycle <= min(@all_closed, min(high.closed, low.closed))
}

// A hit is only known at its last cycle, by when it may have closed some of its own callers. So
// closing a call just notes the cycle, and the call is swept out of the list later.
pub type Calls { calls: List<Call> = [], stack: Stack = Stack {} }

pub fn Calls.new() -> Calls { Calls {} }

pub inline fn Calls.add(edit self, verdict: Verdict) {
  (sample, opinion) = (verdict.sample(), verdict.opinion)
  if opinion.labels.has(:unexplained) or opinion.events.has(:reset) {
    @stack.all_closed = min(@stack.all_closed, verdict.cycle)
  }

  if sample.address >> 8 == isa.stack_page
      and (sample.strobe is :write or opinion.labels.has(:pop)) {
    edit slot = @stack.slots[u8.wrap(sample.address)]
    slot.closed = min(slot.closed, verdict.cycle)
  }

  if certain_call(verdict) is some(call) { @open(call) }
}

// Every reading has this call, so no later line begins before it ends, or needs what's closed by
// now.
fn Calls.open(edit self, call: Call) {
  if replace(edit @stack.all_closed, not_yet) != not_yet { @calls.clear() }

  // No two open calls share a slot, so this frees at least half of the list.
  if @calls.size >= 2 * stack_size { @sweep(not_yet) }
  @calls.push(call)
  @stack.slots[call.high] = Slot { owner: call.last, closed: not_yet }
  @stack.slots[call.low] = Slot { owner: call.last, closed: not_yet }
}

// Forgets the calls that were closed before the cycle.
fn Calls.sweep(edit self, cycle: Int) { @calls.retain(call => @stack.holds(call, cycle)) }

// Visits the calls that were open just before a line's first cycle, innermost first. Lines have to
// be asked about in their order, and before the verdict on their last cycle is added.
pub inline fn Calls.each_open(edit self, first: Cycle, visit: fn(Call)) {
  @sweep(first - isa.most_steps)  // A later line may begin a little earlier than this one.
  for call in reverse @calls {
    if call.last < first and @stack.holds(call, first) { visit(call) }
  }
}
