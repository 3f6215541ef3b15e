// Follows which CALLs and interrupts are open. Its memory is bounded, and its work for each cycle
// doesn't depend on how deep they go.
import ./address
import ./capture { Cycle }
import ./decoder { Verdict }
import ./isa { Source }
import ./k8 { Run }

pub type Callee = routine(u16) | handler(Source)

// A CALL or an interrupt that surely ran. `from` is the address on its line. It pushed its return
// address into the slots `high` and `low` of the stack's page.
pub data Call { callee: Callee, from: u16, first: Cycle, last: Cycle, high: u8, low: u8 }

// The verdict is certain of this call, and shows its two pushes.
spec fn Call.is_in(self, verdict: Verdict) -> Bool {
  [event, ..] = verdict.opinion.events else return false
  samples = verdict.samples.last_items(event.steps().size)
  verdict.opinion.is_event_certain
    and @last == verdict.cycle
    and @first == @last - samples.size + 1
    and match (event, samples) {
      (:executed(done), [_, _, _, high, low, _]) => done.instruction is :call
        and @callee == :routine(done.operand)
        and @from == done.address
        and @high == high.address % 256
        and @low == low.address % 256
      (:interrupt(source), [_, high, low, _, _, _, _]) => @callee == :handler(source)
        and @from == 256 * high.byte + low.byte
        and @high == high.address % 256
        and @low == low.address % 256
      else => false
    }
}

spec fn Call.has_slot(self, address: u16) -> Bool {
  address == 0x100 + @high or address == 0x100 + @low
}

spec fn Call.is_closed_by(self, verdict: Verdict) -> Bool {
  (sample, opinion) = (verdict.sample(), verdict.opinion)
  opinion.labels.has(:unexplained)
    or opinion.events.has(:reset)
    or (@has_slot(sample.address) and (sample.strobe is :write or opinion.labels.has(:pop)))
}

// If the return address really left the stack in any way, the call is closed.
pub proof fn what_is_lost_is_closed(call: Call, verdict: Verdict, run: Run, at: Int) {
  require verdict.opinion.is_true_of(run, at)

  claim if run.move(at).finished is some(:reset) { call.is_closed_by(verdict) }
  claim if call.has_slot(verdict.sample().address)
      and (run.move(at).bus is :pop or verdict.sample().strobe is :write) {
    call.is_closed_by(verdict)
  }
}

// The call whose line ends in the verdict's cycle, if there's one that has no `?`.
inline fn certain_call(verdict: Verdict) -> Call? {
  claim never panics
  claim if result is some(call) { call.is_in(verdict) }

  if not verdict.opinion.is_event_certain { return none }
  event = try verdict.opinion.events.first()
  callee: Callee = match event {
    :executed(done) if done.instruction is :call => :routine(done.operand)
    :interrupt(source) => :handler(source)
    else => return none
  }

  samples = verdict.samples_of(event)
  push = event.steps().find(:push_high) else panic("a call pushes its return address")
  (high, low) = (samples[push], samples[push + 1])
  Call {
    callee,
    from: if event is :executed(done) { done.address } else { address.word(low.byte, high.byte) },
    first: verdict.cycle - (samples.size - 1),
    last: verdict.cycle,
    high: u8.wrap(high.address),
    low: u8.wrap(low.address),
  }
}

const stack_size = 256
const not_yet = Int.max_value()

// `owner` is the last cycle of the latest call whose return address went into this byte of the
// stack, and `closed` is the first cycle since then that wrote or popped it.
data Slot { owner: Int = 0, closed: Int = 0 }

// `all_closed` is the first cycle since the latest call that has a reset or is unexplained.
data Stack { slots: [Slot; stack_size] = [Slot {}; stack_size], all_closed: Int = not_yet }

// Whether no cycle before this one has closed the call.
inline fn Stack.holds(self, call: Call, cycle: Int) -> Bool {
  (high, low) = (@slots[call.high], @slots[call.low])
  high.owner == call.last
    and low.owner == call.last
    and cycle <= min(@all_closed, min(high.closed, low.closed))
}

// A hit is only known at its last cycle, by when it may have closed some of its own callers. So
// closing a call just notes the cycle, and the call is swept out of the list later.
pub type Calls { calls: List<Call> = [], stack: Stack = Stack {} }

// Whether the call was open just before the cycle, as far as the verdicts so far show.
spec fn Calls.has_open(self, call: Call, cycle: Int) -> Bool {
  @calls.has(call) and call.last < cycle and @stack.holds(call, cycle)
}

pub fn Calls.new() -> Calls {
  claim result.calls.is_empty()

  Calls {}
}

pub inline fn Calls.add(edit self, verdict: Verdict) {
  // Only a certain call is opened.
  claim every call in @calls { (old @calls).has(call) or call.is_in(verdict) }

  // An earlier call never opens again, and isn't open after a cycle that closes it.
  claim every call: Call, cycle: Int {
    if call.last < verdict.cycle and @has_open(call, cycle) {
      (old self).has_open(call, cycle)
        and not (verdict.cycle < cycle and call.is_closed_by(verdict))
    }
  }

  (sample, opinion) = (verdict.sample(), verdict.opinion)
  if verdict.is_unexplained() or opinion.events.has(:reset) {
    @stack.all_closed = min(@stack.all_closed, verdict.cycle)
  }

  if sample.address >> 8 == isa.stack_page
      and (sample.strobe is :write or opinion.labels.has(:pop)) {
    edit slot = @stack.slots[u8.wrap(sample.address)]
    slot.closed = min(slot.closed, verdict.cycle)
  }

  if certain_call(verdict) is some(call) { @open(call) }
}

// Every reading has this call, so no later line begins before it ends, or needs what's closed by
// now.
fn Calls.open(edit self, call: Call) {
  if replace(edit @stack.all_closed, not_yet) != not_yet { @calls.clear() }

  // No two open calls share a slot, so this frees at least half of the list.
  if @calls.size >= 2 * stack_size { @sweep(not_yet) }
  @calls.push(call)
  @stack.slots[call.high] = Slot { owner: call.last, closed: not_yet }
  @stack.slots[call.low] = Slot { owner: call.last, closed: not_yet }
}

// Forgets the calls that were closed before the cycle.
fn Calls.sweep(edit self, cycle: Int) { @calls.retain(call => @stack.holds(call, cycle)) }

// Visits the calls that were open just before a line's first cycle, innermost first. Lines have to
// be asked about in their order, and before the verdict on their last cycle is added.
pub inline fn Calls.each_open(edit self, first: Cycle, visit: fn(Call)) {
  claim before deliver(call, _) { (old self).has_open(call, first) }
  claim @stack == old @stack and every call in @calls { (old @calls).has(call) }

  @sweep(first - isa.most_steps)  // A later line may begin a little earlier than this one.
  for call in reverse @calls {
    if call.last < first and @stack.holds(call, first) { deliver(call, visit) }
  }
}

// Every caller leaves through here, so that a claim can speak of them.
fn deliver(call: Call, visit: fn(Call)) { visit(call) }
