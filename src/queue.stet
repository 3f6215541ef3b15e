// The processor's queue of bytes that were fetched ahead, as far as a capture shows it.

pub const capacity = 4

// A byte is taken or discarded within this many cycles, even if it waits for the rest of an INC,
// three MULs and an interrupt.
pub const longest_wait = 32

pub type Depth = u8 where it <= capacity

// A place in the queue, counting from its oldest byte.
pub type Slot = u8 where it < capacity

// The oldest byte is the lowest in `bytes`. The first `unseen` were fetched before the capture
// began. They and the empty slots are 0, so that queues which mean the same are equal.
pub type Queue { bytes: u32, pub readonly depth: Depth, pub readonly unseen: Depth }
  where unseen <= depth
  claim @bytes < 1 << (8 * @depth)

// This is none if the byte is unseen, or the slot is empty.
pub spec fn Queue.byte_at(self, slot: Int) -> u8? {
  opaque
  if @unseen <= slot < @depth { u8((@bytes >> (8 * slot)) % 256) } else { none }
}

pub fn Queue.of_unseen(depth: Depth) -> Queue { Queue { bytes: 0, depth, unseen: depth } }

pub const empty = Queue.of_unseen(0)

pub fn Queue.is_empty(self) -> Bool { @depth == 0 }

pub fn Queue.is_full(self) -> Bool { @depth == capacity }

// Returns none if the oldest byte is unseen.
pub fn Queue.oldest(self) -> u8? {
  require not @is_empty()
  claim result == @byte_at(0)

  if @unseen > 0 { none } else { u8.wrap(@bytes) }
}

pub fn Queue.with_newest(self, byte: u8) -> Queue {
  require not @is_full()
  claim result.byte_at(@depth) == byte
  claim every slot in 0..@depth { result.byte_at(slot) == @byte_at(slot) }

  Queue { bytes: @bytes | (u32(byte) << (8 * @depth)), depth: @depth + 1, unseen: @unseen }
}

pub fn Queue.without_oldest(self) -> Queue {
  require not @is_empty()
  claim every slot in 0..@depth - 1 { result.byte_at(slot) == @byte_at(slot + 1) }

  Queue { bytes: @bytes >> 8, depth: @depth - 1, unseen: if @unseen > 0 { @unseen - 1 } else { 0 } }
}

test "a queue agrees with a plain list" (unseen: Depth, changes: List<u8?>) {
  var queue = Queue.of_unseen(unseen), model = List.filled<u8?>(unseen, none)
  for change in changes {
    if change is some(byte) and model.size < capacity {
      queue = queue.with_newest(byte)
      model.push(byte)
    } else if not model.is_empty() {
      expect queue.oldest() == model.remove(0)
      queue = queue.without_oldest()
    }

    expect queue.depth == model.size
    expect (queue == empty) == model.is_empty()
  }
}
