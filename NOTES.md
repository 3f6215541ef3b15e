# Notes

## Open questions
- SPEC.md names no processor and no capture format, so both are invented here. PROCESSOR.md defines
  the processor, and README.md the formats.
- Should an uncertain stretch show what might have run? It does, on lines marked `?`, since that
  helps a technician. Such a line doesn't count as "listed as executed", and may name a byte that
  was in fact discarded.
- SPEC.md doesn't speak of damaged captures. Rules 1, 3 and 4 are about a faithful one. The bus has
  no checksum, so damage is noticed only if, and when, it contradicts every reading. About one
  flipped bit in five goes unnoticed. Should memory and the stack pointer be followed too? That
  would catch more, but it would need to know which addresses are devices.
- Should a reset be listed as an event? It's treated as damage. Its first fetch can pass for an
  instruction's data, as in `LDA (P)  R F000=10`, and its first instruction is normally lost. If a
  reset could come in any cycle, then any read of $F000 might be one, and more would be uncertain.
- Should a comment have to be text? It may hold any bytes. So a binary capture that's given without
  `--binary`, begins with $23 and has no $0A or $0D is one comment, and prints nothing.

## Rules that must always hold
1. A byte that was fetched ahead and then discarded is never listed as executed.
2. Every bus cycle gets exactly one label, in the order of the capture.
3. Whatever is printed without a mark of doubt really happened: the instruction, its data, the
   interrupt and the label. That holds wherever the capture starts and stops.
4. Nothing that ran is left out. An instruction or interrupt that's wholly in the capture, from its
   opcode's fetch on, is listed, at least as a possibility.
5. A stretch is marked uncertain exactly when several readings of it remain after all later cycles
   have been heard.
6. A cycle that fits no reading is reported, never passed over, and decoding goes on after it.
7. No input crashes or hangs the command.

## Other rules
- Registers, flags and memory aren't followed. A branch may go either way, an interrupt may come
  before any instruction, and a stack access may be anywhere in page $01.
- An instruction is listed only if the capture has its opcode's fetch and its last cycle, and an
  interrupt only if it has all of its cycles. The cycles of a partial one still get labels.
- A stretch is also uncertain if its readings differ only in timing, in what came before the
  capture, or in how much they've seen of an address that's yet to be used. A line that all readings
  share has no `?`, even there.
- Lines are in the order of their last cycles.
- An unexplained cycle ends the capture before it, and the next cycle begins a new one. An undefined
  opcode, a reset and both strobes at once normally show up this way.
- A malformed line or a partial binary record ends the input. What came before it is still listed.
- An empty capture prints nothing.
