# Notes

## Open questions
None.

## Rules that must always hold
Rules 1, 3, 4, 8 and 12 are about a faithful capture. One that has resets in it is faithful. With
`--from` or `--to`, rules 2, 4, 5 and 10 are about the window's cycles and lines.

1. A byte that was fetched ahead and then discarded is never listed as executed.
2. Every bus cycle gets exactly one label, in the order of the capture.
3. Whatever is printed without a mark of doubt really happened: the instruction, its data, the
   interrupt, the reset and the label. That holds wherever the capture starts and stops.
4. Nothing that ran is left out. An instruction or interrupt that's wholly in the capture, from its
   opcode's fetch on, is listed, at least as a possibility. So is every reset.
5. A stretch is marked uncertain exactly when several readings of it remain after all later cycles
   have been heard.
6. A cycle that fits no reading is never passed over, and decoding goes on after it. It's reported if
   it's in the window and otherwise counted, exactly once.
7. No input crashes or hangs the command.
8. Nothing that a reset abandoned or discarded is listed as executed.
9. A line has a `?` only if some run of the K8 gives the capture without it.
10. A search misses nothing. Every matching line of the full listing is a hit, and every matching
    write on the bus is shown in one.
11. A search never looks surer than the full listing: each line keeps its `?` and its uncertain
    stretch, and damage is always reported or counted.
12. Every caller that's shown really ran, and its return address was still on the stack.
13. Every line in a window is printed, unless a search skips it.
14. Each of those lines reads exactly as it does without a window.
15. However the input is split or timed, the finished output is the same.

## Other rules
- The processor and the capture formats are invented. PROCESSOR.md defines the processor, and
  README.md the formats.
- A line marked `?` doesn't count as listed as executed, and may name a byte that was discarded.
- Registers, flags and memory aren't followed, even after a reset. So in a run, a branch may go either
  way, an interrupt may come before any instruction, and data may be any byte.
- Within one instruction or interrupt, each push is one address below the last and each pop one
  above, wrapping within page $01. That holds of a partial one too. But the stack pointer isn't
  followed from one to the next, so the first access of each may be anywhere in that page.
- Damage is noticed only if, and when, it contradicts every reading. A flipped data bit often doesn't.
- An instruction is listed only if the capture has its opcode's fetch and its last cycle, and an
  interrupt only if it has all of its cycles. The cycles of a partial one still get labels.
- In rule 9, a run is without a line if it ran that instruction but fetched its opcode before the
  capture. So an instruction in a capture's first bytes can have a `?` though it surely ran, as RET
  does in `R F057 52, R F058 00, R F059 00, R F05A 00, -, R 01FE 09, R 01FF F0, R F05B 00,
  R F009 00`, where cycle 0 may have read that byte as data.
- A stretch is also uncertain if its readings differ only in timing, in what came before the
  capture, in what a reset abandoned, or in how much they've seen of an address that's yet to be
  used. A line that all readings share has no `?`, even there.
- On a live pipe, readings have only met where they also agree on what becomes of each byte in the
  queue, as they do at a jump. Until then a label or a mark could change, against rules 5 and 15. If
  they're in one state but don't agree on that, the lines of the 32 cycles before it can wait.
- Lines are in the order of their last cycles. A reset follows any other line that ends in its cycle.
- An unexplained cycle ends the capture before it, and the next cycle begins a new one. An undefined
  opcode and both strobes at once normally show up this way.
- A comment may hold any bytes.
- A malformed line or a partial binary record ends the input. What came before it is still listed. If
  that's a comment but no cycle, both the line and the lack of a cycle are reported.
- An empty capture prints nothing, and nor does text that has only blank lines.
- A line stands in the stretch that its last cycle is in.
- A term's words are in lower case. Only its hex digits may be in either.
- A write that's only in a line with `?` counts as shown, and gets no `unlisted` line.
- An `unlisted` line never has a `?`, since the write was on the bus. A write that no line shows and
  no term matches has no line, even next to a hit.
- `--before` or `--after` without `--find` is refused even if its N is 0.
- The report of an unexplained cycle doesn't stand in the uncertain stretch that it ends. So where a
  search begins with a report, or has one after `...`, no mark is printed above it.
- A search may be slower than the full listing if it prints nearly every line, or prints more than
  that listing with `--calls`.
- A mark whose cycle is in a window is printed even if no line follows it, except by a search.
- A window that begins within an uncertain stretch shows that stretch's mark, though the mark's cycle
  is outside it. Likewise, a line that crosses the window's last cycle keeps the marks above it.
- A line that crosses a window's end is a hit even if the access that matches is outside the window.
- The N of `--from` and `--to` is digits alone, with no sign, and may have any number of them.
