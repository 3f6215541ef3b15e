# Notes

## Rules that must always hold
Rules 1, 3, 4 and 10 are about a faithful capture. One that has resets in it is faithful. With
`--from` or `--to`, rules 2, 4, 5 and 9 are about the window's cycles and lines.

1. Nothing that was fetched ahead and then discarded, or that a reset abandoned, is listed as
   executed. A line with a `?` doesn't count as that, so it may name such a byte.
2. Every bus cycle gets exactly one label, in the order of the capture.
3. Whatever is printed without a mark of doubt really happened: the instruction, its data, the
   interrupt, the reset and the label. That holds wherever the capture starts and stops.
4. Nothing that ran is left out. An instruction or interrupt that's wholly in the capture, from its
   opcode's fetch on, is listed, at least as a possibility. So is every reset.
5. A stretch is marked uncertain exactly when several readings of it remain after all later cycles
   have been heard.
6. A line has a `?` only if some run of the K8 gives the capture without it.
7. No output hides damage or doubt. A cycle that fits no reading is reported if it's in the window
   and otherwise counted, exactly once, and decoding goes on after it. That holds in a search too,
   where each line also keeps the `?` and the uncertain stretch that it has in the full listing.
8. Every line in a window is printed, unless a search skips it, and reads exactly as it does without
   a window.
9. A search misses nothing. Every matching line of the full listing is a hit, and every matching
   write on the bus is shown in one.
10. Every caller that's shown really ran, and its return address was still on the stack.
11. However the input is split or timed, the finished output is the same.
12. No input crashes or hangs the command.

## Other rules
### Decoding
- Registers, flags and memory aren't followed, even after a reset. So in a run, a branch may go either
  way, an interrupt may come before any instruction, and data may be any byte.
- Within one instruction or interrupt, even a partial one, each push is one address below the last
  and each pop one above, wrapping within page $01. The first of them may be anywhere in that page.
- An undefined opcode, or both strobes at once, normally shows up as an unexplained cycle.
- A stretch is also uncertain if its readings differ only in timing, in what came before the
  capture, in what a reset abandoned, or in how much they've seen of an address that's yet to be
  used. A line that all readings share has no `?`, even there.
- On a live pipe, readings that are in one state haven't met until they also agree on what becomes
  of each byte in the queue, since a label or a mark could still change, against rules 5 and 11.
  Meanwhile the lines of the 32 cycles before that state can wait.

### Lines and marks
- An instruction is listed only if the capture has its opcode's fetch and its last cycle, and an
  interrupt only if it has all of its cycles. The cycles of a partial one still get labels.
- In rule 6, a run is without a line if it ran that instruction but fetched its opcode before the
  capture. So an instruction in a capture's first bytes can have a `?` though it surely ran, as RET
  does in `R F057 52, R F058 00, R F059 00, R F05A 00, -, R 01FE 09, R 01FF F0, R F05B 00,
  R F009 00`, where cycle 0 may have read that byte as data.
- Lines are in the order of their last cycles, and each stands in the stretch that its last cycle is
  in. A reset follows any other line that ends in its cycle.
- A mark whose cycle is in a window is printed even if no line follows it, except by a search. A line
  that crosses the window's last cycle keeps the marks above it.

### Searches
- A term's words are in lower case.
- A line that crosses a window's end is a hit even if the access that matches is outside the window.
- A write that's only in a line with `?` counts as shown, and gets no `unlisted` line.
- An `unlisted` line never has a `?`, since the write was on the bus. A write that no line shows and
  no term matches has no line, even next to a hit.
- A report doesn't stand in the uncertain stretch that it ends. So where a search begins with a
  report, or has one after `...`, no mark is printed above it.

### Input
- A comment may hold any bytes.
- A malformed line or a partial binary record ends the input, and what came before it is still
  listed. A malformed line after only comments gets two messages: its own, and then the one that
  names `--binary`.
