# Reviews

## 2027-01-08, at f24bc2f
**No bug was found.**

### What was tried
- 21,000 captures from a new simulator of PROCESSOR.md, cut at both ends, with interrupts, resets,
  and jumps and reads near $F000. The faithful ones' lines and labels were compared with what ran.
  Two in five were damaged.
- Six windows of each, mostly with their ends near a mark, a report or the capture's end. Both views,
  and a search with context and callers, agreed with a new model that cuts and searches the full
  listing's text.
- Odd values of N, bad terms, a link, a pipe, a folder, and the listing as its own input. Text had
  mixed line endings and long comments, and good and bad lines were split between reads.
- Four million cycles each of a loop, endless recursion, a held reset, an idle bus, noise and four
  runaways, with and without a window and a search. The slowest took 12 s. Memory stayed under 3 MB,
  except for the runaways' 21 MB.

### For the owner to decide
README.md or NOTES.md already names each of these, but they could hurt a user.

1. **Reports from outside a window can bury it.** This prints the window's four lines, and then
   20,000 reports:

       (cat examples/door.txt; yes - | head -n 100000) | tmp/main --from 26 --to 32

   The first says that "the lines just above may be wrong", though it's about cycle 150 and those
   lines end at cycle 37. Nor can a window narrow `--find unexplained`, since a report that isn't a hit
   looks like one that is. This is the first open question in NOTES.md.
2. **Damage can go unnoticed.** Change `R F017 42` to `R F017 43` in examples/door.txt, and cycles 62
   to 64 list `BCC` for `BCS`, with no `?` and exit code 0. Of the 1,200 ways to flip one data bit in
   that file, 203 change the listing with no warning. An earlier ticket accepted this.
3. **A short binary capture can look empty without `--binary`.** This one has three cycles, but is read
   as a comment, so it prints nothing and exits with 0. An earlier ticket accepted this too.

       printf '\x23\xf0\x32\x01\x24\xf0\x10\x01\xfa\x01\xb4\x02' | tmp/main

### What's called proved
A scratch copy with all four of these slips still proved all 169 claims, so README.md called too much
proved. The program as it's committed has none of them.
- A cycle that fits no reading is labelled `idle`, so there's no report and the exit code is 0.
- The listing skips the step that prints marks and reports, for its first 1,000 cycles.
- No reset gets a line.
- The marks above a line that crosses the window's end are dropped.

## 2027-01-08, at daf8c51
**No bug was found.** This review looked where the one above didn't. It left out what's called proved.

### What was tried
- *Needless doubt.* A new model of PROCESSOR.md keeps every reading of a whole capture. On 74,000
  captures, mostly built to be as ambiguous as possible and about half of them damaged, it gave the
  same labels, lines, `?`s and exit codes. The marks agreed too, but weren't compared in the first 15
  cycles of a capture or after a report. Over 700 captures had an uncertain stretch of more than
  1,024 cycles, and many ended near a multiple of that.
- *Searches* of 43,000 more such captures, with context, unlisted writes and callers. They agreed with
  a plain search of the full listing.
- *Large cycle numbers.* Windows across cycle 100,000,000, and a search with callers across cycle
  4,294,967,296. That took 210 s, and under 14 MB.
- *Files and pipes.* A full disk, a limit on file size, closed and non-blocking streams, a file that
  was replaced, removed or cut short while in use, output appended to the input, the same capture
  twice, UTF-16, gzip, and names that aren't UTF-8. Each gave the right listing or an error.
- *Faulty probes.* Stuck address, data and strobe lines, inverted strobes, and sampling too fast or too
  slowly all stayed within README.md's 40 times slower. A capture made to be slow, with both strobes
  in every fourth cycle, took 6 s for a million cycles. Time grew in step with the length of a runaway,
  up to 16 million cycles, and 20,000 terms were about as fast as one.

### For the owner to decide
The three above are still open. SPEC.md, README.md and NOTES.md allow these two as well.

1. **Hits from a live pipe are held back, and Ctrl-C loses them.** Output waits until there's 64 KB of
   it or the input ends. This has 300 hits, and prints nothing. A technician who pipes in an analyzer
   and waits for a hit could conclude that there was none. No document says that output is held.

       (for i in $(seq 100); do cat examples/door.txt; done; sleep 5) |
         timeout -s INT 2 tmp/main --find write:C001

2. **A wrong stack address is listed as certain.** This lists a CALL with `W 01FE=F0  W 01FE=09`, with
   no `?` and exit code 0, though no K8 pushes both bytes to one address:

       sed '14s/01FF/01FE/' examples/door.txt | tmp/main --from 9 --to 14

   Of the 2,400 ways to flip one address bit in that file, 224 change a stack access in the listing
   with no warning. NOTES.md says that the stack pointer isn't followed, and an earlier ticket
   accepted that.
