# Reviews

## 2027-01-08, at f24bc2f
**No bug was found.**

### What was tried
- 21,000 captures from a new simulator of PROCESSOR.md, cut at both ends, with interrupts, resets,
  and jumps and reads near $F000. The faithful ones' lines and labels were compared with what ran.
  Two in five were damaged.
- Six windows of each, mostly with their ends near a mark, a report or the capture's end. Both views,
  and a search with context and callers, agreed with a new model that cuts and searches the full
  listing's text.
- Odd values of N, bad terms, a link, a pipe, a folder, and the listing as its own input. Text had
  mixed line endings and long comments, and good and bad lines were split between reads.
- Four million cycles each of a loop, endless recursion, a held reset, an idle bus, noise and four
  runaways, with and without a window and a search. The slowest took 12 s. Memory stayed under 3 MB,
  except for the runaways' 21 MB.

### For the owner to decide
README.md or NOTES.md already names each of these, but they could hurt a user.

1. **Reports from outside a window can bury it.** This prints the window's four lines, and then
   20,000 reports:

       (cat examples/door.txt; yes - | head -n 100000) | tmp/main --from 26 --to 32

   The first says that "the lines just above may be wrong", though it's about cycle 150 and those
   lines end at cycle 37. Nor can a window narrow `--find unexplained`, since a report that isn't a hit
   looks like one that is. This is the first open question in NOTES.md.
2. **Damage can go unnoticed.** Change `R F017 42` to `R F017 43` in examples/door.txt, and cycles 62
   to 64 list `BCC` for `BCS`, with no `?` and exit code 0. Of the 1,200 ways to flip one data bit in
   that file, 203 change the listing with no warning. An earlier ticket accepted this.
3. **A short binary capture can look empty without `--binary`.** This one has three cycles, but is read
   as a comment, so it prints nothing and exits with 0. An earlier ticket accepted this too.

       printf '\x23\xf0\x32\x01\x24\xf0\x10\x01\xfa\x01\xb4\x02' | tmp/main

### What's called proved
A scratch copy with all four of these slips still proved all 169 claims, so README.md called too much
proved. The program as it's committed has none of them.
- A cycle that fits no reading is labelled `idle`, so there's no report and the exit code is 0.
- The listing skips the step that prints marks and reports, for its first 1,000 cycles.
- No reset gets a line.
- The marks above a line that crosses the window's end are dropped.
