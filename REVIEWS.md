# Reviews

## 2027-01-06, at 0b6e378
**No bug was found.**

### What was tried
All of it was run through the built program.
- The 15 given cases, and 20,000 random files with halves, slabs, loops and zero lengths. Every word
  and exit code matched a model that was written for this review, and walks every dancer. Another
  10,000 files, damaged at random, caused no crash.
- Lengths, slabs and repeats at the counting limit, nesting on both sides of its limit, and `slabs`
  as zero, twice, late and as a name.
- Full-width text, accents, names that resemble keywords, and CR and CRLF line ends.
- A file cut short at each byte, doubled, empty, not in UTF-8, or reached through a link or a pipe.
  Also the report piped back in, a full disk and a closed output.
- 100,000 routines, 500,000 moves on a line, and 200,000 rows. Each took under a second.

### For the owner to decide
None of these breaks README.md or NOTES.md, but each could hurt the leader. A `/` is a new line.
1. **With no space after `routine`, a dance's floor isn't checked.** That's easy to type before a
   Chinese name. `plaza 5m by 5m / routine茉莉花 = step L forward 100m / routine b = hold` exits with
   0, since `routine茉莉花` is read as a plain phrase's name. Should such a name be refused?
2. **The spacing is never compared with the margin,** though the aisle is.
   `rows 8, 8 / spacing 15cm by 20cm / plaza 5m by 5m / routine a = hold` passes, and says "with
   0.5 m clear around each dancer", of neighbours who are 15 cm apart. Should it fail, or warn?
3. **A start may get no count of slabs, though the ticket gives every start one.** This is the open
   question in NOTES.md. `slabs 60cm / rows 3 / routine a = step L, stand` leaves both distances in
   metres. It also happens on a roomy plaza, since a drift under "Looped" uses up the spare ground:
   `plaza 24m by 16m / slabs 60cm / rows 7, 8, 7 / routine a = step L forward, step R` has room for
   24 times from "12.5 m", with no count. From 20 slabs, 23 times would fit. Is that better advice?
4. **The foot in a wrong join may not be the one that the dancers use.**
   `routine a = mirror (step L, step L)` says that the left foot bears the weight, when theirs is on
   the right. The ticket for halves asked for that, but the report doesn't mention the swap. Should
   it?

The slow search for narrow aisles that README.md names is real, but needs an unlikely file: a chain
of 1,000 such routines took 0.03 s, 10,000 took 3 s, and 30,000 took 38 s.
