# Reviews
The owner has answered all seven questions below. 3 and 6 stay as they were, and the others were
mended. README.md and NOTES.md give today's rules.

## 2027-01-06, at 0b6e378
**No bug was found.**

### What was tried
All of it was run through the built program.
- The 15 given cases, and 20,000 random files with halves, slabs, loops and zero lengths. Every word
  and exit code matched a model that was written for this review, and walks every dancer. Another
  10,000 files, damaged at random, caused no crash.
- Lengths, slabs and repeats at the counting limit, nesting on both sides of its limit, and `slabs`
  as zero, twice, late and as a name.
- Full-width text, accents, names that resemble keywords, and CR and CRLF line ends.
- A file cut short at each byte, doubled, empty, not in UTF-8, or reached through a link or a pipe.
  Also the report piped back in, a full disk and a closed output.
- 100,000 routines, 500,000 moves on a line, and 200,000 rows. Each took under a second.

### For the owner to decide
None of these breaks README.md or NOTES.md, but each could hurt the leader. A `/` is a new line.
1. **With no space after `routine`, a dance's floor isn't checked.** That's easy to type before a
   Chinese name. `plaza 5m by 5m / routine茉莉花 = step L forward 100m / routine b = hold` exits with
   0, since `routine茉莉花` is read as a plain phrase's name. Should such a name be refused?
2. **The spacing is never compared with the margin,** though the aisle is.
   `rows 8, 8 / spacing 15cm by 20cm / plaza 5m by 5m / routine a = hold` passes, and says "with
   0.5 m clear around each dancer", of neighbours who are 15 cm apart. Should it fail, or warn?
3. **A start may get no count of slabs, though the ticket gives every start one.** This is the open
   question in NOTES.md. `slabs 60cm / rows 3 / routine a = step L, stand` leaves both distances in
   metres. It also happens on a roomy plaza, since a drift under "Looped" uses up the spare ground:
   `plaza 24m by 16m / slabs 60cm / rows 7, 8, 7 / routine a = step L forward, step R` has room for
   24 times from "12.5 m", with no count. From 20 slabs, 23 times would fit. Is that better advice?
4. **The foot in a wrong join may not be the one that the dancers use.**
   `routine a = mirror (step L, step L)` says that the left foot bears the weight, when theirs is on
   the right. The ticket for halves asked for that, but the report doesn't mention the swap. Should
   it?

The slow search for narrow aisles that README.md names is real, but needs an unlikely file: a chain
of 1,000 such routines took 0.03 s, 10,000 took 3 s, and 30,000 took 38 s.

## 2027-01-06, at eb7b1c8
**No bug was found.** This review looked where the one above didn't.

### What was tried
All of it was run through the built program.
- **Layout.** 5,000 random files were each retyped with comments, continued lines, all eight kinds of
  line end, mixed case and full-width text. Each report was the same, and every wrong join's line
  and column moved with its part.
- **The tickets' promise of "today's report".** The 3,446 of those files without `slabs` matched a
  build from before slabs (cae62f1). 1,792 that had none of the words for halves either matched one
  from before halves (47fcda0).
- **Following the report's advice,** by changing the file and checking it again: the least aisle and
  a centimetre less (304 files), a drift's number of times and one more (491), a lap danced a
  million times (842), and a plaza that was turned, or enlarged by its shortfall (1,462).
- **Numbers and names.** `1.m`, `1,5m`, `1。5m`, `1m 50cm` and long runs of zeros were each read
  rightly or refused. 92,853 Chinese characters all worked as distinct names, and a comment can hold
  any character but a line end.
- **The command.** Odd file names, including one not in UTF-8, two files, a folder, a terminal, a
  closed input, input sent a byte at a time, a reader that stalls for 12 s, and a file replaced as
  the command starts.
- **Size in halves.** A million moves (880 MB), 100,000 phrases that each double the last, and 1,000
  narrow aisles in songs of trillions of beats each took under a second. So did a name of a million
  characters.

### For the owner to decide
Questions 1 to 4 are still open. None of these breaks a ticket, README.md or NOTES.md either.

5. **The aisle that's advised may not fit the plaza.**
   `plaza 6m by 6m / rows 4 / routine a = split step R right 1m` fails for its aisle, and says both
   "fits in 6 m by 6 m" and "it must start at 3 m or more". With `aisle 3m` it's 1 m too wide. A
   leader who widens the aisle on the ground, without checking again, isn't warned. Should the
   report say when no aisle would serve?
6. **A wrong join's beat can be long before the stumble.**
   `wait = hold for 8 beats, step L / routine a = step L, wait` says "after beat 1" and "What comes
   next needs the left foot". That's where the phrases join, but a pause comes next, and the wrong
   step is after beat 9. Should it give that beat too?
7. **With `margin 0m`, the halves may collide and pass.**
   `rows 2 / margin 0m / aisle 1m / routine a = split step R right` puts two dancers on one spot, and
   exits with 0, saying "0 m at its narrowest". That's the ticket's rule, but a leader might drop the
   margin just to use the plaza's very edge. Should an aisle of zero always fail?
