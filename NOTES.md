# Notes

## Open questions
SPEC.md is a short brief, so these were decided without the owner.
- **Should a routine fail if it can't be looped?** Assumed not, since it may be danced just once. So
  `routine a = step L` passes, and only its "Looped" line says that it doesn't join. To have a loop
  decide the verdict, write it with `repeat`. The alternative is to fail it, and any that drifts.
- **Which foot is named for a wrong join inside a `mirror`?** The one that's written there, before
  the mirror. So `mirror (step L, step L)` is said to need the left foot, though the dancers would
  stumble on the right. The alternative is to name the foot as it's danced.
- **Does everyone dance in unison?** Assumed so: all face the same way, and each turns on her own
  spot. Rows that wheel round as a block, or halves that mirror each other, can't be written.
- **Is the weight ever on both feet?** Assumed not. Once a foot has been used, exactly one is free,
  so a jump onto both feet has to be written as a step, and `touch L, touch R` is a wrong join.
- **What shape is the ground?** Assumed to be a rectangle, square to the rows.
- **Which language?** Names and comments may be in Chinese. Keywords and reports are in English.

## Rules that must always hold
1. A phrase's summary says just what I'd find by dancing it a move at a time.
2. Mirroring a phrase twice gives back exactly the same summary.
3. A join that steps with the foot bearing the weight is rejected, and no other join is.
4. The floor that's reported includes every position of every dancer, all through the routine.
5. I'm told that a routine fits the plaza when it does, and only then.
6. A long song is checked as quickly as a short one, since repeats are never stepped through.
7. A file passes only if every phrase joins up and every routine fits, and it always does then.

## Other rules
- A wrong join is listed once, in the phrase where it's written, and at the beat where it first
  comes. Phrases that use that phrase are marked WRONG too.
- Wrong joins are listed phrase by phrase, and within a phrase in the order of their beats.
- A wrong join in any phrase gives exit code 1, even if no routine uses that phrase.
- A routine with a wrong join still gets its floor, but no "Looped" line.
- A file with no `routine` is refused, so that it can't seem to have passed.
- Only the first mistake in the notation is reported.
- A line ends at a line feed, a carriage return, or the two together, and at a soft line break or a
  page break (U+000B, U+000C, U+0085, U+2028 and U+2029).
- Names and keywords ignore case. A name begins with a letter, may go on with digits, `-` and `_`,
  and can't be a setting, a move, `mirror`, `repeat` or `routine`. Numerals such as 〇 and Ⅱ count
  as letters.
- Lengths are whole centimetres, and beats are whole hundredths. Finer ones are refused, not rounded.
- Square metres are rounded up.
- A routine that fits exactly does fit. One that would only fit with the rows running the other way
  doesn't, and the report mentions that way.
- The starting place centres the routine's floor on the plaza. An odd centimetre to spare goes to the
  right, or to the back.
- A looped routine that drifts gets a start of its own, which centres all the times that fit.
- Counting stops at ten trillion beats or metres, which a routine's looped lap has to be within too,
  and parts nest at most 1,000 deep. Beyond those, the file is refused.
