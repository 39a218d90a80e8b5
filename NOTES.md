# Notes

## Open questions
None.

## Rules that must always hold
1. A phrase's summary and wrong joins, for each half, say just what I'd find by dancing it a move at
   a time.
2. Mirroring a phrase twice gives back exactly the same summary, and so does splitting it twice.
3. A join that steps with the foot bearing the weight is rejected, and no other join is. After a
   `stand`, either foot may be used.
4. The floor that's reported includes every position of every dancer, in both halves, all through
   the routine, from the start that's given.
5. I'm told that a routine fits the plaza when it does, and only then. It does from the start that's
   given.
6. I'm told that the aisle is wide enough just when it is, all through the routine. It needs the
   least gap, which is twice the margin, and never under 1 cm.
7. A long song is checked as quickly as a short one, since repeats are never stepped through. That
   includes finding where the aisle gets too narrow.
8. A file passes only if every phrase joins up for both halves, every routine fits and has enough
   spacing, and every aisle is wide enough, and it always does then.
9. In a file that passes, no two dancers ever come closer than the least gap.
10. The foot named in a wrong join is the one that really bears the weight, in dancing the phrase
    where it's listed.
11. If I set the advised aisle and check again, the routine is too wide just if I was warned, and by
    that much.

## Other rules
- A wrong join is listed once, in the phrase where it's written, and at the beat where it first
  comes. Phrases that use that phrase are marked WRONG too, for the halves that stumble.
- A join that's wrong for just one half names that half. One that's wrong for both is listed once,
  with the left half's foot.
- Wrong joins are listed phrase by phrase, and within a phrase in the order of their beats.
- A wrong join in any phrase gives exit code 1, even if no routine uses that phrase.
- A routine with a wrong join, in either half, still gets its floor and its aisle, but no "Looped"
  line.
- A phrase is in halves if it has any `split`, directly or through a name, even if its splits cancel.
- A routine in halves is refused, at its name, if no row has two dancers. A phrase with a `split`
  that no routine uses isn't refused, and still gets its two lines in the table.
- An aisle is too narrow after the first move that leaves it so, or after beat 0 if it starts so.
  The length that it must start at is the least that serves the whole routine, danced once.
- The warning that an advised aisle is too wide for the plaza is given even if that aisle, or its
  floor, is too large to count. A file that then gives that aisle is refused.
- If both halves of a looped routine would stumble, the left half is the one that's named.
- A phrase that begins or ends with a `stand` has `either` as that free foot. One that has no step,
  touch or stand has just `either`, and leaves the weight where it was.
- A file with no `routine` is refused, so that it can't seem to have passed.
- Only the first mistake in the notation is reported.
- A line ends at a line feed, a carriage return, or the two together, and at a soft line break or a
  page break (U+000B, U+000C, U+0085, U+2028 and U+2029).
- Names and keywords ignore case. A name begins with a letter, may go on with digits, `-` and `_`,
  and can't be a setting, a move, `mirror`, `split`, `repeat` or `routine`. Numerals such as 〇 and
  Ⅱ count as letters.
- Lengths are whole centimetres, and beats are whole hundredths. Finer ones are refused, not rounded.
- Square metres are rounded up.
- A routine that fits exactly does fit. One that would only fit with the rows running the other way
  doesn't, and the report mentions that way.
- The starting place centres the routine's floor on the plaza. An odd centimetre to spare goes to the
  right, or to the back.
- A looped routine in unison that drifts gets a start of its own, which centres all the times that
  fit.
- With `slabs`, each of a start's two distances then moves, by itself, to the nearest line from which
  every dancer and her margin stay on the plaza, or on the floor if there's no plaza. So one that's
  halfway takes the larger count if only that leaves room. If no line does, it stays in metres, and
  the routine still fits.
- A start on the edge is `0 slabs (0 m)`. A count of slabs has no commas, like the length beside it.
- Counting stops at ten trillion beats or metres, which the looped lap of a routine in unison has to
  be within too, and parts nest at most 1,000 deep. Beyond those, the file is refused.
