# Notes

## Rules that must always hold
1. A phrase's summary and wrong joins, for each half, say just what I'd find by dancing it a move at
   a time. A join that steps with the foot bearing the weight is rejected, and no other join is.
   After a `stand`, either foot may be used. The foot that's named is the one that really bears the
   weight, in dancing the phrase where the join is listed.
2. Mirroring a phrase twice gives back exactly the same summary, and so does splitting it twice.
3. I'm told that a routine fits the plaza when it does, and only then. From the start that's given,
   the floor that's reported, and a plaza that it fits, include every position of every dancer, in
   both halves, all through the routine.
4. No two dancers in a file that passes ever come closer than the least gap, which is twice the
   margin, and never under 1 cm. I'm told that an aisle is wide enough just when it keeps that gap
   all through the routine. A file passes just when every phrase joins up for both halves, every
   routine fits and has enough spacing, and every aisle is wide enough.
5. If I set the advised aisle and check again, the routine is too wide just if I was warned, and by
   that much.
6. A long song is checked as quickly as a short one, since repeats are never stepped through. That
   includes finding where the aisle gets too narrow.

## Other rules
- A wrong join is listed once, at the beat where it first comes. Phrases that use its phrase are
  marked WRONG too, for the halves that stumble.
- Wrong joins are listed phrase by phrase, and within a phrase in the order of their beats.
- A routine with a wrong join, in either half, still gets its floor and its aisle, but no "Looped"
  line.
- A phrase that begins or ends with a `stand` has `either` as that free foot. One that has no step,
  touch or stand has just `either`, and leaves the weight where it was.
- A routine in halves that has no right half is refused at its name. A phrase with a `split` that no
  routine uses isn't refused, and still gets its two lines in the table.
- An aisle that starts too narrow is too narrow "after beat 0".
- The warning that an advised aisle is too wide for the plaza is given even if that aisle, or its
  floor, is too large to count. A file that then gives that aisle is refused.
- A routine that fits exactly does fit. If one would only fit with the rows running the other way,
  the report mentions that way.
- When a start is centred, an odd centimetre to spare goes to the right, or to the back.
- The start for a looped routine that drifts centres all the times that fit.
- A start on the edge is `0 slabs (0 m)`. A count of slabs has no commas, like the length beside it.
- Square metres are rounded up.
- Only the first mistake in the notation is reported.
- A line ends at a line feed, a carriage return, or the two together, and at a soft line break or a
  page break (U+000B, U+000C, U+0085, U+2028 and U+2029).
- Names and keywords ignore case. A name begins with a letter, may go on with digits, `-` and `_`,
  and can't be a setting, a move, `mirror`, `split`, `repeat` or `routine`. Numerals such as 〇 and
  Ⅱ count as letters.
- Lengths are whole centimetres, and beats are whole hundredths. Finer ones are refused, not rounded.
- Counting stops at ten trillion beats or metres, which the looped lap of a routine in unison has to
  be within too, and parts nest at most 1,000 deep. Beyond those, the file is refused.
