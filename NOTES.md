# Notes

## Open questions
SPEC.md is a short brief, so these were decided without the owner.
- **Does everyone dance in unison?** Assumed so: all face the same way, and each turns on her own
  spot. Rows that wheel round as a block, or halves that mirror each other, can't be written.
- **Is the weight ever on both feet?** Assumed not. Once a foot has been used, exactly one is free,
  so a jump onto both feet has to be written as a step.
- **What shape is the ground?** Assumed to be a rectangle, square to the rows.
- **Which language?** Names and comments may be in Chinese. Keywords and reports are in English.

## Rules that must always hold
1. A phrase's summary says just what I'd find by dancing it a move at a time.
2. Mirroring a phrase twice gives back exactly the same summary.
3. A join that steps with the foot bearing the weight is rejected, and no other join is.
4. The floor that's reported includes every position of every dancer, all through the routine.
5. I'm told that a routine fits the plaza when it does, and only then.
6. A long song is checked as quickly as a short one, since repeats are never stepped through.
