# plaza

plaza checks a dance routine before a group takes it to the square. It's for the group's leader, who
writes her routines in a text file, as steps, turns, named phrases, mirrors and repeats. It tells her
where the dancers would need the foot that they're standing on, how much ground her rows need, where
they should start, and whether they keep clear of each other.

Its verdict is proved to be right, however long the song is, and so are the wrong joins, floors and
aisles that it finds. Reading the file and wording the report are only tested. The details are under
"What's proved" and "What's only tested".

## Checking a dance
Build the program once, and then give it a file of routines, or `-` to read standard input:

    stet build -o tmp/plaza
    tmp/plaza examples/evening.dance

This is examples/evening.dance:

    plaza 24m by 16m
    rows 7, 8, 7
    spacing 1.5m by 2m

    vine = step R right, step L right, step R right, touch L
    walk = step R forward, step L forward, step R forward, touch L
    retreat = step L back, step R back, step L back, touch R
    十字步 = step R forward left, step L back, step R right, step L

    wall = vine, mirror vine, walk, retreat, repeat 2 十字步, turn left
    routine jasmine = repeat 12 wall

And this is its report:

    phrase   beats  travel         turn  ground          free foot          joins
    vine         4  1.5 m right    none  1.5 m by 0 m    right, then left   ok
    walk         4  1.5 m forward  none  0 m by 1.5 m    right, then left   ok
    retreat      4  1.5 m back     none  0 m by 1.5 m    left, then right   ok
    十字步       4  none           none  0.5 m by 0.5 m  right, then right  ok
    wall        24  none           left  2 m by 1.5 m    right, then right  ok
    jasmine    288  none           none  3 m by 3 m      right, then right  ok

    Every join is on the free foot.

    Routine jasmine, for rows of 7, 8, 7
      Floor   14.5 m by 8 m (116 m²), with 0.5 m clear around each dancer
      Plaza   fits in 24 m by 16 m
      Start   front row 6 m from the plaza's front edge
              longest row's left end 6.75 m from its left edge
      Looped  joins up, and ends where it began, so it needs no more floor

Each line of the table is a phrase's *summary*. A *join* is where one part of a phrase meets the
next, and it's wrong if the next part needs the foot that bears the weight. "Ground" is what one
dancer covers, and "free foot" is at the start, then at the end. "Floor" is what the whole group
needs. "Looped" says what happens if the routine goes round again and again. It's only advice: a
routine that can't be looped still passes. "Start" is for dancing it once, so if "Looped" gives a
start, loop from there.

If you change `mirror vine` to `vine` in examples/evening.dance, the report has two wrong joins.
This is the first:

    WRONG FOOT in wall, after beat 4 (line 10, column 14).
      What comes next needs the right foot, which bears the weight.

That's the foot that the dancers use in that phrase, after every `mirror` and `split` around the
join. The beat is where the parts meet, even if a pause follows.

A file *passes* if nothing in it is wrong, and the exit code says whether it did:

| Code | Meaning |
|-|-|
| 0 | The file passes. |
| 1 | It has a wrong foot, a routine that doesn't fit, too close a spacing or too narrow an aisle. |
| 2 | The file can't be read or understood, or is refused. A message says why. |
| 3 | The report couldn't be written. |
| 141 | A pipe closed early, as with `head`, so there's no verdict. |

## Writing routines
Settings come first, and each may be left out. Lengths are in `m` or `cm`.

| Setting | Meaning | If left out |
|-|-|-|
| `plaza 24m by 16m` | the ground: along the rows, by front to back | the floor is just measured |
| `rows 7, 8, 7` | the dancers in each row, from the front. In unison, rows are centred | one dancer |
| `spacing 1.5m by 2m` | between neighbours, by between rows | 1.5m by 1.5m |
| `margin 50cm` | kept clear around each dancer, for her arms and free foot | 50cm |
| `aisle 2m` | between the halves at the start. A routine in unison ignores it | the spacing between neighbours |
| `stride 50cm` | the length of a step that doesn't give one | 50cm |
| `slabs 60cm` | the side of one paving slab, at least 1 cm | starts are in metres |

Then write each phrase as `NAME = part, part, ...`. Put `routine` before each one that's a whole
dance, to have its floor checked. No other phrase's name may begin with `routine`, in any case, so a
missed space, as in `routine茉莉花`, is refused. Directions are the dancer's own, as she's facing at
that moment.

| Part | Meaning | Beats |
|-|-|-|
| `step L forward` | steps onto the `L` or `R` foot: `forward`, `back`, `left` or `right` | 1 |
| `step R back 30cm left` | a diagonal: here 30 cm back, and a stride to the left | 1 |
| `step L` | a step on the spot | 1 |
| `touch L` | a tap, a point or a kick, which leaves that foot free | 1 |
| `turn left` | a quarter turn `left` or `right`, or a half turn `around`, on the same foot | 0 |
| `stand` | puts the weight on both feet. It may follow any move, and either foot may be next | 1 |
| `hold` | a pause | 1 |
| `vine` | a phrase that's written above | |
| `mirror vine` | the next part, with left and right swapped | |
| `split vine` | the next part: as written for the left half, and mirrored for the right half | |
| `repeat 4 (vine, hold)` | the next part, so many times. Brackets make several parts into one | |

To change a move's beats, end it with `for 2 beats` or `for 0.5 beats`. A line goes on after a comma
or inside brackets, and `#` begins a comment. Names may be in Chinese, and full-width punctuation
works too. Save the file as UTF-8.

## Keeping apart
The *least gap* is twice the margin, and never under 1 cm. A routine whose spacing is less than that
fails the file, even with no plaza. This is a whole file:

    rows 8, 8
    spacing 15cm by 20cm
    routine bow = step L, stand

Its report has this line:

    Spacing TOO CLOSE between neighbours and between rows: it must be 1 m or more

Neighbours count only if some row has two dancers or more, or three or more for a routine in halves.

**Rows count whenever there are two or more, even if they're staggered.** They're only measured
front to back, so they can be too close even if each dancer stands behind a gap, and nobody would
touch.

## Dancing in halves
The group dances *in unison*, with everyone making the same moves, unless a phrase divides it. A
phrase is *in halves* if it has any `split`, directly or through a name. `split` nests like
`mirror`, which swaps each dancer's own left and right. So `mirror split vine` is
`split mirror vine`, and two splits cancel, though the phrase is still in halves. This is
examples/meet.dance:

    rows 4, 5
    aisle 4m
    vine = step R right, step L right, step R right, touch L
    routine meet = split vine, mirror split vine, stand

Each half gets a line in the table, and the floor covers them both:

    phrase             beats  travel       turn  ground        free foot           joins
    vine                   4  1.5 m right  none  1.5 m by 0 m  right, then left    ok
    meet (left half)       9  none         none  1.5 m by 0 m  right, then either  ok
    meet (right half)      9  none         none  1.5 m by 0 m  left, then either   ok

    Every join is on the free foot.

    Routine meet, for rows of 4, 5, in halves
      Floor   9.5 m by 2.5 m (24 m²), with 0.5 m clear around each dancer
      Start   front row 0.5 m from the floor's front edge
              longest row's left end 0.5 m from its left edge
      Aisle   4 m at the start, 1 m at its narrowest
      Looped  joins up, and ends where it began, so it needs no more floor

Each row divides in two, and an odd dancer goes to the left half, so some row has to have two
dancers. Rows aren't centred. Each half's innermost dancers line up front to back, and the aisle is
the distance across from the left half's line to the right half's, which is negative if they cross.
If it's ever less than the least gap, the file fails, even with no plaza. If you change `aisle 4m`
to `aisle 3m` in examples/meet.dance, its report says:

    Aisle   TOO NARROW after beat 3: it must start at 4 m or more

A wider aisle can need a wider floor. If the plaza is too narrow for that, the report says so. If
you keep `aisle 3m` in examples/meet.dance, and add `plaza 9m by 3m` as its first line, you get:

    Aisle   TOO NARROW after beat 3: it must start at 4 m or more
            With that aisle, it would be 0.5 m too wide for the plaza.

That's with the spacing as it's written, so check again if you change that too.

**The halves can't pass between each other's rows.** The aisle is only measured across, so it's too
narrow then even if one half is well in front of the other, and nobody would touch.

A join that's wrong for just one half says so, as in `WRONG FOOT in meet (right half)`. One that's
wrong for both is listed once, with the left half's foot. "Looped" says whether both halves join up
and end as they began. If they end some other way, write the loop with `repeat` to check its floor
and its aisle.

## Counting slabs
With `slabs`, each of a start's two distances moves to the nearest line between slabs, or to the
smaller count if it's halfway. Count from the plaza's front and left edges, or the floor's if
there's no plaza. That goes for every start, including those under "Looped". If you add `slabs 60cm`
as the first line of examples/evening.dance, its start becomes:

    Start   front row 10 slabs (6 m) from the plaza's front edge
            longest row's left end 11 slabs (6.6 m) from its left edge

**A start never moves to a line that would take a dancer, or her margin, off the ground.** From
halfway, it takes the larger count if only that leaves room. If no line does, that distance stays
where it was, in metres, and the routine still fits. This is a whole file:

    plaza 4m by 3m
    slabs 1m
    routine reach = step L forward 2m

The routine takes the plaza's whole depth, so its front row can't move:

    Start   front row 2.5 m from the plaza's front edge, as no line between slabs leaves room
            longest row's left end 2 slabs (2 m) from its left edge

A floor has nothing to spare, so with no `plaza`, only a distance that's already on a line gets a
count. Give the plaza's size to let the start move.

## What's proved
The proofs start from the phrases and settings as they were read, and end at the findings that the
report puts into words (src/findings.stet). They hold however long the song is. They look at where
each dancer is at the start and after every move. In between, she's taken to move in a straight
line, at a steady pace. src/dancing.stet defines dancing a move at a time, and src/written.stet what
a written phrase means.
- **Summaries.** A phrase's summary, for each half, says just what you'd find by writing it out and
  dancing each move. Mirroring or splitting twice gives back exactly the same summary, and a split
  and a mirror may come in either order. A phrase is found to be in halves just if it has a `split`,
  directly or through a name.
- **Wrong joins.** A phrase lists just the wrong joins that are written in it, each with its half,
  place, beat and foot. If that half dances the phrase up to that beat, that foot does bear the
  weight, and is the next that it uses. If a half can't dance a phrase, a wrong join is listed
  there, or the phrase names another that it can't dance.
- **The floor.** Every routine gets one, for the file's own rows, in unison or in halves. It holds
  every dancer and her margin, and no narrower or shallower floor would.
- **The spacing.** It's found to be too close between neighbours, or between rows, just when they
  count and it's less than the least gap.
- **The aisle.** It's found to be wide enough just if it's never less than the least gap. Then its
  narrowest width is exact, and every dancer stays at least the least gap from everyone in the other
  half, even if the file fails for something else. Otherwise the beat is the first at which it's too
  narrow, and the width that it must start at is the least that serves the whole routine. If the
  file gave that aisle, and could still be counted, the floor would be wider than the plaza just if
  you're warned, and by that much.
- **Keeping apart.** In a file that passes, no two dancers are ever closer than the least gap in any
  routine, danced once as it's written.
- **The plaza.** A routine is found to fit just if some start keeps every dancer and her margin on
  the plaza, with the rows running along its width. The start that's given does so, with slabs or
  without. Without them, it centres the floor to within a centimetre.
- **Slabs.** On a plaza, each of a start's two distances moves from its centred place to the nearest
  line that keeps every dancer and her margin on the plaza. Of two that are as near, it takes the
  smaller count. If there's no such line, it stays centred.
- **Looping.** A routine with no wrong join is found to join up with itself just if it does.
  - If one in unison gets back where it began, that's after the number of times that's given, and
    no sooner. The floor and the start that are given for looping hold everyone for any number of
    times.
  - If it drifts, the number of times that fit the plaza is exact. Everyone stays on the plaza
    through them all, from the start that's given with that number.
  - In halves, the half that's named does stumble on that foot, and it's the left if both do. If
    neither does, it's found to end where it began just if both halves end on their spots, facing
    front.
- **The verdict.** A file passes just when no half uses the foot that bears the weight in any phrase,
  every routine has enough spacing and fits the plaza, if there is one, and every aisle is wide
  enough. A file that's understood is refused just if it has no routine, is too large to count, or
  has a routine in halves and no row with two dancers or more.
- **The exit code.** A check ends with 0 for a pass and 1 for a failure, and gives those only after
  it has printed the whole report. It ends with 2 just when there's no report, and with 3 just when
  printing failed. That leaves out a check that's cut off by a closed pipe or a crash.

## What's only tested
- **Reading the file.** Tests check that a correctly written file is understood, which moves and
  settings its text stands for, the line and column of each part, and which mistake is reported. They
  also check the place and the reason that are given when a file is refused.
- **The command line.** Tests check that the file you name is the one that's read, and that the
  check's exit code is the one that the command ends with.
- **Wording the findings.** Tests check the report's words, and the little arithmetic that's done
  for them: the "ground" column, square metres, a distance as a count of slabs, how much too wide or
  deep the "Plaza" line says a routine is, and whether it would fit the other way. They also check
  the order of the wrong joins, and that one that's wrong for both halves of a phrase in halves is
  listed once, with the left half's foot.
- **An advised aisle that's too large to count.** A test checks that you're still warned if it's too
  wide for the plaza.
- **Speed.** Tests run long files, and songs that repeats or names make trillions of beats long. That
  includes finding where an aisle gets too narrow. Each routine with such an aisle has its own
  search, which may look through all that's written above it, so a file with thousands of those can
  take seconds or minutes.

For reading and wording, src/report_model.tests compares every word of generated files' reports with
those of the slow model in src/model.tests, which walks every dancer through the song. Mistakes are
tested by examples, by damaging a file at each word, and by taking each space out of generated
files. src/advice.tests follows the starts and aisles that reports advise, and src/reports/ has
example reports, in a file for each subject.

## What's checked as it runs
Numbers that are too large to count, and parts that nest too deeply, are refused with a message. It
isn't proved that the program never crashes. Indexes and sums are checked as it runs, and it's
tested on damaged files.
