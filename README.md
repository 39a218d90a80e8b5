# plaza

Checks plaza dance routines. It reduces each phrase to its beats, travel, turn, ground and free
foot, and combines those summaries without stepping through the song. It tells you where a join
needs the wrong foot, and how much of the plaza your rows need.

    stet build -o tmp/plaza
    tmp/plaza examples/evening.dance     # or - to read standard input

It exits with 0 if all is well, 1 for a wrong foot or a routine that doesn't fit, 2 if the file can't
be read or understood, and 3 if the report couldn't be written. If a pipe closes early, as with
`| head`, it exits with 141 and gives no verdict.

## An example
This is examples/evening.dance:

    plaza 24m by 16m
    rows 7, 8, 7
    spacing 1.5m by 2m

    vine = step R right, step L right, step R right, touch L
    walk = step R forward, step L forward, step R forward, touch L
    retreat = step L back, step R back, step L back, touch R
    十字步 = step R forward left, step L back, step R right, step L

    wall = vine, mirror vine, walk, retreat, repeat 2 十字步, turn left
    routine jasmine = repeat 12 wall

And this is its report:

    phrase   beats  travel         turn  ground          free foot          joins
    vine         4  1.5 m right    none  1.5 m by 0 m    right, then left   ok
    walk         4  1.5 m forward  none  0 m by 1.5 m    right, then left   ok
    retreat      4  1.5 m back     none  0 m by 1.5 m    left, then right   ok
    十字步       4  none           none  0.5 m by 0.5 m  right, then right  ok
    wall        24  none           left  2 m by 1.5 m    right, then right  ok
    jasmine    288  none           none  3 m by 3 m      right, then right  ok

    Every join is on the free foot.

    Routine jasmine, for rows of 7, 8, 7
      Floor   14.5 m by 8 m (116 m²), with 0.5 m clear around each dancer
      Plaza   fits in 24 m by 16 m
      Start   front row 6 m from the plaza's front edge
              longest row's left end 6.75 m from its left edge
      Looped  joins up, and ends where it began, so it needs no more floor

"Ground" is what one dancer covers, and "free foot" is at the start, then at the end. "Looped" says
what happens if the routine goes round again and again. It's only advice: a routine that can't be
looped still passes. "Start" is for dancing it once, so if "Looped" gives a start, loop from there.

With `vine` in place of `mirror vine`, the report has two wrong joins, of which the first is:

    WRONG FOOT in wall, after beat 4 (line 10, column 14).
      What comes next needs the right foot, which bears the weight.

## Writing routines
Settings come first, and each may be left out. Lengths are in `m` or `cm`.

| Setting | Meaning | If left out |
|-|-|-|
| `plaza 24m by 16m` | the ground: along the rows, by front to back | the floor is just measured |
| `rows 7, 8, 7` | the dancers in each row, from the front. Rows are centred | one dancer |
| `spacing 1.5m by 2m` | between neighbours, by between rows | 1.5m by 1.5m |
| `margin 50cm` | kept clear around each dancer, for her arms and free foot | 50cm |
| `stride 50cm` | the length of a step that doesn't give one | 50cm |

Then write each phrase as `NAME = part, part, ...`. Put `routine` before each one that's a whole
dance, to have its floor checked. Directions are the dancer's own, as she's facing at that moment.

| Part | Meaning | Beats |
|-|-|-|
| `step L forward` | steps onto the `L` or `R` foot: `forward`, `back`, `left` or `right` | 1 |
| `step R back 30cm left` | a diagonal: here 30 cm back, and a stride to the left | 1 |
| `step L` | a step on the spot | 1 |
| `touch L` | a tap, a point or a kick, which leaves that foot free | 1 |
| `turn left` | a quarter turn `left` or `right`, or a half turn `around`, on the same foot | 0 |
| `stand` | puts the weight on both feet. It may follow any move, and either foot may be next | 1 |
| `hold` | a pause | 1 |
| `vine` | a phrase that's written above | |
| `mirror vine` | the next part, with left and right swapped | |
| `repeat 4 (vine, hold)` | the next part, so many times. Brackets make several parts into one | |

To change a move's beats, end it with `for 2 beats` or `for 0.5 beats`. A line goes on after a comma
or inside brackets, and `#` begins a comment. Names may be in Chinese, and full-width punctuation
works too. Save the file as UTF-8.

## What's proved
The proofs start from the phrases and settings as they were read, and end at the findings that the
report puts into words (src/findings.stet). They hold however long the song is. src/dancing.stet
defines dancing a move at a time, and src/written.stet what a written phrase means.
- **Summaries.** A phrase's summary says just what you'd find by writing it out and dancing each
  move. Mirroring a summary twice gives back exactly the same summary.
- **Wrong joins.** Each phrase's list has just the wrong joins that are written in it, each with its
  part, beat and foot. If you dance up to a listed beat, the next foot that's used does bear the
  weight. Inside a `mirror`, the foot is named as it's written, so the dancers use the other one. A
  phrase that can't be danced has one listed, or names a phrase that can't be danced.
- **The floor.** Every routine gets one, for the file's own rows. It holds every dancer and her
  margin, at the start and after every move, and no narrower or shallower floor would. Between those
  positions she's taken to move in a straight line.
- **The plaza.** A routine is found to fit if there's somewhere that it can start, and only then.
  The starting place is centred to within a centimetre, and everyone stays on the plaza from it.
- **Looped.** A routine is found to join up when looped just if it does. If it comes home, that's
  after the number of times that's given and no sooner, and the lap's floor and starting place hold
  all the rows for any number of times. If it drifts, the number of times that fit is exact, and
  everyone stays on the plaza through them all from the start that's given with it.
- **The verdict.** A file passes just when no phrase uses the foot that bears the weight, and every
  routine fits the plaza, if there is one. A file that's understood is refused only if it has no
  routine, or is too large to count.
- **The exit code.** A check ends with 0 for a pass and 1 for a failure, and gives those only after
  it has printed the whole report. It ends with 2 just when there's no report, and with 3 just when
  printing failed. Any file that can be read as UTF-8 does get checked.

## What's only tested
- **Reading the file:** the moves and settings that the text stands for, the line and column of each
  part, and which mistake is reported. So is where a dance is said to be too large to count.
- **The command line:** that the file you name is the one that's read, and that the check's exit
  code is the one that the command ends with.
- **Wording the findings,** along with the little arithmetic that's done there: the "ground" column,
  square metres, how much too wide or deep a routine is, whether it would fit the other way, and
  the order of the wrong joins.
- **Speed,** on long files, and on songs that repeats or names make trillions of beats long.

For reading and wording, src/report_model.tests compares every word of generated files' reports with
those of a slow model, which walks every dancer through the song. Mistakes are tested by examples,
and by damaging a file at each word.

## What's checked as it runs
Numbers that are too large to count, and parts that nest too deeply, are refused with a message. It
isn't proved that the program never crashes. Indexes and sums are checked as it runs, and it's
tested on damaged files.
