# plaza

Checks plaza dance routines. It reduces each phrase to its beats, travel, turn, ground and free
foot, and combines those summaries without stepping through the song. It tells you where a join
needs the wrong foot, and how much of the plaza your rows need.

    stet build -o tmp/plaza
    tmp/plaza examples/evening.dance     # or - to read standard input

It exits with 0 if all is well, 1 for a wrong foot or a routine that doesn't fit, 2 if the file can't
be read or understood, and 3 if the report couldn't be written.

## An example
This is examples/evening.dance:

    plaza 24m by 16m
    rows 7, 8, 7
    spacing 1.5m by 2m

    vine = step R right, step L right, step R right, touch L
    walk = step R forward, step L forward, step R forward, touch L
    retreat = step L back, step R back, step L back, touch R
    十字步 = step R forward left, step L back, step R right, step L

    wall = vine, mirror vine, walk, retreat, repeat 2 十字步, turn left
    routine jasmine = repeat 12 wall

And this is its report:

    phrase   beats  travel         turn  ground          free foot          joins
    vine         4  1.5 m right    none  1.5 m by 0 m    right, then left   ok
    walk         4  1.5 m forward  none  0 m by 1.5 m    right, then left   ok
    retreat      4  1.5 m back     none  0 m by 1.5 m    left, then right   ok
    十字步       4  none           none  0.5 m by 0.5 m  right, then right  ok
    wall        24  none           left  2 m by 1.5 m    right, then right  ok
    jasmine    288  none           none  3 m by 3 m      right, then right  ok

    Every join is on the free foot.

    Routine jasmine, for rows of 7, 8, 7
      Floor   14.5 m by 8 m (116 m²), with 0.5 m clear around each dancer
      Plaza   fits in 24 m by 16 m
      Start   front row 6 m from the plaza's front edge
              longest row's left end 6.75 m from its left edge
      Looped  joins up, and ends where it began, so it needs no more floor

"Ground" is what one dancer covers, and "free foot" is at the start, then at the end. "Looped" says
what happens if the routine goes round again and again, and doesn't affect the exit code.

With `vine` in place of `mirror vine`, the report has two wrong joins, of which the first is:

    WRONG FOOT in wall, after beat 4 (line 10, column 14).
      What comes next needs the right foot, which bears the weight.

## Writing routines
Settings come first, and each may be left out. Lengths are in `m` or `cm`.

| Setting | Meaning | If left out |
|-|-|-|
| `plaza 24m by 16m` | the ground: along the rows, by front to back | the floor is just measured |
| `rows 7, 8, 7` | the dancers in each row, from the front. Rows are centred | one dancer |
| `spacing 1.5m by 2m` | between neighbours, by between rows | 1.5m by 1.5m |
| `margin 50cm` | kept clear around each dancer, for her arms and free foot | 50cm |
| `stride 50cm` | the length of a step that doesn't give one | 50cm |

Then write each phrase as `NAME = part, part, ...`. Put `routine` before each one that's a whole
dance, to have its floor checked. Directions are the dancer's own, as she's facing at that moment.

| Part | Meaning | Beats |
|-|-|-|
| `step L forward` | steps onto the `L` or `R` foot: `forward`, `back`, `left` or `right` | 1 |
| `step R back 30cm left` | a diagonal: here 30 cm back, and a stride to the left | 1 |
| `step L` | a step on the spot | 1 |
| `touch L` | a tap, a point or a kick, which leaves that foot free | 1 |
| `turn left` | a quarter turn `left` or `right`, or a half turn `around`, on the same foot | 0 |
| `hold` | a pause | 1 |
| `vine` | a phrase that's written above | |
| `mirror vine` | the next part, with left and right swapped | |
| `repeat 4 (vine, hold)` | the next part, so many times. Brackets make several parts into one | |

To change a move's beats, end it with `for 2 beats` or `for 0.5 beats`. A line goes on after a comma
or inside brackets, and `#` begins a comment. Names may be in Chinese, and full-width punctuation
works too. Save the file as UTF-8.

## What's proved
These hold for every phrase that gets a summary, however long. src/dancing.stet defines dancing a
move at a time, which they're measured against.
- A phrase's summary says just what you'd find by writing it out and dancing each move.
- Mirroring a summary twice gives back exactly the same summary.
- A wrong join is listed if, and only if, some phrase steps or touches with the foot that bears the
  weight. That each one is listed, at the right line and beat, is only tested.
- The floor holds every dancer and her margin, at the start and after every move, and no narrower or
  shallower floor would. Between those positions she's taken to move in a straight line.
- A routine is said to fit the plaza if there's somewhere that it can start, and only then. Everyone
  stays on the plaza from the starting place that's given.
- A looped routine that comes back to where it began never goes beyond the ground of that one lap.

## What's only tested
Reading the file, wording the report and choosing the exit code are only tested, in part against a
slow model that walks every dancer through the song. So are speed, and the rest of "Looped", such
as how many times a drifting routine fits. That a dance isn't too large to count is checked as it runs.
