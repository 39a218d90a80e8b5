// Reports on starts that are counted in slabs.
import server/scenarios { run_command }
import /src/command { refused, with_tool }
import /src/report { Report }

test "a start is given in slabs" {
  input = """
    slabs 60cm
    plaza 24m by 16m
    rows 7, 8, 7
    spacing 1.5m by 2m

    vine = step R right, step L right, step R right, touch L
    walk = step R forward, step L forward, step R forward, touch L
    retreat = step L back, step R back, step L back, touch R
    十字步 = step R forward left, step L back, step R right, step L

    wall = vine, mirror vine, walk, retreat, repeat 2 十字步, turn left
    routine jasmine = repeat 12 wall
    """
  text = """
    phrase   beats  travel         turn  ground          free foot          joins
    vine         4  1.5 m right    none  1.5 m by 0 m    right, then left   ok
    walk         4  1.5 m forward  none  0 m by 1.5 m    right, then left   ok
    retreat      4  1.5 m back     none  0 m by 1.5 m    left, then right   ok
    十字步       4  none           none  0.5 m by 0.5 m  right, then right  ok
    wall        24  none           left  2 m by 1.5 m    right, then right  ok
    jasmine    288  none           none  3 m by 3 m      right, then right  ok

    Every join is on the free foot.

    Routine jasmine, for rows of 7, 8, 7
      Floor   14.5 m by 8 m (116 m²), with 0.5 m clear around each dancer
      Plaza   fits in 24 m by 16 m
      Start   front row 10 slabs (6 m) from the plaza's front edge
              longest row's left end 11 slabs (6.6 m) from its left edge
      Looped  joins up, and ends where it began, so it needs no more floor

    """
  expect report.check(input) == Report { text, has_passed: true }
}

test "halfway takes the smaller count, and a centimetre more takes the larger" {
  input = """
    plaza 5m by 3m
    slabs 1m
    routine bow = step L, stand
    routine lean = step L forward 2cm left 2cm, step R back 2cm right 2cm
    """
  text = """
    phrase  beats  travel  turn  ground            free foot          joins
    bow         2  none    none  0 m by 0 m        left, then either  ok
    lean        2  none    none  0.02 m by 0.02 m  left, then left    ok

    Every join is on the free foot.

    Routine bow, for a row of 1
      Floor   1 m by 1 m (1 m²), with 0.5 m clear around each dancer
      Plaza   fits in 5 m by 3 m
      Start   front row 1 slab (1 m) from the plaza's front edge
              longest row's left end 2 slabs (2 m) from its left edge
      Looped  joins up, and ends where it began, so it needs no more floor

    Routine lean, for a row of 1
      Floor   1.02 m by 1.02 m (2 m²), with 0.5 m clear around each dancer
      Plaza   fits in 5 m by 3 m
      Start   front row 2 slabs (2 m) from the plaza's front edge
              longest row's left end 3 slabs (3 m) from its left edge
      Looped  joins up, and ends where it began, so it needs no more floor

    """
  expect report.check(input) == Report { text, has_passed: true }
}

test "a lap's start is given in slabs" {
  input = """
    plaza 12m by 9m
    rows 3, 3
    slabs 40cm
    routine wall = step R forward 1m, step L forward 1m, turn left
    """
  text = """
    phrase  beats  travel       turn  ground      free foot          joins
    wall        2  2 m forward  left  0 m by 2 m  right, then right  ok

    Every join is on the free foot.

    Routine wall, for rows of 3, 3
      Floor   4 m by 4.5 m (18 m²), with 0.5 m clear around each dancer
      Plaza   fits in 12 m by 9 m
      Start   front row 12 slabs (4.8 m) from the plaza's front edge
              longest row's left end 11 slabs (4.4 m) from its left edge
      Looped  joins up, and is back where it began every 4 times
              any number of times needs 6 m by 4.5 m, which fits
              front row 12 slabs (4.8 m) from the plaza's front edge
              longest row's left end 14 slabs (5.6 m) from its left edge

    """
  expect report.check(input) == Report { text, has_passed: true }
}

test "a drift's start is given in slabs" {
  input = """
    plaza 10m by 9.8m
    rows 4
    slabs 30cm
    routine march = step R forward 1m, step L forward 1m
    """
  text = """
    phrase  beats  travel       turn  ground      free foot          joins
    march       2  2 m forward  none  0 m by 2 m  right, then right  ok

    Every join is on the free foot.

    Routine march, for a row of 4
      Floor   5.5 m by 3 m (17 m²), with 0.5 m clear around each dancer
      Plaza   fits in 10 m by 9.8 m
      Start   front row 20 slabs (6 m) from the plaza's front edge
              longest row's left end 9 slabs (2.7 m) from its left edge
      Looped  joins up, but drifts 2 m forward each time
              the plaza has room for 4 times, from this start:
              front row 30 slabs (9 m) from the plaza's front edge
              longest row's left end 9 slabs (2.7 m) from its left edge

    """
  expect report.check(input) == Report { text, has_passed: true }
}

test "a routine in halves starts on slabs, and one that doesn't fit has no start" {
  input = """
    plaza 14m by 8m
    rows 4, 5
    aisle 4m
    slabs 0.8m
    vine = step R right, step L right, step R right, touch L
    routine meet = split vine, mirror split vine, stand
    routine far = step R forward 6m, step L back 6m
    """
  text = """
    phrase             beats  travel       turn  ground        free foot           joins
    vine                   4  1.5 m right  none  1.5 m by 0 m  right, then left    ok
    meet (left half)       9  none         none  1.5 m by 0 m  right, then either  ok
    meet (right half)      9  none         none  1.5 m by 0 m  left, then either   ok
    far                    2  none         none  0 m by 6 m    right, then right   ok

    Every join is on the free foot.

    Routine meet, for rows of 4, 5, in halves
      Floor   9.5 m by 2.5 m (24 m²), with 0.5 m clear around each dancer
      Plaza   fits in 14 m by 8 m
      Start   front row 4 slabs (3.2 m) from the plaza's front edge
              longest row's left end 3 slabs (2.4 m) from its left edge
      Aisle   4 m at the start, 1 m at its narrowest
      Looped  joins up, and ends where it began, so it needs no more floor

    Routine far, for rows of 4, 5
      Floor   7 m by 8.5 m (60 m²), with 0.5 m clear around each dancer
      Plaza   DOESN'T FIT in 14 m by 8 m: 0.5 m too deep
              It would fit if the rows ran the other way.
      Looped  joins up, and ends where it began, so it needs no more floor

    """
  expect report.check(input) == Report { text, has_passed: false }
}

test "with no plaza, slabs are counted from the floor's edges" {
  input = """
    rows 3
    slabs 50cm
    vine = step R right, step L right, step R right, touch L
    routine sway = mirror vine, vine
    """
  text = """
    phrase  beats  travel       turn  ground        free foot         joins
    vine        4  1.5 m right  none  1.5 m by 0 m  right, then left  ok
    sway        8  none         none  1.5 m by 0 m  left, then left   ok

    Every join is on the free foot.

    Routine sway, for a row of 3
      Floor   5.5 m by 1 m (6 m²), with 0.5 m clear around each dancer
      Start   front row 1 slab (0.5 m) from the floor's front edge
              longest row's left end 4 slabs (2 m) from its left edge
      Looped  joins up, and ends where it began, so it needs no more floor

    """
  expect report.check(input) == Report { text, has_passed: true }
}

// The lines of every start in this file's report.
fn starts(file: Str) -> List<Text> {
  found = report.check(file)
  expect found.has_passed
  lines = found.text.lines().filter(text => text.contains(" edge"))
  lines.map(text => Text(text.trim_prefix("  Start").trim()))
}

const no_line = "as no line between slabs leaves room"

test "a distance stays in metres if a line would take a dancer or her margin off the plaza" {
  routine = "routine a = step L forward 2m"
  expect starts("plaza 4m by 3m\nslabs 1.8m\n{routine}") == [
    "front row 2.5 m from the plaza's front edge, {no_line}",
    "longest row's left end 1 slab (1.8 m) from its left edge",
  ]
  expect starts("plaza 4m by 3m\nslabs 1m\n{routine}")[0]
    == "front row 2.5 m from the plaza's front edge, {no_line}"
}

test "halfway takes the larger count if the only centimetre to spare is on that side" {
  expect starts("plaza 103cm by 104cm\nmargin 51cm\nslabs 2cm\nroutine a = hold")[1]
    == "longest row's left end 26 slabs (0.52 m) from its left edge"
}

test "a floor has nothing to spare, so with no plaza a start never moves" {
  expect starts("rows 2\nslabs 60cm\nroutine a = {each("", "split")} step L left 70cm") == [
    "front row 0.5 m from the floor's front edge, {no_line}",
    "longest row's left end 2 slabs (1.2 m) from its left edge",
  ]
}

test "a looped start has only the ground that the whole loop leaves" {
  settings = "plaza 4m by 2m\nslabs 80cm"
  once: List<Text> = [
    "front row 1 slab (0.8 m) from the plaza's front edge",
    "longest row's left end 3 slabs (2.4 m) from its left edge",
  ]
  expect starts("{settings}\nroutine drift = step L left, step R")
    == [once[0], once[1], once[0], "longest row's left end 3.5 m from its left edge, {no_line}"]
  expect starts("{settings}\nroutine lap = step L left 1m, step R, turn left")
    == [once[0], once[1], "front row 0.5 m from the plaza's front edge, {no_line}", once[1]]
}

test "slabs may be as large as can be counted, or larger than the plaza" {
  most = "10000000000000m"
  expect starts("plaza {most} by 1m\nmargin 0m\nslabs {most}\nroutine a = step L left {most}") == [
    "front row 0 slabs (0 m) from the plaza's front edge",
    "longest row's left end 1 slab (10000000000000 m) from its left edge",
  ]
}

test "a slab with a side of zero is refused" with scenarios {
  with_tool(() => {
    expect run_command("-", input: "plaza 10m by 10m\nslabs 0cm\nroutine bow = step L, stand\n")
      == refused("line 2, column 7: a slab must be at least 1 cm")
  })
}

test "each distance moves to a line by itself, and a drift's start moves too" {
  input = """
    plaza 6m by 3m
    slabs 80cm
    rows 2
    routine reach = step L forward 2m, step R back 2m
    routine slide = step L left, step R
    """
  text = """
    phrase  beats  travel      turn  ground        free foot        joins
    reach       2  none        none  0 m by 2 m    left, then left  ok
    slide       2  0.5 m left  none  0.5 m by 0 m  left, then left  ok

    Every join is on the free foot.

    Routine reach, for a row of 2
      Floor   2.5 m by 3 m (8 m²), with 0.5 m clear around each dancer
      Plaza   fits in 6 m by 3 m
      Start   front row 2.5 m from the plaza's front edge, as no line between slabs leaves room
              longest row's left end 3 slabs (2.4 m) from its left edge
      Looped  joins up, and ends where it began, so it needs no more floor

    Routine slide, for a row of 2
      Floor   3 m by 1 m (3 m²), with 0.5 m clear around each dancer
      Plaza   fits in 6 m by 3 m
      Start   front row 2 slabs (1.6 m) from the plaza's front edge
              longest row's left end 3 slabs (2.4 m) from its left edge
      Looped  joins up, but drifts 0.5 m left each time
              the plaza has room for 7 times, from this start:
              front row 2 slabs (1.6 m) from the plaza's front edge
              longest row's left end 5 slabs (4 m) from its left edge

    """
  expect report.check(input) == Report { text, has_passed: true }
}
