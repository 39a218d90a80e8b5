// Reports on the free foot, and on the joins that are wrong.
import server/scenarios { run_command }
import /src/command { with_tool }
import /src/report { Report }

test "every wrong join is pointed out, and the exit code is 1" with scenarios {
  input = """
    sway = step R, step L, step R
    routine song = sway, turn left, touch R, repeat 2 mirror sway
    """
  with_tool(() => {
    found = run_command("-", input: input)
    expect found.exit_code == 1
    expect found.stdout.lines()[2].ends_with("WRONG")
    expect found.stdout.lines()[4..10] == [
      "WRONG FOOT in song, after beat 3 (line 2, column 33).",
      "  What comes next needs the right foot, which bears the weight.",
      "WRONG FOOT in song, after beat 4 (line 2, column 42).",
      "  What comes next needs the left foot, which bears the weight.",
      "WRONG FOOT in song, after beat 7 (line 2, column 42).",
      "  Going round again needs the left foot, which bears the weight.",
    ]
  })
}

test "a stand frees either foot, and a routine in unison ignores the aisle" {
  input = """
    plaza 8m by 5m
    rows 3, 2
    aisle 10cm
    close = stand
    routine hop = step R right, close, hold, step R left, stand for 2 beats, touch L
    routine bow = step L, stand
    """
  text = """
    phrase  beats  travel  turn  ground        free foot            joins
    close       1  none    none  0 m by 0 m    either, then either  ok
    hop         7  none    none  0.5 m by 0 m  right, then left     ok
    bow         2  none    none  0 m by 0 m    left, then either    ok

    Every join is on the free foot.

    Routine hop, for rows of 3, 2
      Floor   4.5 m by 2.5 m (12 m²), with 0.5 m clear around each dancer
      Plaza   fits in 8 m by 5 m
      Start   front row 1.75 m from the plaza's front edge
              longest row's left end 2.25 m from its left edge
      Looped  doesn't join: it starts with the right foot, and ends with the weight on it

    Routine bow, for rows of 3, 2
      Floor   4 m by 2.5 m (10 m²), with 0.5 m clear around each dancer
      Plaza   fits in 8 m by 5 m
      Start   front row 1.75 m from the plaza's front edge
              longest row's left end 2.5 m from its left edge
      Looped  joins up, and ends where it began, so it needs no more floor

    """
  expect report.check(input) == Report { text, has_passed: true }
}

test "a wrong join names its half, unless it's wrong for both" {
  input = """
    rows 2
    aisle 4m
    one = step R, split step L
    both = split step L, split step L
    again = repeat 2 (step R, stand, split step L)
    inside = split (step L, split step L)
    routine show = one, stand
    """
  text = """
    phrase               beats  travel  turn  ground      free foot           joins
    one (left half)          2  none    none  0 m by 0 m  right, then right   ok
    one (right half)         2  none    none  0 m by 0 m  right, then left    WRONG
    both (left half)         2  none    none  0 m by 0 m  left, then right    WRONG
    both (right half)        2  none    none  0 m by 0 m  right, then left    WRONG
    again (left half)        6  none    none  0 m by 0 m  right, then right   ok
    again (right half)       6  none    none  0 m by 0 m  right, then left    WRONG
    inside (left half)       2  none    none  0 m by 0 m  left, then right    WRONG
    inside (right half)      2  none    none  0 m by 0 m  right, then right   ok
    show (left half)         3  none    none  0 m by 0 m  right, then either  ok
    show (right half)        3  none    none  0 m by 0 m  right, then either  WRONG

    WRONG FOOT in one (right half), after beat 1 (line 3, column 15).
      What comes next needs the right foot, which bears the weight.
    WRONG FOOT in both, after beat 1 (line 4, column 22).
      What comes next needs the left foot, which bears the weight.
    WRONG FOOT in again (right half), after beat 3 (line 5, column 9).
      Going round again needs the right foot, which bears the weight.
    WRONG FOOT in inside (left half), after beat 1 (line 6, column 25).
      What comes next needs the left foot, which bears the weight.

    Routine show, for a row of 2, in halves
      Floor   5 m by 1 m (5 m²), with 0.5 m clear around each dancer
      Start   front row 0.5 m from the floor's front edge
              longest row's left end 0.5 m from its left edge
      Aisle   4 m at the start, 4 m at its narrowest

    """
  expect report.check(input) == Report { text, has_passed: false }
}

test "a phrase in halves gets a line for each, and a join says which half it's wrong for" {
  found = report.check("""
    out = split (step L left, turn left)
    limp = step R, out
    limp-too = mirror limp, split split touch L
    routine rest = hold
    """)
  expect not found.has_passed
  expect found.text.lines()[1..13] == [
    "out (left half)            1  0.5 m left   left   0.5 m by 0 m  left, then right   ok",
    "out (right half)           1  0.5 m right  right  0.5 m by 0 m  right, then left   ok",
    "limp (left half)           2  0.5 m left   left   0.5 m by 0 m  right, then right  ok",
    "limp (right half)          2  0.5 m right  right  0.5 m by 0 m  right, then left   WRONG",
    "limp-too (left half)       3  0.5 m right  right  0.5 m by 0 m  left, then left    ok",
    "limp-too (right half)      3  0.5 m left   left   0.5 m by 0 m  left, then left    WRONG",
    "rest                       1  none         none   0 m by 0 m    either             ok",
    "",
    "WRONG FOOT in limp (right half), after beat 1 (line 2, column 16).",
    "  What comes next needs the right foot, which bears the weight.",
    "WRONG FOOT in limp-too (right half), after beat 2 (line 3, column 25).",
    "  What comes next needs the left foot, which bears the weight.",
  ]
}

test "a wrong join names the foot that is used, after every mirror and split around it" {
  input = """
    rows 2
    one = mirror (step L, step L)
    two = mirror mirror repeat 2 step L
    three = mirror (step R, split step L)
    four = split (step R, split step L)
    five = split (step L, step L)
    routine show = mirror one
    """
  text = """
    phrase              beats  travel  turn  ground      free foot          joins
    one                     2  none    none  0 m by 0 m  right, then left   WRONG
    two                     2  none    none  0 m by 0 m  left, then right   WRONG
    three (left half)       2  none    none  0 m by 0 m  left, then left    ok
    three (right half)      2  none    none  0 m by 0 m  left, then right   WRONG
    four (left half)        2  none    none  0 m by 0 m  right, then right  ok
    four (right half)       2  none    none  0 m by 0 m  left, then right   WRONG
    five (left half)        2  none    none  0 m by 0 m  left, then right   WRONG
    five (right half)       2  none    none  0 m by 0 m  right, then left   WRONG
    show                    2  none    none  0 m by 0 m  left, then right   WRONG

    WRONG FOOT in one, after beat 1 (line 2, column 23).
      What comes next needs the right foot, which bears the weight.
    WRONG FOOT in two, after beat 1 (line 3, column 21).
      Going round again needs the left foot, which bears the weight.
    WRONG FOOT in three (right half), after beat 1 (line 4, column 25).
      What comes next needs the left foot, which bears the weight.
    WRONG FOOT in four (right half), after beat 1 (line 5, column 23).
      What comes next needs the left foot, which bears the weight.
    WRONG FOOT in five, after beat 1 (line 6, column 23).
      What comes next needs the left foot, which bears the weight.

    Routine show, for a row of 2
      Floor   2.5 m by 1 m (3 m²), with 0.5 m clear around each dancer
      Start   front row 0.5 m from the floor's front edge
              longest row's left end 0.5 m from its left edge

    """
  expect report.check(input) == Report { text, has_passed: false }
}

test "a phrase that no routine uses fails the file by its joins, but isn't measured" {
  input = """
    plaza 2m by 2m
    limp = step R, turn left, touch R
    far = split step L left 9m
    routine bow = step L, stand
    """
  text = """
    phrase            beats  travel     turn  ground      free foot          joins
    limp                  2  none       left  0 m by 0 m  right, then right  WRONG
    far (left half)       1  9 m left   none  9 m by 0 m  left, then right   ok
    far (right half)      1  9 m right  none  9 m by 0 m  right, then left   ok
    bow                   2  none       none  0 m by 0 m  left, then either  ok

    WRONG FOOT in limp, after beat 1 (line 2, column 27).
      What comes next needs the right foot, which bears the weight.

    Routine bow, for a row of 1
      Floor   1 m by 1 m (1 m²), with 0.5 m clear around each dancer
      Plaza   fits in 2 m by 2 m
      Start   front row 1 m from the plaza's front edge
              longest row's left end 1 m from its left edge
      Looped  joins up, and ends where it began, so it needs no more floor

    """
  expect report.check(input) == Report { text, has_passed: false }
}
