// Files with stands and halves, and the reports that the owner expects of them, word for word.
import ./report { Report }

test "a stand frees either foot, and a routine in unison ignores the aisle" {
  input = """
    plaza 8m by 5m
    rows 3, 2
    aisle 10cm
    close = stand
    routine hop = step R right, close, hold, step R left, stand for 2 beats, touch L
    routine bow = step L, stand
    """
  text = """
    phrase  beats  travel  turn  ground        free foot            joins
    close       1  none    none  0 m by 0 m    either, then either  ok
    hop         7  none    none  0.5 m by 0 m  right, then left     ok
    bow         2  none    none  0 m by 0 m    left, then either    ok

    Every join is on the free foot.

    Routine hop, for rows of 3, 2
      Floor   4.5 m by 2.5 m (12 m²), with 0.5 m clear around each dancer
      Plaza   fits in 8 m by 5 m
      Start   front row 1.75 m from the plaza's front edge
              longest row's left end 2.25 m from its left edge
      Looped  doesn't join: it starts with the right foot, and ends with the weight on it

    Routine bow, for rows of 3, 2
      Floor   4 m by 2.5 m (10 m²), with 0.5 m clear around each dancer
      Plaza   fits in 8 m by 5 m
      Start   front row 1.75 m from the plaza's front edge
              longest row's left end 2.5 m from its left edge
      Looped  joins up, and ends where it began, so it needs no more floor

    """
  expect report.check(input) == Report { text, has_passed: true }
}

test "a wrong join names its half, unless it's wrong for both" {
  input = """
    rows 2
    aisle 4m
    one = step R, split step L
    both = split step L, split step L
    again = repeat 2 (step R, stand, split step L)
    inside = split (step L, split step L)
    routine show = one, stand
    """
  text = """
    phrase               beats  travel  turn  ground      free foot           joins
    one (left half)          2  none    none  0 m by 0 m  right, then right   ok
    one (right half)         2  none    none  0 m by 0 m  right, then left    WRONG
    both (left half)         2  none    none  0 m by 0 m  left, then right    WRONG
    both (right half)        2  none    none  0 m by 0 m  right, then left    WRONG
    again (left half)        6  none    none  0 m by 0 m  right, then right   ok
    again (right half)       6  none    none  0 m by 0 m  right, then left    WRONG
    inside (left half)       2  none    none  0 m by 0 m  left, then right    WRONG
    inside (right half)      2  none    none  0 m by 0 m  right, then right   ok
    show (left half)         3  none    none  0 m by 0 m  right, then either  ok
    show (right half)        3  none    none  0 m by 0 m  right, then either  WRONG

    WRONG FOOT in one (right half), after beat 1 (line 3, column 15).
      What comes next needs the right foot, which bears the weight.
    WRONG FOOT in both, after beat 1 (line 4, column 22).
      What comes next needs the left foot, which bears the weight.
    WRONG FOOT in again (right half), after beat 3 (line 5, column 9).
      Going round again needs the right foot, which bears the weight.
    WRONG FOOT in inside (left half), after beat 1 (line 6, column 25).
      What comes next needs the left foot, which bears the weight.

    Routine show, for a row of 2, in halves
      Floor   5 m by 1 m (5 m²), with 0.5 m clear around each dancer
      Start   front row 0.5 m from the floor's front edge
              longest row's left end 0.5 m from its left edge
      Aisle   4 m at the start, 4 m at its narrowest

    """
  expect report.check(input) == Report { text, has_passed: false }
}

test "halves can face each other, and a row of one is all in the left half" {
  input = """
    plaza 5m by 3.5m
    rows 1, 3
    aisle 2m
    routine greet = split turn right, step R forward, step L back, split turn left
    routine pass = turn right, split (step R right 1.01m, step L), stand, step R forward 3m
    """
  text = """
    phrase              beats  travel                     turn   ground         free foot          joins
    greet (left half)       2  none                       none   0.5 m by 0 m   right, then right  ok
    greet (right half)      2  none                       none   0.5 m by 0 m   right, then right  ok
    pass (left half)        4  3 m right, 1.01 m back     right  3 m by 1.01 m  right, then left   ok
    pass (right half)       4  1.01 m forward, 3 m right  right  3 m by 1.01 m  left, then left    ok

    Every join is on the free foot.

    Routine greet, for rows of 1, 3, in halves
      Floor   4.5 m by 2.5 m (12 m²), with 0.5 m clear around each dancer
      Plaza   fits in 5 m by 3.5 m
      Start   front row 1 m from the plaza's front edge
              longest row's left end 0.75 m from its left edge
      Aisle   2 m at the start, 1 m at its narrowest
      Looped  joins up, and ends where it began, so it needs no more floor

    Routine pass, for rows of 1, 3, in halves
      Floor   7.5 m by 3.51 m (27 m²), with 0.5 m clear around each dancer
      Plaza   DOESN'T FIT in 5 m by 3.5 m: 2.5 m too wide and 0.01 m too deep
      Aisle   2 m at the start, 2 m at its narrowest
      Looped  doesn't join: the left half starts with the right foot, and ends with the weight on it

    """
  expect report.check(input) == Report { text, has_passed: false }
}

test "a routine's name may begin with routine, and one row needs no depth" {
  input = """
    plaza 5m by 5m
    rows 3
    spacing 1m by 20cm
    my-routine = step L, stand
    routine routine2 = my-routine
    """
  text = """
    phrase      beats  travel  turn  ground      free foot          joins
    my-routine      2  none    none  0 m by 0 m  left, then either  ok
    routine2        2  none    none  0 m by 0 m  left, then either  ok

    Every join is on the free foot.

    Routine routine2, for a row of 3
      Floor   3 m by 1 m (3 m²), with 0.5 m clear around each dancer
      Plaza   fits in 5 m by 5 m
      Start   front row 2.5 m from the plaza's front edge
              longest row's left end 1.5 m from its left edge
      Looped  joins up, and ends where it began, so it needs no more floor

    """
  expect report.check(input) == Report { text, has_passed: true }
}

test "a wrong join names the foot that is used, after every mirror and split around it" {
  input = """
    rows 2
    one = mirror (step L, step L)
    two = mirror mirror repeat 2 step L
    three = mirror (step R, split step L)
    four = split (step R, split step L)
    five = split (step L, step L)
    routine show = mirror one
    """
  text = """
    phrase              beats  travel  turn  ground      free foot          joins
    one                     2  none    none  0 m by 0 m  right, then left   WRONG
    two                     2  none    none  0 m by 0 m  left, then right   WRONG
    three (left half)       2  none    none  0 m by 0 m  left, then left    ok
    three (right half)      2  none    none  0 m by 0 m  left, then right   WRONG
    four (left half)        2  none    none  0 m by 0 m  right, then right  ok
    four (right half)       2  none    none  0 m by 0 m  left, then right   WRONG
    five (left half)        2  none    none  0 m by 0 m  left, then right   WRONG
    five (right half)       2  none    none  0 m by 0 m  right, then left   WRONG
    show                    2  none    none  0 m by 0 m  left, then right   WRONG

    WRONG FOOT in one, after beat 1 (line 2, column 23).
      What comes next needs the right foot, which bears the weight.
    WRONG FOOT in two, after beat 1 (line 3, column 21).
      Going round again needs the left foot, which bears the weight.
    WRONG FOOT in three (right half), after beat 1 (line 4, column 25).
      What comes next needs the left foot, which bears the weight.
    WRONG FOOT in four (right half), after beat 1 (line 5, column 23).
      What comes next needs the left foot, which bears the weight.
    WRONG FOOT in five, after beat 1 (line 6, column 23).
      What comes next needs the left foot, which bears the weight.

    Routine show, for a row of 2
      Floor   2.5 m by 1 m (3 m²), with 0.5 m clear around each dancer
      Start   front row 0.5 m from the floor's front edge
              longest row's left end 0.5 m from its left edge

    """
  expect report.check(input) == Report { text, has_passed: false }
}
