// Files with stands and halves, and the reports that the owner expects of them, word for word.
import ./report { Report }

test "a stand frees either foot, and a routine in unison ignores the aisle" {
  input = """
    plaza 8m by 5m
    rows 3, 2
    aisle 10cm
    close = stand
    routine hop = step R right, close, hold, step R left, stand for 2 beats, touch L
    routine bow = step L, stand
    """
  text = """
    phrase  beats  travel  turn  ground        free foot            joins
    close       1  none    none  0 m by 0 m    either, then either  ok
    hop         7  none    none  0.5 m by 0 m  right, then left     ok
    bow         2  none    none  0 m by 0 m    left, then either    ok

    Every join is on the free foot.

    Routine hop, for rows of 3, 2
      Floor   4.5 m by 2.5 m (12 m²), with 0.5 m clear around each dancer
      Plaza   fits in 8 m by 5 m
      Start   front row 1.75 m from the plaza's front edge
              longest row's left end 2.25 m from its left edge
      Looped  doesn't join: it starts with the right foot, and ends with the weight on it

    Routine bow, for rows of 3, 2
      Floor   4 m by 2.5 m (10 m²), with 0.5 m clear around each dancer
      Plaza   fits in 8 m by 5 m
      Start   front row 1.75 m from the plaza's front edge
              longest row's left end 2.5 m from its left edge
      Looped  joins up, and ends where it began, so it needs no more floor

    """
  expect report.check(input) == Report { text, has_passed: true }
}
