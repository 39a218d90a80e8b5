// Reports on how the rows divide into halves, and on the floor that those need.
import server/scenarios { run_command }
import /src/command { refused, with_tool }
import /src/report { Report }

test "halves can face each other, and a row of one is all in the left half" {
  input = """
    plaza 5m by 3.5m
    rows 1, 3
    aisle 2m
    routine greet = split turn right, step R forward, step L back, split turn left
    routine pass = turn right, split (step R right 1.01m, step L), stand, step R forward 3m
    """
  text = """
    phrase              beats  travel                     turn   ground         free foot          joins
    greet (left half)       2  none                       none   0.5 m by 0 m   right, then right  ok
    greet (right half)      2  none                       none   0.5 m by 0 m   right, then right  ok
    pass (left half)        4  3 m right, 1.01 m back     right  3 m by 1.01 m  right, then left   ok
    pass (right half)       4  1.01 m forward, 3 m right  right  3 m by 1.01 m  left, then left    ok

    Every join is on the free foot.

    Routine greet, for rows of 1, 3, in halves
      Floor   4.5 m by 2.5 m (12 m²), with 0.5 m clear around each dancer
      Plaza   fits in 5 m by 3.5 m
      Start   front row 1 m from the plaza's front edge
              longest row's left end 0.75 m from its left edge
      Aisle   2 m at the start, 1 m at its narrowest
      Looped  joins up, and ends where it began, so it needs no more floor

    Routine pass, for rows of 1, 3, in halves
      Floor   7.5 m by 3.51 m (27 m²), with 0.5 m clear around each dancer
      Plaza   DOESN'T FIT in 5 m by 3.5 m: 2.5 m too wide and 0.01 m too deep
      Aisle   2 m at the start, 2 m at its narrowest
      Looped  doesn't join: the left half starts with the right foot, and ends with the weight on it

    """
  expect report.check(input) == Report { text, has_passed: false }
}

test "a routine in halves is refused if its right half is empty" with scenarios {
  with_tool(() => {
    expect run_command("-", input: "rows 1, 1\nroutine solo = split step L left\n") == refused(
      "line 2, column 9: this routine is in halves, but the right half is empty, since no row has two dancers"
    )
    expect run_command("-", input: "unused = split step L\nroutine solo = hold").exit_code == 0
  })
}
