// Files whose dancers come too close, and the reports that the owner expects of them, word for
// word.
import ./report { Report }

test "spacing that is less than the least gap fails the file" {
  input = """
    plaza 5m by 5m
    rows 8, 8
    spacing 15cm by 20cm
    routine bow = step L, stand
    """
  text = """
    phrase  beats  travel  turn  ground      free foot          joins
    bow         2  none    none  0 m by 0 m  left, then either  ok

    Every join is on the free foot.

    Routine bow, for rows of 8, 8
      Floor   2.05 m by 1.2 m (3 m²), with 0.5 m clear around each dancer
      Spacing TOO CLOSE between neighbours and between rows: it must be 1 m or more
      Plaza   fits in 5 m by 5 m
      Start   front row 2.4 m from the plaza's front edge
              longest row's left end 1.97 m from its left edge
      Looped  joins up, and ends where it began, so it needs no more floor

    """
  expect report.check(input) == Report { text, has_passed: false }
}

test "two in a row are neighbours in unison, but not in halves" {
  input = """
    rows 2, 1
    spacing 99cm by 1m
    aisle 1m
    routine bow = step L, stand
    routine part = split (step L left, step R right)
    """
  text = """
    phrase             beats  travel  turn  ground        free foot          joins
    bow                    2  none    none  0 m by 0 m    left, then either  ok
    part (left half)       2  none    none  0.5 m by 0 m  left, then left    ok
    part (right half)      2  none    none  0.5 m by 0 m  right, then right  ok

    Every join is on the free foot.

    Routine bow, for rows of 2, 1
      Floor   1.99 m by 2 m (4 m²), with 0.5 m clear around each dancer
      Spacing TOO CLOSE between neighbours: it must be 1 m or more
      Start   front row 0.5 m from the floor's front edge
              longest row's left end 0.5 m from its left edge
      Looped  joins up, and ends where it began, so it needs no more floor

    Routine part, for rows of 2, 1, in halves
      Floor   3 m by 2 m (6 m²), with 0.5 m clear around each dancer
      Start   front row 0.5 m from the floor's front edge
              longest row's left end 1 m from its left edge
      Aisle   1 m at the start, 1 m at its narrowest
      Looped  joins up, and ends where it began, so it needs no more floor

    """
  expect report.check(input) == Report { text, has_passed: false }
}

test "with no margin, the halves still may not meet on one spot" {
  input = """
    rows 3, 2
    margin 0m
    spacing 1cm by 0cm
    aisle 1m
    routine meet = split (step R right, step L left)
    """
  text = """
    phrase             beats  travel  turn  ground        free foot          joins
    meet (left half)       2  none    none  0.5 m by 0 m  right, then right  ok
    meet (right half)      2  none    none  0.5 m by 0 m  left, then left    ok

    Every join is on the free foot.

    Routine meet, for rows of 3, 2, in halves
      Floor   1.01 m by 0 m (0 m²), with 0 m clear around each dancer
      Spacing TOO CLOSE between rows: it must be 0.01 m or more
      Start   front row 0 m from the floor's front edge
              longest row's left end 0 m from its left edge
      Aisle   TOO NARROW after beat 1: it must start at 1.01 m or more
      Looped  joins up, and ends where it began, so it needs no more floor

    """
  expect report.check(input) == Report { text, has_passed: false }
}

test "with no margin, a centimetre of aisle is enough" {
  routine = "routine a = split step R right"
  met = report.check("rows 2\nmargin 0m\naisle 1m\n{routine}")
  expect not met.has_passed
  expect met.text.contains("  Aisle   TOO NARROW after beat 1: it must start at 1.01 m or more\n")
  expect report.check("rows 2\nmargin 0m\naisle 1.01m\n{routine}").has_passed
}

test "an aisle that would take the routine off the plaza comes with a warning" {
  input = """
    plaza 6m by 6m
    rows 4
    routine meet = split step R right 1m
    routine near = split step R right 50cm
    """
  text = """
    phrase             beats  travel       turn  ground        free foot         joins
    meet (left half)       1  1 m right    none  1 m by 0 m    right, then left  ok
    meet (right half)      1  1 m left     none  1 m by 0 m    left, then right  ok
    near (left half)       1  0.5 m right  none  0.5 m by 0 m  right, then left  ok
    near (right half)      1  0.5 m left   none  0.5 m by 0 m  left, then right  ok

    Every join is on the free foot.

    Routine meet, for a row of 4, in halves
      Floor   5.5 m by 1 m (6 m²), with 0.5 m clear around each dancer
      Plaza   fits in 6 m by 6 m
      Start   front row 3 m from the plaza's front edge
              longest row's left end 0.75 m from its left edge
      Aisle   TOO NARROW after beat 1: it must start at 3 m or more
              With that aisle, it would be 1 m too wide for the plaza.
      Looped  doesn't join: the left half starts with the right foot, and ends with the weight on it

    Routine near, for a row of 4, in halves
      Floor   5.5 m by 1 m (6 m²), with 0.5 m clear around each dancer
      Plaza   fits in 6 m by 6 m
      Start   front row 3 m from the plaza's front edge
              longest row's left end 0.75 m from its left edge
      Aisle   TOO NARROW after beat 1: it must start at 2 m or more
      Looped  doesn't join: the left half starts with the right foot, and ends with the weight on it

    """
  expect report.check(input) == Report { text, has_passed: false }
}

test "halves that cross are measured afresh with the advised aisle, even if they do not fit now" {
  input = """
    plaza 6m by 6m
    rows 2
    aisle 1m
    routine cross = split (step R right 3m, step L left 3m)
    routine far = split (step R right 4m, step L left 4m)
    """
  text = """
    phrase              beats  travel  turn  ground      free foot          joins
    cross (left half)       2  none    none  3 m by 0 m  right, then right  ok
    cross (right half)      2  none    none  3 m by 0 m  left, then left    ok
    far (left half)         2  none    none  4 m by 0 m  right, then right  ok
    far (right half)        2  none    none  4 m by 0 m  left, then left    ok

    Every join is on the free foot.

    Routine cross, for a row of 2, in halves
      Floor   6 m by 1 m (6 m²), with 0.5 m clear around each dancer
      Plaza   fits in 6 m by 6 m
      Start   front row 3 m from the plaza's front edge
              longest row's left end 2.5 m from its left edge
      Aisle   TOO NARROW after beat 1: it must start at 7 m or more
              With that aisle, it would be 2 m too wide for the plaza.
      Looped  joins up, and ends where it began, so it needs no more floor

    Routine far, for a row of 2, in halves
      Floor   8 m by 1 m (8 m²), with 0.5 m clear around each dancer
      Plaza   DOESN'T FIT in 6 m by 6 m: 2 m too wide
      Aisle   TOO NARROW after beat 1: it must start at 9 m or more
              With that aisle, it would be 4 m too wide for the plaza.
      Looped  joins up, and ends where it began, so it needs no more floor

    """
  expect report.check(input) == Report { text, has_passed: false }
}

// What the report says after it advises an aisle.
fn after_advice(file: Str) -> Text {
  found = report.check(file)
  expect not found.has_passed
  (_, some(rest)) = found.text.cut_text(" or more\n") else panic("no aisle is advised")
  rest.lines()[0].trim()
}

test "the warning goes by the plaza's width alone" {
  routine = "rows 4\nroutine a = split step R right 1m"
  depth = each("1cm", "6m", "9m")
  expect after_advice("plaza 7m by {depth}\n{routine}").starts_with("Looped")
  expect after_advice("plaza 6.99m by {depth}\n{routine}")
    == "With that aisle, it would be 0.01 m too wide for the plaza."
}

test "halves that cross in turn can need less width with the advised aisle" {
  file = """
    plaza 5.5m by 1m
    rows 2
    aisle 0m
    left-in = step R right 10cm, stand, split step R right 10cm, stand
    left-out = step L left 10cm, stand, split step L left 10cm, stand
    right-in = step L left 10cm, stand, split step R right 10cm, stand
    routine a = repeat 15 left-in, repeat 15 left-out, repeat 15 right-in
    """
  expect report.check(file).text.contains("DOESN'T FIT in 5.5 m by 1 m: 1.5 m too wide")
  expect after_advice(file).starts_with("Looped")
  expect report.check(file.replace("aisle 0m", "aisle 4m")).has_passed
}

test "the warning is given even if the advised aisle is too wide to count" {
  most = "10000000000000m"
  routine = "routine a = split step R right 5000000000000m"
  expect after_advice("plaza {most} by 1m\nrows 2\nmargin 0m\naisle 0m\n{routine}")
    == "With that aisle, it would be 0.01 m too wide for the plaza."
}
