// Reports on the spacing between neighbours, and between rows.
import server/scenarios { run_command }
import /src/command { with_tool }
import /src/report { Report }

test "spacing that is less than the least gap fails the file" {
  input = """
    plaza 5m by 5m
    rows 8, 8
    spacing 15cm by 20cm
    routine bow = step L, stand
    """
  text = """
    phrase  beats  travel  turn  ground      free foot          joins
    bow         2  none    none  0 m by 0 m  left, then either  ok

    Every join is on the free foot.

    Routine bow, for rows of 8, 8
      Floor   2.05 m by 1.2 m (3 m²), with 0.5 m clear around each dancer
      Spacing TOO CLOSE between neighbours and between rows: it must be 1 m or more
      Plaza   fits in 5 m by 5 m
      Start   front row 2.4 m from the plaza's front edge
              longest row's left end 1.97 m from its left edge
      Looped  joins up, and ends where it began, so it needs no more floor

    """
  expect report.check(input) == Report { text, has_passed: false }
}

test "two in a row are neighbours in unison, but not in halves" {
  input = """
    rows 2, 1
    spacing 99cm by 1m
    aisle 1m
    routine bow = step L, stand
    routine part = split (step L left, step R right)
    """
  text = """
    phrase             beats  travel  turn  ground        free foot          joins
    bow                    2  none    none  0 m by 0 m    left, then either  ok
    part (left half)       2  none    none  0.5 m by 0 m  left, then left    ok
    part (right half)      2  none    none  0.5 m by 0 m  right, then right  ok

    Every join is on the free foot.

    Routine bow, for rows of 2, 1
      Floor   1.99 m by 2 m (4 m²), with 0.5 m clear around each dancer
      Spacing TOO CLOSE between neighbours: it must be 1 m or more
      Start   front row 0.5 m from the floor's front edge
              longest row's left end 0.5 m from its left edge
      Looped  joins up, and ends where it began, so it needs no more floor

    Routine part, for rows of 2, 1, in halves
      Floor   3 m by 2 m (6 m²), with 0.5 m clear around each dancer
      Start   front row 0.5 m from the floor's front edge
              longest row's left end 1 m from its left edge
      Aisle   1 m at the start, 1 m at its narrowest
      Looped  joins up, and ends where it began, so it needs no more floor

    """
  expect report.check(input) == Report { text, has_passed: false }
}

test "spacing that's a centimetre too close exits with 1, even with no plaza" with scenarios {
  with_tool(() => {
    (margin, gap) = each((50, 100), (1, 2), (0, 1))
    (across, behind) = each((gap, gap), (gap - 1, gap), (gap, gap - 1))
    settings = "rows 3, 2\nmargin {margin}cm\naisle 2m\nspacing {across}cm by {behind}cm"
    found = run_command("-", input: "{settings}\nroutine a = {each("", "split")} hold")
    expect found.exit_code == if across == behind { 0 } else { 1 }
    expect found.stdout.contains("TOO CLOSE between neighbours:") == (across < gap)
    expect found.stdout.contains("TOO CLOSE between rows:") == (behind < gap)
  })
}

test "one row needs no depth" {
  expect report.check("rows 3\nspacing 1m by 20cm\nroutine a = hold").has_passed
}

test "with no margin, two rows still may not stand on one line" {
  found = report.check("rows 3, 2\nmargin 0m\nspacing 1cm by 0cm\nroutine a = hold")
  expect found.text.contains("  Spacing TOO CLOSE between rows: it must be 0.01 m or more\n")
}
