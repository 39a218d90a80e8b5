// Reports on the aisle between the halves, and on the aisle that's advised if it's too narrow.
import tasks
import server/scenarios { run_command }
import /src/command { with_tool }
import /src/report { Report }

test "a floor and an aisle that are just large enough pass" {
  input = """
    plaza 8m by 2.5m
    rows 4, 4
    aisle 4m
    vine = step R right, step L right, step R right, touch L
    routine meet = hold for 0.5 beats, split vine, mirror split vine
    """
  text = """
    phrase             beats  travel       turn  ground        free foot          joins
    vine                   4  1.5 m right  none  1.5 m by 0 m  right, then left   ok
    meet (left half)     8.5  none         none  1.5 m by 0 m  right, then right  ok
    meet (right half)    8.5  none         none  1.5 m by 0 m  left, then left    ok

    Every join is on the free foot.

    Routine meet, for rows of 4, 4, in halves
      Floor   8 m by 2.5 m (20 m²), with 0.5 m clear around each dancer
      Plaza   fits in 8 m by 2.5 m
      Start   front row 0.5 m from the plaza's front edge
              longest row's left end 0.5 m from its left edge
      Aisle   4 m at the start, 1 m at its narrowest
      Looped  joins up, and ends where it began, so it needs no more floor

    """
  expect report.check(input) == Report { text, has_passed: true }
}

test "an aisle that's a centimetre too narrow exits with 1, even with no plaza" with scenarios {
  routine = "routine meet = hold, split (step R right 1m, step L left 1m)"
  with_tool(() => {
    wide = run_command("-", input: "rows 2\naisle 3m\n{routine}")
    expect wide.exit_code == 0
    expect wide.stdout.contains("  Aisle   3 m at the start, 1 m at its narrowest\n")
    narrow = run_command("-", input: "rows 2\naisle 2.99m\n{routine}")
    expect narrow.exit_code == 1
    expect narrow.stdout.contains(
      "  Aisle   TOO NARROW after beat 2: it must start at 3 m or more\n"
    )
  })
}

test "a routine in unison ignores the aisle" {
  file = "rows 3, 2\nroutine a = step R right, step L left"
  expect report.check("aisle 10cm\n{file}") == report.check(file)
}

test "two splits cancel, and an aisle can start too narrow" {
  input = """
    rows 2, 2
    spacing 80cm by 1.5m
    routine twice = split split (step L left, step R right)
    routine limp = step R, stand, split step L left
    """
  text = """
    phrase              beats  travel       turn  ground        free foot          joins
    twice (left half)       2  none         none  0.5 m by 0 m  left, then left    ok
    twice (right half)      2  none         none  0.5 m by 0 m  left, then left    ok
    limp (left half)        3  0.5 m left   none  0.5 m by 0 m  right, then right  ok
    limp (right half)       3  0.5 m right  none  0.5 m by 0 m  right, then left   ok

    Every join is on the free foot.

    Routine twice, for rows of 2, 2, in halves
      Floor   2.3 m by 2.5 m (6 m²), with 0.5 m clear around each dancer
      Start   front row 0.5 m from the floor's front edge
              longest row's left end 1 m from its left edge
      Aisle   TOO NARROW after beat 0: it must start at 1 m or more
      Looped  joins up, and ends where it began, so it needs no more floor

    Routine limp, for rows of 2, 2, in halves
      Floor   2.8 m by 2.5 m (7 m²), with 0.5 m clear around each dancer
      Start   front row 0.5 m from the floor's front edge
              longest row's left end 1 m from its left edge
      Aisle   TOO NARROW after beat 0: it must start at 1 m or more
      Looped  doesn't join: the right half starts with the right foot, and ends with the weight on it

    """
  expect report.check(input) == Report { text, has_passed: false }
}

test "halves that turn together can run out of aisle on a later wall" {
  input = """
    plaza 16m by 10m
    rows 7, 8, 7
    spacing 1.5m by 2m
    vine = step R right, step L right, step R right, touch L
    fan = split (mirror vine, vine)
    wall = vine, mirror vine, stand, fan, stand for 3 beats, turn left
    routine jasmine = repeat 12 wall
    """
  text = """
    phrase                beats  travel       turn  ground        free foot           joins
    vine                      4  1.5 m right  none  1.5 m by 0 m  right, then left    ok
    fan (left half)           8  none         none  1.5 m by 0 m  left, then left     ok
    fan (right half)          8  none         none  1.5 m by 0 m  right, then right   ok
    wall (left half)         20  none         left  3 m by 0 m    right, then either  ok
    wall (right half)        20  none         left  1.5 m by 0 m  right, then either  ok
    jasmine (left half)     240  none         none  3 m by 3 m    right, then either  ok
    jasmine (right half)    240  none         none  3 m by 3 m    right, then either  ok

    Every join is on the free foot.

    Routine jasmine, for rows of 7, 8, 7, in halves
      Floor   14.5 m by 8 m (116 m²), with 0.5 m clear around each dancer
      Plaza   fits in 16 m by 10 m
      Start   front row 3 m from the plaza's front edge
              longest row's left end 2.75 m from its left edge
      Aisle   TOO NARROW after beat 50: it must start at 4 m or more
              With that aisle, it would be 1 m too wide for the plaza.
      Looped  joins up, and ends where it began, so it needs no more floor

    """
  expect report.check(input) == Report { text, has_passed: false }
}

test "the aisle gets too narrow a hundred billion beats into a song" {
  input = """
    rows 2
    aisle 3m
    sway = split (step R right, step L left)
    creep = split (step R right 1cm, step L)
    routine marathon = repeat 1000 (repeat 1000000000 sway, creep)
    """
  text = """
    phrase                         beats  travel        turn  ground          free foot          joins
    sway (left half)                   2  none          none  0.5 m by 0 m    right, then right  ok
    sway (right half)                  2  none          none  0.5 m by 0 m    left, then left    ok
    creep (left half)                  2  0.01 m right  none  0.01 m by 0 m   right, then right  ok
    creep (right half)                 2  0.01 m left   none  0.01 m by 0 m   left, then left    ok
    marathon (left half)   2000000002000  10 m right    none  10.49 m by 0 m  right, then right  ok
    marathon (right half)  2000000002000  10 m left     none  10.49 m by 0 m  left, then left    ok

    Every join is on the free foot.

    Routine marathon, for a row of 2, in halves
      Floor   18.98 m by 1 m (19 m²), with 0.5 m clear around each dancer
      Start   front row 0.5 m from the floor's front edge
              longest row's left end 7.99 m from its left edge
      Aisle   TOO NARROW after beat 102000000103: it must start at 21.98 m or more
      Looped  joins up, but doesn't end as it began, so check it with repeat

    """
  expect report.check(input) == Report { text, has_passed: false }
}

test "the aisle is found to be too narrow quickly, however the song is made long" {
  twice = each("NAME, NAME", "split split (NAME, NAME)", "repeat 2 NAME")
  var text = "rows 2\naisle 20000000000m\np0 = split (step R right 1cm, step L)\n"
  for at in 0..40 { text.add("p{at + 1} = {twice.replace("NAME", "p{at}")}\n") }
  found = tasks.isolated(
    limits: tasks.Limits { cpu: :total(1s) },
    () => report.check(text + "routine song = p40"),
  )

  expect found.text.contains("after beat 1999999999901: it must start at 21990232556.52 m or more")
}

test "with no margin, the halves still may not meet on one spot" {
  input = """
    rows 3, 2
    margin 0m
    spacing 1cm by 0cm
    aisle 1m
    routine meet = split (step R right, step L left)
    """
  text = """
    phrase             beats  travel  turn  ground        free foot          joins
    meet (left half)       2  none    none  0.5 m by 0 m  right, then right  ok
    meet (right half)      2  none    none  0.5 m by 0 m  left, then left    ok

    Every join is on the free foot.

    Routine meet, for rows of 3, 2, in halves
      Floor   1.01 m by 0 m (0 m²), with 0 m clear around each dancer
      Spacing TOO CLOSE between rows: it must be 0.01 m or more
      Start   front row 0 m from the floor's front edge
              longest row's left end 0 m from its left edge
      Aisle   TOO NARROW after beat 1: it must start at 1.01 m or more
      Looped  joins up, and ends where it began, so it needs no more floor

    """
  expect report.check(input) == Report { text, has_passed: false }
}

test "with no margin, a centimetre of aisle is enough" {
  routine = "routine a = split step R right"
  met = report.check("rows 2\nmargin 0m\naisle 1m\n{routine}")
  expect not met.has_passed
  expect met.text.contains("  Aisle   TOO NARROW after beat 1: it must start at 1.01 m or more\n")
  expect report.check("rows 2\nmargin 0m\naisle 1.01m\n{routine}").has_passed
}

test "an aisle that would take the routine off the plaza comes with a warning" {
  input = """
    plaza 6m by 6m
    rows 4
    routine meet = split step R right 1m
    routine near = split step R right 50cm
    """
  text = """
    phrase             beats  travel       turn  ground        free foot         joins
    meet (left half)       1  1 m right    none  1 m by 0 m    right, then left  ok
    meet (right half)      1  1 m left     none  1 m by 0 m    left, then right  ok
    near (left half)       1  0.5 m right  none  0.5 m by 0 m  right, then left  ok
    near (right half)      1  0.5 m left   none  0.5 m by 0 m  left, then right  ok

    Every join is on the free foot.

    Routine meet, for a row of 4, in halves
      Floor   5.5 m by 1 m (6 m²), with 0.5 m clear around each dancer
      Plaza   fits in 6 m by 6 m
      Start   front row 3 m from the plaza's front edge
              longest row's left end 0.75 m from its left edge
      Aisle   TOO NARROW after beat 1: it must start at 3 m or more
              With that aisle, it would be 1 m too wide for the plaza.
      Looped  doesn't join: the left half starts with the right foot, and ends with the weight on it

    Routine near, for a row of 4, in halves
      Floor   5.5 m by 1 m (6 m²), with 0.5 m clear around each dancer
      Plaza   fits in 6 m by 6 m
      Start   front row 3 m from the plaza's front edge
              longest row's left end 0.75 m from its left edge
      Aisle   TOO NARROW after beat 1: it must start at 2 m or more
      Looped  doesn't join: the left half starts with the right foot, and ends with the weight on it

    """
  expect report.check(input) == Report { text, has_passed: false }
}

test "halves that cross are measured afresh with the advised aisle, even if they do not fit now" {
  input = """
    plaza 6m by 6m
    rows 2
    aisle 1m
    routine cross = split (step R right 3m, step L left 3m)
    routine far = split (step R right 4m, step L left 4m)
    """
  text = """
    phrase              beats  travel  turn  ground      free foot          joins
    cross (left half)       2  none    none  3 m by 0 m  right, then right  ok
    cross (right half)      2  none    none  3 m by 0 m  left, then left    ok
    far (left half)         2  none    none  4 m by 0 m  right, then right  ok
    far (right half)        2  none    none  4 m by 0 m  left, then left    ok

    Every join is on the free foot.

    Routine cross, for a row of 2, in halves
      Floor   6 m by 1 m (6 m²), with 0.5 m clear around each dancer
      Plaza   fits in 6 m by 6 m
      Start   front row 3 m from the plaza's front edge
              longest row's left end 2.5 m from its left edge
      Aisle   TOO NARROW after beat 1: it must start at 7 m or more
              With that aisle, it would be 2 m too wide for the plaza.
      Looped  joins up, and ends where it began, so it needs no more floor

    Routine far, for a row of 2, in halves
      Floor   8 m by 1 m (8 m²), with 0.5 m clear around each dancer
      Plaza   DOESN'T FIT in 6 m by 6 m: 2 m too wide
      Aisle   TOO NARROW after beat 1: it must start at 9 m or more
              With that aisle, it would be 4 m too wide for the plaza.
      Looped  joins up, and ends where it began, so it needs no more floor

    """
  expect report.check(input) == Report { text, has_passed: false }
}

// What the report says after it advises an aisle.
fn after_advice(file: Str) -> Text {
  found = report.check(file)
  expect not found.has_passed
  (_, some(rest)) = found.text.cut_text(" or more\n") else panic("no aisle is advised")
  rest.lines()[0].trim()
}

test "the warning goes by the plaza's width alone" {
  routine = "rows 4\nroutine a = split step R right 1m"
  depth = each("1cm", "6m", "9m")
  expect after_advice("plaza 7m by {depth}\n{routine}").starts_with("Looped")
  expect after_advice("plaza 6.99m by {depth}\n{routine}")
    == "With that aisle, it would be 0.01 m too wide for the plaza."
}

test "halves that cross in turn can need less width with the advised aisle" {
  file = """
    plaza 5.5m by 1m
    rows 2
    aisle 0m
    left-in = step R right 10cm, stand, split step R right 10cm, stand
    left-out = step L left 10cm, stand, split step L left 10cm, stand
    right-in = step L left 10cm, stand, split step R right 10cm, stand
    routine a = repeat 15 left-in, repeat 15 left-out, repeat 15 right-in
    """
  expect report.check(file).text.contains("DOESN'T FIT in 5.5 m by 1 m: 1.5 m too wide")
  expect after_advice(file).starts_with("Looped")
  expect report.check(file.replace("aisle 0m", "aisle 4m")).has_passed
}

test "the warning is given even if the advised aisle is too wide to count" {
  most = "10000000000000m"
  routine = "routine a = split step R right 5000000000000m"
  expect after_advice("plaza {most} by 1m\nrows 2\nmargin 0m\naisle 0m\n{routine}")
    == "With that aisle, it would be 0.01 m too wide for the plaza."
}

test "a routine can fail for its spacing, its floor and its aisle, with no warning on the advised aisle" {
  input = """
    plaza 6m by 2m
    rows 3
    spacing 50cm by 1m
    aisle 0m
    left-in = step R right 10cm, stand, split step R right 10cm, stand
    left-out = step L left 10cm, stand, split step L left 10cm, stand
    right-in = step L left 10cm, stand, split step R right 10cm, stand
    routine weave = repeat 15 left-in, repeat 15 left-out, repeat 15 right-in
    """
  text = """
    phrase                 beats  travel       turn  ground        free foot           joins
    left-in (left half)        4  0.2 m right  none  0.2 m by 0 m  right, then either  ok
    left-in (right half)       4  none         none  0.1 m by 0 m  right, then either  ok
    left-out (left half)       4  0.2 m left   none  0.2 m by 0 m  left, then either   ok
    left-out (right half)      4  none         none  0.1 m by 0 m  left, then either   ok
    right-in (left half)       4  none         none  0.1 m by 0 m  left, then either   ok
    right-in (right half)      4  0.2 m left   none  0.2 m by 0 m  left, then either   ok
    weave (left half)        180  none         none  3.1 m by 0 m  right, then either  ok
    weave (right half)       180  3 m left     none  3.1 m by 0 m  right, then either  ok

    Every join is on the free foot.

    Routine weave, for a row of 3, in halves
      Floor   7 m by 1 m (7 m²), with 0.5 m clear around each dancer
      Spacing TOO CLOSE between neighbours: it must be 1 m or more
      Plaza   DOESN'T FIT in 6 m by 2 m: 1 m too wide
      Aisle   TOO NARROW after beat 0: it must start at 4 m or more
      Looped  joins up, but doesn't end as it began, so check it with repeat

    """
  expect report.check(input) == Report { text, has_passed: false }
}
