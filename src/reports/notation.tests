// Reports that depend on how a file is typed: its names, its comments and its line ends.
import server/scenarios { run_command }
import /src/command { refused, with_tool }
import /src/report { Report }

test "a routine's name may begin with routine, and one row needs no depth" {
  input = """
    plaza 5m by 5m
    rows 3
    spacing 1m by 20cm
    my-routine = step L, stand
    routine routine2 = my-routine
    """
  text = """
    phrase      beats  travel  turn  ground      free foot          joins
    my-routine      2  none    none  0 m by 0 m  left, then either  ok
    routine2        2  none    none  0 m by 0 m  left, then either  ok

    Every join is on the free foot.

    Routine routine2, for a row of 3
      Floor   3 m by 1 m (3 m²), with 0.5 m clear around each dancer
      Plaza   fits in 5 m by 5 m
      Start   front row 2.5 m from the plaza's front edge
              longest row's left end 1.5 m from its left edge
      Looped  joins up, and ends where it began, so it needs no more floor

    """
  expect report.check(input) == Report { text, has_passed: true }
}

test "a dance isn't passed over if the space after routine is missed" with scenarios {
  with_tool(() => {
    input = "plaza 5m by 5m\nRoutine茉莉花 = step L forward 100m\nroutine bow = hold\n"
    expect run_command("-", input: input) == refused(
      "line 2, column 1: \"Routine茉莉花\" isn't marked as a routine, so put a space after \"routine\", or choose another name"
    )
  })
}

test "a comment hides just its own line, however lines end" with scenarios {
  with_tool(() => {
    lines = ["routine a = hold  # rest", "", "routine b = step L, step L", ""]
    found = run_command("-", input: lines.join(each("\n", "\r\n", "\r")))
    expect found.exit_code == 1
    expect found.stdout.contains("WRONG FOOT in b, after beat 1 (line 3, column 21).")
  })
}

test "a comment that ends in a soft line break doesn't hide the plaza" with scenarios {
  with_tool(() => {
    soft_break = each("\u{2028}", "\u{b}")
    input = "# our ground{soft_break}plaza 2m by 2m\nroutine a = step L left 9m\n"
    found = run_command("-", input: input)
    expect found.exit_code == 1
    expect found.stdout.contains("DOESN'T FIT in 2 m by 2 m")
  })
}

test "a file may have a byte-order mark, CR LF, full-width text and lines that go on" {
  input = """
    # 春晚
    PLAZA １２m by 8m
    rows ３、４
    stride 40cm

    vine ＝ step R right， step L right，  # 侧步
      step R right 60cm， touch L for 0.5 beats
    rest = hold for 1.5 beats
    routine song = repeat 2 （vine,
      rest, mirror VINE
    ）

    """
  text = """
    phrase  beats  travel       turn  ground        free foot          joins
    vine      3.5  1.4 m right  none  1.4 m by 0 m  right, then left   ok
    rest      1.5  none         none  0 m by 0 m    either             ok
    song       17  none         none  1.4 m by 0 m  right, then right  ok

    Every join is on the free foot.

    Routine song, for rows of 3, 4
      Floor   6.9 m by 2.5 m (18 m²), with 0.5 m clear around each dancer
      Plaza   fits in 12 m by 8 m
      Start   front row 3.25 m from the plaza's front edge
              longest row's left end 3.05 m from its left edge
      Looped  joins up, and ends where it began, so it needs no more floor

    """
  expect report.check("\u{feff}" + input.replace("\n", "\r\n")) == Report { text, has_passed: true }
}
