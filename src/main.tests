// These tests run the real main on a simulated machine.
import server/scenarios { CommandResult, run_command, start_command, write_file }
import ./command { refused, with_tool }

const evening: [u8] = embed "../examples/evening.dance"

test "the README's example passes" with scenarios {
  with_tool(() => {
    write_file("evening", evening)
    found = run_command("evening")
    expect found.exit_code == 0
    expect found.stdout.contains("  Floor   14.5 m by 8 m (116 m²)")
  })
}

test "each phrase gets a row" with scenarios {
  input = """
    葡萄藤 = step R right, step L right, step R right, touch L
    pause = hold for 1.5 beats
    routine corner = mirror 葡萄藤, turn left, step R forward, pause
    """
  stdout = """
    phrase  beats  travel       turn  ground        free foot         joins
    葡萄藤      4  1.5 m right  none  1.5 m by 0 m  right, then left  ok
    pause     1.5  none         none  0 m by 0 m    either            ok
    corner    6.5  2 m left     left  2 m by 0 m    left, then left   ok

    Every join is on the free foot.

    Routine corner, for a row of 1
      Floor   3 m by 1 m (3 m²), with 0.5 m clear around each dancer
      Start   front row 0.5 m from the floor's front edge
              longest row's left end 2.5 m from its left edge
      Looped  joins up, and is back where it began every 4 times
              any number of times needs 3 m by 3 m
              front row 0.5 m from the floor's front edge
              longest row's left end 2.5 m from its left edge

    """
  with_tool(() => {
    expect run_command("-", input: input) == CommandResult { stdout }
  })
}

test "every wrong join is pointed out, and the exit code is 1" with scenarios {
  input = """
    sway = step R, step L, step R
    routine song = sway, turn left, touch R, repeat 2 mirror sway
    """
  with_tool(() => {
    found = run_command("-", input: input)
    expect found.exit_code == 1
    expect found.stdout.lines()[2].ends_with("WRONG")
    expect found.stdout.lines()[4..10] == [
      "WRONG FOOT in song, after beat 3 (line 2, column 33).",
      "  What comes next needs the right foot, which bears the weight.",
      "WRONG FOOT in song, after beat 4 (line 2, column 42).",
      "  What comes next needs the left foot, which bears the weight.",
      "WRONG FOOT in song, after beat 7 (line 2, column 42).",
      "  Going round again needs the left foot, which bears the weight.",
    ]
  })
}

fn on_plaza(size: Str) -> CommandResult {
  run_command("-", input: """
    plaza {size}
    rows 3, 4
    routine out = repeat 2 (step L forward, step R forward), repeat 2 (step L back, step R back)
    """)
}

test "a routine that fits is centred on the plaza" with scenarios {
  with_tool(() => {
    found = on_plaza("7.5m by 5.5m")
    expect found.exit_code == 0
    expect found.stdout.lines()[5..10] == [
      "Routine out, for rows of 3, 4",
      "  Floor   5.5 m by 4.5 m (25 m²), with 0.5 m clear around each dancer",
      "  Plaza   fits in 7.5 m by 5.5 m",
      "  Start   front row 3 m from the plaza's front edge",
      "          longest row's left end 1.5 m from its left edge",
    ]
    expect on_plaza("5.5m by 4.5m").exit_code == 0
  })
}

test "a routine that's a centimetre too big exits with 1" with scenarios {
  with_tool(() => {
    narrow = on_plaza("5.49m by 5m")
    expect narrow.exit_code == 1
    expect narrow.stdout.contains("  Plaza   DOESN'T FIT in 5.49 m by 5 m: 0.01 m too wide\n")
    expect on_plaza("5m by 4m").stdout.contains(": 0.5 m too wide and 0.5 m too deep\n")
    sideways = on_plaza("4.5m by 5.5m")
    expect sideways.exit_code == 1
    expect sideways.stdout.contains(
      "1 m too wide\n          It would fit if the rows ran the other way.\n"
    )
  })
}

test "one fault fails the file, whether it comes first, in the middle or last" with scenarios {
  with_tool(() => {
    var lines: List<Text> = ["routine a = hold", "routine b = hold"]
    fault = each(
      "routine far = step L left 9m",
      "routine limp = step L, step L",
      "unused = step L, step L",
    )
    lines.insert(each(0, 1, 2), fault)
    expect run_command("-", input: "plaza 2m by 2m\n{lines.join("\n")}").exit_code == 1
  })
}

test "a comment hides just its own line, however lines end" with scenarios {
  with_tool(() => {
    lines = ["routine a = hold  # rest", "", "routine b = step L, step L", ""]
    found = run_command("-", input: lines.join(each("\n", "\r\n", "\r")))
    expect found.exit_code == 1
    expect found.stdout.contains("WRONG FOOT in b, after beat 1 (line 3, column 21).")
  })
}

test "a comment that ends in a soft line break doesn't hide the plaza" with scenarios {
  with_tool(() => {
    soft_break = each("\u{2028}", "\u{b}")
    input = "# our ground{soft_break}plaza 2m by 2m\nroutine a = step L left 9m\n"
    found = run_command("-", input: input)
    expect found.exit_code == 1
    expect found.stdout.contains("DOESN'T FIT in 2 m by 2 m")
  })
}

test "only a routine has to fit the plaza" with scenarios {
  with_tool(() => {
    expect run_command(
      "-",
      input: "plaza 2m by 2m\nfar = step L left 9m\nroutine a = hold",
    ).exit_code == 0
  })
}

test "a floor or a lap that's too large to count is refused, at its routine" with scenarios {
  with_tool(() => {
    input = each(
      "rows 1000000000000000\nroutine a = hold",
      "rows 1\nroutine a = turn left for 2500000000000.01 beats",
      "margin 5000000000000m\nroutine a = step L left, step R right",
    )
    expect run_command("-", input: input)
      == refused("line 2, column 9: this makes the dance too long or too wide to count")
  })
}

test "a routine in halves is refused if its right half is empty" with scenarios {
  with_tool(() => {
    expect run_command("-", input: "rows 1, 1\nroutine solo = split step L left\n") == refused(
      "line 2, column 9: this routine is in halves, but the right half is empty, since no row has two dancers"
    )
    expect run_command("-", input: "unused = split step L\nroutine solo = hold").exit_code == 0
  })
}

test "a dance isn't passed over if the space after routine is missed" with scenarios {
  with_tool(() => {
    input = "plaza 5m by 5m\nRoutine茉莉花 = step L forward 100m\nroutine bow = hold\n"
    expect run_command("-", input: input) == refused(
      "line 2, column 1: \"Routine茉莉花\" isn't marked as a routine, so put a space after \"routine\", or choose another name"
    )
  })
}

test "a file with no routine doesn't pass" with scenarios {
  with_tool(() => {
    expect run_command("-", input: each("", "a = hold")) == refused(
      "line 1, column 1: there's no routine to check, so write one as \"routine NAME = ...\""
    )
    expect run_command("-", input: "a = hold\nb = a").stderr.starts_with("plaza: line 2, column 1:")
  })
}

test "a file that can't be read or understood exits with 2" with scenarios {
  with_tool(() => {
    write_file("gbk", [0xce, 0xe8])
    expect run_command("x") == refused("\"x\": no such file or folder")
    expect run_command("gbk") == refused("the file has to be saved as UTF-8")
    expect run_command("-", input: "a = step")
      == refused("line 1, column 9: expected a foot, L or R, but found the end of the line")
    expect run_command("-", input: "routine a = repeat 9999999999 repeat 9999999999 hold")
      == refused("line 1, column 13: this makes the dance too long or too wide to count")
  })
}

test "a reader that goes away ends the tool with 141" with scenarios {
  with_tool(() => {
    process = start_command("in")
    process.close_output()
    expect process.wait_for_exit(1m) == 141
  })
}
