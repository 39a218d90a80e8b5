// Tests the command as a whole. The examples of each rule are in reports/, by subject.
import server/scenarios { CommandResult, run_command, start_command, write_file }
import ./command { refused, with_tool }

const evening: [u8] = embed "../examples/evening.dance"
const meet: [u8] = embed "../examples/meet.dance"

test "the README's example passes" with scenarios {
  with_tool(() => {
    write_file("evening", evening)
    found = run_command("evening")
    expect found.exit_code == 0
    expect found.stdout.contains("  Floor   14.5 m by 8 m (116 m²)")
  })
}

test "the README's example in halves passes" with scenarios {
  with_tool(() => {
    write_file("meet", meet)
    found = run_command("meet")
    expect found.exit_code == 0
    expect found.stdout.contains("  Aisle   4 m at the start, 1 m at its narrowest\n")
  })
}

test "each phrase gets a row" with scenarios {
  input = """
    葡萄藤 = step R right, step L right, step R right, touch L
    pause = hold for 1.5 beats
    routine corner = mirror 葡萄藤, turn left, step R forward, pause
    """
  stdout = """
    phrase  beats  travel       turn  ground        free foot         joins
    葡萄藤      4  1.5 m right  none  1.5 m by 0 m  right, then left  ok
    pause     1.5  none         none  0 m by 0 m    either            ok
    corner    6.5  2 m left     left  2 m by 0 m    left, then left   ok

    Every join is on the free foot.

    Routine corner, for a row of 1
      Floor   3 m by 1 m (3 m²), with 0.5 m clear around each dancer
      Start   front row 0.5 m from the floor's front edge
              longest row's left end 2.5 m from its left edge
      Looped  joins up, and is back where it began every 4 times
              any number of times needs 3 m by 3 m
              front row 0.5 m from the floor's front edge
              longest row's left end 2.5 m from its left edge

    """
  with_tool(() => {
    expect run_command("-", input: input) == CommandResult { stdout }
  })
}

test "one fault fails the file, whether it comes first, in the middle or last" with scenarios {
  with_tool(() => {
    var lines: List<Text> = ["routine a = hold", "routine b = hold"]
    fault = each(
      "routine far = step L left 9m",
      "routine limp = step L, step L",
      "unused = step L, step L",
    )
    lines.insert(each(0, 1, 2), fault)
    expect run_command("-", input: "plaza 2m by 2m\n{lines.join("\n")}").exit_code == 1
  })
}

test "a file with no routine doesn't pass" with scenarios {
  with_tool(() => {
    expect run_command("-", input: each("", "a = hold")) == refused(
      "line 1, column 1: there's no routine to check, so write one as \"routine NAME = ...\""
    )
    expect run_command("-", input: "plaza 5m by 5m\nvine = step R right, touch L\n") == refused(
      "line 2, column 1: there's no routine to check, so write one as \"routine NAME = ...\""
    )
    expect run_command("-", input: "a = hold\nb = a").stderr.starts_with("plaza: line 2, column 1:")
  })
}

test "a file that can't be read or understood exits with 2" with scenarios {
  with_tool(() => {
    write_file("gbk", [0xce, 0xe8])
    expect run_command("x") == refused("\"x\": no such file or folder")
    expect run_command("gbk") == refused("the file has to be saved as UTF-8")
    expect run_command("-", input: "a = step")
      == refused("line 1, column 9: expected a foot, L or R, but found the end of the line")
    expect run_command("-", input: "routine a = repeat 9999999999 repeat 9999999999 hold")
      == refused("line 1, column 13: this makes the dance too long or too wide to count")
  })
}

test "a reader that goes away ends the tool with 141" with scenarios {
  with_tool(() => {
    process = start_command("in")
    process.close_output()
    expect process.wait_for_exit(1m) == 141
  })
}
