// These tests run the real main on a simulated machine.
import server/scenarios { CommandResult, run_command, start_command, write_file }

fn with_tool(scene: fn()) {
  scenarios.run(main, autostart: false, files: [("in", "routine rest = hold\n")], scene)
}

fn refused(message: Str) -> CommandResult {
  CommandResult { exit_code: 2, stderr: "plaza: {message}\n" }
}

test "each phrase gets a row" with scenarios {
  input = """
    葡萄藤 = step R right, step L right, step R right, touch L
    pause = hold for 1.5 beats
    corner = mirror 葡萄藤, turn left, step R forward, pause
    """
  stdout = """
    phrase  beats  travel       turn  ground        free foot         joins
    葡萄藤      4  1.5 m right  none  1.5 m by 0 m  right, then left  ok
    pause     1.5  none         none  0 m by 0 m    either            ok
    corner    6.5  2 m left     left  2 m by 0 m    left, then left   ok

    Every join is on the free foot.

    """
  with_tool(() => {
    expect run_command("-", input: input) == CommandResult { stdout }
  })
}

test "every wrong join is pointed out, and the exit code is 1" with scenarios {
  input = """
    sway = step R, step L, step R
    song = sway, turn left, touch R, repeat 2 mirror sway
    """
  with_tool(() => {
    found = run_command("-", input: input)
    expect found.exit_code == 1
    expect found.stdout.lines()[2].ends_with("WRONG")
    expect found.stdout.lines()[4..] == [
      "WRONG FOOT in song, after beat 3 (line 2, column 25).",
      "  What comes next needs the right foot, which bears the weight.",
      "WRONG FOOT in song, after beat 4 (line 2, column 34).",
      "  What comes next needs the left foot, which bears the weight.",
      "WRONG FOOT in song, after beat 7 (line 2, column 34).",
      "  Going round again needs the left foot, which bears the weight.",
    ]
  })
}

test "a file that can't be read or understood exits with 2" with scenarios {
  with_tool(() => {
    write_file("gbk", [0xce, 0xe8])
    expect run_command("x") == refused("\"x\": no such file or folder")
    expect run_command("gbk") == refused("the file has to be saved as UTF-8")
    expect run_command("-", input: "a = step")
      == refused("line 1, column 9: expected a foot, L or R, but found the end of the line")
    expect run_command("-", input: "a = repeat 9999999999 repeat 9999999999 hold")
      == refused("line 1, column 5: this makes the dance too long or too wide to count")
  })
}

test "a reader that goes away ends the tool with 141" with scenarios {
  with_tool(() => {
    process = start_command("in")
    process.close_output()
    expect process.wait_for_exit(1m) == 141
  })
}
