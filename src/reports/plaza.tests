// Reports on whether a routine fits the plaza, and where it starts.
import server/scenarios { CommandResult, run_command }
import /src/command { with_tool }

fn on_plaza(size: Str) -> CommandResult {
  run_command("-", input: """
    plaza {size}
    rows 3, 4
    routine out = repeat 2 (step L forward, step R forward), repeat 2 (step L back, step R back)
    """)
}

test "a routine that fits is centred on the plaza" with scenarios {
  with_tool(() => {
    found = on_plaza("7.5m by 5.5m")
    expect found.exit_code == 0
    expect found.stdout.lines()[5..10] == [
      "Routine out, for rows of 3, 4",
      "  Floor   5.5 m by 4.5 m (25 m²), with 0.5 m clear around each dancer",
      "  Plaza   fits in 7.5 m by 5.5 m",
      "  Start   front row 3 m from the plaza's front edge",
      "          longest row's left end 1.5 m from its left edge",
    ]
    expect on_plaza("5.5m by 4.5m").exit_code == 0
  })
}

test "a routine that's a centimetre too big exits with 1" with scenarios {
  with_tool(() => {
    narrow = on_plaza("5.49m by 5m")
    expect narrow.exit_code == 1
    expect narrow.stdout.contains("  Plaza   DOESN'T FIT in 5.49 m by 5 m: 0.01 m too wide\n")
    expect on_plaza("5m by 4m").stdout.contains(": 0.5 m too wide and 0.5 m too deep\n")
    sideways = on_plaza("4.5m by 5.5m")
    expect sideways.exit_code == 1
    expect sideways.stdout.contains(
      "1 m too wide\n          It would fit if the rows ran the other way.\n"
    )
  })
}

test "only a routine has to fit the plaza" with scenarios {
  with_tool(() => {
    expect run_command(
      "-",
      input: "plaza 2m by 2m\nfar = step L left 9m\nroutine a = hold",
    ).exit_code == 0
  })
}
