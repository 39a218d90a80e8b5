// Reports on songs that are very long, and on those that are too large to count.
import tasks
import server/scenarios { run_command }
import /src/command { refused, with_tool }
import /src/report

test "a long song is checked quickly, whether names, mirrors or repeats make it long" {
  twice = each("NAME, NAME", "mirror (NAME, NAME)", "repeat 2 NAME")
  var text = "p0 = step L forward, step R back\n"
  for at in 0..40 { text.add("p{at + 1} = {twice.replace("NAME", "p{at}")}\n") }
  found = tasks.isolated(
    limits: tasks.Limits { cpu: :total(1s) },
    () => report.check(text + "routine song = p40, turn left"),
  )

  expect found.text.lines()[42].words().list()[..2] == ["song", "2199023255552"]
}

test "a floor or a lap that's too large to count is refused, at its routine" with scenarios {
  with_tool(() => {
    input = each(
      "rows 1000000000000000\nroutine a = hold",
      "rows 1\nroutine a = turn left for 2500000000000.01 beats",
      "margin 5000000000000m\nroutine a = step L left, step R right",
    )
    expect run_command("-", input: input)
      == refused("line 2, column 9: this makes the dance too long or too wide to count")
  })
}

test "a song that's just over ten trillion beats is refused, at its repeat" with scenarios {
  with_tool(() => {
    expect run_command("-", input: "routine song = repeat 10000000 (repeat 1000001 hold)\n")
      == refused("line 1, column 16: this makes the dance too long or too wide to count")
  })
}
