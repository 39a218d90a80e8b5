// Checks that a damaged file can't crash or mislead the check, and a long song can't keep it busy.
import tasks
import ./samples { some_sample }

const sample = """
  plaza 20m by 12.5m  # 广场
  rows 3, 4
  a = step L left 30cm forward for 0.5 beats, touch R,
    turn around, hold
  routine 舞 = repeat 2 (a, mirror a)
  """

test "a damaged file gets a report or a mistake" (position: u16, new_char: Char?) {
  var chars = sample.char_list()
  at = Int(position) % chars.size
  if new_char is some(c) { chars[at] = c } else { chars.truncate(at) }
  text = chars.map(c => "{c}").join("")
  _ = tasks.isolated(
    limits: tasks.Limits { cpu: :total(1s), memory: 1 << 28 },
    () => check(text).has_passed catch Mistake(_) { false },
  )
}

// Taking out a space moves the columns after it, so this leaves out the lines that give one.
fn without_places(text: Str) -> List<Str> {
  text.lines().filter(line => not line.starts_with("WRONG FOOT"))
}

test "a file with any one space missed is refused, or gets the same findings" (
  seed: u64,
  may_split: Bool,
  in_capitals: Bool,
) {
  written = some_sample(seed, may_split, has_slabs: true).file
  file = if in_capitals { written.upper_ascii() } else { written }
  meant = check(file)
  for at, byte in file.bytes {
    if byte != ' ' { continue }
    typed = "{file[..at]}{file[at + 1..]}"
    found = check(typed) catch _ { continue }
    expect (typed, without_places(found.text), found.has_passed)
      == (typed, without_places(meant.text), meant.has_passed)
  }
}

test "a long song is checked quickly, whether names, mirrors or repeats make it long" {
  twice = each("NAME, NAME", "mirror (NAME, NAME)", "repeat 2 NAME")
  var text = "p0 = step L forward, step R back\n"
  for at in 0..40 { text.add("p{at + 1} = {twice.replace("NAME", "p{at}")}\n") }
  found = tasks.isolated(
    limits: tasks.Limits { cpu: :total(1s) },
    () => check(text + "routine song = p40, turn left"),
  )

  expect found.text.lines()[42].words().list()[..2] == ["song", "2199023255552"]
}

test "a phrase in halves gets a line for each, and a join says which half it's wrong for" {
  found = check("""
    out = split (step L left, turn left)
    limp = step R, out
    limp-too = mirror limp, split split touch L
    routine rest = hold
    """)
  expect not found.has_passed
  expect found.text.lines()[1..13] == [
    "out (left half)            1  0.5 m left   left   0.5 m by 0 m  left, then right   ok",
    "out (right half)           1  0.5 m right  right  0.5 m by 0 m  right, then left   ok",
    "limp (left half)           2  0.5 m left   left   0.5 m by 0 m  right, then right  ok",
    "limp (right half)          2  0.5 m right  right  0.5 m by 0 m  right, then left   WRONG",
    "limp-too (left half)       3  0.5 m right  right  0.5 m by 0 m  left, then left    ok",
    "limp-too (right half)      3  0.5 m left   left   0.5 m by 0 m  left, then left    WRONG",
    "rest                       1  none         none   0 m by 0 m    either             ok",
    "",
    "WRONG FOOT in limp (right half), after beat 1 (line 2, column 16).",
    "  What comes next needs the right foot, which bears the weight.",
    "WRONG FOOT in limp-too (right half), after beat 2 (line 3, column 25).",
    "  What comes next needs the left foot, which bears the weight.",
  ]
}
