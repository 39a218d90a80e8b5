// Checks that a damaged file can't crash or mislead the check. The example reports are in reports/,
// by subject.
import tasks
import ./samples { some_sample }

const sample = """
  plaza 20m by 12.5m  # 广场
  rows 3, 4
  a = step L left 30cm forward for 0.5 beats, touch R,
    turn around, hold
  routine 舞 = repeat 2 (a, mirror a)
  """

test "a damaged file gets a report or a mistake" (position: u16, new_char: Char?) {
  var chars = sample.char_list()
  at = Int(position) % chars.size
  if new_char is some(c) { chars[at] = c } else { chars.truncate(at) }
  text = chars.map(c => "{c}").join("")
  _ = tasks.isolated(
    limits: tasks.Limits { cpu: :total(1s), memory: 1 << 28 },
    () => check(text).has_passed catch Mistake(_) { false },
  )
}

// Taking out a space moves the columns after it, so this leaves out the lines that give one.
fn without_places(text: Str) -> List<Str> {
  text.lines().filter(line => not line.starts_with("WRONG FOOT"))
}

test "a file with any one space missed is refused, or gets the same findings" (
  seed: u64,
  may_split: Bool,
  in_capitals: Bool,
) {
  written = some_sample(seed, may_split, has_slabs: true).file
  file = if in_capitals { written.upper_ascii() } else { written }
  meant = check(file)
  for at, byte in file.bytes {
    if byte != ' ' { continue }
    typed = "{file[..at]}{file[at + 1..]}"
    found = check(typed) catch _ { continue }
    expect (typed, without_places(found.text), found.has_passed)
      == (typed, without_places(meant.text), meant.has_passed)
  }
}
