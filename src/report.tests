// Compares whole reports with a slow model, which writes a routine out and walks every dancer
// through it. That covers what the proofs don't: reading the text, and wording the answer.
import tasks

type Small = Int where 1 <= it <= 5
type Metres = Int where -2 <= it <= 2

// A routine is built by a list of edits, each of which defines a phrase from the one before.
type Edit =
  | step(is_left: Bool, right: Metres, ahead: Metres)
  | touch(is_left: Bool)
  | turn(is_left: Bool)
  | mirror
  | add_mirror
  | repeat(Small)

// `foot` is -1 for the left, 1 for the right and 0 for neither. `turn` is signed the same way.
data Plain {
  foot: Int = 0,
  takes_weight: Bool = false,
  right: Int = 0,
  ahead: Int = 0,
  turn: Int = 0,
}

type Edits = List<Edit> where it.size <= 8
type Rows = List<Small> where 1 <= it.size <= 3

fn sign(is_left: Bool) -> Int {
  if is_left { -1 } else { 1 }
}

fn letter(is_left: Bool) -> Str {
  if is_left { "L" } else { "R" }
}

fn written(change: Edit, before: Str) -> Text {
  match change {
    :step(is_left, right, ahead) => "{before}, step {letter(is_left)} "
      + "{if right < 0 { "left" } else { "right" }} {right.abs()}m "
      + "{if ahead < 0 { "back" } else { "forward" }} {ahead.abs() * 100}cm"
    :touch(is_left) => "{before}, touch {letter(is_left)}"
    :turn(is_left) => "{before}, turn {if is_left { "left" } else { "right" }} for 1 beat"
    :mirror => "mirror {before}"
    :add_mirror => "({before}, mirror {before})"
    :repeat(times) => "repeat {times} {before}"
  }
}

fn applied(change: Edit, dance: [Plain]) -> List<Plain> {
  image =
    dance.map(move => Plain { ..move, foot: -move.foot, right: -move.right, turn: -move.turn })
  match change {
    :step(is_left, right, ahead) =>
      dance + [Plain { foot: sign(is_left), takes_weight: true, right, ahead }]
    :touch(is_left) => dance + [Plain { foot: sign(is_left) }]
    :turn(is_left) => dance + [Plain { turn: sign(is_left) }]
    :mirror => image
    :add_mirror => dance + image
    :repeat(times) => List.filled(times, 0).flat_map(_ => copy dance)
  }
}

fn stumbles(dance: [Plain]) -> Bool {
  var bearing = 0
  for move in dance {
    if move.foot == 0 { continue }
    if move.foot == bearing { return true }
    bearing = if move.takes_weight { move.foot } else { -move.foot }
  }

  false
}

// The width and depth that the dancers cover, when they stand 2 m apart in rows that are 3 m apart.
fn covered(dance: [Plain], rows: Rows) -> (Int, Int) {
  var xs = Set<Int>(), ys = Set<Int>()
  for row, dancers in rows {
    for place in 0..dancers {
      var x = 2 * place - dancers, y = -3 * row, facing = (0, 1)
      for move in [Plain {}] + dance {
        if move.turn != 0 { facing = (move.turn * facing.1, -move.turn * facing.0) }
        x += move.ahead * facing.0 + move.right * facing.1
        y += move.ahead * facing.1 - move.right * facing.0
        xs.add(x)
        ys.add(y)
      }
    }
  }

  (spread(xs.keys()), spread(ys.keys()))
}

fn spread(values: [Int]) -> Int { (values.max() else 0) - (values.min() else 0) }

test "a report agrees with walking every dancer through the song" (edits: Edits, rows: Rows) {
  var text = "plaza 12m by 9m\nspacing 2m by 3m\nmargin 1m\nrows {rows.map(n => "{n}").join(", ")}\np0 = hold\n"
  var dance: List<Plain> = [Plain {}]
  for at, change in edits {
    text.add("p{at + 1} = {written(change, "p{at}")}\n")
    dance = applied(change, dance)
  }

  found = check(text + "routine song = p{edits.size}\n")
  (across, deep) = covered(dance, rows)
  fits = across + 2 <= 12 and deep + 2 <= 9
  expect found.text.lines()[edits.size + 2].words().get(1) == "{dance.size}"
  expect found.text.contains("Floor   {across + 2} m by {deep + 2} m ")
  expect found.text.contains("WRONG FOOT") == stumbles(dance)
  expect found.text.contains("DOESN'T FIT") == not fits
  expect found.has_passed == (fits and not stumbles(dance))
}

const sample = """
  plaza 20m by 12.5m  # 广场
  rows 3, 4
  a = step L left 30cm forward for 0.5 beats, touch R,
    turn around, hold
  routine 舞 = repeat 2 (a, mirror a)
  """

test "a damaged file gets a report or a mistake" (position: u16, new_char: Char?) {
  var chars = sample.char_list()
  at = Int(position) % chars.size
  if new_char is some(c) { chars[at] = c } else { chars.truncate(at) }
  text = chars.map(c => "{c}").join("")
  _ = tasks.isolated(
    limits: tasks.Limits { cpu: :total(1s), memory: 1 << 28 },
    () => check(text).has_passed catch Mistake(_) { false },
  )
}

test "a long song is checked quickly, whether names, mirrors or repeats make it long" {
  twice = each("NAME, NAME", "mirror (NAME, NAME)", "repeat 2 NAME")
  var text = "p0 = step L forward, step R back\n"
  for at in 0..40 { text.add("p{at + 1} = {twice.replace("NAME", "p{at}")}\n") }
  found = tasks.isolated(
    limits: tasks.Limits { cpu: :total(1s) },
    () => check(text + "routine song = p40, turn left"),
  )

  expect found.text.lines()[42].words().list()[..2] == ["song", "2199023255552"]
}

test "a phrase in halves gets a line for each, and a join says which half it's wrong for" {
  found = check("""
    out = split (step L left, turn left)
    limp = step R, out
    limp-too = mirror limp, split split touch L
    routine rest = hold
    """)
  expect not found.has_passed
  expect found.text.lines()[1..13] == [
    "out (left half)            1  0.5 m left   left   0.5 m by 0 m  left, then right   ok",
    "out (right half)           1  0.5 m right  right  0.5 m by 0 m  right, then left   ok",
    "limp (left half)           2  0.5 m left   left   0.5 m by 0 m  right, then right  ok",
    "limp (right half)          2  0.5 m right  right  0.5 m by 0 m  right, then left   WRONG",
    "limp-too (left half)       3  0.5 m right  right  0.5 m by 0 m  left, then left    ok",
    "limp-too (right half)      3  0.5 m left   left   0.5 m by 0 m  left, then left    WRONG",
    "rest                       1  none         none   0 m by 0 m    either             ok",
    "",
    "WRONG FOOT in limp (right half), after beat 1 (line 2, column 16).",
    "  What comes next needs the right foot, which bears the weight.",
    "WRONG FOOT in limp-too (right half), after beat 2 (line 3, column 25).",
    "  What comes next needs the left foot, which bears the weight.",
  ]
}

test "the aisle is found to be too narrow quickly, however the song is made long" {
  twice = each("NAME, NAME", "split split (NAME, NAME)", "repeat 2 NAME")
  var text = "rows 2\naisle 20000000000m\np0 = split (step R right 1cm, step L)\n"
  for at in 0..40 { text.add("p{at + 1} = {twice.replace("NAME", "p{at}")}\n") }
  found = tasks.isolated(
    limits: tasks.Limits { cpu: :total(1s) },
    () => check(text + "routine song = p40"),
  )

  expect found.text.contains("after beat 1999999999901: it must start at 21990232556.52 m or more")
}
