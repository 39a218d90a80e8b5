// Compares every word of a report with one that's written by walking each dancer through the song.
// That covers what the proofs don't: reading the text, and wording the findings.
import random
import ./report
import ./samples {
  Author, Piece, Plain, beats, bearing_foot, clashes, decimal, first_foot, repeated, right_half,
}

data Area { width: Int, depth: Int }

data Group {
  rows: List<Int> = [1],
  across: Int = 150,
  behind: Int = 150,
  margin: Int = 50,
  aisle: Int? = none,
  slab: Int? = none,
}

// Where a walk ends, and the farthest that it goes each way. `facing` counts quarters to the right.
data Walk { x: Int, y: Int, facing: Int = 0, left: Int, right: Int, back: Int, front: Int }

data Needs { area: Area, from_left: Int, from_front: Int }

fn walk(moves: [Plain], x: Int = 0, y: Int = 0) -> Walk {
  var at = Walk { x, y, left: x, right: x, back: y, front: y }
  for move in moves {
    at.facing = (at.facing + move.turn) % 4
    (sine, cosine) = [(0, 1), (1, 0), (0, -1), (-1, 0)][at.facing]
    at.x += move.right * cosine + move.ahead * sine
    at.y += move.ahead * cosine - move.right * sine
    at.left = min(at.left, at.x)
    at.right = max(at.right, at.x)
    at.back = min(at.back, at.y)
    at.front = max(at.front, at.y)
  }

  at
}

// The longest row's left end starts at x = 0, and the front row at y = 0.
fn needs(moves: [Plain], group: Group, in_halves: Bool = false) -> Needs {
  longest = group.rows.max() else panic("there's a row")
  var left = 0, right = 0, back = 0, front = 0
  for row, dancers in group.rows {
    for place in 0..dancers {
      y = -row * group.behind
      x = (place + (longest + 1) / 2 - (dancers + 1) / 2) * group.across
      path = if not in_halves {
        walk(moves, (longest - dancers + 2 * place) * group.across / 2, y)
      } else if 2 * place < dancers {
        walk(moves, x, y)
      } else {
        walk(right_half(moves), x - group.across + (group.aisle else group.across), y)
      }

      left = min(left, path.left - group.margin)
      right = max(right, path.right + group.margin)
      back = min(back, path.back - group.margin)
      front = max(front, path.front + group.margin)
    }
  }

  Needs {
    area: Area { width: right - left, depth: front - back },
    from_left: -left,
    from_front: front,
  }
}

fn Group.least_gap(self) -> Int {
  if @margin == 0 { 1 } else { 2 * @margin }
}

// What's too close, in the report's words.
fn too_close(group: Group, in_halves: Bool) -> List<Text> {
  var between = List<Text>()
  side_by_side = group.rows.map(dancers => if in_halves { (dancers + 1) / 2 } else { dancers })
  if side_by_side.any(dancers => dancers > 1) and group.across < group.least_gap() {
    between.push("between neighbours")
  }

  if group.rows.size > 1 and group.behind < group.least_gap() { between.push("between rows") }
  between
}

fn spacing(group: Group, in_halves: Bool) -> Text {
  between = too_close(group, in_halves)
  if between.is_empty() { return "" }
  "Spacing TOO CLOSE {between.join(" and ")}: it must be {decimal(group.least_gap())} m or more\n"
}

fn Area.fits(self, plaza: Area) -> Bool { @width <= plaza.width and @depth <= plaza.depth }

fn Area.text(self) -> Text { "{decimal(@width)} m by {decimal(@depth)} m" }

fn stumbles(moves: [Plain]) -> Bool {
  for at in 0..moves.size {
    if clashes(moves[..at], moves[at..]) { return true }
  }

  false
}

fn side(foot: Int) -> Str { ["left", "either", "right"][foot + 1] }

fn travel(end: Walk) -> Text {
  var ways = List<Text>()
  for (length, way) in [(end.y, "forward"), (end.x, "right"), (-end.y, "back"), (-end.x, "left")] {
    if length > 0 { ways.push("{decimal(length)} m {way}") }
  }

  if ways.is_empty() { "none" } else { ways.join(", ") }
}

fn table_row(name: Str, moves: [Plain]) -> Text {
  end = walk(moves)
  turn = ["none", "right", "around", "left"][end.facing]
  ground = Area { width: end.right - end.left, depth: end.front - end.back }
  free: Text = if not moves.any(move => move.is_footwork()) {
    "either"
  } else {
    "{side(first_foot(moves))}, then {side(-bearing_foot(moves))}"
  }

  joins = if stumbles(moves) { "WRONG" } else { "ok" }
  "{name} {decimal(beats(moves))} {travel(end)} {turn} {ground.text()} {free} {joins}\n"
}

fn table_rows(name: Str, phrase: Piece) -> Text {
  if not phrase.has_split { return table_row(name, phrase.moves) }
  table_row("{name} (left half)", phrase.moves)
    + table_row("{name} (right half)", right_half(phrase.moves))
}

fn faults(name: Str, phrase: Piece, line: Int, column: Int) -> Text {
  var text = ""
  for fault in phrase.faults.sorted_by(each_fault => each_fault.beats) {
    what = if fault.is_repeat { "Going round again" } else { "What comes next" }
    half = if fault.right == 0 {
      " (left half)"
    } else if fault.left == 0 {
      " (right half)"
    } else {
      ""
    }

    foot = if fault.left == 0 { fault.right } else { fault.left }
    text.add("WRONG FOOT in {name}{half}, after beat {decimal(fault.beats)} ")
    text.add("(line {line}, column {column + fault.offset}).\n")
    text.add("{what} needs the {side(foot)} foot, which bears the weight.\n")
  }

  text
}

// Tries every line from which the floor would stay on the ground.
fn from_edge(least: Int, spare: Int, edge: Str, slab: Int?) -> Text {
  centred = least + spare / 2
  size = slab else return "{decimal(centred)} m from {edge}"
  var counts = List<Int>()
  for count in 0..=least + spare {
    if least <= count * size <= least + spare { counts.push(count) }
  }

  best = counts.min_by(count => ((count * size - centred).abs(), count))
    else return "{decimal(centred)} m from {edge}, as no line between slabs leaves room"
  "{best} slab{if best == 1 { "" } else { "s" }} ({decimal(best * size)} m) from {edge}"
}

fn start(least: Needs, plaza: Area?, slab: Int?) -> Text {
  ground = plaza else least.area
  edge = "the {if plaza is none { "floor" } else { "plaza" }}'s front edge"
  front = from_edge(least.from_front, ground.depth - least.area.depth, edge, slab)
  left = from_edge(least.from_left, ground.width - least.area.width, "its left edge", slab)
  "front row {front}\nlongest row's left end {left}\n"
}

fn on_plaza(least: Needs, plaza: Area?, slab: Int?) -> Text {
  ground = plaza else return "Start {start(least, none, slab)}"
  area = least.area
  if area.fits(ground) {
    return "Plaza fits in {ground.text()}\nStart {start(least, ground, slab)}"
  }

  var excess = List<Text>()
  if area.width > ground.width {
    excess.push("{decimal(area.width - ground.width)} m too wide")
  }

  if area.depth > ground.depth {
    excess.push("{decimal(area.depth - ground.depth)} m too deep")
  }

  sideways = Area { width: area.depth, depth: area.width }
  "Plaza DOESN'T FIT in {ground.text()}: {excess.join(" and ")}\n"
    + if sideways.fits(ground) { "It would fit if the rows ran the other way.\n" } else { "" }
}

fn looped(moves: [Plain], group: Group, plaza: Area?) -> Text {
  if stumbles(moves) { return "" }
  if stumbles(repeated(moves, 2)) {
    return "Looped doesn't join: it starts with the {side(first_foot(moves))} foot, and ends with the weight on it\n"
  }

  times = [1, 2, 3, 4].first_where(
    count => walk(repeated(moves, count)) is Walk { x: 0, y: 0, facing: 0, .. }
  ) else return drifting(moves, group, plaza)
  if times == 1 {
    return "Looped joins up, and ends where it began, so it needs no more floor\n"
  }

  least = needs(repeated(moves, 9), group)
  text = "Looped joins up, and is back where it began every {times} times\nany number of times needs {least.area.text()}"
  ground = plaza else return "{text}\n{start(least, none, group.slab)}"
  if least.area.fits(ground) {
    "{text}, which fits\n{start(least, ground, group.slab)}"
  } else {
    "{text}, which doesn't fit\n"
  }
}

fn drifting(moves: [Plain], group: Group, plaza: Area?) -> Text {
  text = "Looped joins up, but drifts {travel(walk(moves))} each time\n"
  ground = plaza else return text
  var times = 0
  while needs(repeated(moves, times + 1), group).area.fits(ground) { times += 1 }
  if times == 0 { return text }

  "{text}the plaza has room for {times} time{if times > 1 { "s" } else { "" }}, from this start:\n"
    + start(needs(repeated(moves, times), group), ground, group.slab)
}

// The aisle's width at the start, and after each move.
fn widths(moves: [Plain], at_start: Int) -> List<Int> {
  others = right_half(moves)
  List.filled_by(moves.size + 1, made => walk(others[..made], at_start).x - walk(moves[..made]).x)
}

fn narrowest(moves: [Plain], at_start: Int) -> Int {
  widths(moves, at_start).min() else panic("there's a width at the start")
}

fn aisle(moves: [Plain], group: Group, plaza: Area?) -> Text {
  at_start = group.aisle else group.across
  made = widths(moves, at_start).find_where(width => width < group.least_gap())
    else return "Aisle {decimal(at_start)} m at the start, {decimal(narrowest(moves, at_start))} m at its narrowest\n"
  needed = group.least_gap() - narrowest(moves, 0)
  text = "Aisle TOO NARROW after beat {decimal(beats(moves[..made]))}: it must start at {decimal(needed)} m or more\n"
  ground = plaza else return text
  width = needs(moves, Group { ..group, aisle: needed }, in_halves: true).area.width
  if width <= ground.width { return text }
  "{text}With that aisle, it would be {decimal(width - ground.width)} m too wide for the plaza.\n"
}

fn looped_in_halves(moves: [Plain]) -> Text {
  both = [("left", copy moves), ("right", right_half(moves))]
  if both.any(half => stumbles(half.1)) { return "" }
  if both.first_where(half => stumbles(repeated(half.1, 2))) is some((name, dance)) {
    return "Looped doesn't join: the {name} half starts with the {side(first_foot(dance))} foot, and ends with the weight on it\n"
  }

  if both.all(half => walk(half.1) is Walk { x: 0, y: 0, facing: 0, .. }) {
    "Looped joins up, and ends where it began, so it needs no more floor\n"
  } else {
    "Looped joins up, but doesn't end as it began, so check it with repeat\n"
  }
}

fn section(name: Str, routine: Piece, group: Group, plaza: Area?) -> Text {
  moves = routine.moves
  least = needs(moves, group, routine.has_split)
  rows = group.rows.map(dancers => "{dancers}").join(", ")
  covered = (least.area.width * least.area.depth).ceil_div(10_000)
  "\nRoutine {name}, for {if group.rows.size == 1 { "a row" } else { "rows" }} of {rows}"
    + (if routine.has_split { ", in halves\n" } else { "\n" })
    + "Floor {least.area.text()} ({covered} m²), with {decimal(group.margin)} m clear around each dancer\n"
    + spacing(group, routine.has_split)
    + on_plaza(least, plaza, group.slab)
    + if routine.has_split {
      aisle(moves, group, plaza) + looped_in_halves(moves)
    } else {
      looped(moves, group, plaza)
    }
}

// Each setting is left out now and then.
fn some_group(edit author: Author, edit file: Text) -> Group {
  var group = Group {}
  if author.may_split or author.rng.below(4) > 0 {
    group.rows = List.filled_by(author.pick([1, 2, 3]), _ => author.pick([1, 2, 3]))
    if author.may_split {
      at = author.rng.below(group.rows.size)
      group.rows[at] = author.pick([2, 3, 4, 5])
    }

    file.add("rows {group.rows.map(dancers => "{dancers}").join(", ")}\n")
  }

  if author.rng.below(2) > 0 {
    group.across = author.pick([0, 1, 66, 99, 100, 102, 200])
    group.behind = author.pick([0, 1, 66, 75, 99, 100, 200])
    file.add("spacing {author.length(group.across)} by {author.length(group.behind)}\n")
  }

  if author.rng.below(2) > 0 {
    group.margin = author.pick([0, 33])
    file.add("margin {author.length(group.margin)}\n")
  }

  if author.stride != 50 { file.add("stride {author.length(author.stride)}\n") }
  group
}

// The aisle is close to what one of the phrases needs, so that a centimetre can decide.
fn some_aisle(edit author: Author, group: Group, edit file: Text) -> Int? {
  if author.rng.below(4) == 0 { return none }

  at = author.rng.below(author.phrases.size)
  needed = group.least_gap() - narrowest(author.phrases[at].moves, 0)
  width = max(needed + author.pick([-100, -25, -1, 0, 1, 200]), 0)
  file.add("aisle {author.length(width)}\n")
  width
}

// The plaza is close to what one of the phrases needs, so that a centimetre can decide.
fn some_plaza(edit author: Author, group: Group, edit file: Text) -> Area? {
  if author.rng.below(5) == 0 { return none }

  at = author.rng.below(author.phrases.size)
  area = needs(author.phrases[at].moves, group, author.phrases[at].has_split).area
  width = max(area.width + author.pick([-1, 0, 1, 151, 300]), 0)
  depth = max(area.depth + author.pick([-1, 0, 1, 151, 300]), 0)
  plaza = if author.rng.below(4) == 0 {
    Area { width: depth, depth: width }
  } else {
    Area { width, depth }
  }

  file.add("plaza {author.length(plaza.width)} by {author.length(plaza.depth)}\n")
  plaza
}

fn some_slab(edit author: Author, edit file: Text) -> Int {
  size = author.pick([1, 2, 25, 45, 60, 100, 700])
  file.add("slabs {author.length(size)}\n")
  size
}

data Case { file: Text, report: Text, passes: Bool }

fn some_case(seed: u64, may_split: Bool = false, has_slabs: Bool = false) -> Case {
  var author = Author { rng: random.new(seed), stride: 50, is_careful: true, may_split }, file = ""
  author.stride = author.pick([50, 75])
  for _ in 0..author.pick([1, 2, 4]) {
    author.is_careful = author.rng.below(4) > 0
    phrase = author.sequence(2)
    author.phrases.push(phrase)
  }

  var group = some_group(edit author, edit file)
  if may_split { group.aisle = some_aisle(edit author, group, edit file) }
  plaza = some_plaza(edit author, group, edit file)
  if has_slabs { group.slab = some_slab(edit author, edit file) }
  surely_a_routine = author.rng.below(author.phrases.size)
  var rows = "phrase beats travel turn ground free foot joins\n"
  var joins = ""
  var sections = ""
  var passes = true
  for at, phrase in copy author.phrases {
    name = "p{at}"
    is_routine = at == surely_a_routine or author.rng.below(2) == 0
    head = "{if is_routine { "routine " } else { "" }}{name} = "
    file.add("{head}{phrase.text}\n")
    rows.add(table_rows(name, phrase))
    joins.add(faults(name, phrase, file.lines().size, head.size + 1))
    if stumbles(phrase.moves) or stumbles(right_half(phrase.moves)) { passes = false }
    if not is_routine { continue }

    sections.add(section(name, phrase, group, plaza))
    if not too_close(group, phrase.has_split).is_empty() { passes = false }
    if plaza is some(ground)
        and not needs(phrase.moves, group, phrase.has_split).area.fits(ground) {
      passes = false
    }

    if phrase.has_split
        and narrowest(phrase.moves, group.aisle else group.across) < group.least_gap() {
      passes = false
    }
  }

  if joins.is_empty() { joins = "Every join is on the free foot.\n" }
  Case { file, report: "{rows}\n{joins}{sections}", passes }
}

// Padding is left to the examples in main.tests.
fn compare(sample: Case) {
  found = report.check(sample.file)
  unpadded = found.text.lines().map(line => line.words().list().join(" ") + "\n").join("")
  expect (sample.file, unpadded, found.has_passed) == (sample.file, sample.report, sample.passes)
}

test "every word of a report agrees with walking each dancer" (seed: u64) {
  compare(some_case(seed))
}

test "the first 300 samples agree, and have every kind of finding among them" {
  var reports = ""
  for seed in 0..300 {
    sample = some_case(u64(seed))
    compare(sample)
    reports.add(sample.report)
  }

  kinds = [
    "Every join is",
    "What comes next",
    "Going round again",
    "either",
    " around ",
    "Plaza fits",
    "0.01 m too wide",
    "0.01 m too deep",
    "too wide and",
    "the other way",
    "floor's front edge",
    "doesn't join",
    "no more floor",
    "every 2 times",
    "every 4 times",
    "which fits",
    "which doesn't fit",
    "room for 1 time,",
    "room for 2 times",
    "either, then",
    "then either",
    "CLOSE between neighbours:",
    "CLOSE between rows:",
    "and between rows:",
    "be 0.01 m or more",
  ]
  expect kinds.filter(kind => not reports.contains(kind)) == []
}

test "every word of a report on halves agrees with walking each dancer" (seed: u64) {
  compare(some_case(seed, may_split: true))
}

test "the first 300 samples with halves agree, and have every kind of finding among them" {
  var reports = ""
  for seed in 0..300 {
    sample = some_case(u64(seed), may_split: true)
    compare(sample)
    reports.add(sample.report)
  }

  kinds = [
    "(left half), after",
    "(right half), after",
    "WRONG FOOT in p0, after",
    "Going round again",
    "at its narrowest",
    "NARROW after beat 0:",
    "NARROW after beat 1:",
    "would be 0.01 m too wide",

    "the left half starts",
    "the right half starts",
    "no more floor",
    "check it with repeat",
    "Plaza fits",
    "0.01 m too wide",
    "0.01 m too deep",
    "drifts",
    "CLOSE between neighbours:",
    "CLOSE between rows:",
  ]
  expect kinds.filter(kind => not reports.contains(kind)) == []

  // Plenty of the aisles start wide enough, and have to be searched.
  expect reports.count("NARROW") - reports.count("NARROW after beat 0:") >= 20
}

test "every word of a report with slabs agrees with trying each line" (seed: u64, may_split: Bool) {
  compare(some_case(seed, may_split, has_slabs: true))
}

test "the first 300 samples with slabs agree, and have every kind of start among them" {
  var reports = ""
  for seed in 0..300 {
    sample = some_case(u64(seed), may_split: seed % 3 == 0, has_slabs: true)
    compare(sample)
    reports.add(sample.report)
  }

  kinds = [
    " 0 slabs (",
    " 1 slab (",
    " 2 slabs (",
    "m) from the plaza's",
    "m) from the floor's",
    "plaza's front edge, as no line",
    "floor's front edge, as no line",
    "left edge, as no line",
    "m) from its left edge\nAisle",
    "leaves room\nAisle",
    "which fits",
    "from this start",
  ]
  expect kinds.filter(kind => not reports.contains(kind)) == []
}

// How many times running this line of a report says that the plaza has room for, if it does.
fn times_promised(line: Str) -> Int? {
  if line.contains("fits in") { return 1 }
  if line.ends_with("which fits") { return 9 }
  (try line.cut_text("has room for ").1).cut(' ').0.replace(",", "").to_int()
}

type Metres = Decimal(2)

// Where there's a count of slabs, it goes by that, and not by the length beside it.
fn centimetres_after(label: Str, line: Str, slab: Int?) -> Int? {
  words = (try line.cut_text(label).1).words().list()
  if words[1] == "m" { return (try Metres.read(words[0])).units }
  (try words[0].to_int()) * (try slab)
}

// This follows the report as the leader would, and doesn't ask how a start ought to be chosen.
test "wherever there's said to be room, the start that's given keeps everyone on the plaza" (
  seed: u64,
) {
  follow_the_starts(seed, has_slabs: false)
  follow_the_starts(seed, has_slabs: true)
}

fn follow_the_starts(seed: u64, has_slabs: Bool) {
  var author = Author { rng: random.new(seed), stride: 50, is_careful: true }, file = ""
  routine = author.sequence(2)
  group = some_group(edit author, edit file)
  once = needs(routine.moves, group).area
  plaza = Area {
    width: once.width + author.pick([0, 151, 700]),
    depth: once.depth + author.pick([0, 151, 700]),
  }

  file.add("plaza {author.length(plaza.width)} by {author.length(plaza.depth)}\n")
  slab = if has_slabs { some(some_slab(edit author, edit file)) } else { none }
  found = report.check("{file}routine a = {routine.text}")
  lines = found.text.lines()
  expect lines.any(line => times_promised(line) is not none)
  for at, line in lines {
    times = times_promised(line) else continue
    start = lines[at + 1..].first_items(2).join("\n")
    from_front = centimetres_after("front row ", start, slab) else panic("no start follows: {line}")
    from_left = centimetres_after("left end ", start, slab) else panic("no start follows: {line}")
    song = needs(repeated(routine.moves, times), group)
    expect 0 <= from_front - song.from_front <= plaza.depth - song.area.depth
    expect 0 <= from_left - song.from_left <= plaza.width - song.area.width
  }
}

// Taking out a space moves the columns after it, so this leaves out the lines that give one.
fn without_places(text: Str) -> List<Str> {
  text.lines().filter(line => not line.starts_with("WRONG FOOT"))
}

test "a file with any one space missed is refused, or gets the same findings" (
  seed: u64,
  may_split: Bool,
  in_capitals: Bool,
) {
  written = some_case(seed, may_split, has_slabs: true).file
  file = if in_capitals { written.upper_ascii() } else { written }
  meant = report.check(file)
  for at, byte in file.bytes {
    if byte != ' ' { continue }
    typed = "{file[..at]}{file[at + 1..]}"
    found = report.check(typed) catch _ { continue }
    expect (typed, without_places(found.text), found.has_passed)
      == (typed, without_places(meant.text), meant.has_passed)
  }
}

// The length that comes just before these words, if they're there.
fn centimetres_before(words: Str, text: Str) -> Int? {
  (before, some(_)) = text.cut_text(" m {words}") else return none
  (try Metres.read(try before.words().last())).units
}

fn routine_sections(file: Str) -> List<Text> {
  report.check(file).text.split_text("\nRoutine ").map(text => Text(text))[1..]
}

// This follows the report as the leader would, and doesn't ask how a floor ought to be measured.
test "with the aisle that's advised, a routine is too wide by just what the report warned of" (
  seed: u64,
  has_slabs: Bool,
) {
  file = some_case(seed, may_split: true, has_slabs).file
  without_aisle = file.lines().filter(line => not line.starts_with("aisle")).join("\n")
  for at, first in routine_sections(file) {
    advised = centimetres_after("it must start at ", first, none) else continue
    again = routine_sections("aisle {advised}cm\n{without_aisle}")[at]
    expect not again.contains("TOO NARROW")
    expect (file, centimetres_before("too wide for the plaza", first))
      == (file, centimetres_before("too wide", again))
  }
}
