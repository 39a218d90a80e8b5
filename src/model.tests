// The slow model of a report. It's given each phrase with its moves written out, and walks every
// dancer through them. None of the program's code is used.

// `foot` is -1 for the left, 1 for the right and 0 for neither. `turn` counts quarters to the
// right. Lengths are in centimetres, and beats in hundredths. It's the left half's move, which the
// right half mirrors if `is_split`.
pub data Plain {
  foot: Int = 0,
  takes_weight: Bool = false,
  is_stand: Bool = false,
  right: Int = 0,
  ahead: Int = 0,
  turn: Int = 0,
  beats: Int = 100,
  is_split: Bool = false,
}

// `offset` and `beats` are from the start of the part that has this fault. `left` and `right` are
// the feet that those halves stumble on, or 0.
pub data Fault { offset: Int, beats: Int, left: Int, right: Int, is_repeat: Bool }

pub data Piece {
  text: Text,
  moves: List<Plain>,
  faults: List<Fault> = [],
  is_in_halves: Bool = false,
}

pub data Area { width: Int, depth: Int }

pub data Group {
  rows: List<Int> = [1],
  across: Int = 150,
  behind: Int = 150,
  margin: Int = 50,
  aisle: Int? = none,
  slab: Int? = none,
}

// A phrase's text begins at this line and column.
pub data Entry { name: Text, phrase: Piece, is_routine: Bool, line: Int, column: Int }

// All that a file says.
pub data Show { group: Group, plaza: Area?, entries: List<Entry> }

pub fn decimal(hundredths: Int) -> Text {
  if hundredths % 100 == 0 { return "{hundredths / 100}" }
  "{hundredths / 100}.{(hundredths % 100).zero_pad(2).trim_suffix("0")}"
}

pub fn repeated(moves: [Plain], times: Int) -> List<Plain> {
  var all = List<Plain>()
  for _ in 0..times { all.extend(moves) }
  all
}

fn Plain.is_footwork(self) -> Bool { @foot != 0 or @is_stand }

// This and the next are 0 for a stand, as they are if there's no footwork.
fn first_foot(moves: [Plain]) -> Int { moves.first_where(move => move.is_footwork())?.foot else 0 }

fn bearing_foot(moves: [Plain]) -> Int {
  last = moves.last_where(move => move.is_footwork()) else return 0
  if last.takes_weight { last.foot } else { -last.foot }
}

pub fn clashes(first: [Plain], next: [Plain]) -> Bool {
  first_foot(next) != 0 and first_foot(next) == bearing_foot(first)
}

pub fn right_half(moves: [Plain]) -> List<Plain> {
  moves.map(move => if move.is_split { image(move) } else { move })
}

pub fn image(move: Plain) -> Plain {
  Plain { ..move, foot: -move.foot, right: -move.right, turn: (4 - move.turn) % 4 }
}

fn wrong_foot(first: [Plain], next: [Plain]) -> Int {
  if clashes(first, next) { first_foot(next) } else { 0 }
}

pub fn fault_between(first: [Plain], next: [Plain], offset: Int, is_repeat: Bool) -> Fault? {
  left = wrong_foot(first, next)
  right = wrong_foot(right_half(first), right_half(next))
  if left == 0 and right == 0 { return none }
  Fault { offset, beats: beats(first), left, right, is_repeat }
}

pub fn beats(moves: [Plain]) -> Int { moves.sum(move => move.beats) }

// Where a walk ends, and the farthest that it goes each way. `facing` counts quarters to the right.
data Walk { x: Int, y: Int, facing: Int = 0, left: Int, right: Int, back: Int, front: Int }

pub data Needs { area: Area, from_left: Int, from_front: Int }

fn walk(moves: [Plain], x: Int = 0, y: Int = 0) -> Walk {
  var at = Walk { x, y, left: x, right: x, back: y, front: y }
  for move in moves {
    at.facing = (at.facing + move.turn) % 4
    (sine, cosine) = [(0, 1), (1, 0), (0, -1), (-1, 0)][at.facing]
    at.x += move.right * cosine + move.ahead * sine
    at.y += move.ahead * cosine - move.right * sine
    at.left = min(at.left, at.x)
    at.right = max(at.right, at.x)
    at.back = min(at.back, at.y)
    at.front = max(at.front, at.y)
  }

  at
}

// The longest row's left end starts at x = 0, and the front row at y = 0.
pub fn needs(moves: [Plain], group: Group, is_in_halves: Bool = false) -> Needs {
  longest = group.rows.max() else panic("there's a row")
  var left = 0, right = 0, back = 0, front = 0
  for row, dancers in group.rows {
    for place in 0..dancers {
      y = -row * group.behind
      x = (place + (longest + 1) / 2 - (dancers + 1) / 2) * group.across
      path = if not is_in_halves {
        walk(moves, (longest - dancers + 2 * place) * group.across / 2, y)
      } else if 2 * place < dancers {
        walk(moves, x, y)
      } else {
        walk(right_half(moves), x - group.across + (group.aisle else group.across), y)
      }

      left = min(left, path.left - group.margin)
      right = max(right, path.right + group.margin)
      back = min(back, path.back - group.margin)
      front = max(front, path.front + group.margin)
    }
  }

  Needs {
    area: Area { width: right - left, depth: front - back },
    from_left: -left,
    from_front: front,
  }
}

pub fn Group.least_gap(self) -> Int {
  if @margin == 0 { 1 } else { 2 * @margin }
}

// What's too close, in the report's words.
fn too_close(group: Group, is_in_halves: Bool) -> List<Text> {
  var between = List<Text>()
  side_by_side = group.rows.map(dancers => if is_in_halves { (dancers + 1) / 2 } else { dancers })
  if side_by_side.any(dancers => dancers > 1) and group.across < group.least_gap() {
    between.push("between neighbours")
  }

  if group.rows.size > 1 and group.behind < group.least_gap() { between.push("between rows") }
  between
}

fn spacing(group: Group, is_in_halves: Bool) -> Text {
  between = too_close(group, is_in_halves)
  if between.is_empty() { return "" }
  "Spacing TOO CLOSE {between.join(" and ")}: it must be {decimal(group.least_gap())} m or more\n"
}

fn Area.fits(self, plaza: Area) -> Bool { @width <= plaza.width and @depth <= plaza.depth }

fn Area.text(self) -> Text { "{decimal(@width)} m by {decimal(@depth)} m" }

fn stumbles(moves: [Plain]) -> Bool {
  footwork = moves.filter(move => move.is_footwork())
  for at in 1..footwork.size {
    if clashes([footwork[at - 1]], [footwork[at]]) { return true }
  }

  false
}

fn side(foot: Int) -> Str { ["left", "either", "right"][foot + 1] }

fn travel(end: Walk) -> Text {
  var ways = List<Text>()
  for (length, way) in [(end.y, "forward"), (end.x, "right"), (-end.y, "back"), (-end.x, "left")] {
    if length > 0 { ways.push("{decimal(length)} m {way}") }
  }

  if ways.is_empty() { "none" } else { ways.join(", ") }
}

fn table_row(name: Str, moves: [Plain]) -> Text {
  end = walk(moves)
  turn = ["none", "right", "around", "left"][end.facing]
  ground = Area { width: end.right - end.left, depth: end.front - end.back }
  free: Text = if not moves.any(move => move.is_footwork()) {
    "either"
  } else {
    "{side(first_foot(moves))}, then {side(-bearing_foot(moves))}"
  }

  joins = if stumbles(moves) { "WRONG" } else { "ok" }
  "{name} {decimal(beats(moves))} {travel(end)} {turn} {ground.text()} {free} {joins}\n"
}

fn table_rows(name: Str, phrase: Piece) -> Text {
  if not phrase.is_in_halves { return table_row(name, phrase.moves) }
  table_row("{name} (left half)", phrase.moves)
    + table_row("{name} (right half)", right_half(phrase.moves))
}

fn faults(name: Str, phrase: Piece, line: Int, column: Int) -> Text {
  var text = ""
  for fault in phrase.faults.sorted_by(each_fault => each_fault.beats) {
    what = if fault.is_repeat { "Going round again" } else { "What comes next" }
    half = if fault.right == 0 {
      " (left half)"
    } else if fault.left == 0 {
      " (right half)"
    } else {
      ""
    }

    foot = if fault.left == 0 { fault.right } else { fault.left }
    text.add("WRONG FOOT in {name}{half}, after beat {decimal(fault.beats)} ")
    text.add("(line {line}, column {column + fault.offset}).\n")
    text.add("{what} needs the {side(foot)} foot, which bears the weight.\n")
  }

  text
}

// Tries every line from which the floor would stay on the ground.
fn from_edge(least: Int, spare: Int, edge: Str, slab: Int?) -> Text {
  centred = least + spare / 2
  size = slab else return "{decimal(centred)} m from {edge}"
  var counts = List<Int>()
  for count in 0..=least + spare {
    if least <= count * size <= least + spare { counts.push(count) }
  }

  best = counts.min_by(count => ((count * size - centred).abs(), count))
    else return "{decimal(centred)} m from {edge}, as no line between slabs leaves room"
  "{best} slab{if best == 1 { "" } else { "s" }} ({decimal(best * size)} m) from {edge}"
}

fn start(least: Needs, plaza: Area?, slab: Int?) -> Text {
  ground = plaza else least.area
  edge = "the {if plaza is none { "floor" } else { "plaza" }}'s front edge"
  front = from_edge(least.from_front, ground.depth - least.area.depth, edge, slab)
  left = from_edge(least.from_left, ground.width - least.area.width, "its left edge", slab)
  "front row {front}\nlongest row's left end {left}\n"
}

fn on_plaza(least: Needs, plaza: Area?, slab: Int?) -> Text {
  ground = plaza else return "Start {start(least, none, slab)}"
  area = least.area
  if area.fits(ground) {
    return "Plaza fits in {ground.text()}\nStart {start(least, ground, slab)}"
  }

  var excess = List<Text>()
  if area.width > ground.width {
    excess.push("{decimal(area.width - ground.width)} m too wide")
  }

  if area.depth > ground.depth {
    excess.push("{decimal(area.depth - ground.depth)} m too deep")
  }

  sideways = Area { width: area.depth, depth: area.width }
  "Plaza DOESN'T FIT in {ground.text()}: {excess.join(" and ")}\n"
    + if sideways.fits(ground) { "It would fit if the rows ran the other way.\n" } else { "" }
}

fn looped(moves: [Plain], group: Group, plaza: Area?) -> Text {
  if stumbles(moves) { return "" }
  if stumbles(repeated(moves, 2)) {
    return "Looped doesn't join: it starts with the {side(first_foot(moves))} foot, and ends with the weight on it\n"
  }

  times = [1, 2, 3, 4].first_where(
    count => walk(repeated(moves, count)) is Walk { x: 0, y: 0, facing: 0, .. }
  ) else return drifting(moves, group, plaza)
  if times == 1 {
    return "Looped joins up, and ends where it began, so it needs no more floor\n"
  }

  least = needs(repeated(moves, 9), group)
  text = "Looped joins up, and is back where it began every {times} times\nany number of times needs {least.area.text()}"
  ground = plaza else return "{text}\n{start(least, none, group.slab)}"
  if least.area.fits(ground) {
    "{text}, which fits\n{start(least, ground, group.slab)}"
  } else {
    "{text}, which doesn't fit\n"
  }
}

fn drifting(moves: [Plain], group: Group, plaza: Area?) -> Text {
  text = "Looped joins up, but drifts {travel(walk(moves))} each time\n"
  ground = plaza else return text
  var times = 0
  while needs(repeated(moves, times + 1), group).area.fits(ground) { times += 1 }
  if times == 0 { return text }

  "{text}the plaza has room for {times} time{if times > 1 { "s" } else { "" }}, from this start:\n"
    + start(needs(repeated(moves, times), group), ground, group.slab)
}

// The aisle's width at the start, and after each move.
fn widths(moves: [Plain], at_start: Int) -> List<Int> {
  others = right_half(moves)
  List.filled_by(moves.size + 1, made => walk(others[..made], at_start).x - walk(moves[..made]).x)
}

pub fn narrowest(moves: [Plain], at_start: Int) -> Int {
  widths(moves, at_start).min() else panic("there's a width at the start")
}

fn aisle(moves: [Plain], group: Group, plaza: Area?) -> Text {
  at_start = group.aisle else group.across
  made = widths(moves, at_start).find_where(width => width < group.least_gap())
    else return "Aisle {decimal(at_start)} m at the start, {decimal(narrowest(moves, at_start))} m at its narrowest\n"
  needed = group.least_gap() - narrowest(moves, 0)
  text = "Aisle TOO NARROW after beat {decimal(beats(moves[..made]))}: it must start at {decimal(needed)} m or more\n"
  ground = plaza else return text
  width = needs(moves, Group { ..group, aisle: needed }, is_in_halves: true).area.width
  if width <= ground.width { return text }
  "{text}With that aisle, it would be {decimal(width - ground.width)} m too wide for the plaza.\n"
}

fn looped_in_halves(moves: [Plain]) -> Text {
  both = [("left", copy moves), ("right", right_half(moves))]
  if both.any(half => stumbles(half.1)) { return "" }
  if both.first_where(half => stumbles(repeated(half.1, 2))) is some((name, dance)) {
    return "Looped doesn't join: the {name} half starts with the {side(first_foot(dance))} foot, and ends with the weight on it\n"
  }

  if both.all(half => walk(half.1) is Walk { x: 0, y: 0, facing: 0, .. }) {
    "Looped joins up, and ends where it began, so it needs no more floor\n"
  } else {
    "Looped joins up, but doesn't end as it began, so check it with repeat\n"
  }
}

fn section(name: Str, routine: Piece, group: Group, plaza: Area?) -> Text {
  moves = routine.moves
  least = needs(moves, group, routine.is_in_halves)
  rows = group.rows.map(dancers => "{dancers}").join(", ")
  covered = (least.area.width * least.area.depth).ceil_div(10_000)
  "\nRoutine {name}, for {if group.rows.size == 1 { "a row" } else { "rows" }} of {rows}"
    + (if routine.is_in_halves { ", in halves\n" } else { "\n" })
    + "Floor {least.area.text()} ({covered} m²), with {decimal(group.margin)} m clear around each dancer\n"
    + spacing(group, routine.is_in_halves)
    + on_plaza(least, plaza, group.slab)
    + if routine.is_in_halves {
      aisle(moves, group, plaza) + looped_in_halves(moves)
    } else {
      looped(moves, group, plaza)
    }
}

// The report, with one space wherever it has padding.
pub fn Show.report(self) -> Text {
  var rows = "phrase beats travel turn ground free foot joins\n", joins = "", sections = ""
  for entry in @entries {
    rows.add(table_rows(entry.name, entry.phrase))
    joins.add(faults(entry.name, entry.phrase, entry.line, entry.column))
    if entry.is_routine {
      sections.add(section(entry.name, entry.phrase, @group, @plaza))
    }
  }

  if joins.is_empty() { joins = "Every join is on the free foot.\n" }
  "{rows}\n{joins}{sections}"
}

pub fn Show.passes(self) -> Bool {
  for entry in @entries {
    Piece { moves, is_in_halves, .. } = entry.phrase
    if stumbles(moves) or stumbles(right_half(moves)) { return false }
    if not entry.is_routine { continue }

    if not too_close(@group, is_in_halves).is_empty() { return false }
    if @plaza is some(ground) and not needs(moves, @group, is_in_halves).area.fits(ground) {
      return false
    }

    if is_in_halves and narrowest(moves, @group.aisle else @group.across) < @group.least_gap() {
      return false
    }
  }

  true
}
