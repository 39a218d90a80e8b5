// Makes up routine files for report_model.tests. Each part comes with its moves written out, and
// with its wrong joins, which are found by looking at those moves. None of the program's code is
// used.
import random { Rng }

// `foot` is -1 for the left, 1 for the right and 0 for neither. `turn` counts quarters to the
// right. Lengths are in centimetres, and beats in hundredths. It's the left half's move, which the
// right half mirrors if `is_split`.
pub data Plain {
  foot: Int = 0,
  takes_weight: Bool = false,
  is_stand: Bool = false,
  right: Int = 0,
  ahead: Int = 0,
  turn: Int = 0,
  beats: Int = 100,
  is_split: Bool = false,
}

// `offset` and `beats` are from the start of the part that has this fault. `left` and `right` are
// the feet that those halves stumble on, or 0.
pub data Fault { offset: Int, beats: Int, left: Int, right: Int, is_repeat: Bool }

pub data Piece { text: Text, moves: List<Plain>, faults: List<Fault> = [], has_split: Bool = false }

// A careful author mends each wrong join as she writes.
pub data Author {
  rng: Rng,
  stride: Int,
  is_careful: Bool,
  may_split: Bool = false,
  phrases: List<Piece> = [],
}

pub fn decimal(hundredths: Int) -> Text {
  if hundredths % 100 == 0 { return "{hundredths / 100}" }
  "{hundredths / 100}.{(hundredths % 100).zero_pad(2).trim_suffix("0")}"
}

pub fn repeated(moves: [Plain], times: Int) -> List<Plain> {
  var all = List<Plain>()
  for _ in 0..times { all.extend(moves) }
  all
}

pub fn Plain.is_footwork(self) -> Bool { @foot != 0 or @is_stand }

// This and the next are 0 for a stand, as they are if there's no footwork.
pub fn first_foot(moves: [Plain]) -> Int {
  moves.first_where(move => move.is_footwork())?.foot else 0
}

pub fn bearing_foot(moves: [Plain]) -> Int {
  last = moves.last_where(move => move.is_footwork()) else return 0
  if last.takes_weight { last.foot } else { -last.foot }
}

pub fn clashes(first: [Plain], next: [Plain]) -> Bool {
  first_foot(next) != 0 and first_foot(next) == bearing_foot(first)
}

pub fn right_half(moves: [Plain]) -> List<Plain> {
  moves.map(move => if move.is_split { image(move) } else { move })
}

fn image(move: Plain) -> Plain {
  Plain { ..move, foot: -move.foot, right: -move.right, turn: (4 - move.turn) % 4 }
}

fn wrong_foot(first: [Plain], next: [Plain]) -> Int {
  if clashes(first, next) { first_foot(next) } else { 0 }
}

fn fault_between(first: [Plain], next: [Plain], offset: Int, is_repeat: Bool) -> Fault? {
  left = wrong_foot(first, next)
  right = wrong_foot(right_half(first), right_half(next))
  if left == 0 and right == 0 { return none }
  Fault { offset, beats: beats(first), left, right, is_repeat }
}

pub fn beats(moves: [Plain]) -> Int { moves.sum(move => move.beats) }

pub fn Author.pick(edit self, choices: [Int]) -> Int { choices[@rng.below(choices.size)] }

// Lengths are written in both units.
pub fn Author.length(edit self, centimetres: Int) -> Text {
  if @rng.below(2) == 0 { "{centimetres}cm" } else { "{decimal(centimetres)}m" }
}

pub fn Author.sequence(edit self, depth: Int) -> Piece {
  var whole = @part(depth)
  for _ in 0..@rng.below(4) {
    var next = @part(depth)
    if @is_careful and clashes(whole.moves, next.moves) { next = mirrored(next) }
    if @is_careful and clashes(right_half(whole.moves), right_half(next.moves)) {
      whole.text.add(", stand")
      whole.moves.push(Plain { is_stand: true })
    }

    whole.text.add(", ")
    if fault_between(whole.moves, next.moves, whole.text.size, false) is some(fault) {
      whole.faults.push(fault)
    }

    whole.faults.append(shifted(next.faults, whole.text.size, beats(whole.moves)))
    whole.has_split = whole.has_split or next.has_split
    whole.text.add(next.text)
    whole.moves.extend(next.moves)
  }

  whole
}

fn Author.part(edit self, depth: Int) -> Piece {
  if @may_split and @rng.below(4) == 0 { return split(@part(depth)) }

  match @rng.below(if depth > 0 { 10 } else { 6 }) {
    0 | 1 | 2 => @timed(@step())
    3 => @timed(@on_the_spot())
    4 => @turn()
    5 => @name()
    6 => mirrored(@part(depth - 1))
    7 => @repeat(@part(depth - 1))
    else => wrapped("(", @sequence(depth - 1), ")")
  }
}

fn Author.step(edit self) -> Piece {
  foot = @pick([-1, 1])
  var text = "step {letter(foot)}"
  right = @distance(edit text, "left", "right")
  ahead = @distance(edit text, "back", "forward")
  Piece { text, moves: [Plain { foot, takes_weight: true, right, ahead }] }
}

fn Author.distance(edit self, edit text: Text, negative: Str, positive: Str) -> Int {
  sign = @pick([-1, 0, 0, 1])
  if sign == 0 { return 0 }

  text.add(" {if sign < 0 { negative } else { positive }}")
  length = @pick([@stride, 25, 100])
  if length != @stride { text.add(" {@length(length)}") }
  sign * length
}

fn Author.on_the_spot(edit self) -> Piece {
  if @rng.below(3) == 0 {
    return Piece { text: "stand", moves: [Plain { is_stand: true }] }
  }

  foot = @pick([-1, 0, 1])
  Piece { text: if foot == 0 { "hold" } else { "touch {letter(foot)}" }, moves: [Plain { foot }] }
}

fn Author.turn(edit self) -> Piece {
  turn = @pick([1, 2, 3])
  @timed(Piece {
    text: "turn {["right", "around", "left"][turn - 1]}",
    moves: [Plain { turn, beats: 0 }],
  })
}

fn Author.timed(edit self, move: Piece) -> Piece {
  if @rng.below(4) > 0 { return move }

  count = @pick([5, 50, 200])
  Piece {
    text: "{move.text} for {decimal(count)} beats",
    moves: [Plain { ..move.moves[0], beats: count }],
  }
}

// Only short phrases are named, so that the song stays short enough to walk through.
fn Author.name(edit self) -> Piece {
  at = @rng.below(@phrases.size + 1)
  if @phrases.get(at) is some(phrase) and phrase.moves.size <= 12 {
    return Piece { text: "p{at}", moves: phrase.moves, has_split: phrase.has_split }
  }

  @turn()
}

fn Author.repeat(edit self, once: Piece) -> Piece {
  limp = fault_between(once.moves, once.moves, 0, true)
  times = if @is_careful and limp is not none { 1 } else { @pick([1, 2, 3]) }
  var whole = wrapped("repeat {times} ", once, "")
  whole.moves = repeated(once.moves, times)
  if times > 1 and limp is some(fault) { whole.faults.push(fault) }
  whole
}

fn mirrored(inner: Piece) -> Piece {
  var whole = wrapped("mirror ", inner, "")
  whole.moves = inner.moves.map(move => image(move))
  whole.faults =
    whole.faults.map(fault => Fault { ..fault, left: -fault.left, right: -fault.right })
  whole
}

fn split(inner: Piece) -> Piece {
  var whole = wrapped("split ", inner, "")
  whole.moves = inner.moves.map(move => Plain { ..move, is_split: not move.is_split })
  whole.faults = whole.faults.map(fault => Fault { ..fault, right: -fault.right })
  whole.has_split = true
  whole
}

fn wrapped(before: Str, inner: Piece, after: Str) -> Piece {
  Piece {
    ..inner,
    text: "{before}{inner.text}{after}",
    faults: shifted(inner.faults, before.size, 0),
  }
}

fn shifted(faults: [Fault], offset: Int, count: Int) -> List<Fault> {
  faults.map(fault => Fault { ..fault, offset: fault.offset + offset, beats: fault.beats + count })
}

fn letter(foot: Int) -> Str {
  if foot < 0 { "L" } else { "R" }
}
