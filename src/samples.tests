// Makes up routine files, each with what it means to the model. Each part comes with its moves
// written out, and with its wrong joins, which are found by looking at those moves. None of the
// program's code is used.
import random { Rng }
import ./model {
  Area, Entry, Fault, Group, Piece, Plain, Show, beats, clashes, decimal, fault_between, image,
  narrowest, needs, repeated, right_half,
}

pub data Sample { file: Text, show: Show }

// A careful author mends each wrong join as she writes.
data Author {
  rng: Rng,
  stride: Int,
  is_careful: Bool,
  may_split: Bool = false,
  phrases: List<Piece> = [],
}

pub fn some_sample(seed: u64, may_split: Bool = false, has_slabs: Bool = false) -> Sample {
  var author = Author { rng: random.new(seed), stride: 50, is_careful: true, may_split }, file = ""
  author.stride = author.pick([50, 75])
  for _ in 0..author.pick([1, 2, 4]) {
    author.is_careful = author.rng.below(4) > 0
    phrase = author.sequence(2)
    author.phrases.push(phrase)
  }

  var group = some_group(edit author, edit file)
  if may_split { group.aisle = some_aisle(edit author, group, edit file) }
  plaza = some_plaza(edit author, group, edit file)
  if has_slabs { group.slab = some_slab(edit author, edit file) }

  var sample = Sample { file, show: Show { group, plaza, entries: [] } }
  surely_a_routine = author.rng.below(author.phrases.size)
  for at, phrase in copy author.phrases {
    sample.add(phrase, is_routine: at == surely_a_routine or author.rng.below(2) == 0)
  }

  sample
}

// One routine in unison, on a plaza that has room for it at least once.
pub fn some_roomy_sample(seed: u64, has_slabs: Bool) -> Sample {
  var author = Author { rng: random.new(seed), stride: 50, is_careful: true }, file = ""
  routine = author.sequence(2)
  var group = some_group(edit author, edit file)
  once = needs(routine.moves, group).area
  plaza = Area {
    width: once.width + author.pick([0, 151, 700]),
    depth: once.depth + author.pick([0, 151, 700]),
  }

  file.add("plaza {author.length(plaza.width)} by {author.length(plaza.depth)}\n")
  if has_slabs { group.slab = some_slab(edit author, edit file) }

  var sample = Sample { file, show: Show { group, plaza, entries: [] } }
  sample.add(routine, is_routine: true)
  sample
}

type Small = Int where 1 <= it <= 5
type Metres = Int where -2 <= it <= 2

// Each link defines a phrase from the one before.
pub type Link =
  | step(is_left: Bool, right: Metres, ahead: Metres)
  | touch(is_left: Bool)
  | turn(is_left: Bool)
  | mirror
  | add_mirror
  | repeat(Small)

pub type Links = List<Link> where it.size <= 8
pub type Rows = List<Small> where 1 <= it.size <= 3

// A routine at the end of a chain of names, which can be far longer than an Author's.
pub fn chain(links: Links, rows: Rows) -> Sample {
  group = Group { rows: rows.map(dancers => Int(dancers)), across: 200, behind: 300, margin: 100 }
  var sample = Sample {
    file: "plaza 12m by 9m\nspacing 2m by 3m\nmargin 1m\nrows {rows.map(n => "{n}").join(", ")}\n",
    show: Show { group, plaza: Area { width: 1200, depth: 900 }, entries: [] },
  }

  var phrase = Piece { text: "hold", moves: [Plain {}] }
  sample.add(phrase, is_routine: false)
  for at, link in links {
    phrase = linked(named(at, phrase), link)
    sample.add(phrase, is_routine: false)
  }

  sample.add(named(links.size, phrase), is_routine: true)
  sample
}

fn linked(before: Piece, link: Link) -> Piece {
  match link {
    :step(is_left, right, ahead) => joined(before, Piece {
      text: "step {letter(sign(is_left))} {if right < 0 { "left" } else { "right" }} {right.abs()}m "
        + "{if ahead < 0 { "back" } else { "forward" }} {ahead.abs() * 100}cm",
      moves: [
        Plain { foot: sign(is_left), takes_weight: true, right: 100 * right, ahead: 100 * ahead },
      ],
    })
    :touch(is_left) => joined(before, Piece {
      text: "touch {letter(sign(is_left))}",
      moves: [Plain { foot: sign(is_left) }],
    })
    :turn(is_left) => joined(before, Piece {
      text: "turn {if is_left { "left" } else { "right" }} for 1 beat",
      moves: [Plain { turn: if is_left { 3 } else { 1 } }],
    })
    :mirror => mirrored(before)
    :add_mirror => wrapped("(", joined(before, mirrored(before)), ")")
    :repeat(times) => repeat_of(before, times)
  }
}

// The phrases are called p0, p1 and so on.
fn Sample.add(edit self, phrase: Piece, is_routine: Bool) {
  name = "p{@show.entries.size}"
  head = "{if is_routine { "routine " } else { "" }}{name} = "
  @file.add("{head}{phrase.text}\n")
  line = @file.lines().size
  @show.entries.push(Entry { name, phrase, is_routine, line, column: head.size + 1 })
}

// Each setting is left out now and then.
fn some_group(edit author: Author, edit file: Text) -> Group {
  var group = Group {}
  if author.may_split or author.rng.below(4) > 0 {
    group.rows = List.filled_by(author.pick([1, 2, 3]), _ => author.pick([1, 2, 3]))
    if author.may_split {
      at = author.rng.below(group.rows.size)
      group.rows[at] = author.pick([2, 3, 4, 5])
    }

    file.add("rows {group.rows.map(dancers => "{dancers}").join(", ")}\n")
  }

  if author.rng.below(2) > 0 {
    group.across = author.pick([0, 1, 66, 99, 100, 102, 200])
    group.behind = author.pick([0, 1, 66, 75, 99, 100, 200])
    file.add("spacing {author.length(group.across)} by {author.length(group.behind)}\n")
  }

  if author.rng.below(2) > 0 {
    group.margin = author.pick([0, 33])
    file.add("margin {author.length(group.margin)}\n")
  }

  if author.stride != 50 { file.add("stride {author.length(author.stride)}\n") }
  group
}

// The aisle is close to what one of the phrases needs, so that a centimetre can decide.
fn some_aisle(edit author: Author, group: Group, edit file: Text) -> Int? {
  if author.rng.below(4) == 0 { return none }

  at = author.rng.below(author.phrases.size)
  needed = group.least_gap() - narrowest(author.phrases[at].moves, 0)
  width = max(needed + author.pick([-100, -25, -1, 0, 1, 200]), 0)
  file.add("aisle {author.length(width)}\n")
  width
}

// The plaza is close to what one of the phrases needs, so that a centimetre can decide.
fn some_plaza(edit author: Author, group: Group, edit file: Text) -> Area? {
  if author.rng.below(5) == 0 { return none }

  at = author.rng.below(author.phrases.size)
  area = needs(author.phrases[at].moves, group, author.phrases[at].is_in_halves).area
  width = max(area.width + author.pick([-1, 0, 1, 151, 300]), 0)
  depth = max(area.depth + author.pick([-1, 0, 1, 151, 300]), 0)
  plaza = if author.rng.below(4) == 0 {
    Area { width: depth, depth: width }
  } else {
    Area { width, depth }
  }

  file.add("plaza {author.length(plaza.width)} by {author.length(plaza.depth)}\n")
  plaza
}

fn some_slab(edit author: Author, edit file: Text) -> Int {
  size = author.pick([1, 2, 25, 45, 60, 100, 700])
  file.add("slabs {author.length(size)}\n")
  size
}

fn Author.pick(edit self, choices: [Int]) -> Int { choices[@rng.below(choices.size)] }

// Lengths are written in both units.
fn Author.length(edit self, centimetres: Int) -> Text {
  if @rng.below(2) == 0 { "{centimetres}cm" } else { "{decimal(centimetres)}m" }
}

fn Author.sequence(edit self, depth: Int) -> Piece {
  var whole = @part(depth)
  for _ in 0..@rng.below(4) {
    var next = @part(depth)
    if @is_careful and clashes(whole.moves, next.moves) { next = mirrored(next) }
    if @is_careful and clashes(right_half(whole.moves), right_half(next.moves)) {
      whole.text.add(", stand")
      whole.moves.push(Plain { is_stand: true })
    }

    whole = joined(whole, next)
  }

  whole
}

fn Author.part(edit self, depth: Int) -> Piece {
  if @may_split and @rng.below(4) == 0 { return split(@part(depth)) }

  match @rng.below(if depth > 0 { 10 } else { 6 }) {
    0 | 1 | 2 => @timed(@step())
    3 => @timed(@on_the_spot())
    4 => @turn()
    5 => @name()
    6 => mirrored(@part(depth - 1))
    7 => @repeat(@part(depth - 1))
    else => wrapped("(", @sequence(depth - 1), ")")
  }
}

fn Author.step(edit self) -> Piece {
  foot = @pick([-1, 1])
  var text = "step {letter(foot)}"
  right = @distance(edit text, "left", "right")
  ahead = @distance(edit text, "back", "forward")
  Piece { text, moves: [Plain { foot, takes_weight: true, right, ahead }] }
}

fn Author.distance(edit self, edit text: Text, negative: Str, positive: Str) -> Int {
  sign = @pick([-1, 0, 0, 1])
  if sign == 0 { return 0 }

  text.add(" {if sign < 0 { negative } else { positive }}")
  length = @pick([@stride, 25, 100])
  if length != @stride { text.add(" {@length(length)}") }
  sign * length
}

fn Author.on_the_spot(edit self) -> Piece {
  if @rng.below(3) == 0 {
    return Piece { text: "stand", moves: [Plain { is_stand: true }] }
  }

  foot = @pick([-1, 0, 1])
  Piece { text: if foot == 0 { "hold" } else { "touch {letter(foot)}" }, moves: [Plain { foot }] }
}

fn Author.turn(edit self) -> Piece {
  turn = @pick([1, 2, 3])
  @timed(Piece {
    text: "turn {["right", "around", "left"][turn - 1]}",
    moves: [Plain { turn, beats: 0 }],
  })
}

fn Author.timed(edit self, move: Piece) -> Piece {
  if @rng.below(4) > 0 { return move }

  count = @pick([5, 50, 200])
  Piece {
    text: "{move.text} for {decimal(count)} beats",
    moves: [Plain { ..move.moves[0], beats: count }],
  }
}

// Only short phrases are named, so that the song stays short enough to walk through.
fn Author.name(edit self) -> Piece {
  at = @rng.below(@phrases.size + 1)
  if @phrases.get(at) is some(phrase) and phrase.moves.size <= 12 { return named(at, phrase) }

  @turn()
}

fn Author.repeat(edit self, once: Piece) -> Piece {
  limps = fault_between(once.moves, once.moves, 0, is_repeat: true) is not none
  repeat_of(once, if @is_careful and limps { 1 } else { @pick([1, 2, 3]) })
}

// A phrase's wrong joins stay where it's written.
fn named(position: Int, phrase: Piece) -> Piece {
  Piece { ..phrase, text: "p{position}", faults: [] }
}

fn joined(take first: Piece, next: Piece) -> Piece {
  var whole = first
  whole.text.add(", ")
  if fault_between(whole.moves, next.moves, whole.text.size, is_repeat: false) is some(fault) {
    whole.faults.push(fault)
  }

  whole.faults.append(shifted(next.faults, whole.text.size, beats(whole.moves)))
  whole.is_in_halves = whole.is_in_halves or next.is_in_halves
  whole.text.add(next.text)
  whole.moves.extend(next.moves)
  whole
}

fn repeat_of(once: Piece, times: Int) -> Piece {
  var whole = wrapped("repeat {times} ", once, "")
  whole.moves = repeated(once.moves, times)
  if times > 1 and fault_between(once.moves, once.moves, 0, is_repeat: true) is some(fault) {
    whole.faults.push(fault)
  }

  whole
}

fn mirrored(inner: Piece) -> Piece {
  var whole = wrapped("mirror ", inner, "")
  whole.moves = inner.moves.map(move => image(move))
  whole.faults =
    whole.faults.map(fault => Fault { ..fault, left: -fault.left, right: -fault.right })
  whole
}

fn split(inner: Piece) -> Piece {
  var whole = wrapped("split ", inner, "")
  whole.moves = inner.moves.map(move => Plain { ..move, is_split: not move.is_split })
  whole.faults = whole.faults.map(fault => Fault { ..fault, right: -fault.right })
  whole.is_in_halves = true
  whole
}

fn wrapped(before: Str, inner: Piece, after: Str) -> Piece {
  Piece {
    ..inner,
    text: "{before}{inner.text}{after}",
    faults: shifted(inner.faults, before.size, 0),
  }
}

fn shifted(faults: [Fault], offset: Int, count: Int) -> List<Fault> {
  faults.map(fault => Fault { ..fault, offset: fault.offset + offset, beats: fault.beats + count })
}

fn sign(is_left: Bool) -> Int {
  if is_left { -1 } else { 1 }
}

fn letter(foot: Int) -> Str {
  if foot < 0 { "L" } else { "R" }
}
