// Parses a routine file. README.md describes the notation.
import unicode
import ./formation { Formation, Rectangle, Rows }
import ./moves { Action, Beats, Count, Direction, Distance, Foot, Length, Move, Travel }
import ./reader { Reader }
import ./slabs { Slab }
import ./tokens { Mistake }
import ./tree { Part, Shape }

pub data Definition { name: Text, body: Part, is_routine: Bool }

pub data Sheet {
  plaza: Rectangle? = none,
  formation: Formation = Formation {},
  stride: Length = 50,  // the length of a step that doesn't give its own
  // By the name's key, in the order of the file.
  phrases: Map<Text, Definition> = Map(),
}

type Setting = plaza | rows | spacing | margin | aisle | stride | slabs

const keywords: List<Text> = [
  "step", "touch", "turn", "stand", "hold", "mirror", "split", "repeat", "routine",
]

const one_beat = 100

pub fn parse(text: Str) -> Sheet {
  var input = Reader(text), sheet = Sheet {}, given = Set<Setting>()
  while input.peek().kind != :end_of_file {
    if Setting.from_name(input.keyword()) is some(setting) {
      place = input.next().place
      if not given.add(setting) {
        fail Mistake { place, message: "\"{setting.name}\" is given twice" }
      }

      if not sheet.phrases.is_empty() {
        fail Mistake { place, message: "\"{setting.name}\" has to come before the first phrase" }
      }

      read_setting(edit input, setting, edit sheet)
    } else {
      read_definition(edit input, edit sheet)
    }
  }

  sheet
}

fn read_setting(edit input: Reader, setting: Setting, edit sheet: Sheet) {
  match setting {
    :plaza => sheet.plaza = read_rectangle(edit input)
    :rows => sheet.formation.rows = read_rows(edit input)
    :spacing => sheet.formation.spacing = read_rectangle(edit input)
    :margin => sheet.formation.margin = input.length()
    :aisle => sheet.formation.aisle = input.length()
    :stride => sheet.stride = input.length()
    :slabs => sheet.formation.slab = read_slab(edit input)
  }

  if not input.eat(:end_of_line) { fail input.expected("the end of the line") }
}

fn read_rectangle(edit input: Reader) -> Rectangle {
  width = input.length()
  if not input.eat_keyword("by") { fail input.expected("\"by\" and a depth") }
  Rectangle { width, depth: input.length() }
}

fn read_rows(edit input: Reader) -> Rows {
  var rows: List<Count> = [input.count()]
  while input.eat(:comma) { rows.push(input.count()) }
  rows
}

fn read_slab(edit input: Reader) -> Slab {
  place = input.peek().place
  Slab.of(input.length()) else fail Mistake { place, message: "a slab must be at least 1 cm" }
}

fn read_definition(edit input: Reader, edit sheet: Sheet) {
  is_routine = input.eat_keyword("routine")
  name = input.peek()
  if is_reserved(input.keyword()) or not input.eat(:word) {
    fail input.expected("a name for a phrase")
  }

  // With the space missed, a whole dance would be read as a plain phrase, and go unchecked.
  key = unicode.name_key(name.text)
  if not is_routine and key.starts_with("routine") {
    fail Mistake {
      place: name.place,
      message: "\"{name.text}\" isn't marked as a routine, so put a space after \"routine\", or choose another name",
    }
  }

  if sheet.phrases.has(key) {
    fail Mistake { place: name.place, message: "there's already a phrase called \"{name.text}\"" }
  }

  if not input.eat(:equals) { fail input.expected("\"=\" after the name \"{name.text}\"") }

  shape = read_sequence(edit input, sheet) catch TooDeep(_) {
    fail Mistake { place: name.place, message: "\"{name.text}\" is nested too deeply" }
  }

  if not input.eat(:end_of_line) { fail input.expected("a comma or the end of the line") }

  body = Part { place: name.place, shape }
  sheet.phrases[key] = Definition { name: name.text, body, is_routine }
}

fn is_reserved(word: Str) -> Bool { keywords.has(word) or Setting.from_name(word) is not none }

fn read_sequence(edit input: Reader, sheet: Sheet) -> Shape {
  var parts: List<Part> = [read_part(edit input, sheet)]
  while input.eat(:comma) { parts.push(read_part(edit input, sheet)) }
  :sequence(parts)
}

fn read_part(edit input: Reader, sheet: Sheet) -> Part {
  max_depth 1000  // This protects the stack.

  place = input.peek().place
  shape: Shape = if input.eat(:open) {
    sequence = read_sequence(edit input, sheet)
    if not input.eat(:close) { fail input.expected("a comma or \")\"") }
    sequence
  } else if input.eat_keyword("mirror") {
    :mirror(read_part(edit input, sheet))
  } else if input.eat_keyword("split") {
    :split(read_part(edit input, sheet))
  } else if input.eat_keyword("repeat") {
    times = input.count()
    :repeat(times, read_part(edit input, sheet))
  } else if read_action(edit input, sheet.stride) is some(action) {
    :move(Move {
      action,
      beats: if input.eat_keyword("for") { input.beats() } else { usual_beats(action) },
    })
  } else {
    :named(read_name(edit input, sheet))
  }

  Part { place, shape }
}

// A phrase can only name those above it, so none can contain itself.
fn read_name(edit input: Reader, sheet: Sheet) -> Size {
  name = input.peek()
  if not input.eat(:word) { fail input.expected("a move or the name of a phrase") }

  sheet.phrases.position(unicode.name_key(name.text)) else fail Mistake {
    place: name.place,
    message: "\"{name.text}\" isn't a move, or a phrase that's written above this one",
  }
}

// A turn is usually made along with a step, and shares its beat.
fn usual_beats(action: Action) -> Beats {
  if action is :turn(_) { 0 } else { one_beat }
}

fn read_action(edit input: Reader, stride: Length) -> Action? {
  if input.eat_keyword("step") {
    foot = read_foot(edit input)
    return :step(foot, read_travel(edit input, stride))
  }

  if input.eat_keyword("touch") { return :touch(read_foot(edit input)) }
  if input.eat_keyword("turn") { return :turn(read_turn(edit input)) }
  if input.eat_keyword("stand") { return :stand }
  if input.eat_keyword("hold") { return :hold }

  none
}

fn read_foot(edit input: Reader) -> Foot {
  if input.eat_keyword("l") { return :left }
  if input.eat_keyword("r") { return :right }
  fail input.expected("a foot, L or R")
}

fn read_turn(edit input: Reader) -> Direction {
  if input.eat_keyword("left") { return :left }
  if input.eat_keyword("right") { return :right }
  if input.eat_keyword("around") { return :back }
  fail input.expected("\"left\", \"right\" or \"around\"")
}

// Reads no direction for a step on the spot, one for a straight step, and two for a diagonal.
fn read_travel(edit input: Reader, stride: Length) -> Travel {
  var right: Distance? = none, forward: Distance? = none
  while Direction.from_name(input.keyword()) is some(side) {
    place = input.next().place
    edit distance = if side is :left | :right { right } else { forward }
    if distance is not none {
      fail Mistake { place, message: "a step goes left or right once, and forward or back once" }
    }

    length = if input.peek().kind == :number { input.length() } else { stride }
    distance = if side is :left | :back { -length } else { length }
  }

  Travel { right: right else 0, forward: forward else 0 }
}
