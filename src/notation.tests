fn parts(text: Str) -> List<Shape> {
  :sequence(found) = parse(text).phrases.values().last()?.body.shape else panic("no phrase")
  found.map(part => part.shape)
}

fn move(action: Action, beats: Beats) -> Shape { :move(Move { action, beats }) }

fn mistake(text: Str) -> Text {
  _ = parse(text) catch e { return "{e.place.line}:{e.place.column}: {e.message}" }
  "no mistake"
}

test "steps go on the spot, straight or diagonally" {
  expect parts("a = step L, Step r BACK, step L left 20cm forward for 0.5 beats") == [
    move(:step(:left, Travel {}), 100),
    move(:step(:right, Travel { forward: -50 }), 100),
    move(:step(:left, Travel { right: -20, forward: 50 }), 50),
  ]
}

test "a turn takes no beats unless it says so" {
  expect parts("a = turn left, turn around for 2 beats, touch R, hold")
    == [move(:turn(:left), 0), move(:turn(:back), 200), move(:touch(:right), 100), move(:hold, 100)]
}

test "a stand takes one beat unless it says otherwise" {
  expect parts("a = stand, STAND for 3 beats") == [move(:stand, 100), move(:stand, 300)]
}

test "a mirror or a repeat covers just the next part" {
  expect parts("a = hold\nVine = hold\nroutine c = repeat 3 mirror vine, a")
    is [:repeat(3, Part { shape: :mirror(Part { shape: :named(1), .. }), .. }), :named(0)]
}

test "a split covers just the next part" {
  expect parts("a = hold\nb = split mirror a, a")
    is [:split(Part { shape: :mirror(Part { shape: :named(0), .. }), .. }), :named(0)]
}

test "a mistake says where it is, and what was expected" {
  expect mistake("a = step left") == "1:10: expected a foot, L or R, but found \"left\""
  expect mistake("a = hold hold")
    == "1:10: expected a comma or the end of the line, but found \"hold\""
  expect mistake("a = (hold\n") == "1:10: expected a comma or \")\", but found the end of the file"
  expect mistake("a = hold,")
    == "1:10: expected a move or the name of a phrase, but found the end of the file"
  expect mistake("a b = hold") == "1:3: expected \"=\" after the name \"a\", but found \"b\""
  expect mistake("turn = hold") == "1:1: expected a name for a phrase, but found \"turn\""
  expect mistake("a = hold\nA = hold") == "2:1: there's already a phrase called \"A\""
  expect mistake("a = step L left right")
    == "1:17: a step goes left or right once, and forward or back once"
}

test "a phrase can't contain itself, or be nested without end" {
  expect mistake("a = hold, a")
    == "1:11: \"a\" isn't a move, or a phrase that's written above this one"
  expect mistake("a = " + "(".repeat(5000)) == "1:1: \"a\" is nested too deeply"
}

test "settings describe the plaza and the group" {
  sheet = parse("plaza 20m by 12.5m\nrows 7, 8\nspacing 120cm by 2m\nmargin 0m")
  expect sheet.plaza == Rectangle { width: 2000, depth: 1250 }
  expect sheet.formation
    == Formation { rows: [7, 8], spacing: Rectangle { width: 120, depth: 200 }, margin: 0 }
  expect parse("aisle 2m").formation == Formation { aisle: 200 }
  expect parts("stride 40cm\na = step L back") == [move(:step(:left, Travel { forward: -40 }), 100)]
}

test "a setting is given once, before the phrases that it would change" {
  expect mistake("rows 3\nrows 4") == "2:1: \"rows\" is given twice"
  expect mistake("a = step L back\nstride 1m")
    == "2:1: \"stride\" has to come before the first phrase"
  expect mistake("plaza 20m") == "1:10: expected \"by\" and a depth, but found the end of the line"
  expect mistake("rows 3 4") == "1:8: expected the end of the line, but found \"4\""
  expect mistake("routine rows = hold") == "1:9: expected a name for a phrase, but found \"rows\""
}

test "slabs are given once, before the phrases, and are at least a centimetre" {
  expect parse("slabs 1cm").formation == Formation { slab: 1 }
  expect parse("Slabs 0.6m").formation == Formation { slab: 60 }
  expect mistake("slabs {each("0cm", "0.00m", "0m by 0m")}") == "1:7: a slab must be at least 1 cm"
  expect mistake("slabs 1m\nslabs 1m") == "2:1: \"slabs\" is given twice"
  expect mistake("a = hold\nslabs 1m") == "2:1: \"slabs\" has to come before the first phrase"
}

test "a stray character is named, and is never echoed if it's a control" {
  expect mistake("a ; b") == "1:3: \";\" can't be used here"
  expect mistake("a \u{1b}") == "1:3: the character U+001B can't be used here"
}

// A file with a space between each two tokens.
const spaced_sample = "rows 3 , 4 \n plaza 2 m by 9 cm \n routine a = "
  + "repeat 2 ( mirror step L left 1 m back 2 cm for 2 beats , turn left ) \n b = a"

test "a stray character is refused between any two tokens" {
  words = spaced_sample.split(' ').list()
  at = each(0..=words.size)
  expect mistake("{words[..at].join(" ")} ; {words[at..].join(" ")}")
    .ends_with("\";\" can't be used here")
}

test "the first mistake is reported, even if a stray character comes later" {
  expect mistake("a = step left\nb = hold;") == "1:10: expected a foot, L or R, but found \"left\""
}

test "the first mistake is reported, even if the same move has another" {
  expect mistake("a = step L left right 2")
    == "1:17: a step goes left or right once, and forward or back once"
  expect mistake("a = hold for 1.2.3 beets") == "1:14: 1.2.3 isn't a number"
}

// The line and column of whatever comes after these words, when they're joined by spaces.
fn place_after(words: [Str]) -> Text {
  lines = (words.map(word => "{word} ").join("") + "x").lines()
  "{lines.size}:{lines[lines.size - 1].size}:"
}

test "once a word is a mistake, nothing that follows it changes what's reported" {
  var words = spaced_sample.split(' ').list()
  at = each(0..words.size)
  words[at] = each("1.2.3", "0.333", "99999999999999999999", "right", "rows", "a", "nobody", ";")
  first = mistake(words.join(" "))
  if not first.starts_with(place_after(words[..at])) { return }

  for later in at + 1..words.size {
    expect mistake(words[..later].join(" ")) == first
    expect mistake("{words[..later].join(" ")} ; {words[later..].join(" ")}") == first
  }
}

test "no keyword or setting can be a name, in either case" {
  word = each(
    "step touch turn stand hold mirror split repeat routine plaza rows spacing margin aisle stride slabs STEP Rows".words()
      .list()
  )
  expect mistake("routine {word} = hold")
    == "1:9: expected a name for a phrase, but found \"{word}\""
}

test "only a routine's name may begin with routine, however that's typed" {
  name = each("routine茉莉花", "ROUTINE2", "Routine-a", "routines", "ｒｏｕｔｉｎｅ舞")
  refusal = mistake("a = hold\n  {name} = step nowhere")
  expect refusal.starts_with("2:3: ") and refusal.contains("put a space after \"routine\"")
  expect mistake("routine {name} = hold\nb = {name}") == "no mistake"
  expect mistake("{each("my-routine", "routin", "routin\u{e9}", "routine\u{301}")} = hold")
    == "no mistake"
}

test "a name ignores case, both where it's defined and where it's used" {
  expect parts("a = hold\n{each("Été", "été")} = hold\nb = {each("ÉTÉ", "e\u{301}te\u{301}")}")
    == [:named(1)]
}

test "a name may have a year in it, written in Chinese" {
  expect parts("a = hold\n二〇二七春晚 = hold\nb = 二〇二七春晚") == [:named(1)]
}

test "parts nest just 1,000 deep" {
  word = each("mirror ", "split ")
  expect mistake("a = {word.repeat(999)}hold") == "no mistake"
  expect mistake("a = {word.repeat(1000)}hold") == "1:1: \"a\" is nested too deeply"
}
