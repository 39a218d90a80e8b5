fn parts(text: Str) -> List<Shape> {
  :sequence(found) = parse(text).phrases.values().last()?.body.shape else panic("no phrase")
  found.map(part => part.shape)
}

fn move(action: Action, beats: Beats) -> Shape { :move(Move { action, beats }) }

fn mistake(text: Str) -> Text {
  _ = parse(text) catch e { return "{e.place.line}:{e.place.column}: {e.message}" }
  "no mistake"
}

test "steps go on the spot, straight or diagonally" {
  expect parts("a = step L, Step r BACK, step L left 20cm forward for 0.5 beats") == [
    move(:step(:left, Travel {}), 100),
    move(:step(:right, Travel { forward: -50 }), 100),
    move(:step(:left, Travel { right: -20, forward: 50 }), 50),
  ]
}

test "a turn takes no beats unless it says so" {
  expect parts("a = turn left, turn around for 2 beats, touch R, hold")
    == [move(:turn(:left), 0), move(:turn(:back), 200), move(:touch(:right), 100), move(:hold, 100)]
}

test "a mirror or a repeat covers just the next part" {
  expect parts("a = hold\nVine = hold\nroutine c = repeat 3 mirror vine, a")
    is [:repeat(3, Part { shape: :mirror(Part { shape: :named(1), .. }), .. }), :named(0)]
}

test "a mistake says where it is, and what was expected" {
  expect mistake("a = step left") == "1:10: expected a foot, L or R, but found \"left\""
  expect mistake("a = hold hold")
    == "1:10: expected a comma or the end of the line, but found \"hold\""
  expect mistake("a = (hold\n") == "1:10: expected a comma or \")\", but found the end of the file"
  expect mistake("a = hold,")
    == "1:10: expected a move or the name of a phrase, but found the end of the file"
  expect mistake("a b = hold") == "1:3: expected \"=\" after the name \"a\", but found \"b\""
  expect mistake("turn = hold") == "1:1: expected a name for a phrase, but found \"turn\""
  expect mistake("a = hold\nA = hold") == "2:1: there's already a phrase called \"A\""
  expect mistake("a = step L left right")
    == "1:17: a step goes left or right once, and forward or back once"
}

test "a phrase can't contain itself, or be nested without end" {
  expect mistake("a = hold, a")
    == "1:11: \"a\" isn't a move, or a phrase that's written above this one"
  expect mistake("a = " + "(".repeat(5000)) == "1:1: \"a\" is nested too deeply"
}
