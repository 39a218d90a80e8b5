import ./moves { Travel }

const inward = Sides { left: :right, right: :left }

fn step(right: Int = 0, forward: Int = 0) -> Course {
  Course.of(Move { action: :step(:left, Travel { right, forward }), beats: 100 })
}

fn turn(side: Direction) -> Course { Course.of(Move { action: :turn(side), beats: 0 }) }

test "halves in unison never close in, and split ones close by both their steps" {
  expect step(right: 50).reach(inward) == 0
  expect step(right: 50).split().reach(inward) == 100
  expect step(right: 50).split().mirrored().reach(inward) == 0
}

test "halves that face each other close in by stepping forward in unison" {
  expect turn(:right).split().then(step(forward: 50)).reach(inward) == 100
  expect turn(:left).split().then(step(forward: -50)).reach(inward) == 100
}

test "halves that are farthest in at different times don't close by both" {
  sway = step(right: 50).then(step(right: -100)).then(step(right: 50))
  expect sway.then(step(right: 10).split()).reach(inward) == 20
}

test "a repeat is the same as joining that many copies" {
  phrase = step(20, 50)
    .split()
    .then(turn(each(Direction.all)))
    .then(step(-70, 10))
    .then(turn(each(Direction.all)).split())
  var joined = phrase
  for times in 2..=20 {
    joined = joined.then(phrase)
    expect phrase.repeated(times).reaches == joined.reaches
  }
}

test "the halves may close by more than either can travel" {
  expect step(right: moves.max_count).split().reach(inward) == 2 * moves.max_count
}
