import ./moves { Travel }

const inward = Sides { left: :right, right: :left }

fn step(right: Int = 0, forward: Int = 0) -> Course {
  Course.of(Move { action: :step(:left, Travel { right, forward }), beats: 100 })
}

fn turn(side: Direction) -> Course { Course.of(Move { action: :turn(side), beats: 0 }) }

test "halves in unison never close in, and split ones close by both their steps" {
  expect step(right: 50).reach(inward) == 0
  expect step(right: 50).split().reach(inward) == 100
  expect step(right: 50).split().mirrored().reach(inward) == 0
}

test "halves that face each other close in by stepping forward in unison" {
  expect turn(:right).split().then(step(forward: 50)).reach(inward) == 100
  expect turn(:left).split().then(step(forward: -50)).reach(inward) == 100
}

test "halves that are farthest in at different times don't close by both" {
  sway = step(right: 50).then(step(right: -100)).then(step(right: 50))
  expect sway.then(step(right: 10).split()).reach(inward) == 20
}

test "a repeat is the same as joining that many copies" {
  phrase = step(20, 50)
    .split()
    .then(turn(each(Direction.all)))
    .then(step(-70, 10))
    .then(turn(each(Direction.all)).split())
  var joined = phrase
  for times in 2..=20 {
    joined = joined.then(phrase)
    expect phrase.repeated(times).reaches == joined.reaches
  }
}

test "the halves may close by more than either can travel" {
  expect step(right: moves.max_count).split().reach(inward) == 2 * moves.max_count
}

test "the move that uses up the room is found through joins, mirrors, splits and repeats" {
  // The halves face each other, and close by 20 at the second beat of every three.
  rock = step(forward: -30).then(step(forward: 40)).then(step(right: 5))
  phrase = turn(:left).split().then(rock.repeated(1_000_000_000)).mirrored()
  expect phrase.beats_until(inward, 0) == 200
  expect phrase.beats_until(inward, 19) == 200
  expect phrase.beats_until(inward, 20) == 500
  expect phrase.beats_until(inward, 20_000_000_000 - 1) == 300_000_000_000 - 100
}
