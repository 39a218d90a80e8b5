fn step(foot: Foot, right: Distance = 0, forward: Distance = 0) -> Summary {
  Summary.of(Move { action: :step(foot, Travel { right, forward }), beats: 100 })
}

fn turn(side: Direction) -> Summary { Summary.of(Move { action: :turn(side), beats: 0 }) }

test "a step covers the ground that it crosses, and frees the other foot" {
  travel = Travel { right: -30, forward: 50 }
  expect Summary.of(Move { action: :step(:left, travel), beats: 100 }) == Summary {
    beats: 100,
    travel,
    ground: Ground { forward: 50, left: 30 },
    free: FreeFoot { at_start: :left, at_end: :right },
  }
}

test "a touch leaves its foot free" {
  expect Summary.of(Move { action: :touch(:left), beats: 50 })
    == Summary { beats: 50, free: FreeFoot { at_start: :left, at_end: :left } }
}

test "going there and back covers ground, with no net movement" {
  joined = step(:left, forward: 50).then(step(:right, forward: -50))
  expect joined == Summary {
    beats: 200,
    ground: Ground { forward: 50 },
    free: FreeFoot { at_start: :left, at_end: :left },
  }
}

test "a step after a turn goes the new way" {
  joined = turn(:left).then(step(:left, right: 20, forward: 50))
  expect joined.travel == Travel { right: -50, forward: 20 }
  expect joined.ground == Ground { forward: 20, left: 50 }
}

test "a join that steps with the foot bearing the weight is rejected, even across a turn" {
  turned = step(:left).then(turn(:right))
  expect turned.wrong_foot(step(:left)) == :left
  expect not turned.then(step(:left)).then(step(:right)).joins_up
  expect turned.then(step(:right)).joins_up
}

test "a stand may follow either foot, and either may follow it" {
  stand = Summary.of(Move { action: :stand, beats: 100 })
  first = each(Foot.all)
  next = each(Foot.all)
  expect step(first).then(stand).free == FreeFoot { at_start: first, at_end: none }
  expect stand.then(step(next)).free == FreeFoot { at_start: none, at_end: next.other() }
  expect step(first).then(stand.then(turn(:left)).then(step(next))).joins_up
  expect not stand.then(step(next)).then(step(next)).joins_up
}

test "a join that's too large to count fails" {
  expect step(:left, right: moves.max_count).then(step(:right, right: 1)) fails TooLarge {}
}

test "a mirror swaps left and right, and keeps forward and back" {
  phrase = step(:left, right: -30, forward: 50).then(turn(:left))
  expect phrase.mirrored() == step(:right, right: 30, forward: 50).then(turn(:right))
}

// Tests keep no proof-only values, so any list of moves will do for them.
fn Summary.times(self, times: Count) -> Summary { @repeated(times, proof_only([])) }

test "a repeat is the same as joining that many copies" {
  phrase =
    step(:left, right: 20, forward: 50).then(turn(each(Direction.all))).then(step(each(Foot.all)))
  var joined = phrase
  for times in 2..=20 {
    joined = joined.then(phrase)
    expect phrase.times(times) == joined
  }
}

test "a trillion repeats aren't stepped through" {
  side = step(:left, forward: 50).then(step(:right, forward: 50)).then(turn(:right))
  laps = side.times(1_000_000_000_001)
  expect laps.travel == Travel { forward: 100 }
  expect laps.ground == Ground { forward: 100, right: 100 }
  expect side.times(moves.max_count) fails TooLarge {}
}
