import ./moves { Travel }
import ./tree { Shape }

fn at(column: Int, shape: Shape) -> Part { Part { place: Place { line: 1, column }, shape } }

fn step(column: Int, foot: Foot) -> Part {
  at(column, :move(Move { action: :step(foot, Travel { forward: 50 }), beats: 100 }))
}

fn wrong_joins(part: Part, earlier: [Halves] = []) -> List<WrongJoin> {
  var wrong = List<WrongJoin>()
  _ = summarize(part, earlier, start: 0, Swaps {}, edit wrong)
  wrong
}

fn wrong_at(column: Int, beats: Int, foot: Foot, kind: JoinKind = :in_sequence) -> WrongJoin {
  WrongJoin { place: Place { line: 1, column }, beats, stumble: :both_halves(foot, foot), kind }
}

test "each wrong join is listed, with its place and its beat" {
  group = at(3, :sequence([step(4, :right), step(5, :right)]))
  expect wrong_joins(at(1, :sequence([step(1, :left), step(2, :left), group])))
    == [wrong_at(2, 100, :left), wrong_at(5, 300, :right)]
}

test "a repeat that can't follow itself is listed once, and a single time is fine" {
  expect wrong_joins(at(1, :repeat(9, step(2, :left)))) == [wrong_at(1, 100, :left, :in_repeat)]
  expect wrong_joins(at(1, :repeat(1, step(2, :left)))) == []
}

test "a wrong join in a mirror or a repeat counts the beats before it, and a mirror swaps its foot" {
  limp = at(3, :sequence([step(4, :right), step(5, :right), step(6, :left)]))
  (shape, foot) = each((Shape.mirror(limp), Foot.left), (:repeat(3, limp), :right))
  pause = at(1, :move(Move { action: :hold, beats: 250 }))
  expect wrong_joins(at(1, :sequence([pause, at(2, shape)]))) == [wrong_at(5, 350, foot)]
}

test "a join can be wrong for just one half, or for each on its own foot" {
  left = at(3, :split(step(4, :left)))
  expect wrong_joins(at(1, :sequence([step(1, :right), left])))
    == [WrongJoin { ..wrong_at(3, 100, :right), stumble: :one_half(:right, :right) }]
  expect wrong_joins(at(1, :sequence([step(1, :left), left])))
    == [WrongJoin { ..wrong_at(3, 100, :left), stumble: :one_half(:left, :left) }]
  expect wrong_joins(at(1, :repeat(2, left)))
    == [WrongJoin { ..wrong_at(1, 100, :left, :in_repeat), stumble: :both_halves(:left, :right) }]
}

test "a phrase's wrong join isn't listed again where it's named" {
  var wrong = List<WrongJoin>()
  limp = summarize(at(1, :repeat(2, step(2, :left))), [], start: 0, Swaps {}, edit wrong)
  expect wrong_joins(at(1, :sequence([at(1, :named(0)), at(2, :mirror(at(3, :named(0))))])), [limp])
    == []
}

test "a part that's too large to count is pointed out" {
  expect wrong_joins(
    at(1, :mirror(at(7, :repeat(moves.max_count, step(9, :left)))))
  ) fails TooLargeAt { place: Place { line: 1, column: 7 } }
}

test "a sequence that outgrows the count is pointed out where it does" {
  longest = at(2, :move(Move { action: :hold, beats: moves.max_count }))
  expect wrong_joins(at(1, :sequence([longest]))) == []
  expect wrong_joins(at(1, :sequence([
    longest,
    step(3, :left),
    step(4, :right),
  ]))) fails TooLargeAt { place: Place { line: 1, column: 3 } }
}
