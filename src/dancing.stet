// What it means to dance a list of moves, one at a time. The claims in other modules are stated in
// these terms. None of this is built, and it calls none of the code that it judges.
import ./moves { Action, Direction, Foot, Move, Travel }

// Where a dancer is and which way she faces, measured from how she stood at the start.
pub spec data Pose { right: Int, forward: Int, facing: Direction }

pub spec fn clockwise(facing: Direction) -> Direction {
  match facing {
    :forward => :right
    :right => :back
    :back => :left
    :left => :forward
  }
}

pub spec fn turned(pose: Pose, turn: Direction) -> Pose {
  facing = match turn {
    :forward => pose.facing
    :right => clockwise(pose.facing)
    :back => clockwise(clockwise(pose.facing))
    :left => clockwise(clockwise(clockwise(pose.facing)))
  }

  Pose { ..pose, facing }
}

// The pose after moving so far to her own right, and so far ahead.
pub spec fn moved(pose: Pose, right: Int, ahead: Int) -> Pose {
  match pose.facing {
    :forward => Pose { ..pose, right: pose.right + right, forward: pose.forward + ahead }
    :right => Pose { ..pose, right: pose.right + ahead, forward: pose.forward - right }
    :back => Pose { ..pose, right: pose.right - right, forward: pose.forward - ahead }
    :left => Pose { ..pose, right: pose.right - ahead, forward: pose.forward + right }
  }
}

pub spec fn pose_after(dance: [Move]) -> Pose {
  last = dance.last() else return Pose { right: 0, forward: 0, facing: :forward }
  before = pose_after(dance[..dance.size - 1])
  match last.action {
    :step(_, travel) => moved(before, travel.right, travel.forward)
    :turn(turn) => turned(before, turn)
    :touch(_) | :stand | :hold => before
  }
}

pub spec fn toward(pose: Pose, side: Direction) -> Int {
  match side {
    :forward => pose.forward
    :right => pose.right
    :back => -pose.forward
    :left => -pose.right
  }
}

// The farthest that she gets from her starting spot, toward one side.
pub spec fn reach(dance: [Move], side: Direction) -> Int {
  claim result >= 0 and result >= toward(pose_after(dance), side)

  if dance.size == 0 { return 0 }
  max(reach(dance[..dance.size - 1], side), toward(pose_after(dance), side))
}

pub spec fn beats(dance: [Move]) -> Int { dance.sum(move => move.beats) }

pub spec fn opposite(foot: Foot) -> Foot {
  if foot == :left { :right } else { :left }
}

pub spec fn opposite_if_any(foot: Foot?) -> Foot? { opposite(try foot) }

pub spec fn foot_used(move: Move) -> Foot? {
  match move.action {
    :step(foot, _) | :touch(foot) => foot
    :turn(_) | :stand | :hold => none
  }
}

// Some move settles where the weight is, whatever came before the dance.
pub spec fn sets_weight(dance: [Move]) -> Bool {
  last = dance.last() else return false
  sets_weight(dance[..dance.size - 1]) or last.action is :step(_, _) | :touch(_) | :stand
}

// The foot that has to be free at the start. There's none if a stand comes before any foot is used.
pub spec fn first_foot_used(dance: [Move]) -> Foot? {
  claim sets_weight(dance) or result is none

  last = dance.last() else return none
  before = dance[..dance.size - 1]
  if sets_weight(before) { first_foot_used(before) } else { foot_used(last) }
}

// The one foot that bears the weight afterward. There's none after a stand, or until a foot has
// been used.
pub spec fn weight_after(dance: [Move]) -> Foot? {
  claim sets_weight(dance) or result is none

  last = dance.last() else return none
  match last.action {
    :step(foot, _) => foot
    :touch(foot) => opposite(foot)
    :stand => none
    :turn(_) | :hold => weight_after(dance[..dance.size - 1])
  }
}

// Whether `next` begins by using the foot that bears the weight after `first`.
pub spec fn clashes(first: [Move], next: [Move]) -> Bool {
  first_foot_used(next) is some(foot) and weight_after(first) == foot
}

// No move uses the foot that bears the weight.
pub spec fn is_danceable(dance: [Move]) -> Bool {
  last = dance.last() else return true
  before = dance[..dance.size - 1]
  is_danceable(before) and not (foot_used(last) is some(foot) and weight_after(before) == foot)
}

// The program can count this dance's beats and centimetres.
pub spec fn is_countable(dance: [Move]) -> Bool {
  beats(dance) <= moves.max_count
    and reach(dance, :forward) <= moves.max_count
    and reach(dance, :right) <= moves.max_count
    and reach(dance, :back) <= moves.max_count
    and reach(dance, :left) <= moves.max_count
}

pub spec fn reflected(side: Direction) -> Direction {
  match side {
    :left => :right
    :right => :left
    :forward | :back => side
  }
}

pub spec fn mirrored_move(move: Move) -> Move {
  action: Action = match move.action {
    :step(foot, travel) => :step(opposite(foot), Travel { ..travel, right: -travel.right })
    :touch(foot) => :touch(opposite(foot))
    :turn(turn) => :turn(reflected(turn))
    :stand => :stand
    :hold => :hold
  }

  Move { ..move, action }
}

pub spec fn mirrored(dance: [Move]) -> [Move] { dance.map(move => mirrored_move(move)) }

pub spec fn repeated(dance: [Move], times: Int) -> [Move] {
  if times <= 0 { [] } else { repeated(dance, times - 1) + dance }
}
