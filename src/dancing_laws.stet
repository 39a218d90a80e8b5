// Facts about dancing a move at a time, which the proofs about summaries rest on.
import ./dancing { Pose, clashes, first_foot_used, is_danceable, pose_after, reach, weight_after }
import ./moves { Direction, Move }

// The pose after a dance that ends in `change`, if it's begun from `start`.
pub spec fn followed_by(start: Pose, change: Pose) -> Pose {
  dancing.turned(dancing.moved(start, change.right, change.forward), change.facing)
}

// What a dancer who faces this way calls this side of the floor.
pub spec fn own_side(facing: Direction, side: Direction) -> Direction {
  match facing {
    :forward => side
    :left => dancing.clockwise(side)
    :back => dancing.clockwise(dancing.clockwise(side))
    :right => dancing.clockwise(dancing.clockwise(dancing.clockwise(side)))
  }
}

pub proof fn pose_of_join(first: [Move], next: [Move]) {
  claim pose_after(first + next) == followed_by(pose_after(first), pose_after(next))

  if next.size > 0 { pose_of_join(first, next[..next.size - 1]) }
}

pub proof fn reach_of_join(first: [Move], next: [Move], side: Direction) {
  spec join = pose_after(first)
  claim reach(first + next, side) == max(
    reach(first, side),
    dancing.toward(join, side) + reach(next, own_side(join.facing, side)),
  )

  pose_of_join(first, next)
  if next.size > 0 { reach_of_join(first, next[..next.size - 1], side) }
}

pub proof fn feet_of_join(first: [Move], next: [Move]) {
  claim first_foot_used(first + next) == (first_foot_used(first) else first_foot_used(next))
  claim weight_after(first + next) == (weight_after(next) else weight_after(first))
  claim is_danceable(first + next)
    == (is_danceable(first) and is_danceable(next) and not clashes(first, next))

  if next.size > 0 { feet_of_join(first, next[..next.size - 1]) }
}
