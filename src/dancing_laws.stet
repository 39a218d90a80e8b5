// Facts about dancing a move at a time, which the proofs about summaries rest on.
import ./dancing {
  Pose, clashes, first_foot_used, is_danceable, opposite_if_any, pose_after, reach, sets_weight,
  weight_after,
}
import ./moves { Direction, Move }

// The pose after a dance that ends in `change`, if it's begun from `start`.
pub spec fn followed_by(start: Pose, change: Pose) -> Pose {
  dancing.turned(dancing.moved(start, change.right, change.forward), change.facing)
}

// What a dancer who faces this way calls this side of the floor.
pub spec fn own_side(facing: Direction, side: Direction) -> Direction {
  match facing {
    :forward => side
    :left => dancing.clockwise(side)
    :back => dancing.clockwise(dancing.clockwise(side))
    :right => dancing.clockwise(dancing.clockwise(dancing.clockwise(side)))
  }
}

pub proof fn pose_of_join(first: [Move], next: [Move]) {
  claim pose_after(first + next) == followed_by(pose_after(first), pose_after(next))

  if next.size > 0 { pose_of_join(first, next[..next.size - 1]) }
}

pub proof fn reach_of_join(first: [Move], next: [Move], side: Direction) {
  spec join = pose_after(first)
  claim reach(first + next, side) == max(
    reach(first, side),
    dancing.toward(join, side) + reach(next, own_side(join.facing, side)),
  )

  pose_of_join(first, next)
  if next.size > 0 { reach_of_join(first, next[..next.size - 1], side) }
}

pub proof fn feet_of_join(first: [Move], next: [Move]) {
  claim sets_weight(first + next) == (sets_weight(first) or sets_weight(next))
  claim first_foot_used(first + next)
    == if sets_weight(first) { first_foot_used(first) } else { first_foot_used(next) }
  claim weight_after(first + next)
    == if sets_weight(next) { weight_after(next) } else { weight_after(first) }
  claim is_danceable(first + next)
    == (is_danceable(first) and is_danceable(next) and not clashes(first, next))

  if next.size > 0 { feet_of_join(first, next[..next.size - 1]) }
}

pub proof fn mirror_image(dance: [Move]) {
  spec image = dancing.mirrored(dance)
  spec end = pose_after(dance)
  claim pose_after(image)
    == Pose { right: -end.right, forward: end.forward, facing: dancing.reflected(end.facing) }
  claim every side: Direction { reach(image, side) == reach(dance, dancing.reflected(side)) }
  claim dancing.beats(image) == dancing.beats(dance)
  claim sets_weight(image) == sets_weight(dance)
  claim first_foot_used(image) == opposite_if_any(first_foot_used(dance))
  claim weight_after(image) == opposite_if_any(weight_after(dance))
  claim is_danceable(image) == is_danceable(dance)

  if dance.size > 0 {
    mirror_image(dance[..dance.size - 1])
    prove image[..image.size - 1] == dancing.mirrored(dance[..dance.size - 1])
  }
}

pub proof fn repeats_add_up(dance: [Move], a: Int, b: Int) {
  require a >= 0, b >= 0

  claim dancing.repeated(dance, a) + dancing.repeated(dance, b) == dancing.repeated(dance, a + b)

  if b > 0 { repeats_add_up(dance, a, b - 1) }
}

pub proof fn start_is_countable(first: [Move], next: [Move]) {
  claim if dancing.is_countable(first + next) { dancing.is_countable(first) }

  reach_of_join(first, next, :forward)
  reach_of_join(first, next, :right)
  reach_of_join(first, next, :back)
  reach_of_join(first, next, :left)
}

pub proof fn feet_of_repeat(dance: [Move], times: Int) {
  require times >= 1

  spec whole = dancing.repeated(dance, times)
  claim weight_after(whole) == weight_after(dance)
  claim is_danceable(whole) == (is_danceable(dance) and (times == 1 or not clashes(dance, dance)))

  feet_of_join(dancing.repeated(dance, times - 1), dance)
  if times > 1 { feet_of_repeat(dance, times - 1) }
}

// Two dances that keep in time still do when they're repeated.
pub proof fn repeats_keep_in_time(one: [Move], other: [Move], times: Int) {
  require one.size == other.size, dancing.beats(one) == dancing.beats(other)

  claim dancing.repeated(one, times).size == dancing.repeated(other, times).size
  claim dancing.beats(dancing.repeated(one, times)) == dancing.beats(dancing.repeated(other, times))

  if times > 0 { repeats_keep_in_time(one, other, times - 1) }
}
