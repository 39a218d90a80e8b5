// What it means for the two halves to dance at the same time, a move at a time. Like dancing.stet,
// none of this is built, and it calls none of the code that it judges.
import ./dancing { pose_after, toward }
import ./moves { Move, Sides }

// How far each half has gone toward its own side after these moves, added together.
pub spec fn gain(left: [Move], right: [Move], sides: Sides) -> Int {
  toward(pose_after(left), sides.left) + toward(pose_after(right), sides.right)
}

// The most that they've gained at any one time.
pub spec fn reach(left: [Move], right: [Move], sides: Sides) -> Int {
  claim 0 <= result <= dancing.reach(left, sides.left) + dancing.reach(right, sides.right)
  claim if left.size == right.size { result >= gain(left, right, sides) }

  if left.size == 0 or right.size == 0 { return 0 }
  max(reach(left[..left.size - 1], right[..right.size - 1], sides), gain(left, right, sides))
}

// The beats to the end of the first move at which they've gained more than `room`, if one does.
pub spec fn beats_until(left: [Move], right: [Move], sides: Sides, room: Int) -> Int {
  if left.size == 0 or right.size == 0 { return 0 }
  if reach(left[..left.size - 1], right[..right.size - 1], sides) <= room {
    return dancing.beats(left)
  }

  beats_until(left[..left.size - 1], right[..right.size - 1], sides, room)
}
