// Facts about two halves dancing at the same time, which the proofs about the aisle rest on.
import ./dancing { mirrored, pose_after, reflected }
import ./dancing_laws { own_side }
import ./moves { Move, Sides }
import ./together { beats_until, gain, reach }

// What the halves call these sides of the floor, after these moves.
pub spec fn own_sides(left: [Move], right: [Move], sides: Sides) -> Sides {
  Sides {
    left: own_side(pose_after(left).facing, sides.left),
    right: own_side(pose_after(right).facing, sides.right),
  }
}

proof fn gain_of_join(
  left: [Move],
  right: [Move],
  next_left: [Move],
  next_right: [Move],
  sides: Sides,
) {
  claim gain(left + next_left, right + next_right, sides)
    == gain(left, right, sides) + gain(next_left, next_right, own_sides(left, right, sides))

  dancing_laws.pose_of_join(left, next_left)
  dancing_laws.pose_of_join(right, next_right)
}

pub proof fn reach_of_join(
  left: [Move],
  right: [Move],
  next_left: [Move],
  next_right: [Move],
  sides: Sides,
) {
  require left.size == right.size, next_left.size == next_right.size

  claim reach(left + next_left, right + next_right, sides) == max(
    reach(left, right, sides),
    gain(left, right, sides) + reach(next_left, next_right, own_sides(left, right, sides)),
  )

  if next_left.size > 0 {
    fewer = next_left.size - 1
    gain_of_join(left, right, next_left, next_right, sides)
    reach_of_join(left, right, next_left[..fewer], next_right[..fewer], sides)
  }
}

pub proof fn beats_until_in_join(
  left: [Move],
  right: [Move],
  next_left: [Move],
  next_right: [Move],
  sides: Sides,
  room: Int,
) {
  require left.size == right.size, next_left.size == next_right.size

  spec room_left = room - gain(left, right, sides)
  claim beats_until(left + next_left, right + next_right, sides, room)
    == if reach(left, right, sides) > room {
      beats_until(left, right, sides, room)
    } else {
      dancing.beats(left)
        + beats_until(next_left, next_right, own_sides(left, right, sides), room_left)
    }

  if next_left.size > 0 {
    fewer = next_left.size - 1
    reach_of_join(left, right, next_left[..fewer], next_right[..fewer], sides)
    beats_until_in_join(left, right, next_left[..fewer], next_right[..fewer], sides, room)
  }
}

pub proof fn mirror_of_right(left: [Move], right: [Move], sides: Sides, room: Int) {
  require left.size == right.size

  spec swapped = Sides { ..sides, right: reflected(sides.right) }
  claim reach(left, mirrored(right), sides) == reach(left, right, swapped)
  claim beats_until(left, mirrored(right), sides, room) == beats_until(left, right, swapped, room)

  if left.size > 0 {
    fewer = left.size - 1
    dancing_laws.mirror_image(right)
    mirror_of_right(left[..fewer], right[..fewer], sides, room)
    prove mirrored(right)[..fewer] == mirrored(right[..fewer])
  }
}

pub proof fn mirror_of_both(left: [Move], right: [Move], sides: Sides, room: Int) {
  require left.size == right.size

  spec swapped = Sides { left: reflected(sides.left), right: reflected(sides.right) }
  claim reach(mirrored(left), mirrored(right), sides) == reach(left, right, swapped)
  claim beats_until(mirrored(left), mirrored(right), sides, room)
    == beats_until(left, right, swapped, room)

  if left.size > 0 {
    fewer = left.size - 1
    dancing_laws.mirror_image(left)
    dancing_laws.mirror_image(right)
    mirror_of_both(left[..fewer], right[..fewer], sides, room)
    prove mirrored(left)[..fewer] == mirrored(left[..fewer])
    prove mirrored(right)[..fewer] == mirrored(right[..fewer])
  }
}
