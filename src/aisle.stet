// Checks that the halves keep clear of each other, all through a routine.
import ./apart
import ./course { Course }
import ./dancing
import ./formation { Formation, Rectangle }
import ./halves_floor
import ./moves { Move, Sides }
import ./positions { starting_aisle }
import ./together

// `needed` is the least width that it could start at, and `excess` is how much too wide for the
// plaza the routine would be then, if it would.
pub type Aisle =
  | wide_enough(start: Int, narrowest: Int)
  | too_narrow(beats: Int, needed: Int, excess: Int?)

// The width of an aisle that starts so wide, once each half has made so many moves.
spec fn width_after(start: Int, left: [Move], right: [Move], made: Int) -> Int {
  if not (0 <= made <= left.size and made <= right.size) { return start }
  start + dancing.pose_after(right[..made]).right - dancing.pose_after(left[..made]).right
}

// An aisle that starts so wide is never less than `least`, at the start or after any move.
spec fn stays_at_least(least: Int, start: Int, left: [Move], right: [Move]) -> Bool {
  every made in 0..=left.size { width_after(start, left, right, made) >= least }
}

pub spec fn is_wide_enough(formation: Formation, left: [Move], right: [Move]) -> Bool {
  stays_at_least(apart.least_gap(formation), starting_aisle(formation), left, right)
}

// All that `aisle` says is true of this group, when its halves dance these moves.
pub spec fn measures(
  aisle: Aisle,
  formation: Formation,
  plaza: Rectangle?,
  left: [Move],
  right: [Move],
) -> Bool {
  start = starting_aisle(formation)
  least = apart.least_gap(formation)
  (aisle is :wide_enough(_, _)) == is_wide_enough(formation, left, right) and match aisle {
    :wide_enough(at_start, narrowest) => at_start == start
      and stays_at_least(narrowest, start, left, right)
      and not stays_at_least(narrowest + 1, start, left, right)
    :too_narrow(beats, needed, excess) => stays_at_least(least, needed, left, right)
      and not stays_at_least(least, needed - 1, left, right)
      and falls_below_after(beats, least, start, left, right)
      and halves_floor.is_excess_with(excess, needed, formation, plaza, left, right)
  }
}

// The aisle is first less than `least` after so many beats, at the start or the end of a move.
spec fn falls_below_after(beats: Int, least: Int, start: Int, left: [Move], right: [Move]) -> Bool {
  any made in 0..=left.size {
    is_first_below(least, start, left, right, made) and beats == dancing.beats(left[..made])
  }
}

spec fn is_first_below(least: Int, start: Int, left: [Move], right: [Move], made: Int) -> Bool {
  width_after(start, left, right, made) < least
    and every fewer in 0..made { width_after(start, left, right, fewer) >= least }
}

// In any routine whose aisle is wide enough, the halves stay the least gap apart, even if the file
// fails for something else.
pub proof fn halves_keep_apart(formation: Formation, left: [Move], right: [Move], made: Int) {
  require is_wide_enough(formation, left, right), 0 <= made <= left.size, made <= right.size

  claim apart.across_the_aisle(formation, left[..made], right[..made])
}

// Each half closes the aisle by going toward the other.
const inward = Sides { left: :right, right: :left }

pub fn Aisle.of(routine: Course, formation: Formation, plaza: Rectangle?) -> Aisle {
  proved require positions.has_a_right_half(formation)
  claim measures(result, formation, plaza, routine.left(), routine.right())

  start = formation.aisle_at_start()
  least = formation.least_gap()
  closing = routine.reach(inward)
  proof closing_decides(routine.left(), routine.right(), start - closing + 1, start)
  if start - closing >= least { return :wide_enough(start, start - closing) }

  proof closing_decides(routine.left(), routine.right(), least, least + closing - 1)
  proof first_move_is_found(routine.left(), routine.right(), least, start, routine.left().size)
  beats = if start < least { 0 } else { routine.beats_until(inward, start - least) }
  needed = least + closing
  :too_narrow(beats, needed, halves_floor.excess_with(needed, routine.halves, formation, plaza))
}

// Whether an aisle is wide enough depends only on the most that the halves close in.
proof fn closing_decides(left: [Move], right: [Move], least: Int, start: Int) {
  require left.size == right.size

  claim stays_at_least(least, start, left, right)
    == (start - together.reach(left, right, inward) >= least)
}

proof fn closing_so_far(left: [Move], right: [Move], least: Int, start: Int, made: Int) {
  require left.size == right.size, 0 <= made <= left.size

  claim (every fewer in 0..=made { width_after(start, left, right, fewer) >= least })
    == (start - together.reach(left[..made], right[..made], inward) >= least)

  // The aisle loses just what the halves gain toward each other.
  prove width_after(start, left, right, made)
    == start - together.gain(left[..made], right[..made], inward)

  if made > 0 { closing_so_far(left, right, least, start, made - 1) }
}

proof fn first_move_is_found(left: [Move], right: [Move], least: Int, start: Int, made: Int) {
  require left.size == right.size, 0 <= made <= left.size
  require start - together.reach(left[..made], right[..made], inward) < least

  spec beats = together.beats_until(left[..made], right[..made], inward, start - least)
  claim falls_below_after(beats, least, start, left, right)
  claim if start < least { beats == 0 }

  closing_so_far(left, right, least, start, made)
  if made > 0 and start - together.reach(left[..made - 1], right[..made - 1], inward) < least {
    first_move_is_found(left, right, least, start, made - 1)
  } else if made > 0 {
    closing_so_far(left, right, least, start, made - 1)
  }
}
