// Checks that the halves keep clear of each other, all through a routine.
import ./course { Course }
import ./dancing
import ./floor { Formation }
import ./halves_floor { starting_aisle }
import ./moves { Move, Sides }

// `needed` is the least width that it could start at.
pub type Aisle = wide_enough(start: Int, narrowest: Int) | too_narrow(beats: Int, needed: Int)

// The width of an aisle that starts so wide, once each half has made so many moves.
spec fn width_after(start: Int, left: [Move], right: [Move], made: Int) -> Int {
  if not (0 <= made <= left.size and made <= right.size) { return start }
  start + dancing.pose_after(right[..made]).right - dancing.pose_after(left[..made]).right
}

// An aisle that starts so wide is never less than `least`, at the start or after any move.
spec fn stays_at_least(least: Int, start: Int, left: [Move], right: [Move]) -> Bool {
  every made in 0..=left.size { width_after(start, left, right, made) >= least }
}

pub spec fn is_wide_enough(formation: Formation, left: [Move], right: [Move]) -> Bool {
  stays_at_least(2 * formation.margin, starting_aisle(formation), left, right)
}

// All that `aisle` says is true of this group, when its halves dance these moves.
pub spec fn measures(aisle: Aisle, formation: Formation, left: [Move], right: [Move]) -> Bool {
  start = starting_aisle(formation)
  least = 2 * formation.margin
  (aisle is :wide_enough(_, _)) == is_wide_enough(formation, left, right) and match aisle {
    :wide_enough(at_start, narrowest) => at_start == start
      and stays_at_least(narrowest, start, left, right)
      and not stays_at_least(narrowest + 1, start, left, right)
    :too_narrow(beats, needed) => stays_at_least(least, needed, left, right)
      and not stays_at_least(least, needed - 1, left, right)
      and any made in 0..=left.size {
        is_first_below(least, start, left, right, made) and beats == dancing.beats(left[..made])
      }
  }
}

spec fn is_first_below(least: Int, start: Int, left: [Move], right: [Move], made: Int) -> Bool {
  width_after(start, left, right, made) < least
    and every fewer in 0..made { width_after(start, left, right, fewer) >= least }
}

// Each half closes the aisle by going toward the other.
const inward = Sides { left: :right, right: :left }

pub fn Aisle.of(routine: Course, formation: Formation) -> Aisle {
  claim measures(result, formation, routine.halves.left.dance, routine.halves.right.dance)

  start = formation.aisle_at_start()
  least = 2 * formation.margin
  closing = routine.reach(inward)
  if start - closing >= least { return :wide_enough(start, start - closing) }

  beats = if start < least { 0 } else { routine.beats_until(inward, start - least) }
  :too_narrow(beats, least + closing)
}
