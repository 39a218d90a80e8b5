// What happens when a routine is danced over and over, for as long as the music lasts.
import ./dancing { reach, repeated }
import ./dancing_laws
import ./formation { Formation, Rectangle }
import ./halves { Halves }
import ./moves { Count, Direction, Foot, Half, Move, Travel }
import ./phrase { Phrase }
import ./placing { Fit, Floor }
import ./summary { Summary }
import ./unison_floor

pub type Outcome =
  | stumbles(Foot)  // going round again needs this foot, which bears the weight
  | ends_where_it_began
  | laps(times: Count, fit: Fit)  // it's back where it began after so many times
  | drifts(Travel, room: Room?)   // there's no room unless there's a plaza that it fits

// A drifting routine fits the plaza at most so many times running, and does from this start.
pub data Room { times: Count, start: Floor }

// All that `outcome` says is true of this group, dancing these moves over and over.
pub spec fn foretells(
  outcome: Outcome,
  formation: Formation,
  plaza: Rectangle?,
  dance: [Move],
) -> Bool {
  end = dancing.pose_after(dance)
  (outcome is :stumbles(_)) == dancing.clashes(dance, dance) and match outcome {
    :stumbles(foot) => dancing.weight_after(dance) == foot
    :ends_where_it_began => is_home(dance)
    :laps(times, fit) => is_home(repeated(dance, times))
      and (every fewer in 1..times { not is_home(repeated(dance, fewer)) })
      and unison_floor.measures(fit, formation, plaza, repeated(dance, times))
    :drifts(travel, room) => not is_home(dance)
      and end == dancing.Pose { right: travel.right, forward: travel.forward, facing: :forward }
      and is_all_the_room(room, formation, plaza, dance)
  }
}

// Just so many times fit the plaza, and the start that's given holds everyone through them all.
spec fn is_all_the_room(
  room: Room?,
  formation: Formation,
  plaza: Rectangle?,
  dance: [Move],
) -> Bool {
  area = plaza else return room is none
  (every times: Count {
    unison_floor.can_fit(area, formation, repeated(dance, times)) == (times <= (room?.times else 0))
  })
    and if room is some(found) {
      found.start.area == area
        and unison_floor.holds_everyone(found.start, formation, repeated(dance, found.times))
        and unison_floor.spread(formation, repeated(dance, found.times)) is some(least)
        and placing.is_placed(found.start, least, formation.slab)
    }
}

// The routine turns, and the lap that brings it round to the front is too large to count.
pub spec fn has_too_large_a_lap(formation: Formation, dance: [Move]) -> Bool {
  facing = dancing.pose_after(dance).facing
  whole = repeated(dance, if facing == :back { 2 } else { 4 })
  facing != :forward
    and not (dancing.is_countable(whole) and unison_floor.has_a_floor(formation, whole))
}

// A group that follows the advice never stumbles or leaves its floor, however long the music lasts.
pub proof fn advice_is_safe(
  outcome: Outcome,
  formation: Formation,
  plaza: Rectangle?,
  dance: [Move],
  encores: Count,
) {
  require foretells(outcome, formation, plaza, dance), dancing.is_danceable(dance)

  spec song = repeated(dance, encores)
  claim dancing.is_danceable(song) == (encores == 1 or outcome is not :stumbles(_))
  claim if outcome is :ends_where_it_began {
    every start: Floor {
      if unison_floor.holds_everyone(start, formation, dance) {
        unison_floor.holds_everyone(start, formation, song)
      }
    }
  }

  claim if outcome is :laps(_, fit) {
    unison_floor.holds_everyone(fit.least, formation, song)
      and if fit.on_plaza is :fits(start) { unison_floor.holds_everyone(start, formation, song) }
  }

  dancing_laws.feet_of_repeat(dance, encores)
  if outcome is :ends_where_it_began | :laps(_, _) {
    times = if outcome is :laps(lap_times, _) { lap_times } else { 1 }
    prove every side: Direction { reach(song, side) <= reach(repeated(dance, times), side) } by {
      stays_within_lap(dance, times, encores, side)
    }

    unison_floor.holds_a_smaller_dance(formation, repeated(dance, times), song)
  }
}

// `once` is the fit of the routine itself.
pub fn outcome(routine: Phrase, once: Fit, formation: Formation, plaza: Rectangle?) -> Outcome {
  proved require unison_floor.measures(once, formation, plaza, routine.dance)
  claim if succeeds { foretells(result, formation, plaza, routine.dance) }
  claim fails
    == (not dancing.clashes(routine.dance, routine.dance)
      and has_too_large_a_lap(formation, routine.dance))

  if routine.summary.wrong_foot(routine.summary) is some(foot) { return :stumbles(foot) }

  found = lap(routine)
    else return :drifts(routine.summary.travel, room_to_drift(routine, once, formation, plaza))
  if found.times == 1 { return :ends_where_it_began }

  :laps(found.times, unison_floor.fit(found.phrase, formation, plaza))
}

pub type OutcomeInHalves =
  | stumbles(Half, Foot)  // it's the left half if both do
  | ends_where_it_began
  | ends_otherwise

// All that `outcome` says is true of halves that dance these moves over and over.
pub spec fn foretells_halves(outcome: OutcomeInHalves, left: [Move], right: [Move]) -> Bool {
  joins_up = not dancing.clashes(left, left) and not dancing.clashes(right, right)
  match outcome {
    :stumbles(:left, foot) => dancing.clashes(left, left) and dancing.weight_after(left) == foot
    :stumbles(:right, foot) => not dancing.clashes(left, left)
      and dancing.clashes(right, right)
      and dancing.weight_after(right) == foot
    :ends_where_it_began => joins_up and is_home(left) and is_home(right)
    :ends_otherwise => joins_up and not (is_home(left) and is_home(right))
  }
}

pub fn outcome_in_halves(routine: Halves) -> OutcomeInHalves {
  claim foretells_halves(result, routine.left.dance, routine.right.dance)

  left = routine.left.summary
  right = routine.right.summary
  if left.wrong_foot(left) is some(foot) { return :stumbles(:left, foot) }
  if right.wrong_foot(right) is some(foot) { return :stumbles(:right, foot) }

  if comes_back(left) and comes_back(right) { :ends_where_it_began } else { :ends_otherwise }
}

fn comes_back(routine: Summary) -> Bool { routine.turn == :forward and routine.travel == Travel {} }

// A routine that travels, and ends facing the same way, gets farther off each time.
fn drifts(routine: Phrase) -> Bool {
  claim result
    == (dancing.pose_after(routine.dance).facing == :forward and not is_home(routine.dance))

  routine.summary.turn == :forward and routine.summary.travel != Travel {}
}

fn room_to_drift(routine: Phrase, once: Fit, formation: Formation, plaza: Rectangle?) -> Room? {
  proved require unison_floor.measures(once, formation, plaza, routine.dance)
  require drifts(routine)
  claim is_all_the_room(result, formation, plaza, routine.dance)

  area = try plaza
  prove every times: Count {
    unison_floor.can_fit(area, formation, repeated(routine.dance, times))
      == drift_fits(times, routine.summary.travel, once.least.area, area)
  } by {
    unison_floor.least_is_the_spread(once.least, formation, routine.dance)
    drift_adds_up(routine.dance, times)
    unison_floor.spread_decides(area, formation, repeated(routine.dance, times))
  }

  if not once.least.area.fits_in(area) { return none }

  drift = routine.summary.travel
  most = times_that_fit(drift, once.least.area, area)
  proof drift_adds_up(routine.dance, most)
  proof unison_floor.edges_decide(formation, routine.dance)
  proof unison_floor.edges_decide(formation, repeated(routine.dance, most))
  least = stretched(once.least, drift, most - 1)
  prove unison_floor.spread(formation, repeated(routine.dance, most)) == least by {
    unison_floor.least_is_the_spread(once.least, formation, routine.dance)
  }

  Room { times: most, start: least.placed_on(area, formation.slab) }
}

// The floor of a drifting routine grows by its drift with each encore, on the side that it drifts
// to.
fn stretched(once: Floor, drift: Travel, encores: Int) -> Floor {
  Floor {
    area: Rectangle {
      width: once.area.width + encores * drift.right.abs(),
      depth: once.area.depth + encores * drift.forward.abs(),
    },
    from_left: once.from_left + encores * max(drift.toward(:left), 0),
    from_front: once.from_front + encores * max(drift.toward(:forward), 0),
  }
}

// A lap is the routine danced `times` times, which brings each dancer back to her spot and facing.
data Lap { times: Count, phrase: Phrase }

// Returns none if the routine drifts.
fn lap(routine: Phrase) -> Lap? {
  claim if succeeds { (result is none) == drifts(routine) }
  claim if succeeds and result is some(found) {
    found.phrase.dance == repeated(routine.dance, found.times)
  }

  claim fails
    == (routine.summary.turn != :forward
      and not dancing.is_countable(
        repeated(routine.dance, times_to_face_front(routine.summary.turn))
      ))

  // It comes home then, and no sooner.
  claim if succeeds and result is some(found) {
    found.times == times_to_face_front(routine.summary.turn)
      and is_home(found.phrase.dance)
      and every fewer in 1..found.times { not is_home(repeated(routine.dance, fewer)) }
  }

  if drifts(routine) { return none }

  times = times_to_face_front(routine.summary.turn)
  proof comes_home(routine.dance, times)
  Lap { times, phrase: routine.repeated(times) }
}

table times_to_face_front(turn: Direction) -> Count {
  :forward        => 1
  :back           => 2
  :left or :right => 4
}

// A drifting routine fits the plaza so many times running, if one time needs `once`.
spec fn drift_fits(times: Int, drift: Travel, once: Rectangle, plaza: Rectangle) -> Bool {
  once.width + (times - 1) * drift.right.abs() <= plaza.width
    and once.depth + (times - 1) * drift.forward.abs() <= plaza.depth
}

// How many times running a drifting routine fits, if one time needs `once`.
fn times_that_fit(drift: Travel, once: Rectangle, plaza: Rectangle) -> Int {
  require drift != Travel {}, once.fits_in(plaza)
  claim result >= 1
  claim every times: Count { (times <= result) == drift_fits(times, drift, once, plaza) }

  var encores = List<Int>()
  if drift.right != 0 { encores.push((plaza.width - once.width) / drift.right.abs()) }
  if drift.forward != 0 {
    encores.push((plaza.depth - once.depth) / drift.forward.abs())
  }

  1 + (encores.min() else panic("a drift goes some way"))
}

spec fn is_home(dance: [Move]) -> Bool {
  dancing.pose_after(dance) == dancing.Pose { right: 0, forward: 0, facing: :forward }
}

proof fn comes_home(dance: [Move], times: Int) {
  spec end = dancing.pose_after(dance)

  require times == times_to_face_front(end.facing), end.facing != :forward or is_home(dance)

  claim is_home(repeated(dance, times))
  claim every fewer in 1..times { not is_home(repeated(dance, fewer)) }

  dancing_laws.pose_of_join(repeated(dance, 1), dance)
  dancing_laws.pose_of_join(repeated(dance, 2), dance)
  dancing_laws.pose_of_join(repeated(dance, 3), dance)
}

proof fn stays_within_lap(dance: [Move], lap_times: Int, times: Int, side: Direction) {
  require lap_times >= 1, times >= 0, is_home(repeated(dance, lap_times))
  decreases times

  claim reach(repeated(dance, times), side) <= reach(repeated(dance, lap_times), side)

  shorter = min(times, lap_times)
  rest = max(times, lap_times) - shorter
  dancing_laws.repeats_add_up(dance, shorter, rest)
  dancing_laws.reach_of_join(repeated(dance, shorter), repeated(dance, rest), side)
  if times > lap_times { stays_within_lap(dance, lap_times, rest, side) }
}

// Each time round, a routine that ends facing the front goes farther by just its travel.
proof fn drift_adds_up(dance: [Move], times: Int) {
  spec end = dancing.pose_after(dance)

  require times >= 1, end.facing == :forward

  claim dancing.pose_after(repeated(dance, times))
    == dancing.Pose { right: times * end.right, forward: times * end.forward, facing: :forward }
  claim every side: Direction {
    reach(repeated(dance, times), side)
      == reach(dance, side) + (times - 1) * max(dancing.toward(end, side), 0)
  }

  if times > 1 {
    before = repeated(dance, times - 1)
    drift_adds_up(dance, times - 1)
    dancing_laws.pose_of_join(before, dance)
    dancing_laws.reach_of_join(before, dance, :forward)
    dancing_laws.reach_of_join(before, dance, :right)
    dancing_laws.reach_of_join(before, dance, :back)
    dancing_laws.reach_of_join(before, dance, :left)
  }
}
