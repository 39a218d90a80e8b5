// What happens when a routine is danced over and over, for as long as the music lasts.
import ./dancing { reach, repeated }
import ./dancing_laws
import ./floor { Rectangle }
import ./moves { Count, Direction, Move, Travel }
import ./score { Phrase }

// A lap is the routine danced `times` times, which brings each dancer back to her spot and facing.
pub data Lap { times: Count, phrase: Phrase }

// Returns none if the routine drifts, as it does when it travels and ends facing the same way.
pub fn lap(routine: Phrase) -> Lap? {
  claim if succeeds {
    (result is none) == (routine.summary.turn == :forward and routine.summary.travel != Travel {})
  }

  claim if succeeds and result is some(found) {
    found.phrase.dance == repeated(routine.dance, found.times)
  }

  // However often the routine is danced, nobody goes beyond the ground of one lap.
  claim if succeeds and result is some(found) {
    every times: Count {
      every side: Direction {
        reach(repeated(routine.dance, times), side) <= reach(found.phrase.dance, side)
      }
    }
  }

  if routine.summary.turn == :forward and routine.summary.travel != Travel {} { return none }

  times = times_to_face_front(routine.summary.turn)
  proof comes_home(routine.dance, times)
  prove every encores: Count {
    every side: Direction {
      reach(repeated(routine.dance, encores), side) <= reach(repeated(routine.dance, times), side)
    }
  } by {
    stays_within_lap(routine.dance, times, encores, side)
  }

  Lap { times, phrase: routine.repeated(times) }
}

table times_to_face_front(turn: Direction) -> Count {
  :forward        => 1
  :back           => 2
  :left or :right => 4
}

// How many times running a drifting routine fits, if one time needs `once`.
pub fn times_that_fit(drift: Travel, once: Rectangle, plaza: Rectangle) -> Int {
  require drift != Travel {}, once.fits_in(plaza)

  var encores = List<Int>()
  if drift.right != 0 { encores.push((plaza.width - once.width) / drift.right.abs()) }
  if drift.forward != 0 {
    encores.push((plaza.depth - once.depth) / drift.forward.abs())
  }

  1 + (encores.min() else panic("a drift goes some way"))
}

spec fn is_home(dance: [Move]) -> Bool {
  dancing.pose_after(dance) == dancing.Pose { right: 0, forward: 0, facing: :forward }
}

proof fn comes_home(dance: [Move], times: Int) {
  spec end = dancing.pose_after(dance)

  require times == times_to_face_front(end.facing), end.facing != :forward or is_home(dance)

  claim is_home(repeated(dance, times))

  dancing_laws.pose_of_join(repeated(dance, 1), dance)
  dancing_laws.pose_of_join(repeated(dance, 2), dance)
  dancing_laws.pose_of_join(repeated(dance, 3), dance)
}

proof fn stays_within_lap(dance: [Move], lap_times: Int, times: Int, side: Direction) {
  require lap_times >= 1, times >= 0, is_home(repeated(dance, lap_times))
  decreases times

  claim reach(repeated(dance, times), side) <= reach(repeated(dance, lap_times), side)

  shorter = min(times, lap_times)
  rest = max(times, lap_times) - shorter
  dancing_laws.repeats_add_up(dance, shorter, rest)
  dancing_laws.reach_of_join(repeated(dance, shorter), repeated(dance, rest), side)
  if times > lap_times { stays_within_lap(dance, lap_times, rest, side) }
}
