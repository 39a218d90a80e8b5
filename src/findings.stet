// Everything that's found out about a file, and its verdict. The report only puts these into words.
import ./aisle { Aisle }
import ./apart
import ./course { Course }
import ./dancing
import ./formation { Formation, Rectangle }
import ./halves { Halves }
import ./halves_floor { EmptyHalf }
import ./looping { Outcome, OutcomeInHalves }
import ./moves { Half, Move, TooLarge }
import ./notation { Sheet }
import ./phrase { Phrase }
import ./placing { Fit }
import ./positions
import ./score { Score, TooLargeAt }
import ./spacing { Crowding }
import ./tree { Part, Place }
import ./unison_floor
import ./written

// `position` is its place among the phrases.
pub data Routine { position: Size, fit: Fit, crowding: Crowding, style: Style }

// A routine isn't looped if it has a wrong join.
pub type Style = in_unison(looped: Outcome?) | in_halves(aisle: Aisle, looped: OutcomeInHalves?)

pub data Findings { score: Score, routines: List<Routine>, has_passed: Bool }

// A file with no routine is refused, so that it can't seem to have passed.
pub data NoRoutine {}

// This routine is in halves, and no row has two dancers.
pub data EmptyHalfAt { place: Place }

spec fn bodies(sheet: Sheet) -> [Part] { sheet.phrases.values().map(definition => definition.body) }

spec fn dance_at(sheet: Sheet, at: Int, half: Half) -> [Move] {
  written.dances(bodies(sheet), half).get(at) else []
}

// A phrase, written out in full.
spec data Dance { left: List<Move>, right: List<Move>, is_in_halves: Bool }

spec fn phrase_at(sheet: Sheet, at: Int) -> Dance {
  Dance {
    left: dance_at(sheet, at, :left),
    right: dance_at(sheet, at, :right),
    is_in_halves: written.which_are_in_halves(bodies(sheet)).get(at) else false,
  }
}

spec fn written_out(phrase: Halves) -> Dance {
  Dance { left: phrase.left.dance, right: phrase.right.dance, is_in_halves: phrase.is_in_halves }
}

spec fn is_routine(sheet: Sheet, at: Int) -> Bool {
  sheet.phrases.values().get(at)?.is_routine else false
}

spec fn routine_positions(sheet: Sheet) -> [Int] {
  range_list(0, sheet.phrases.size).filter(at => is_routine(sheet, at))
}

// No phrase uses the foot that bears the weight, and every routine fits and keeps its dancers
// apart.
pub spec fn passes(sheet: Sheet) -> Bool {
  every at, definition in sheet.phrases.values() {
    is_danceable(phrase_at(sheet, at))
      and if definition.is_routine {
        fits_and_keeps_apart(sheet.formation, sheet.plaza, phrase_at(sheet, at))
      }
  }
}

spec fn is_danceable(dance: Dance) -> Bool {
  dancing.is_danceable(dance.left) and dancing.is_danceable(dance.right)
}

// The spacing is enough, the routine can fit the plaza if there is one, and any aisle stays wide
// enough.
spec fn fits_and_keeps_apart(formation: Formation, plaza: Rectangle?, dance: Dance) -> Bool {
  if not spacing.is_enough(formation, dance.is_in_halves) { return false }
  if not dance.is_in_halves {
    return if plaza is some(area) { unison_floor.can_fit(area, formation, dance.left) }
  }

  aisle.is_wide_enough(formation, dance.left, dance.right)
    and if plaza is some(area) {
      halves_floor.can_fit(area, formation, dance.left, dance.right)
    }
}

// In a file that passes, no two dancers are ever closer than the least gap, at the start of a
// routine or after any of its moves.
pub proof fn nobody_comes_too_close(sheet: Sheet, at: Int, made: Int) {
  spec dance = phrase_at(sheet, at)

  require passes(sheet), 0 <= at < sheet.phrases.size, sheet.phrases.values()[at].is_routine
  require 0 <= made <= dance.left.size, made <= dance.right.size

  claim if not dance.is_in_halves { apart.in_unison(sheet.formation, dance.left[..made]) }
  claim if dance.is_in_halves {
    apart.within(:left, sheet.formation, dance.left[..made])
      and apart.within(:right, sheet.formation, dance.right[..made])
      and apart.across_the_aisle(sheet.formation, dance.left[..made], dance.right[..made])
  }
}

// The file has a routine, nothing in it is too large to count, and there's a right half for any
// routine that needs one.
pub spec fn can_be_checked(sheet: Sheet) -> Bool {
  sheet.phrases.values().any(definition => definition.is_routine)
    and written.are_countable(bodies(sheet))
    and every at, definition in sheet.phrases.values() {
      if definition.is_routine { can_be_measured(sheet.formation, phrase_at(sheet, at)) }
    }
}

spec fn can_be_measured(formation: Formation, dance: Dance) -> Bool {
  if dance.is_in_halves {
    return positions.has_a_right_half(formation)
      and halves_floor.has_a_floor(formation, dance.left, dance.right)
  }

  can_loop = dancing.is_danceable(dance.left) and not dancing.clashes(dance.left, dance.left)
  unison_floor.has_a_floor(formation, dance.left)
    and not (can_loop and looping.has_too_large_a_lap(formation, dance.left))
}

spec fn is_true_of(
  routine: Routine,
  formation: Formation,
  plaza: Rectangle?,
  dance: Dance,
) -> Bool {
  spacing.measures(routine.crowding, formation, dance.is_in_halves) and match routine.style {
    :in_unison(looped) => not dance.is_in_halves
      and dance.left == dance.right
      and unison_floor.measures(routine.fit, formation, plaza, dance.left)
      and (looped is not none) == is_danceable(dance)
      and if looped is some(outcome) { looping.foretells(outcome, formation, plaza, dance.left) }
    :in_halves(width, looped) => dance.is_in_halves
      and aisle.measures(width, formation, plaza, dance.left, dance.right)
      and halves_floor.measures(routine.fit, formation, plaza, dance.left, dance.right)
      and (looped is not none) == is_danceable(dance)
      and if looped is some(outcome) { looping.foretells_halves(outcome, dance.left, dance.right) }
  }
}

// Each routine is measured once, in order, for the file's own rows and plaza.
spec fn are_routines_of(routines: [Routine], sheet: Sheet) -> Bool {
  routines.map(routine => Int(routine.position)) == routine_positions(sheet)
    and every routine in routines {
      is_true_of(routine, sheet.formation, sheet.plaza, phrase_at(sheet, routine.position))
    }
}

pub fn Findings.of(sheet: Sheet) -> Findings {
  claim succeeds == can_be_checked(sheet)
  claim if succeeds { result.has_passed == passes(sheet) }
  claim if succeeds { result.score.summarizes(bodies(sheet)) }
  claim if succeeds { result.score.lists_wrong_joins_of(bodies(sheet)) }
  claim if succeeds { result.score.lists_joins_in_unison_once() }
  claim if succeeds { are_routines_of(result.routines, sheet) }

  definitions = sheet.phrases.values()
  if not definitions.any(definition => definition.is_routine) { fail NoRoutine {} }

  parts = definitions.map(definition => definition.body)
  checked = Score.of(parts)
  routines = measure_routines(sheet, parts, checked)
  joins_up = checked.wrong_joins.all(joins => joins.is_empty())
  has_passed = joins_up and routines.all(routine => routine.fits_and_keeps_apart())
  Findings { score: checked, routines, has_passed }
}

fn measure_routines(sheet: Sheet, parts: [Part], checked: Score) -> List<Routine> {
  proved require parts == bodies(sheet), written.are_countable(parts), checked.summarizes(parts)
  claim succeeds == all_can_be_measured(sheet.phrases.size, sheet)
  claim if succeeds { are_routines_of(result, sheet) }
  claim if succeeds {
    result.all(routine => routine.fits_and_keeps_apart())
      == all_fit_and_keep_apart(sheet.phrases.size, sheet)
  }

  // Only an aisle needs these, so a file in unison doesn't pay for them.
  is_any_in_halves = checked.phrases.any(phrase => phrase.is_in_halves)
  courses = if is_any_in_halves { course.of_phrases(parts) } else { [] }
  var routines = List<Routine>()
  for at, phrase in checked.phrases {
    invariant routines.map(routine => Int(routine.position))
      == range_list(0, at).filter(done => is_routine(sheet, done))
    invariant every routine in routines {
      is_true_of(routine, sheet.formation, sheet.plaza, phrase_at(sheet, routine.position))
    }

    invariant all_can_be_measured(at, sheet)
    invariant routines.all(routine => routine.fits_and_keeps_apart())
      == all_fit_and_keep_apart(at, sheet)

    if not sheet.phrases.value_at(at).is_routine { continue }
    prove written_out(phrase) == phrase_at(sheet, at)
    routine = {
      if phrase.is_in_halves {
        measure_in_halves(at, courses[at], sheet.formation, sheet.plaza)
      } else {
        measure_in_unison(at, phrase.left, sheet.formation, sheet.plaza)
      }
    } catch e {
      match e {
        TooLarge(_) => fail TooLargeAt { place: parts[at].place }
        EmptyHalf(_) => fail EmptyHalfAt { place: parts[at].place }
      }
    }

    routines.push(routine)
  }

  routines
}

// Each routine among the file's first `count` phrases can be measured.
spec fn all_can_be_measured(count: Int, sheet: Sheet) -> Bool {
  every at in 0..count {
    if is_routine(sheet, at) { can_be_measured(sheet.formation, phrase_at(sheet, at)) }
  }
}

// Each routine among the file's first `count` phrases fits, and keeps its dancers apart.
spec fn all_fit_and_keep_apart(count: Int, sheet: Sheet) -> Bool {
  every at in 0..count {
    if is_routine(sheet, at) {
      fits_and_keeps_apart(sheet.formation, sheet.plaza, phrase_at(sheet, at))
    }
  }
}

fn Routine.fits_and_keeps_apart(self) -> Bool {
  @crowding.is_clear()
    and @fit.on_plaza is not :too_big(_)
    and @style is not :in_halves(:too_narrow(_, _, _), _)
}

fn measure_in_unison(
  position: Size,
  phrase: Phrase,
  formation: Formation,
  plaza: Rectangle?,
) -> Routine {
  spec dance = Dance { left: phrase.dance, right: phrase.dance, is_in_halves: false }
  claim succeeds == can_be_measured(formation, dance)
  claim if succeeds {
    result.position == position and is_true_of(result, formation, plaza, dance)
  }

  claim if succeeds {
    result.fits_and_keeps_apart() == fits_and_keeps_apart(formation, plaza, dance)
  }

  fit = unison_floor.fit(phrase, formation, plaza)
  crowding = Crowding.of(formation, is_in_halves: false)
  looped = if phrase.summary.joins_up {
    some(looping.outcome(phrase, fit, formation, plaza))
  } else {
    none
  }

  Routine { position, fit, crowding, style: :in_unison(looped) }
}

fn measure_in_halves(
  position: Size,
  phrase: Course,
  formation: Formation,
  plaza: Rectangle?,
) -> Routine {
  spec dance = Dance { ..written_out(phrase.halves), is_in_halves: true }
  claim succeeds == can_be_measured(formation, dance)
  claim if succeeds {
    result.position == position and is_true_of(result, formation, plaza, dance)
  }

  claim if succeeds {
    result.fits_and_keeps_apart() == fits_and_keeps_apart(formation, plaza, dance)
  }

  both = phrase.halves
  fit = halves_floor.fit(both, formation, plaza)
  crowding = Crowding.of(formation, is_in_halves: true)
  looped = if both.joins_up() { some(looping.outcome_in_halves(both)) } else { none }
  Routine { position, fit, crowding, style: :in_halves(Aisle.of(phrase, formation, plaza), looped) }
}
