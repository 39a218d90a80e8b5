// Everything that's found out about a file, and its verdict. The report only puts these into words.
import ./dancing
import ./floor { Fit, Formation, Rectangle }
import ./looping { Outcome }
import ./moves { Half, Move }
import ./notation { Sheet }
import ./score { Part, Phrase, Place, Score, TooLargeAt }
import ./written

// `position` is its place among the phrases. It isn't looped if it has a wrong join.
pub data Routine { position: Size, fit: Fit, looped: Outcome? }

pub data Findings { score: Score, routines: List<Routine>, has_passed: Bool }

// A file with no routine is refused, so that it can't seem to have passed.
pub data NoRoutine {}

spec fn bodies(sheet: Sheet) -> [Part] { sheet.phrases.values().map(definition => definition.body) }

spec fn dance_at(sheet: Sheet, at: Int, half: Half) -> [Move] {
  written.dances(bodies(sheet), half).get(at) else []
}

spec fn routine_positions(sheet: Sheet) -> [Int] {
  range_list(0, sheet.phrases.size).filter(at => sheet.phrases.values()[at].is_routine)
}

// No phrase uses the foot that bears the weight, and every routine can fit the plaza if there is
// one.
pub spec fn passes(sheet: Sheet) -> Bool {
  every at, definition in sheet.phrases.values() {
    dancing.is_danceable(dance_at(sheet, at, :left))
      and dancing.is_danceable(dance_at(sheet, at, :right))
      and if definition.is_routine and sheet.plaza is some(area) {
        floor.can_fit(area, sheet.formation, dance_at(sheet, at, :left))
      }
  }
}

// The file has a routine, and nothing in it is too large to count.
pub spec fn can_be_checked(sheet: Sheet) -> Bool {
  sheet.phrases.values().any(definition => definition.is_routine)
    and written.are_countable(bodies(sheet))
    and every at, definition in sheet.phrases.values() {
      if definition.is_routine { can_be_measured(sheet.formation, dance_at(sheet, at, :left)) }
    }
}

spec fn can_be_measured(formation: Formation, dance: [Move]) -> Bool {
  can_loop = dancing.is_danceable(dance) and not dancing.clashes(dance, dance)
  floor.has_a_floor(formation, dance)
    and not (can_loop and looping.has_too_large_a_lap(formation, dance))
}

spec fn is_true_of(
  routine: Routine,
  formation: Formation,
  plaza: Rectangle?,
  dance: [Move],
) -> Bool {
  floor.measures(routine.fit, formation, plaza, dance) and match routine.looped {
    some(outcome) =>
      dancing.is_danceable(dance) and looping.foretells(outcome, formation, plaza, dance)
    none => not dancing.is_danceable(dance)
  }
}

pub fn Findings.of(sheet: Sheet) -> Findings {
  claim succeeds == can_be_checked(sheet)
  claim if succeeds { result.has_passed == passes(sheet) }

  // The summaries and the wrong joins are those of this file's phrases.
  claim if succeeds {
    score.splits_of(result.score.phrases) == written.in_halves(bodies(sheet))
      and result.score.wrong_joins.size == sheet.phrases.size
      and every half: Half {
        score.dances_of(result.score.phrases, half) == written.dances(bodies(sheet), half)
          and every at, joins in result.score.wrong_joins {
            score.as_clashes(joins, half) == written.clashes_in(
              bodies(sheet)[at],
              written.dances(bodies(sheet)[..at], half),
              half,
              0,
            )
          }
      }
  }

  // Each routine is measured once, in order, for the file's own rows and plaza.
  claim if succeeds {
    result.routines.map(routine => Int(routine.position)) == routine_positions(sheet)
      and every routine in result.routines {
        is_true_of(routine, sheet.formation, sheet.plaza, dance_at(sheet, routine.position, :left))
      }
  }

  definitions = sheet.phrases.values()
  if not definitions.any(definition => definition.is_routine) { fail NoRoutine {} }

  checked = Score.of(definitions.map(definition => definition.body))
  var routines = List<Routine>()
  for at, definition in definitions {
    invariant routines.map(routine => Int(routine.position))
      == range_list(0, at).filter(done => definitions[done].is_routine)
    invariant every routine in routines {
      is_true_of(routine, sheet.formation, sheet.plaza, dance_at(sheet, routine.position, :left))
    }

    invariant every done in 0..at {
      if definitions[done].is_routine {
        can_be_measured(sheet.formation, dance_at(sheet, done, :left))
      }
    }

    invariant routines.all(routine => routine.fit.on_plaza is not :too_big(_))
      == every done in 0..at {
        if definitions[done].is_routine and sheet.plaza is some(area) {
          floor.can_fit(area, sheet.formation, dance_at(sheet, done, :left))
        }
      }

    if not definition.is_routine { continue }
    if checked.phrases[at].has_split { panic("a routine in halves can't be measured yet") }
    prove checked.phrases[at].left.dance == dance_at(sheet, at, :left)
    routine = measure(at, checked.phrases[at].left, sheet.formation, sheet.plaza) catch _ {
      fail TooLargeAt { place: definition.body.place }
    }

    routines.push(routine)
  }

  joins_up = checked.wrong_joins.all(joins => joins.is_empty())
  all_fit = routines.all(routine => routine.fit.on_plaza is not :too_big(_))
  Findings { score: checked, routines, has_passed: joins_up and all_fit }
}

fn measure(position: Size, phrase: Phrase, formation: Formation, plaza: Rectangle?) -> Routine {
  claim succeeds == can_be_measured(formation, phrase.dance)
  claim if succeeds {
    result.position == position and is_true_of(result, formation, plaza, phrase.dance)
  }

  fit = Fit.of(phrase, formation, plaza)
  if not phrase.summary.joins_up { return Routine { position, fit, looped: none } }

  Routine { position, fit, looped: looping.outcome(phrase, fit, formation, plaza) }
}
