// Checks a routine file, and writes what was found.
import unicode
import ./findings { EmptyHalfAt, Findings, NoRoutine }
import ./moves { Half }
import ./notation { Sheet }
import ./routine_report
import ./score { Score, TooLargeAt, WrongJoin }
import ./summary { Summary }
import ./tokens { Mistake }
import ./tree { Place }
import ./wording

pub data Report { text: Text, has_passed: Bool }

pub fn check(text: Str) -> Report {
  // However the text is read, it gets a report if it can be checked, and passes just when it
  // should.
  claim if notation.parse(text) returns sheet {
    succeeds == findings.can_be_checked(sheet)
      and if succeeds { result.has_passed == findings.passes(sheet) }
  }

  sheet = notation.parse(text)
  found = Findings.of(sheet) catch e {
    fail match e {
      NoRoutine(_) => no_routine(sheet)
      TooLargeAt(at) => too_large(at.place)
      EmptyHalfAt(at) => empty_half(at.place)
    }
  }

  Report { text: write(sheet, found), has_passed: found.has_passed }
}

fn no_routine(sheet: Sheet) -> Mistake {
  Mistake {
    place: sheet.phrases.values().last()?.body.place else Place { line: 1, column: 1 },
    message: "there's no routine to check, so write one as \"routine NAME = ...\"",
  }
}

fn too_large(place: Place) -> Mistake {
  Mistake { place, message: "this makes the dance too long or too wide to count" }
}

fn empty_half(place: Place) -> Mistake {
  Mistake {
    place,
    message: "this routine is in halves, but the right half is empty, since no row has two dancers",
  }
}

fn write(sheet: Sheet, found: Findings) -> Text {
  names = sheet.phrases.map((_, definition) => definition.name)
  var sections: List<Text> = [phrase_table(names, found.score), wrong_joins(names, found.score)]
  for routine in found.routines {
    sections.push(routine_report.write(names[routine.position], routine, sheet.formation))
  }

  sections.join("\n")
}

fn phrase_table(names: [Text], checked: Score) -> Text {
  var rows: List<List<Text>> = [
    ["phrase", "beats", "travel", "turn", "ground", "free foot", "joins"],
  ]
  for at, name in names {
    phrase = checked.phrases[at]
    if phrase.is_in_halves {
      for half in Half.all {
        rows.push(phrase_row(half_of(name, half), phrase.of(half).summary))
      }
    } else {
      rows.push(phrase_row(name, phrase.left.summary))
    }
  }

  unicode.format_table(rows, [:left, :right])
}

fn half_of(name: Str, half: Half) -> Text { "{name} ({half.name} half)" }

fn phrase_row(name: Str, phrase: Summary) -> List<Text> {
  ground = phrase.ground
  [
    name,
    wording.beats(phrase.beats),
    wording.travel(phrase.travel),
    wording.turn(phrase.turn),
    wording.rectangle(ground.left + ground.right, ground.forward + ground.back),
    if phrase.free is some(free) {
      "{wording.free_foot(free.at_start)}, then {wording.free_foot(free.at_end)}"
    } else {
      "either"
    },
    if phrase.joins_up { "ok" } else { "WRONG" },
  ]
}

fn wrong_joins(names: [Text], checked: Score) -> Text {
  var text = ""
  for at, joins in checked.wrong_joins {
    for join in joins.sorted_by(each_join => each_join.beats) {
      text.add(wrong_join(names[at], join))
    }
  }

  if text.is_empty() { "Every join is on the free foot.\n" } else { text }
}

fn wrong_join(name: Str, join: WrongJoin) -> Text {
  (who, foot) = match join.stumble {
    :one_half(half, needed) => (half_of(name, half), needed)
    :both_halves(left_foot, _) => (Text(name), left_foot)
  }

  what = match join.kind {
    :in_sequence => "What comes next"
    :in_repeat => "Going round again"
  }

  """
    WRONG FOOT in {who}, after beat {wording.beats(join.beats)} ({join.place.text()}).
      {what} needs the {foot.name} foot, which bears the weight.

    """
}
