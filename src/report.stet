// Checks a routine file, and writes what was found.
import unicode
import ./notation { Definition }
import ./routine_report
import ./score { Place, Score, WrongJoin }
import ./summary { Summary }
import ./tokens { Mistake }
import ./wording

pub data Report { text: Text, has_passed: Bool }

pub fn check(text: Str) -> Report {
  sheet = notation.parse(text)
  definitions = sheet.phrases.values()
  if not definitions.any(definition => definition.is_routine) {
    fail Mistake {
      place: definitions.last()?.body.place else Place { line: 1, column: 1 },
      message: "there's no routine to check, so write one as \"routine NAME = ...\"",
    }
  }

  checked = Score.of(definitions.map(definition => definition.body)) catch e {
    fail too_large(e.place)
  }

  var sections: List<Text> = [phrase_table(definitions, checked)]
  joins_up = checked.wrong_joins.all(joins => joins.is_empty())
  sections.push(
    if joins_up { "Every join is on the free foot.\n" } else { wrong_joins(definitions, checked) }
  )

  var all_fit = true
  for at, definition in definitions {
    if not definition.is_routine { continue }
    section = routine_report.write(
      definition.name,
      checked.phrases[at],
      sheet.formation,
      sheet.plaza,
    ) catch _ {
      fail too_large(definition.body.place)
    }

    sections.push(section.text)
    if section.is_too_big { all_fit = false }
  }

  Report { text: sections.join("\n"), has_passed: joins_up and all_fit }
}

fn too_large(place: Place) -> Mistake {
  Mistake { place, message: "this makes the dance too long or too wide to count" }
}

fn phrase_table(definitions: [Definition], checked: Score) -> Text {
  var rows: List<List<Text>> = [
    ["phrase", "beats", "travel", "turn", "ground", "free foot", "joins"],
  ]
  for at, definition in definitions {
    rows.push(phrase_row(definition.name, checked.phrases[at].summary))
  }

  unicode.format_table(rows, [:left, :right])
}

fn phrase_row(name: Str, phrase: Summary) -> List<Text> {
  ground = phrase.ground
  [
    name,
    wording.beats(phrase.beats),
    wording.travel(phrase.travel),
    wording.turn(phrase.turn),
    wording.rectangle(ground.left + ground.right, ground.forward + ground.back),
    if phrase.free is some(free) {
      "{free.at_start.name}, then {free.at_end.name}"
    } else {
      "either"
    },
    if phrase.joins_up { "ok" } else { "WRONG" },
  ]
}

fn wrong_joins(definitions: [Definition], checked: Score) -> Text {
  var text = ""
  for at, joins in checked.wrong_joins {
    for join in joins.sorted_by(each_join => each_join.beats) {
      text.add(wrong_join(definitions[at].name, join))
    }
  }

  text
}

fn wrong_join(name: Str, join: WrongJoin) -> Text {
  what = if join.is_repeat { "Going round again" } else { "What comes next" }
  """
    WRONG FOOT in {name}, after beat {wording.beats(join.beats)} ({join.place.text()}).
      {what} needs the {join.foot.name} foot, which bears the weight.

    """
}
