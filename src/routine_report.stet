// Writes the part of the report that says how much ground one routine needs.
import ./floor { Floor, Formation, Rectangle }
import ./looping
import ./moves { Travel }
import ./score { Phrase }
import ./wording { metres }

pub data Section { text: Text, is_too_big: Bool }

pub fn write(name: Str, routine: Phrase, formation: Formation, plaza: Rectangle?) -> Section {
  // A routine is only called too big if there's nowhere on the plaza that it could start.
  claim if succeeds and plaza is some(ground) {
    result.is_too_big == not any start: Floor {
      start.area == ground and floor.holds_everyone(start, formation, routine.dance)
    }
  }

  least = floor.needed(routine, formation)
  var text = "Routine {name}, for {rows(formation)}\n", is_too_big = false
  text.add(floor_line(least.area, formation.margin))
  if plaza is some(ground) {
    if floor.on_plaza(routine, formation, ground) is some(centred) {
      text.add(line("Plaza", "fits in {size(ground)}") + start_lines("Start", centred, "plaza"))
    } else {
      text.add(shortfall(least.area, ground))
      is_too_big = true
    }
  } else {
    text.add(start_lines("Start", least, "floor"))
  }

  text.add(looped(routine, formation, least.area, plaza))
  Section { text, is_too_big }
}

// This is advice, and doesn't decide whether the routine passes, since it may be danced just once.
fn looped(routine: Phrase, formation: Formation, once: Rectangle, plaza: Rectangle?) -> Text {
  if not routine.summary.joins_up { return "" }
  if routine.summary.wrong_foot(routine.summary) is some(foot) {
    return line(
      "Looped",
      "doesn't join: it starts with the {foot.name} foot, and ends with the weight on it",
    )
  }

  lap = looping.lap(routine) else return drifting(routine.summary.travel, once, plaza)
  if lap.times == 1 {
    return line("Looped", "joins up, and ends where it began, so it needs no more floor")
  }

  least = floor.needed(lap.phrase, formation)
  text = line("Looped", "joins up, and is back where it began every {lap.times} times")
  needs = "any number of times needs {size(least.area)}"
  ground = plaza else return text + line("", needs) + start_lines("", least, "floor")
  centred = floor.on_plaza(lap.phrase, formation, ground)
    else return text + line("", "{needs}, which doesn't fit")
  text + line("", "{needs}, which fits") + start_lines("", centred, "plaza")
}

fn drifting(drift: Travel, once: Rectangle, plaza: Rectangle?) -> Text {
  var text = line("Looped", "joins up, but drifts {wording.travel(drift)} each time")
  if plaza is some(ground) and once.fits_in(ground) {
    times = looping.times_that_fit(drift, once, ground)
    text.add(
      line(
        "",
        "the plaza has room for {times.with_noun("time", "times")}, starting from the far side",
      )
    )
  }

  text
}

fn line(label: Str, text: Str) -> Text { "  {label.pad_end(8)}{text}\n" }

fn size(area: Rectangle) -> Text { wording.rectangle(area.width, area.depth) }

fn rows(formation: Formation) -> Text {
  sizes = formation.rows.map(dancers => "{dancers}").join(", ")
  if formation.rows.size == 1 { "a row of {sizes}" } else { "rows of {sizes}" }
}

fn floor_line(area: Rectangle, margin: Int) -> Text {
  covered = wording.square_metres(area.width, area.depth)
  line("Floor", "{size(area)} ({covered}), with {metres(margin)} clear around each dancer")
}

fn start_lines(label: Str, start: Floor, noun: Str) -> Text {
  line(label, "front row {metres(start.from_front)} from the {noun}'s front edge")
    + line("", "longest row's left end {metres(start.from_left)} from its left edge")
}

fn shortfall(area: Rectangle, plaza: Rectangle) -> Text {
  var faults = List<Text>()
  if area.width > plaza.width { faults.push("{metres(area.width - plaza.width)} too wide") }
  if area.depth > plaza.depth { faults.push("{metres(area.depth - plaza.depth)} too deep") }

  var text = line("Plaza", "DOESN'T FIT in {size(plaza)}: {faults.join(" and ")}")
  if area.fits_in(Rectangle { width: plaza.depth, depth: plaza.width }) {
    text.add(line("", "It would fit if the rows ran the other way."))
  }

  text
}
