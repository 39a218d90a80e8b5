// Writes the part of the report that says how much ground one routine needs.
import ./floor { Floor, Formation, Rectangle }
import ./score { Phrase }
import ./wording { metres }

pub data Section { text: Text, is_too_big: Bool }

pub fn write(name: Str, routine: Phrase, formation: Formation, plaza: Rectangle?) -> Section {
  // A routine is only called too big if there's nowhere on the plaza that it could start.
  claim if succeeds and plaza is some(ground) {
    result.is_too_big == not any start: Floor {
      start.area == ground and floor.holds_everyone(start, formation, routine.dance)
    }
  }

  least = floor.needed(routine, formation)
  var text = "Routine {name}, for {rows(formation)}\n", is_too_big = false
  text.add(
    line(
      "Floor",
      "{size(least.area)} ({wording.square_metres(least.area.width, least.area.depth)}), with {metres(formation.margin)} clear around each dancer",
    )
  )
  if plaza is some(ground) {
    if floor.on_plaza(routine, formation, ground) is some(centred) {
      text.add(line("Plaza", "fits in {size(ground)}") + start_lines(centred, "plaza"))
    } else {
      text.add(shortfall(least.area, ground))
      is_too_big = true
    }
  } else {
    text.add(start_lines(least, "floor"))
  }

  Section { text, is_too_big }
}

fn line(label: Str, text: Str) -> Text { "  {label.pad_end(8)}{text}\n" }

fn size(area: Rectangle) -> Text { wording.rectangle(area.width, area.depth) }

fn rows(formation: Formation) -> Text {
  sizes = formation.rows.map(dancers => "{dancers}").join(", ")
  if formation.rows.size == 1 { "a row of {sizes}" } else { "rows of {sizes}" }
}

fn start_lines(start: Floor, noun: Str) -> Text {
  line("Start", "front row {metres(start.from_front)} from the {noun}'s front edge")
    + line("", "longest row's left end {metres(start.from_left)} from its left edge")
}

fn shortfall(area: Rectangle, plaza: Rectangle) -> Text {
  var faults = List<Text>()
  if area.width > plaza.width { faults.push("{metres(area.width - plaza.width)} too wide") }
  if area.depth > plaza.depth { faults.push("{metres(area.depth - plaza.depth)} too deep") }

  var text = line("Plaza", "DOESN'T FIT in {size(plaza)}: {faults.join(" and ")}")
  if area.fits_in(Rectangle { width: plaza.depth, depth: plaza.width }) {
    text.add(line("", "It would fit if the rows ran the other way."))
  }

  text
}
