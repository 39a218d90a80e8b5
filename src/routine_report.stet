// Writes the part of the report that says how much ground one routine needs.
import ./aisle { Aisle }
import ./findings { Routine }
import ./formation { Formation, Rectangle }
import ./looping { Outcome, OutcomeInHalves, Room }
import ./moves { Foot, Length }
import ./placing { Fit, Floor }
import ./slabs { Slab }
import ./spacing { Crowding }
import ./wording { metres }

pub fn write(name: Str, routine: Routine, formation: Formation) -> Text {
  style = if routine.style is :in_halves(_, _) { ", in halves" } else { "" }
  "Routine {name}, for {rows(formation)}{style}\n"
    + floor_line(routine.fit.least.area, formation.margin)
    + spacing_line(routine.crowding, formation.least_gap())
    + plaza_lines(routine.fit, formation.slab)
    + match routine.style {
      :in_unison(outcome) => outcome.map(found => looped(found, formation.slab)) else ""
      :in_halves(width, outcome) =>
        aisle_lines(width) + (outcome.map(found => looped_in_halves(found)) else "")
    }
}

fn spacing_line(crowding: Crowding, least_gap: Int) -> Text {
  between: Str = match (crowding.between_neighbours, crowding.between_rows) {
    (true, true) => "neighbours and between rows"
    (true, false) => "neighbours"
    (false, true) => "rows"
    (false, false) => return ""
  }

  line("Spacing", "TOO CLOSE between {between}: it must be {metres(least_gap)} or more")
}

fn plaza_lines(fit: Fit, slab: Slab?) -> Text {
  match fit.on_plaza {
    :no_plaza => start_lines("Start", fit.least, "floor", slab)
    :fits(start) =>
      line("Plaza", "fits in {size(start.area)}") + start_lines("Start", start, "plaza", slab)
    :too_big(plaza) => shortfall(fit.least.area, plaza)
  }
}

fn aisle_lines(width: Aisle) -> Text {
  match width {
    :wide_enough(start, narrowest) =>
      line("Aisle", "{metres(start)} at the start, {metres(narrowest)} at its narrowest")
    :too_narrow(beats, needed, excess) => line(
      "Aisle",
      "TOO NARROW after beat {wording.beats(beats)}: it must start at {metres(needed)} or more",
    ) + excess_line(excess)
  }
}

fn excess_line(excess: Int?) -> Text {
  amount = excess else return ""
  line("", "With that aisle, it would be {metres(amount)} too wide for the plaza.")
}

// This is advice, and doesn't decide whether the routine passes, since it may be danced just once.
fn looped(outcome: Outcome, slab: Slab?) -> Text {
  match outcome {
    :stumbles(foot) => stumble_line("it", foot)
    :ends_where_it_began => home_line()
    :laps(times, fit) => line("Looped", "joins up, and is back where it began every {times} times")
      + lap_lines(fit, slab)
    :drifts(travel, room) => line(
      "Looped",
      "joins up, but drifts {wording.travel(travel)} each time",
    ) + room_lines(room, slab)
  }
}

fn looped_in_halves(outcome: OutcomeInHalves) -> Text {
  match outcome {
    :stumbles(half, foot) => stumble_line("the {half.name} half", foot)
    :ends_where_it_began => home_line()
    :ends_otherwise =>
      line("Looped", "joins up, but doesn't end as it began, so check it with repeat")
  }
}

fn stumble_line(who: Str, foot: Foot) -> Text {
  line(
    "Looped",
    "doesn't join: {who} starts with the {foot.name} foot, and ends with the weight on it",
  )
}

fn home_line() -> Text {
  line("Looped", "joins up, and ends where it began, so it needs no more floor")
}

fn lap_lines(lap: Fit, slab: Slab?) -> Text {
  needs = "any number of times needs {size(lap.least.area)}"
  match lap.on_plaza {
    :no_plaza => line("", needs) + start_lines("", lap.least, "floor", slab)
    :fits(start) => line("", "{needs}, which fits") + start_lines("", start, "plaza", slab)
    :too_big(_) => line("", "{needs}, which doesn't fit")
  }
}

fn room_lines(room: Room?, slab: Slab?) -> Text {
  Room { times, start } = room else return ""
  line("", "the plaza has room for {times.with_noun("time", "times")}, from this start:")
    + start_lines("", start, "plaza", slab)
}

fn line(label: Str, text: Str) -> Text { "  {label.pad_end(8)}{text}\n" }

fn size(area: Rectangle) -> Text { wording.rectangle(area.width, area.depth) }

fn rows(formation: Formation) -> Text {
  sizes = formation.rows.map(dancers => "{dancers}").join(", ")
  if formation.rows.size == 1 { "a row of {sizes}" } else { "rows of {sizes}" }
}

fn floor_line(area: Rectangle, margin: Int) -> Text {
  covered = wording.square_metres(area.width, area.depth)
  line("Floor", "{size(area)} ({covered}), with {metres(margin)} clear around each dancer")
}

fn start_lines(label: Str, start: Floor, noun: Str, slab: Slab?) -> Text {
  line(label, "front row " + from_edge(start.from_front, "the {noun}'s front edge", slab))
    + line("", "longest row's left end " + from_edge(start.from_left, "its left edge", slab))
}

fn from_edge(distance: Length, edge: Str, slab: Slab?) -> Text {
  match slab {
    none => "{metres(distance)} from {edge}"
    some(side) if distance % side == 0 => "{wording.in_slabs(distance, side)} from {edge}"
    some(_) => "{metres(distance)} from {edge}, as no line between slabs leaves room"
  }
}

fn shortfall(area: Rectangle, plaza: Rectangle) -> Text {
  var faults = List<Text>()
  if area.width > plaza.width { faults.push("{metres(area.width - plaza.width)} too wide") }
  if area.depth > plaza.depth { faults.push("{metres(area.depth - plaza.depth)} too deep") }

  var text = line("Plaza", "DOESN'T FIT in {size(plaza)}: {faults.join(" and ")}")
  if area.fits_in(Rectangle { width: plaza.depth, depth: plaza.width }) {
    text.add(line("", "It would fit if the rows ran the other way."))
  }

  text
}
