// Works out how much ground the whole group needs in unison. Everyone makes the same moves at once,
// and turns on her own spot, so the rows keep their places on the floor's own grid.
import ./dancing
import ./formation { Formation, Rectangle }
import ./moves { Direction, Length, Move, length }
import ./phrase { Phrase }
import ./placing { Fit, Floor }
import ./positions { behind, longest_row, twice_across }

// After these moves, the dancer at this place in this row is on the floor, and so is her margin.
pub spec fn is_on_floor(
  floor: Floor,
  formation: Formation,
  row: Int,
  place: Int,
  so_far: [Move],
) -> Bool {
  across = 2 * floor.from_left + twice_across(formation, row, place, so_far)
  from_front = floor.from_front + behind(formation, row, so_far)
  2 * formation.margin <= across <= 2 * (floor.area.width - formation.margin)
    and formation.margin <= from_front <= floor.area.depth - formation.margin
}

// Every dancer is on the floor at the start, and after each move.
pub spec fn holds_everyone(floor: Floor, formation: Formation, dance: [Move]) -> Bool {
  every made in 0..=dance.size {
    every row, dancers in formation.rows {
      every place in 0..dancers { is_on_floor(floor, formation, row, place, dance[..made]) }
    }
  }
}

// There's somewhere in this area that the group can start, and stay inside it.
pub spec fn can_fit(area: Rectangle, formation: Formation, dance: [Move]) -> Bool {
  any floor: Floor {
    floor.area == area and holds_everyone(floor, formation, dance)
  }
}

// Some floor that the program can count is large enough.
pub spec fn has_a_floor(formation: Formation, dance: [Move]) -> Bool {
  any floor: Floor { holds_everyone(floor, formation, dance) }
}

// The floor holds everyone, and any other that does is at least as large, wherever they start in
// it.
pub spec fn is_least(floor: Floor, formation: Formation, dance: [Move]) -> Bool {
  holds_everyone(floor, formation, dance) and every other: Floor {
    if holds_everyone(other, formation, dance) {
      floor.area.width <= other.area.width and floor.area.depth <= other.area.depth
    }
  }
}

// All that `fit` says is true of this group, dancing these moves.
pub spec fn measures(fit: Fit, formation: Formation, plaza: Rectangle?, dance: [Move]) -> Bool {
  is_least(fit.least, formation, dance) and match fit.on_plaza {
    :no_plaza => plaza is none
    :fits(start) => plaza == start.area
      and holds_everyone(start, formation, dance)
      and placing.is_placed(start, fit.least, formation.slab)
    :too_big(area) => plaza == area and not can_fit(area, formation, dance)
  }
}

pub fn fit(routine: Phrase, formation: Formation, plaza: Rectangle?) -> Fit {
  claim succeeds == has_a_floor(formation, routine.dance)
  claim if succeeds { measures(result, formation, plaza, routine.dance) }

  needed(routine, formation).fit_to(plaza, formation.slab)
}

// Returns the smallest floor that holds everyone all through the routine.
fn needed(routine: Phrase, formation: Formation) -> Floor {
  claim succeeds == has_a_floor(formation, routine.dance)
  claim if succeeds { is_least(result, formation, routine.dance) }

  proof edges_decide(formation, routine.dance)

  ground = routine.summary.ground
  longest = formation.rows.max() else panic("there's at least one row")
  across = i128(longest - 1) * formation.spacing.width
  deep = i128(formation.rows.size - 1) * formation.spacing.depth
  from_left = length(formation.margin + ground.left)
  from_front = length(formation.margin + ground.forward)
  area = Rectangle {
    width: length(from_left + across + ground.right + formation.margin),
    depth: length(from_front + deep + ground.back + formation.margin),
  }

  Floor { area, from_left, from_front }
}

// The outermost dancers are on the floor when they're farthest out.
pub spec fn holds_the_edges(floor: Floor, formation: Formation, dance: [Move]) -> Bool {
  across = (longest_row(formation.rows) - 1) * formation.spacing.width
  deep = (formation.rows.size - 1) * formation.spacing.depth
  margin = formation.margin
  floor.from_left - dancing.reach(dance, :left) >= margin
    and floor.from_front - dancing.reach(dance, :forward) >= margin
    and floor.from_left + across + dancing.reach(dance, :right) + margin <= floor.area.width
    and floor.from_front + deep + dancing.reach(dance, :back) + margin <= floor.area.depth
}

// Every other dancer stands between those, and every other position is within their reach.
pub proof fn edges_decide(formation: Formation, dance: [Move]) {
  claim every floor: Floor {
    holds_everyone(floor, formation, dance) == holds_the_edges(floor, formation, dance)
  }
}

// Whether a dance can fit depends only on how far it spreads each way.
pub proof fn spread_decides(area: Rectangle, formation: Formation, dance: [Move]) {
  spec from_left = formation.margin + dancing.reach(dance, :left)
  spec from_front = formation.margin + dancing.reach(dance, :forward)
  claim can_fit(area, formation, dance)
    == (width_needed(formation, dance) <= area.width
      and depth_needed(formation, dance) <= area.depth)

  edges_decide(formation, dance)
  if width_needed(formation, dance) <= area.width and depth_needed(formation, dance) <= area.depth {
    prove holds_everyone(Floor { area, from_left, from_front }, formation, dance)
  }
}

// The floor that just holds a dance, unless it's too large to count.
pub spec fn spread(formation: Formation, dance: [Move]) -> Floor? {
  Floor {
    area: Rectangle {
      width: try Length.of(width_needed(formation, dance)),
      depth: try Length.of(depth_needed(formation, dance)),
    },
    from_left: try Length.of(formation.margin + dancing.reach(dance, :left)),
    from_front: try Length.of(formation.margin + dancing.reach(dance, :forward)),
  }
}

pub spec fn width_needed(formation: Formation, dance: [Move]) -> Int {
  (longest_row(formation.rows) - 1) * formation.spacing.width
    + 2 * formation.margin
    + dancing.reach(dance, :left)
    + dancing.reach(dance, :right)
}

pub spec fn depth_needed(formation: Formation, dance: [Move]) -> Int {
  (formation.rows.size - 1) * formation.spacing.depth
    + 2 * formation.margin
    + dancing.reach(dance, :forward)
    + dancing.reach(dance, :back)
}

pub proof fn least_is_the_spread(least: Floor, formation: Formation, dance: [Move]) {
  require is_least(least, formation, dance)

  claim least.area.width == width_needed(formation, dance)
  claim least.area.depth == depth_needed(formation, dance)

  spread_decides(least.area, formation, dance)
  area = Rectangle { width: width_needed(formation, dance), depth: depth_needed(formation, dance) }
  spread_decides(area, formation, dance)
}

// A distance is off the lines only if no start on a line would keep everyone on the same ground.
pub proof fn no_line_is_missed(
  start: Floor,
  least: Floor,
  other: Floor,
  formation: Formation,
  dance: [Move],
) {
  require is_least(least, formation, dance), placing.is_placed(start, least, formation.slab)
  require other.area == start.area, holds_everyone(other, formation, dance)

  claim placing.is_on_lines_like(start, other, formation.slab)

  edges_decide(formation, dance)
  least_is_the_spread(least, formation, dance)
}

// A floor that holds one dance holds any other that goes no farther.
pub proof fn holds_a_smaller_dance(formation: Formation, dance: [Move], smaller: [Move]) {
  require every side: Direction { dancing.reach(smaller, side) <= dancing.reach(dance, side) }

  claim every floor: Floor {
    if holds_everyone(floor, formation, dance) { holds_everyone(floor, formation, smaller) }
  }

  edges_decide(formation, dance)
  edges_decide(formation, smaller)
}
