// Works out how much ground a routine in halves needs. Each half's rows line up along the aisle,
// and the half moves as a block.
import ./dancing
import ./formation { Formation, Rectangle }
import ./halves { Halves }
import ./moves { Half, Length, Move, length }
import ./placing { Fit, Floor }
import ./positions { across, behind, dancers_in, has_a_right_half, longest_row }

// After these moves, this dancer is on the floor, and so is her margin.
spec fn is_on_floor(
  ground: Floor,
  formation: Formation,
  half: Half,
  row: Int,
  place: Int,
  so_far: [Move],
) -> Bool {
  from_left = ground.from_left + across(formation, half, place, so_far)
  from_front = ground.from_front + behind(formation, row, so_far)
  formation.margin <= from_left <= ground.area.width - formation.margin
    and formation.margin <= from_front <= ground.area.depth - formation.margin
}

spec fn holds_half(ground: Floor, formation: Formation, half: Half, dance: [Move]) -> Bool {
  every made in 0..=dance.size {
    every row, row_size in formation.rows {
      every place in 0..dancers_in(half, row_size) {
        is_on_floor(ground, formation, half, row, place, dance[..made])
      }
    }
  }
}

// Every dancer in both halves is on the floor at the start, and after each move.
pub spec fn holds_everyone(
  ground: Floor,
  formation: Formation,
  left: [Move],
  right: [Move],
) -> Bool {
  holds_half(ground, formation, :left, left) and holds_half(ground, formation, :right, right)
}

// There's somewhere in this area that the group can start, and stay inside it.
pub spec fn can_fit(area: Rectangle, formation: Formation, left: [Move], right: [Move]) -> Bool {
  any ground: Floor {
    ground.area == area and holds_everyone(ground, formation, left, right)
  }
}

// Some floor that the program can count is large enough.
pub spec fn has_a_floor(formation: Formation, left: [Move], right: [Move]) -> Bool {
  any ground: Floor { holds_everyone(ground, formation, left, right) }
}

// The floor holds everyone, and any other that does is at least as large.
spec fn is_least(least: Floor, formation: Formation, left: [Move], right: [Move]) -> Bool {
  holds_everyone(least, formation, left, right) and every other: Floor {
    if holds_everyone(other, formation, left, right) {
      least.area.width <= other.area.width and least.area.depth <= other.area.depth
    }
  }
}

// All that `fit` says is true of this group, when its halves dance these moves.
pub spec fn measures(
  fit: Fit,
  formation: Formation,
  plaza: Rectangle?,
  left: [Move],
  right: [Move],
) -> Bool {
  is_least(fit.least, formation, left, right) and match fit.on_plaza {
    :no_plaza => plaza is none
    :fits(start) => plaza == start.area
      and holds_everyone(start, formation, left, right)
      and placing.is_placed(start, fit.least, formation.slab)
    :too_big(area) => plaza == area and not can_fit(area, formation, left, right)
  }
}

// No row has two dancers.
pub data EmptyHalf {}

pub fn fit(routine: Halves, formation: Formation, plaza: Rectangle?) -> Fit {
  claim succeeds
    == (has_a_right_half(formation)
      and has_a_floor(formation, routine.left.dance, routine.right.dance))
  claim if succeeds {
    measures(result, formation, plaza, routine.left.dance, routine.right.dance)
  }

  least = needed(routine, formation)
  proof more_ground_holds_everyone(least, formation, routine.left.dance, routine.right.dance)
  least.fit_to(plaza, formation.slab)
}

// Returns the smallest floor that holds both halves all through the routine.
fn needed(routine: Halves, formation: Formation) -> Floor {
  claim succeeds
    == (has_a_right_half(formation)
      and has_a_floor(formation, routine.left.dance, routine.right.dance))
  claim if succeeds {
    is_least(result, formation, routine.left.dance, routine.right.dance)
  }

  // A row of one has nobody in the right half, so that half may not reach the front or the back.
  first_row = formation.rows.find_where(row_size => row_size >= 2) else fail EmptyHalf {}
  last_row = formation.rows.find_last_where(row_size => row_size >= 2) else fail EmptyHalf {}
  spacing = formation.spacing
  proof edges_decide(formation, :left, routine.left.dance, 0, formation.rows.size - 1)
  proof edges_decide(formation, :right, routine.right.dance, first_row, last_row)

  // These are measured from the front row.
  right_front = i128(first_row) * spacing.depth
  right_back = i128(last_row) * spacing.depth
  left_back = i128(formation.rows.size - 1) * spacing.depth

  left = routine.left.summary.ground
  right = routine.right.summary.ground
  span = Span.of(routine, formation, formation.aisle_at_start())
  from_front = length(formation.margin + max(i128(left.forward), right.forward - right_front))
  to_back = max(left_back + left.back, right_back + right.back)
  area = Rectangle {
    width: length(span.width),
    depth: length(from_front + to_back + formation.margin),
  }

  Floor { area, from_left: length(span.from_left), from_front }
}

// A floor's measurements along the rows, which may be too large to count.
data Span { width: i128, from_left: i128 }

fn Span.of(routine: Halves, formation: Formation, aisle: Int) -> Span {
  // These are measured from the longest row's left end.
  longest = formation.rows.max() else panic("there's at least one row")
  left_line = i128((longest - 1) / 2) * formation.spacing.width
  right_line = left_line + aisle
  right_end = right_line + i128(longest / 2 - 1) * formation.spacing.width

  // The halves may cross, so either can be the one that goes farthest toward a side.
  left = routine.left.summary.ground
  right = routine.right.summary.ground
  from_left = formation.margin + max(i128(left.left), right.left - right_line)
  to_right = max(left_line + left.right, right_end + right.right)
  Span { width: from_left + to_right + formation.margin, from_left }
}

// If the file gave this aisle, its floor would be `excess` wider than the plaza. There's none if it
// would be no wider, or there's no plaza.
pub spec fn is_excess_with(
  excess: Int?,
  aisle: Int,
  formation: Formation,
  plaza: Rectangle?,
  left: [Move],
  right: [Move],
) -> Bool {
  area = plaza else return excess is none

  // A file can't give an aisle that's too large to count, so there's no floor to compare with. The
  // warning is still given then, and that's only tested.
  setting = Length.of(aisle) else return true
  every least: Floor {
    if is_least(least, Formation { ..formation, aisle: setting }, left, right) {
      if least.area.width > area.width {
        excess == least.area.width - area.width
      } else {
        excess is none
      }
    }
  }
}

// Returns how much too wide for the plaza a routine would be with another aisle, if it would.
pub fn excess_with(aisle: Int, routine: Halves, formation: Formation, plaza: Rectangle?) -> Int? {
  proved require has_a_right_half(formation)
  claim is_excess_with(result, aisle, formation, plaza, routine.left.dance, routine.right.dance)

  area = try plaza
  excess = Span.of(routine, formation, aisle).width - area.width
  if Length.of(aisle) is some(setting) {
    proof span_is_least(routine, Formation { ..formation, aisle: setting })
  }

  if excess > 0 { Int(excess) } else { none }
}

proof fn span_is_least(routine: Halves, formation: Formation) {
  require has_a_right_half(formation)

  claim every least: Floor {
    if is_least(least, formation, routine.left.dance, routine.right.dance) {
      least.area.width == Span.of(routine, formation, formation.aisle_at_start()).width
    }
  }

  prove if needed(routine, formation) returns found {
    found.area.width == Span.of(routine, formation, formation.aisle_at_start()).width
  }
}

// The outermost dancers of a half are on the floor when they're farthest out. The half has dancers
// from the row `first` to the row `last`.
spec fn holds_the_edges(
  ground: Floor,
  formation: Formation,
  half: Half,
  dance: [Move],
  first: Int,
  last: Int,
) -> Bool {
  inner = across(formation, half, 0, [])
  outer = across(formation, half, dancers_in(half, longest_row(formation.rows)) - 1, [])
  (left_end, right_end) = if half == :left { (outer, inner) } else { (inner, outer) }
  margin = formation.margin
  ground.from_left + left_end - dancing.reach(dance, :left) >= margin
    and ground.from_left + right_end + dancing.reach(dance, :right) + margin <= ground.area.width
    and ground.from_front + first * formation.spacing.depth - dancing.reach(dance, :forward)
      >= margin
    and ground.from_front + last * formation.spacing.depth + dancing.reach(dance, :back) + margin
      <= ground.area.depth
}

spec fn spans(formation: Formation, half: Half, first: Int, last: Int) -> Bool {
  0 <= first <= last < formation.rows.size
    and dancers_in(half, formation.rows[first]) > 0
    and dancers_in(half, formation.rows[last]) > 0
    and every row, row_size in formation.rows {
      if dancers_in(half, row_size) > 0 { first <= row <= last }
    }
}

// Every other dancer stands between those, and every other position is within their reach.
proof fn edges_decide(formation: Formation, half: Half, dance: [Move], first: Int, last: Int) {
  require spans(formation, half, first, last)

  claim every ground: Floor {
    holds_half(ground, formation, half, dance)
      == holds_the_edges(ground, formation, half, dance, first, last)
  }

  prove every ground: Floor {
    if holds_the_edges(ground, formation, half, dance, first, last) {
      holds_half(ground, formation, half, dance)
    }
  }
}

// A floor still holds everyone with more ground around it.
proof fn more_ground_holds_everyone(
  least: Floor,
  formation: Formation,
  left: [Move],
  right: [Move],
) {
  require holds_everyone(least, formation, left, right)

  claim every other: Floor {
    if 0 <= other.from_left - least.from_left <= other.area.width - least.area.width
        and 0 <= other.from_front - least.from_front <= other.area.depth - least.area.depth {
      holds_everyone(other, formation, left, right)
    }
  }
}

// A distance is off the lines only if no start on a line would keep everyone on the same ground.
pub proof fn no_line_is_missed(
  start: Floor,
  least: Floor,
  other: Floor,
  formation: Formation,
  left: [Move],
  right: [Move],
) {
  require is_least(least, formation, left, right), placing.is_placed(start, least, formation.slab)
  require other.area == start.area, holds_everyone(other, formation, left, right)

  claim placing.is_on_lines_like(start, other, formation.slab)

  // What the two floors have in common holds everyone too, so it's all of the least one.
  edges_decide(formation, :left, left, 0, formation.rows.size - 1)
  from_left = min(least.from_left, other.from_left)
  from_front = min(least.from_front, other.from_front)
  to_right = min(least.area.width - least.from_left, other.area.width - other.from_left)
  to_back = min(least.area.depth - least.from_front, other.area.depth - other.from_front)
  area = Rectangle { width: from_left + to_right, depth: from_front + to_back }
  prove holds_everyone(Floor { area, from_left, from_front }, formation, left, right)
}
