// Checks that the dancers don't stand too close. The group moves as a block, or each half does, so
// the spacing that it starts with holds all through a routine.
import ./apart
import ./formation { Formation }
import ./moves { Half }
import ./positions { dancers_in }

// Which of the spacing's distances are too close.
pub data Crowding { between_neighbours: Bool, between_rows: Bool }

// Two dancers who are side by side with the aisle between them aren't neighbours.
spec fn has_neighbours(formation: Formation, is_in_halves: Bool) -> Bool {
  any row_size in formation.rows {
    if is_in_halves {
      any half: Half { dancers_in(half, row_size) > 1 }
    } else {
      row_size > 1
    }
  }
}

spec fn crowds_neighbours(formation: Formation, is_in_halves: Bool) -> Bool {
  has_neighbours(formation, is_in_halves) and formation.spacing.width < apart.least_gap(formation)
}

spec fn crowds_rows(formation: Formation) -> Bool {
  formation.rows.size > 1 and formation.spacing.depth < apart.least_gap(formation)
}

pub spec fn is_enough(formation: Formation, is_in_halves: Bool) -> Bool {
  not crowds_neighbours(formation, is_in_halves) and not crowds_rows(formation)
}

// All that `crowding` says is true of this group.
pub spec fn measures(crowding: Crowding, formation: Formation, is_in_halves: Bool) -> Bool {
  crowding.between_neighbours == crowds_neighbours(formation, is_in_halves)
    and crowding.between_rows == crowds_rows(formation)
}

pub fn Crowding.of(formation: Formation, is_in_halves: Bool) -> Crowding {
  claim measures(result, formation, is_in_halves)

  // In halves, the aisle divides a row of two, so it takes a third dancer to put two side by side.
  shortest_with_neighbours = if is_in_halves { 3 } else { 2 }
  Crowding {
    between_neighbours: formation.spacing.width < formation.least_gap()
      and formation.rows.any(row_size => row_size >= shortest_with_neighbours),
    between_rows: formation.spacing.depth < formation.least_gap() and formation.rows.size >= 2,
  }
}

pub fn Crowding.is_clear(self) -> Bool { not @between_neighbours and not @between_rows }
