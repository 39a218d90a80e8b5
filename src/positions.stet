// Where each dancer stands, in unison and in halves. The claims on floors, aisles and spacing are
// all stated in these terms. Like dancing.stet, none of this is built, and it calls none of the
// code that it judges.
import ./dancing
import ./formation { Formation, Rows }
import ./moves { Half, Move }

pub spec fn longest_row(rows: Rows) -> Int { rows.max() else 0 }

// How far a dancer is behind where the front row started, after these moves, in unison or in
// halves.
pub spec fn behind(formation: Formation, row: Int, so_far: [Move]) -> Int {
  row * formation.spacing.depth - dancing.pose_after(so_far).forward
}

// In unison, how far a dancer is to the right of where the longest row's left end started, after
// these moves. It's doubled, since centring a row can take half a centimetre.
pub spec fn twice_across(formation: Formation, row: Int, place: Int, so_far: [Move]) -> Int {
  indent = longest_row(formation.rows) - (formation.rows.get(row) else 0)
  2 * dancing.pose_after(so_far).right + (indent + 2 * place) * formation.spacing.width
}

// An odd dancer goes to the left half.
pub spec fn dancers_in(half: Half, row_size: Int) -> Int {
  match half {
    :left => row_size - row_size / 2
    :right => row_size / 2
  }
}

pub spec fn has_a_right_half(formation: Formation) -> Bool {
  any row_size in formation.rows { dancers_in(:right, row_size) > 0 }
}

pub spec fn starting_aisle(formation: Formation) -> Int {
  formation.aisle else formation.spacing.width
}

// In halves, how far a dancer is to the right of where the longest row's left end started, after
// these moves. Places count outward from the aisle.
pub spec fn across(formation: Formation, half: Half, place: Int, so_far: [Move]) -> Int {
  left_line = (dancers_in(:left, longest_row(formation.rows)) - 1) * formation.spacing.width
  dancing.pose_after(so_far).right + match half {
    :left => left_line - place * formation.spacing.width
    :right => left_line + starting_aisle(formation) + place * formation.spacing.width
  }
}
