// What it means for dancers to keep apart, at the places that the floor is measured for. Like
// dancing.stet, none of this is built, and it calls none of the code that it judges.
import ./formation { Formation }
import ./moves { Half, Move }
import ./positions { across, behind, dancers_in, twice_across }

// A place counts from the row's left end in unison, and outward from the aisle in halves.
pub spec data Dancer { row: Int, place: Int }

pub spec fn least_gap(formation: Formation) -> Int { max(2 * formation.margin, 1) }

// No two dancers are closer than the least gap, after these moves in unison.
pub spec fn in_unison(formation: Formation, so_far: [Move]) -> Bool {
  every one: Dancer {
    every other: Dancer {
      if one != other and is_in_rows(one, formation) and is_in_rows(other, formation) {
        sideways = twice_across(formation, one.row, one.place, so_far)
          - twice_across(formation, other.row, other.place, so_far)
        deep = behind(formation, one.row, so_far) - behind(formation, other.row, so_far)
        sideways.abs() >= 2 * least_gap(formation) or deep.abs() >= least_gap(formation)
      }
    }
  }
}

// No two dancers in this half are closer than the least gap, after it has made these moves.
pub spec fn within(half: Half, formation: Formation, so_far: [Move]) -> Bool {
  every one: Dancer {
    every other: Dancer {
      if one != other and is_in_half(one, half, formation) and is_in_half(other, half, formation) {
        sideways =
          across(formation, half, one.place, so_far) - across(formation, half, other.place, so_far)
        deep = behind(formation, one.row, so_far) - behind(formation, other.row, so_far)
        sideways.abs() >= least_gap(formation) or deep.abs() >= least_gap(formation)
      }
    }
  }
}

// Everyone in the right half is at least the least gap to the right of everyone in the left half,
// whatever rows they're in. So they can't have passed each other on the way there.
pub spec fn across_the_aisle(formation: Formation, left: [Move], right: [Move]) -> Bool {
  every one: Dancer {
    every other: Dancer {
      if is_in_half(one, :left, formation) and is_in_half(other, :right, formation) {
        across(formation, :right, other.place, right) - across(formation, :left, one.place, left)
          >= least_gap(formation)
      }
    }
  }
}

spec fn is_in_rows(dancer: Dancer, formation: Formation) -> Bool {
  0 <= dancer.place < (formation.rows.get(dancer.row) else 0)
}

spec fn is_in_half(dancer: Dancer, half: Half, formation: Formation) -> Bool {
  0 <= dancer.place < dancers_in(half, formation.rows.get(dancer.row) else 0)
}
