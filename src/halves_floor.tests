import ./moves { TooLarge }
import ./notation
import ./score { Score }

// With no margin, and a metre between neighbours and between rows.
fn floor_for(settings: Str, routine: Str) -> Floor {
  sheet = notation.parse("margin 0m\nspacing 1m by 1m\n{settings}\na = {routine}")
  needed(Score.of(sheet.phrases.values().map(found => found.body)).phrases[0], sheet.formation)
}

fn at(from_left: Int, from_front: Int, width: Int, depth: Int) -> Floor {
  Floor { area: Rectangle { width, depth }, from_left, from_front }
}

test "the aisle is the spacing between neighbours, unless it's given" {
  expect floor_for("rows 4", "split hold") == at(0, 0, 300, 0)
  expect floor_for("rows 4\naisle 5m", "split hold") == at(0, 0, 700, 0)
}

test "an odd dancer goes to the left half" {
  // The right half's one dancer crosses to a metre beyond the left half's two.
  expect floor_for("rows 3", "split step R right 3m") == at(100, 0, 500, 0)
}

test "the right half needs no ground for the rows that it has nobody in" {
  expect floor_for("rows 1, 2, 1", "turn right, split step R right 1m") == at(0, 0, 100, 300)
  expect floor_for("rows 1, 2, 1", "turn right, split step R left 1m") == at(0, 100, 100, 300)
  expect floor_for("rows 2, 1, 2", "turn right, split step R left 1m") == at(0, 100, 100, 400)
}

test "rows of one have no right half" {
  expect floor_for("rows 1, 1", "split hold") fails EmptyHalf {}
}

test "a floor that's too large to count fails" {
  expect floor_for("rows 3\naisle 10000000000000m", "split hold") fails TooLarge {}
}
