const plenty = Leeway { least: 0, most: 1000 }

test "a distance moves to the nearest line, and to the smaller from halfway" {
  expect move_to_line(each(0..=30), plenty, 60) == 0
  expect move_to_line(each(31, 60, 90), plenty, 60) == 60
  expect move_to_line(91, plenty, 60) == 120
}

test "a slab with an odd side has no halfway" {
  expect move_to_line(22, plenty, 45) == 0
  expect move_to_line(23, plenty, 45) == 45
}

test "a line may be at either end of the leeway, but not a centimetre beyond" {
  expect move_to_line(70, Leeway { least: 60, most: 80 }, 60) == 60
  expect move_to_line(70, Leeway { least: 61, most: 80 }, 60) == 70
  expect move_to_line(110, Leeway { least: 100, most: 120 }, 60) == 120
  expect move_to_line(110, Leeway { least: 101, most: 119 }, 60) == 110
}

test "halfway takes the larger line if only that is within the leeway" {
  expect move_to_line(90, Leeway { least: 61, most: 120 }, 60) == 120
}
