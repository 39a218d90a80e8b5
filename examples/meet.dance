rows 4, 5
aisle 4m
vine = step R right, step L right, step R right, touch L
routine meet = split vine, mirror split vine, stand
