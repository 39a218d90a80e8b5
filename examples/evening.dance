plaza 24m by 16m
rows 7, 8, 7
spacing 1.5m by 2m

vine = step R right, step L right, step R right, touch L
walk = step R forward, step L forward, step R forward, touch L
retreat = step L back, step R back, step L back, touch R
十字步 = step R forward left, step L back, step R right, step L

wall = vine, mirror vine, walk, retreat, repeat 2 十字步, turn left
routine jasmine = repeat 12 wall
