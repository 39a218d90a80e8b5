// Places a floor on the plaza, whether it was measured for a routine in unison or in halves.
import ./formation { Rectangle }
import ./moves { Length }
import ./slabs { Leeway, Slab }

// An area, and where the group starts in it: the longest row's left end is so far from the left
// edge, and the front row so far from the front edge.
pub data Floor { area: Rectangle, from_left: Length, from_front: Length }

pub type OnPlaza = no_plaza | fits(start: Floor) | too_big(plaza: Rectangle)

// The floor that a dance needs, and how that compares with the plaza.
pub data Fit { least: Floor, on_plaza: OnPlaza }

// Opposite sides have the same ground to spare, to within a centimetre.
spec fn is_centred(start: Floor, least: Floor) -> Bool {
  left = start.from_left - least.from_left
  front = start.from_front - least.from_front
  right = start.area.width - least.area.width - left
  back = start.area.depth - least.area.depth - front
  -1 <= right - left <= 1 and -1 <= back - front <= 1
}

// The start is centred. With slabs, each distance then moves to the nearest line that keeps the
// least floor on the plaza, if there is one.
pub spec fn is_placed(start: Floor, least: Floor, slab: Slab?) -> Bool {
  side = slab else return is_centred(start, least)
  is_moved(start.from_left, least.from_left, start.area.width - least.area.width, side)
    and is_moved(start.from_front, least.from_front, start.area.depth - least.area.depth, side)
}

spec fn is_moved(distance: Length, least: Length, spare: Int, slab: Slab) -> Bool {
  most = Length.of(least + spare) else return false
  slabs.is_nearest_line(distance, (least + most) / 2, Leeway { least, most }, slab)
}

// Each of the start's distances is on a line if the other's is.
pub spec fn is_on_lines_like(start: Floor, other: Floor, slab: Slab?) -> Bool {
  side = slab else return true
  (slabs.is_line(start.from_left, side) or not slabs.is_line(other.from_left, side))
    and (slabs.is_line(start.from_front, side) or not slabs.is_line(other.from_front, side))
}

pub fn Floor.fit_to(self, plaza: Rectangle?, slab: Slab?) -> Fit {
  area = plaza else return Fit { least: self, on_plaza: :no_plaza }
  if not @area.fits_in(area) { return Fit { least: self, on_plaza: :too_big(area) } }

  Fit { least: self, on_plaza: :fits(@placed_on(area, slab)) }
}

pub fn Floor.placed_on(self, plaza: Rectangle, slab: Slab?) -> Floor {
  require @area.fits_in(plaza)
  claim is_placed(result, self, slab)

  Floor {
    area: plaza,
    from_left: start_distance(@from_left, plaza.width - @area.width, slab),
    from_front: start_distance(@from_front, plaza.depth - @area.depth, slab),
  }
}

// Centres one of a start's distances in the ground that's to spare, and then moves it to a line.
fn start_distance(least: Length, spare: Length, slab: Slab?) -> Length {
  claim least <= result <= least + spare
  claim if slab is some(size) { is_moved(result, least, spare, size) }

  centred = least + spare / 2
  side = slab else return centred
  slabs.move_to_line(centred, Leeway { least, most: least + spare }, side)
}
