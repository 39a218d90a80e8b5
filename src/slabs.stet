// Moves a distance to a line between paving slabs, which is at a multiple of their side.
import ./moves { Length }

pub type Slab = Length where it >= 1  // the side of one slab

// The distances from an edge at which the group can start, and stay on its ground.
pub data Leeway { least: Length, most: Length }

fn Leeway.has(self, distance: Int) -> Bool { @least <= distance <= @most }

// Of the lines within the leeway, `distance` is the nearest to `wanted`, and the smaller of two
// that are as near. If there's no such line, it's `wanted` itself.
pub spec fn is_nearest_line(distance: Int, wanted: Int, leeway: Leeway, slab: Slab) -> Bool {
  leeway.least <= distance <= leeway.most
    and (is_line(distance, slab) or distance == wanted)
    and every line in leeway.least..=leeway.most {
      if is_line(line, slab) {
        is_line(distance, slab) and not is_better(line, distance, wanted)
      }
    }
}

pub spec fn is_line(distance: Int, slab: Slab) -> Bool { distance % slab == 0 }

spec fn is_better(line: Int, other: Int, wanted: Int) -> Bool {
  ((line - wanted).abs(), line) < ((other - wanted).abs(), other)
}

// Returns `wanted` if no line is within the leeway.
pub fn move_to_line(wanted: Length, leeway: Leeway, slab: Slab) -> Length {
  require leeway.has(wanted)
  claim is_nearest_line(result, wanted, leeway, slab)

  before = wanted - wanted % slab
  after = before + slab
  (nearer, farther) = if wanted - before <= after - wanted {
    (before, after)
  } else {
    (after, before)
  }

  if leeway.has(nearer) { nearer } else if leeway.has(farther) { farther } else { wanted }
}
