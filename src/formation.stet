// The settings that every routine in a file shares: how the group stands, and how close is too
// close.
import ./moves { Count, Length }
import ./slabs { Slab }

// Width runs along the rows, and depth from the front row to the back.
pub data Rectangle { width: Length, depth: Length }

pub fn Rectangle.fits_in(self, other: Rectangle) -> Bool {
  @width <= other.width and @depth <= other.depth
}

// How many dancers each row has, from the front. In unison, each row is centred on the longest.
pub type Rows = List<Count> where it.size > 0

pub data Formation {
  rows: Rows = [1],
  spacing: Rectangle = Rectangle { width: 150, depth: 150 },  // between neighbours, and rows
  margin: Length = 50,  // kept clear on every side of a dancer, for her arms and her free foot
  aisle: Length? = none,  // between the halves, for a routine that has them
  slab: Slab? = none,  // the rows start on the lines between such slabs, where there's room
}

pub fn Formation.aisle_at_start(self) -> Length { @aisle else @spacing.width }

// The closest that two dancers may be. Even with no margin, they can't share a spot.
pub fn Formation.least_gap(self) -> Int { max(2 * @margin, 1) }
