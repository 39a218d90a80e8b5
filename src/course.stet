// Reduces a phrase to how far its halves get at the same moment, which is what decides the aisle.
// Their own summaries can't tell that, since each half may be farthest in at a different time.
import arrays
import ./dancing
import ./halves { Halves }
import ./moves { Count, Direction, Move, Sides }
import ./score { Phrase }
import ./together

// Whatever comes before a phrase may turn either half, so it keeps a reach for each pair of sides.
pub type Course { pub readonly halves: Halves, reaches: Reaches }
  claim every sides: Sides {
    @reaches.toward(sides) == together.reach(@halves.left.dance, @halves.right.dance, sides)
  }

type Reaches { by_side: [[Int; 4]; 4] }

fn Reaches.of(reach: fn(Sides) -> Int) -> Reaches {
  Reaches {
    by_side: arrays.map(
      Direction.all,
      left_side => arrays.map(Direction.all, right_side => reach(Sides {
        left: left_side,
        right: right_side,
      })),
    ),
  }
}

fn Reaches.toward(self, sides: Sides) -> Int { @by_side[Int(sides.left)][Int(sides.right)] }

// The most that the halves have gone toward these sides at any one time, added together.
pub fn Course.reach(self, sides: Sides) -> Int { @reaches.toward(sides) }

// How far they've gone toward these sides by the end, added together.
pub fn Course.gain(self, sides: Sides) -> Int { gain(@halves, sides) }

fn gain(both: Halves, sides: Sides) -> Int {
  both.left.summary.travel.toward(sides.left) + both.right.summary.travel.toward(sides.right)
}

// Returns what the halves call these sides, once they've made the phrase's turns.
pub fn Course.sides_after(self, sides: Sides) -> Sides {
  Sides {
    left: @halves.left.summary.side_after(sides.left),
    right: @halves.right.summary.side_after(sides.right),
  }
}

pub fn Course.empty() -> Course {
  Course { halves: Halves.in_unison(Phrase.empty()), reaches: Reaches.of(_ => 0) }
}

pub fn Course.of(move: Move) -> Course {
  both = Halves.in_unison(Phrase.of(move))
  Course { halves: both, reaches: Reaches.of(sides => max(gain(both, sides), 0)) }
}

pub fn Course.then(self, next: Course) -> Course {
  Course {
    halves: @halves.then(next.halves),
    reaches: Reaches.of(
      sides => max(@reach(sides), @gain(sides) + next.reach(@sides_after(sides)))
    ),
  }
}

pub fn Course.mirrored(self) -> Course {
  Course { halves: @halves.mirrored(), reaches: Reaches.of(sides => @reach(sides.mirrored())) }
}

pub fn Course.split(self) -> Course {
  Course { halves: @halves.split(), reaches: Reaches.of(sides => @reach(sides.split())) }
}

// This works by doubling, as Summary.repeated does.
pub fn Course.repeated(self, times: Count) -> Course {
  claim if succeeds {
    result.halves.left.dance == dancing.repeated(@halves.left.dance, times)
      and result.halves.right.dance == dancing.repeated(@halves.right.dance, times)
  }

  if times == 1 { return self }

  half = @repeated(times / 2)
  doubled = half.then(half)
  if times % 2 == 0 { doubled } else { doubled.then(self) }
}
