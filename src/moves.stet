// The single moves that routines are made of, and the units that they're measured in.

// Nested repeats can outgrow any machine number. This is as far as the program counts, and it
// leaves room to add a few such numbers in an Int.
pub const max_count = 1_000_000_000_000_000

pub type Length = Int where 0 <= it <= max_count             // in centimetres
pub type Distance = Int where -max_count <= it <= max_count  // in centimetres
pub type Beats = Int where 0 <= it <= max_count              // in hundredths of a beat

pub type Count = Int where 1 <= it <= max_count

// A length or a number of beats is above max_count.
pub data TooLarge {}

pub fn length(centimetres: i128) -> Length { Length.of(centimetres) else fail TooLarge {} }

pub type Foot = left | right

// The halves of the group, named as they face the front.
pub type Half = left | right

// The cases are in clockwise order, which `turned` relies on.
pub type Direction = forward | right | back | left

// A side of the floor for each half.
pub data Sides { left: Direction, right: Direction }

// Negative distances are to the left and to the back.
pub data Travel { right: Distance = 0, forward: Distance = 0 }

pub type Action =
  | step(Foot, Travel)  // puts the weight on this foot
  | touch(Foot)         // uses this foot, and leaves it free
  | turn(Direction)     // pivots to face this way, with no change of weight
  | stand               // puts the weight on both feet, so that either may be used next
  | hold

// A move's directions are the dancer's own, as she faces when she makes it.
pub data Move { action: Action, beats: Beats }

pub table Foot.other(self) -> Foot {
  :left  => :right
  :right => :left
}

// Returns the way that a dancer faces, if she faced this way and then made `turn`.
pub fn Direction.turned(self, turn: Direction) -> Direction {
  Direction.all[(Int(self) + Int(turn)) % 4]
}

// Swaps left and right. That's also the turn that undoes this one.
pub table Direction.mirrored(self) -> Direction {
  :forward => :forward
  :right   => :left
  :back    => :back
  :left    => :right
}

pub fn Sides.mirrored(self) -> Sides { Sides { left: @left.mirrored(), right: @right.mirrored() } }

pub fn Sides.split(self) -> Sides { Sides { ..self, right: @right.mirrored() } }

pub fn Travel.toward(self, side: Direction) -> Distance {
  match side {
    :forward => @forward
    :right => @right
    :back => -@forward
    :left => -@right
  }
}

expect Direction.left.turned(:left) == :back
expect Direction.right.turned(:left) == :forward
expect Travel { right: 3, forward: 4 }.toward(:left) == -3
