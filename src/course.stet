// Reduces a phrase to how far its halves get at the same moment, which is what decides the aisle.
// Their own summaries can't tell that, since each half may be farthest in at a different time.
import arrays
import ./dancing
import ./halves { Halves }
import ./moves { Count, Direction, Half, Move, Sides }
import ./score { Part, Phrase }
import ./together
import ./written

// Whatever comes before a phrase may turn either half, so it keeps a reach for each pair of sides.
pub type Course { pub readonly halves: Halves, reaches: Reaches, origin: Origin }
  claim every sides: Sides {
    @reaches.toward(sides) == together.reach(@halves.left.dance, @halves.right.dance, sides)
  }

  claim is_made_from(@halves.left.dance, @halves.right.dance, @origin)

// What a course was made from, so that a moment in it can be found without dancing up to it.
type Origin =
  | one_move_or_none
  | join(Frozen<Course>, Frozen<Course>)
  | mirror(Frozen<Course>)
  | split(Frozen<Course>)
  | repeat(Count, Frozen<Course>)

spec fn is_made_from(left: [Move], right: [Move], origin: Origin) -> Bool {
  match origin {
    :one_move_or_none => left.size <= 1
    :join(first, next) => left == first.halves.left.dance + next.halves.left.dance
      and right == first.halves.right.dance + next.halves.right.dance
    :mirror(inner) => left == dancing.mirrored(inner.halves.left.dance)
      and right == dancing.mirrored(inner.halves.right.dance)
    :split(inner) =>
      left == inner.halves.left.dance and right == dancing.mirrored(inner.halves.right.dance)
    :repeat(times, once) => times > 1
      and left == dancing.repeated(once.halves.left.dance, times)
      and right == dancing.repeated(once.halves.right.dance, times)
  }
}

type Reaches { by_side: [[Int; 4]; 4] }

fn Reaches.of(reach: fn(Sides) -> Int) -> Reaches {
  Reaches {
    by_side: arrays.map(
      Direction.all,
      left_side => arrays.map(Direction.all, right_side => reach(Sides {
        left: left_side,
        right: right_side,
      })),
    ),
  }
}

fn Reaches.toward(self, sides: Sides) -> Int { @by_side[Int(sides.left)][Int(sides.right)] }

// The most that the halves have gone toward these sides at any one time, added together.
pub fn Course.reach(self, sides: Sides) -> Int { @reaches.toward(sides) }

// How far they've gone toward these sides by the end, added together.
fn Course.gain(self, sides: Sides) -> Int { gain(@halves, sides) }

fn gain(both: Halves, sides: Sides) -> Int {
  both.left.summary.travel.toward(sides.left) + both.right.summary.travel.toward(sides.right)
}

// Returns what the halves call these sides, once they've made the phrase's turns.
fn Course.sides_after(self, sides: Sides) -> Sides {
  Sides {
    left: @halves.left.summary.side_after(sides.left),
    right: @halves.right.summary.side_after(sides.right),
  }
}

pub spec fn dances_of(courses: [Course], half: Half) -> [[Move]] {
  courses.map(course => course.halves.of(half).dance)
}

// Returns the course of each phrase in a file that has been scored.
pub fn of_phrases(bodies: [Part]) -> List<Course> {
  proved require written.are_countable(bodies)
  claim dances_of(result, :left) == written.dances(bodies, :left)
  claim dances_of(result, :right) == written.dances(bodies, :right)

  var courses = List<Course>()
  for at, body in bodies {
    invariant dances_of(courses, :left) == written.dances(bodies[..at], :left)
    invariant dances_of(courses, :right) == written.dances(bodies[..at], :right)

    course = of_part(body, courses) catch _ { panic("every phrase was counted") }
    courses.push(course)
  }

  courses
}

fn of_part(part: Part, earlier: [Course]) -> Course {
  spec lefts = dances_of(earlier, :left)
  spec rights = dances_of(earlier, :right)
  claim if succeeds {
    result.halves.left.dance == written.moves_of(part, lefts, :left)
  }

  claim if succeeds {
    result.halves.right.dance == written.moves_of(part, rights, :right)
  }

  match part.shape {
    :move(move) => Course.of(move)
    :named(position) => earlier[position]
    :sequence(parts) => {
      var done = Course.empty()
      for at, next in parts {
        invariant done.halves.left.dance
          == parts[..at].flat_map(each_part => written.moves_of(each_part, lefts, :left))
        invariant done.halves.right.dance
          == parts[..at].flat_map(each_part => written.moves_of(each_part, rights, :right))

        done = done.then(of_part(next, earlier))
      }

      done
    }
    :mirror(inner) => of_part(inner, earlier).mirrored()
    :split(inner) => of_part(inner, earlier).split()
    :repeat(times, inner) => of_part(inner, earlier).repeated(times)
  }
}

fn Course.empty() -> Course {
  Course {
    halves: Halves.in_unison(Phrase.empty()),
    reaches: Reaches.of(_ => 0),
    origin: :one_move_or_none,
  }
}

fn Course.of(move: Move) -> Course {
  both = Halves.in_unison(Phrase.of(move))
  Course {
    halves: both,
    reaches: Reaches.of(sides => max(gain(both, sides), 0)),
    origin: :one_move_or_none,
  }
}

fn Course.then(self, next: Course) -> Course {
  Course {
    halves: @halves.then(next.halves),
    reaches: Reaches.of(
      sides => max(@reach(sides), @gain(sides) + next.reach(@sides_after(sides)))
    ),
    origin: :join(Frozen.of(self), Frozen.of(next)),
  }
}

fn Course.mirrored(self) -> Course {
  Course {
    halves: @halves.mirrored(),
    reaches: Reaches.of(sides => @reach(sides.mirrored())),
    origin: :mirror(Frozen.of(self)),
  }
}

fn Course.split(self) -> Course {
  Course {
    halves: @halves.split(),
    reaches: Reaches.of(sides => @reach(sides.split())),
    origin: :split(Frozen.of(self)),
  }
}

// This works by doubling, as Summary.repeated does. The doublings aren't kept, to save memory.
fn Course.repeated(self, times: Count) -> Course {
  claim if succeeds {
    result.halves.left.dance == dancing.repeated(@halves.left.dance, times)
      and result.halves.right.dance == dancing.repeated(@halves.right.dance, times)
  }

  if times == 1 { return self }

  half = @repeated(times / 2)
  doubled = half.then(half)
  whole = if times % 2 == 0 { doubled } else { doubled.then(self) }
  Course { ..whole, origin: :repeat(times, Frozen.of(self)) }
}

// Returns the beats to the end of the first move at which the halves have gone more than `room`
// toward these sides. It's a loop because a chain of names can be too deep for the stack.
pub fn Course.beats_until(self, sides: Sides, room: Int) -> Int {
  require 0 <= room < @reach(sides)
  claim result == together.beats_until(@halves.left.dance, @halves.right.dance, sides, room)

  // The move is in `part`. The others are as they stand when that begins.
  var part = Frozen.of(self), own_sides = sides, room_left = room, beats = 0
  loop {
    match part.origin {
      :one_move_or_none => return beats + part.halves.beats()
      :join(first, next) => if first.reach(own_sides) > room_left {
        part = first
      } else {
        beats += first.halves.beats()
        room_left -= first.gain(own_sides)
        own_sides = first.sides_after(own_sides)
        part = next
      }
      :mirror(inner) => {
        own_sides = own_sides.mirrored()
        part = inner
      }
      :split(inner) => {
        own_sides = own_sides.split()
        part = inner
      }
      :repeat(times, once) => {
        halved = (once.repeated(times / 2).then(once.repeated(times - times / 2))) catch _ {
          panic("the whole repeat was counted")
        }

        part = Frozen.of(halved)
      }
    }
  }
}
