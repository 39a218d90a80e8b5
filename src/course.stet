// Reduces a phrase to how far its halves get at the same moment, which is what decides the aisle.
// Their own summaries can't tell that, since each half may be farthest in at a different time.
import ./dancing
import ./dancing_laws
import ./halves { Halves }
import ./moves { Count, Direction, Half, Move, Sides }
import ./phrase { Phrase }
import ./together
import ./together_laws
import ./tree { Part }
import ./written

// Whatever comes before a phrase may turn either half, so it keeps a reach for each pair of sides.
pub type Course { pub readonly halves: Halves, reaches: Reaches, origin: Origin }
  claim every sides: Sides {
    @reaches.toward(sides) == together.reach(@halves.left.dance, @halves.right.dance, sides)
  }

  claim is_made_from(@halves.left.dance, @halves.right.dance, @origin)

pub spec fn Course.left(self) -> [Move] { @halves.left.dance }

pub spec fn Course.right(self) -> [Move] { @halves.right.dance }

// What a course was made from, so that a moment in it can be found without dancing up to it.
type Origin =
  | one_move_or_none
  | join(Frozen<Course>, Frozen<Course>)
  | mirror(Frozen<Course>)
  | split(Frozen<Course>)
  | repeat(Count, Frozen<Course>)

spec fn is_made_from(left: [Move], right: [Move], origin: Origin) -> Bool {
  match origin {
    :one_move_or_none => left.size <= 1
    :join(first, next) =>
      left == first.left() + next.left() and right == first.right() + next.right()
    :mirror(inner) =>
      left == dancing.mirrored(inner.left()) and right == dancing.mirrored(inner.right())
    :split(inner) => left == inner.left() and right == dancing.mirrored(inner.right())
    :repeat(times, once) => times > 1
      and left == dancing.repeated(once.left(), times)
      and right == dancing.repeated(once.right(), times)
  }
}

type Reaches { by_side: [[Int; 4]; 4] }

fn Reaches.of(reach: fn(Sides) -> Int) -> Reaches {
  Reaches { by_side: for_each_side(left => for_each_side(right => reach(Sides { left, right }))) }
}

// These are in the order of Direction's cases.
fn for_each_side<T>(value: fn(Direction) -> T) -> [T; 4] {
  [value(:forward), value(:right), value(:back), value(:left)]
}

fn Reaches.toward(self, sides: Sides) -> Int { @by_side[Int(sides.left)][Int(sides.right)] }

// The most that the halves have gone toward these sides at any one time, added together.
pub fn Course.reach(self, sides: Sides) -> Int {
  claim result == together.reach(@left(), @right(), sides)
  claim 0 <= result <= 2 * moves.max_count

  @reaches.toward(sides)
}

// How far they've gone toward these sides by the end, added together.
fn Course.gain(self, sides: Sides) -> Int {
  claim result == together.gain(@left(), @right(), sides)

  gain(@halves, sides)
}

fn gain(both: Halves, sides: Sides) -> Int {
  both.left.summary.travel.toward(sides.left) + both.right.summary.travel.toward(sides.right)
}

// Returns what the halves call these sides, once they've made the phrase's turns.
fn Course.sides_after(self, sides: Sides) -> Sides {
  claim result == together_laws.own_sides(@left(), @right(), sides)

  Sides {
    left: @halves.left.summary.side_after(sides.left),
    right: @halves.right.summary.side_after(sides.right),
  }
}

pub spec fn dances_of(courses: [Course], half: Half) -> [[Move]] {
  courses.map(course => course.halves.of(half).dance)
}

// Returns the course of each phrase in a file that has been scored.
pub fn of_phrases(bodies: [Part]) -> List<Course> {
  proved require written.are_countable(bodies)
  claim dances_of(result, :left) == written.dances(bodies, :left)
  claim dances_of(result, :right) == written.dances(bodies, :right)

  var courses = List<Course>()
  for at, body in bodies {
    invariant dances_of(courses, :left) == written.dances(bodies[..at], :left)
    invariant dances_of(courses, :right) == written.dances(bodies[..at], :right)

    course = of_part(body, courses) catch _ { panic("every phrase was counted") }
    courses.push(course)
  }

  courses
}

fn of_part(part: Part, earlier: [Course]) -> Course {
  spec lefts = dances_of(earlier, :left)
  spec rights = dances_of(earlier, :right)
  claim if succeeds { result.left() == written.moves_of(part, lefts, :left) }
  claim if succeeds { result.right() == written.moves_of(part, rights, :right) }

  match part.shape {
    :move(move) => Course.of(move)
    :named(position) => earlier[position]
    :sequence(parts) => {
      var done = Course.empty()
      for at, next in parts {
        invariant done.left()
          == parts[..at].flat_map(each_part => written.moves_of(each_part, lefts, :left))
        invariant done.right()
          == parts[..at].flat_map(each_part => written.moves_of(each_part, rights, :right))

        done = done.then(of_part(next, earlier))
      }

      done
    }
    :mirror(inner) => of_part(inner, earlier).mirrored()
    :split(inner) => of_part(inner, earlier).split()
    :repeat(times, inner) => of_part(inner, earlier).repeated(times)
  }
}

fn Course.empty() -> Course {
  Course {
    halves: Halves.in_unison(Phrase.empty()),
    reaches: Reaches.of(_ => 0),
    origin: :one_move_or_none,
  }
}

fn Course.of(move: Move) -> Course {
  both = Halves.in_unison(Phrase.of(move))
  Course {
    halves: both,
    reaches: Reaches.of(sides => max(gain(both, sides), 0)),
    origin: :one_move_or_none,
  }
}

fn Course.then(self, next: Course) -> Course {
  claim if succeeds {
    result.left() == @left() + next.left() and result.right() == @right() + next.right()
  }

  Course {
    halves: @halves.then(next.halves),
    reaches: Reaches.of(sides => @reach_with(next, sides)),
    origin: :join(Frozen.of(self), Frozen.of(next)),
  }
}

fn Course.reach_with(self, next: Course, sides: Sides) -> Int {
  claim never panics
  claim result == together.reach(@left() + next.left(), @right() + next.right(), sides)

  proof together_laws.reach_of_join(@left(), @right(), next.left(), next.right(), sides)
  max(@reach(sides), @gain(sides) + next.reach(@sides_after(sides)))
}

fn Course.mirrored(self) -> Course {
  prove every sides: Sides {
    together.reach(dancing.mirrored(@left()), dancing.mirrored(@right()), sides)
      == @reach(sides.mirrored())
  } by {
    together_laws.mirror_of_both(@left(), @right(), sides, 0)
  }

  Course {
    halves: @halves.mirrored(),
    reaches: Reaches.of(sides => @reach(sides.mirrored())),
    origin: :mirror(Frozen.of(self)),
  }
}

fn Course.split(self) -> Course {
  prove every sides: Sides {
    together.reach(@left(), dancing.mirrored(@right()), sides) == @reach(sides.split())
  } by {
    together_laws.mirror_of_right(@left(), @right(), sides, 0)
  }

  Course {
    halves: @halves.split(),
    reaches: Reaches.of(sides => @reach(sides.split())),
    origin: :split(Frozen.of(self)),
  }
}

// This works by doubling, as Summary.repeated does. The doublings aren't kept, to save memory.
fn Course.repeated(self, times: Count) -> Course {
  claim if succeeds {
    result.left() == dancing.repeated(@left(), times)
      and result.right() == dancing.repeated(@right(), times)
  }

  if times == 1 { return self }

  proof dancing_laws.repeats_add_up(@left(), times / 2, times / 2)
  proof dancing_laws.repeats_add_up(@right(), times / 2, times / 2)
  half = @repeated(times / 2)
  doubled = half.then(half)
  whole = if times % 2 == 0 { doubled } else { doubled.then(self) }
  Course { ..whole, origin: :repeat(times, Frozen.of(self)) }
}

// Returns the beats to the end of the first move at which the halves have gone more than `room`
// toward these sides. It's a loop because a chain of names can be too deep for the stack.
pub fn Course.beats_until(self, sides: Sides, room: Int) -> Int {
  require 0 <= room < @reach(sides)
  claim result == together.beats_until(@left(), @right(), sides, room)

  // The move is in `part`. The others are as they stand when that begins.
  var part = Frozen.of(self), own_sides = sides, room_left = room, beats = 0
  loop {
    invariant 0 <= room_left < together.reach(part.left(), part.right(), own_sides)
    invariant together.beats_until(@left(), @right(), sides, room)
      == beats + together.beats_until(part.left(), part.right(), own_sides, room_left)

    match part.origin {
      :one_move_or_none => return beats + part.halves.beats()
      :join(first, next) => {
        proof together_laws.reach_of_join(
          first.left(),
          first.right(),
          next.left(),
          next.right(),
          own_sides,
        )
        proof together_laws.beats_until_in_join(
          first.left(),
          first.right(),
          next.left(),
          next.right(),
          own_sides,
          room_left,
        )
        if first.reach(own_sides) > room_left {
          part = first
        } else {
          beats += first.halves.beats()
          room_left -= first.gain(own_sides)
          own_sides = first.sides_after(own_sides)
          part = next
        }
      }
      :mirror(inner) => {
        proof together_laws.mirror_of_both(inner.left(), inner.right(), own_sides, room_left)
        own_sides = own_sides.mirrored()
        part = inner
      }
      :split(inner) => {
        proof together_laws.mirror_of_right(inner.left(), inner.right(), own_sides, room_left)
        own_sides = own_sides.split()
        part = inner
      }
      :repeat(times, once) => {
        proof dancing_laws.repeats_add_up(once.left(), times / 2, times - times / 2)
        proof dancing_laws.repeats_add_up(once.right(), times / 2, times - times / 2)
        halved = (once.repeated(times / 2).then(once.repeated(times - times / 2))) catch _ {
          panic("the whole repeat was counted")
        }

        part = Frozen.of(halved)
      }
    }
  }
}
