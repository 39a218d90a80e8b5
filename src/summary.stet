// Reduces a phrase to a few numbers, and combines those without looking at its moves again.
import ./dancing
import ./dancing_laws
import ./moves { Beats, Count, Direction, Distance, Foot, Length, Move, TooLarge, Travel }

// How far a dancer gets from her starting spot, toward each side.
pub data Ground { forward: Length = 0, right: Length = 0, back: Length = 0, left: Length = 0 }

// Where there's none, the phrase begins or ends with a stand, and either foot will do.
pub data FreeFoot { at_start: Foot?, at_end: Foot? }

// Directions are those that the dancer had at the start of the phrase. The defaults are the summary
// of no moves at all.
pub data Summary {
  beats: Beats = 0,
  travel: Travel = Travel {},
  turn: Direction = :forward,
  ground: Ground = Ground {},
  free: FreeFoot? = none,  // none if the phrase leaves the weight where it was
  joins_up: Bool = true,   // false if a move anywhere in it uses the foot that bears the weight
}

// The summary says just what one finds by dancing these moves one at a time.
pub spec fn describes(summary: Summary, dance: [Move]) -> Bool {
  pose = dancing.pose_after(dance)
  summary.beats == dancing.beats(dance)
    and summary.travel.right == pose.right
    and summary.travel.forward == pose.forward
    and summary.turn == pose.facing
    and summary.ground.forward == dancing.reach(dance, :forward)
    and summary.ground.right == dancing.reach(dance, :right)
    and summary.ground.back == dancing.reach(dance, :back)
    and summary.ground.left == dancing.reach(dance, :left)
    and summary.joins_up == dancing.is_danceable(dance)
    and match summary.free {
      some(free) => dancing.sets_weight(dance)
        and dancing.first_foot_used(dance) == free.at_start
        and dancing.weight_after(dance) == dancing.opposite_if_any(free.at_end)
      none => not dancing.sets_weight(dance)
    }
}

pub fn Ground.toward(self, side: Direction) -> Length {
  match side {
    :forward => @forward
    :right => @right
    :back => @back
    :left => @left
  }
}

pub fn Summary.of(move: Move) -> Summary {
  claim describes(result, [move])

  still = Summary { beats: move.beats }
  match move.action {
    :step(foot, travel) => Summary {
      ..still,
      travel,
      ground: Ground {
        forward: max(travel.forward, 0),
        right: max(travel.right, 0),
        back: max(-travel.forward, 0),
        left: max(-travel.right, 0),
      },
      free: FreeFoot { at_start: foot, at_end: foot.other() },
    }
    :touch(foot) => Summary { ..still, free: FreeFoot { at_start: foot, at_end: foot } }
    :turn(turn) => Summary { ..still, turn }
    :stand => Summary { ..still, free: FreeFoot { at_start: none, at_end: none } }
    :hold => still
  }
}

// Returns the foot that `next` starts with, if that foot bears the weight after this phrase.
pub fn Summary.wrong_foot(self, next: Summary) -> Foot? {
  needed = try (try next.free).at_start
  if (try @free).at_end == needed.other() { needed } else { none }
}

// Returns the summary of this phrase followed by `next`.
pub fn Summary.then(self, next: Summary) -> Summary {
  Summary {
    beats: Beats.of(@beats + next.beats) else fail TooLarge {},
    travel: Travel { right: @end_of(next, :right), forward: @end_of(next, :forward) },
    turn: @turn.turned(next.turn),
    ground: Ground {
      forward: @reach_with(next, :forward),
      right: @reach_with(next, :right),
      back: @reach_with(next, :back),
      left: @reach_with(next, :left),
    },
    free: free_across(@free, next.free),
    joins_up: @joins_up and next.joins_up and @wrong_foot(next) is none,
  }
}

// Returns what the dancer calls this side, once she has made the phrase's turn.
pub fn Summary.side_after(self, side: Direction) -> Direction { side.turned(@turn.mirrored()) }

fn Summary.end_of(self, next: Summary, side: Direction) -> Distance {
  Distance.of(@travel.toward(side) + next.travel.toward(@side_after(side))) else fail TooLarge {}
}

fn Summary.reach_with(self, next: Summary, side: Direction) -> Length {
  reach_of_next = @travel.toward(side) + next.ground.toward(@side_after(side))
  Length.of(max(@ground.toward(side), reach_of_next)) else fail TooLarge {}
}

fn free_across(first: FreeFoot?, next: FreeFoot?) -> FreeFoot? {
  before = first else return next
  after = next else return first
  FreeFoot { at_start: before.at_start, at_end: after.at_end }
}

// Joining two summaries gives the summary of the joined moves, unless that's too large to count.
pub proof fn joining_is_exact(a: Summary, b: Summary, first: [Move], next: [Move]) {
  require describes(a, first), describes(b, next)

  claim if a.then(b) returns joined { describes(joined, first + next) }
  claim (a.then(b) succeeds) == dancing.is_countable(first + next)
  claim (a.wrong_foot(b) is not none) == dancing.clashes(first, next)

  dancing_laws.pose_of_join(first, next)
  dancing_laws.feet_of_join(first, next)
  dancing_laws.reach_of_join(first, next, :forward)
  dancing_laws.reach_of_join(first, next, :right)
  dancing_laws.reach_of_join(first, next, :back)
  dancing_laws.reach_of_join(first, next, :left)
}

// Returns the summary of this phrase with left and right swapped, in feet, travel and turns.
pub fn Summary.mirrored(self) -> Summary {
  claim never panics

  Summary {
    ..self,
    travel: Travel { ..@travel, right: -@travel.right },
    turn: @turn.mirrored(),
    ground: Ground { ..@ground, right: @ground.left, left: @ground.right },
    free: @free.map(free => FreeFoot {
      at_start: free.at_start.map(foot => foot.other()),
      at_end: free.at_end.map(foot => foot.other()),
    }),
  }
}

// Mirroring a summary gives the summary of the mirrored moves.
pub proof fn mirroring_is_exact(summary: Summary, dance: [Move]) {
  require describes(summary, dance)

  claim describes(summary.mirrored(), dancing.mirrored(dance))

  dancing_laws.mirror_image(dance)
}

// Mirroring a phrase twice gives back exactly the same summary.
pub proof fn mirroring_twice_changes_nothing(summary: Summary) {
  claim summary.mirrored().mirrored() == summary
}

// Returns the summary of this phrase danced so many times running. It works by doubling, so no
// count takes more than a hundred joins. `dance` is there for the claims alone.
pub fn Summary.repeated(self, times: Count, dance: ProofOnly<List<Move>>) -> Summary {
  proved require describes(self, dance)
  claim if succeeds { describes(result, dancing.repeated(dance, times)) }
  claim succeeds == dancing.is_countable(dancing.repeated(dance, times))

  if times == 1 { return self }

  spec half_dance = dancing.repeated(dance, times / 2)
  proof dancing_laws.repeats_add_up(dance, times / 2, times / 2)
  proof dancing_laws.start_is_countable(half_dance, half_dance)
  proof dancing_laws.start_is_countable(half_dance + half_dance, dance)
  half = @repeated(times / 2, dance)
  proof joining_is_exact(half, half, half_dance, half_dance)
  doubled = half.then(half)
  proof joining_is_exact(doubled, self, half_dance + half_dance, dance)
  if times % 2 == 0 { doubled } else { doubled.then(self) }
}
