// Reduces a phrase to a few numbers, and combines those without looking at its moves again.
import ./dancing
import ./moves { Beats, Direction, Foot, Length, Move, Travel }

// How far a dancer gets from her starting spot, toward each side.
pub data Ground { forward: Length = 0, right: Length = 0, back: Length = 0, left: Length = 0 }

pub data FreeFoot { at_start: Foot, at_end: Foot }

// Directions are those that the dancer had at the start of the phrase. The defaults are the summary
// of no moves at all.
pub data Summary {
  beats: Beats = 0,
  travel: Travel = Travel {},
  turn: Direction = :forward,
  ground: Ground = Ground {},
  free: FreeFoot? = none,  // none if the phrase uses neither foot
  joins_up: Bool = true,   // false if a move anywhere in it uses the foot that bears the weight
}

// The summary says just what one finds by dancing these moves one at a time.
pub spec fn describes(summary: Summary, dance: [Move]) -> Bool {
  pose = dancing.pose_after(dance)
  summary.beats == dancing.beats(dance)
    and summary.travel.right == pose.right
    and summary.travel.forward == pose.forward
    and summary.turn == pose.facing
    and summary.ground.forward == dancing.reach(dance, :forward)
    and summary.ground.right == dancing.reach(dance, :right)
    and summary.ground.back == dancing.reach(dance, :back)
    and summary.ground.left == dancing.reach(dance, :left)
    and summary.joins_up == dancing.is_danceable(dance)
    and match summary.free {
      some(free) => dancing.first_foot_used(dance) == free.at_start
        and dancing.weight_after(dance) == dancing.opposite(free.at_end)
      none => dancing.first_foot_used(dance) is none
    }
}

pub fn Ground.toward(self, side: Direction) -> Length {
  match side {
    :forward => @forward
    :right => @right
    :back => @back
    :left => @left
  }
}

pub fn Summary.of(move: Move) -> Summary {
  claim describes(result, [move])

  still = Summary { beats: move.beats }
  match move.action {
    :step(foot, travel) => Summary {
      ..still,
      travel,
      ground: Ground {
        forward: max(travel.forward, 0),
        right: max(travel.right, 0),
        back: max(-travel.forward, 0),
        left: max(-travel.right, 0),
      },
      free: FreeFoot { at_start: foot, at_end: foot.other() },
    }
    :touch(foot) => Summary { ..still, free: FreeFoot { at_start: foot, at_end: foot } }
    :turn(turn) => Summary { ..still, turn }
    :hold => still
  }
}

test "a step covers the ground that it crosses, and frees the other foot" {
  travel = Travel { right: -30, forward: 50 }
  expect Summary.of(Move { action: :step(:left, travel), beats: 100 }) == Summary {
    beats: 100,
    travel,
    ground: Ground { forward: 50, left: 30 },
    free: FreeFoot { at_start: :left, at_end: :right },
  }
}

test "a touch leaves its foot free" {
  expect Summary.of(Move { action: :touch(:left), beats: 50 })
    == Summary { beats: 50, free: FreeFoot { at_start: :left, at_end: :left } }
}
