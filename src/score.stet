// Summarizes each phrase in a file, and finds the wrong joins that are written in it.
import ./dancing
import ./dancing_laws
import ./halves { Halves }
import ./moves { Foot, Half, Move }
import ./phrase { Phrase }
import ./tree { JoinKind, Part, Place }
import ./written { Clash }
import ./written_laws

// `beats` is how far into the phrase it first comes.
pub data WrongJoin { place: Place, beats: Int, stumble: Stumble, kind: JoinKind }

// Who stumbles at a join, with the foot that they need, and have their weight on. That's the foot
// that's used in dancing the whole phrase, after every mirror and split around the join.
pub type Stumble = one_half(Half, Foot) | both_halves(left: Foot, right: Foot)

pub data TooLargeAt { place: Place }

spec fn dances_of(phrases: [Halves], half: Half) -> [[Move]] {
  phrases.map(phrase => phrase.of(half).dance)
}

spec fn which_are_in_halves(phrases: [Halves]) -> [Bool] {
  phrases.map(phrase => phrase.is_in_halves)
}

// The joins that are wrong for one half.
spec fn as_clashes(joins: [WrongJoin], half: Half) -> [Clash] {
  joins.flat_map(join => as_clash(join, half))
}

spec fn as_clash(join: WrongJoin, half: Half) -> [Clash] {
  foot = foot_of(join.stumble, half) else return []
  [Clash { place: join.place, beats: join.beats, foot, kind: join.kind }]
}

// There's none for a half that gets through the join.
spec fn foot_of(stumble: Stumble, half: Half) -> Foot? {
  match stumble {
    :one_half(who, foot) => if who == half { foot } else { none }
    :both_halves(left_foot, right_foot) => if half == :left { left_foot } else { right_foot }
  }
}

// How many of these joins aren't simply wrong for the whole group, on the same foot.
spec fn count_uneven(joins: [WrongJoin]) -> Int {
  joins.count(join => foot_of(join.stumble, :left) != foot_of(join.stumble, :right))
}

// Both lists have an item for each phrase.
pub data Score { phrases: List<Halves>, wrong_joins: List<List<WrongJoin>> }

// Each summary is that of its own phrase, written out in full for its own half.
pub spec fn Score.summarizes(self, bodies: [Part]) -> Bool {
  @phrases.size == bodies.size
    and which_are_in_halves(@phrases) == written.which_are_in_halves(bodies)
    and every half: Half { dances_of(@phrases, half) == written.dances(bodies, half) }
}

// Each phrase lists just the wrong joins that are written in it, with their halves, places, beats
// and feet.
pub spec fn Score.lists_wrong_joins_of(self, bodies: [Part]) -> Bool {
  @wrong_joins.size == bodies.size and every half: Half {
    every at, joins in @wrong_joins {
      as_clashes(joins, half)
        == written.clashes_of(bodies[at], written.dances(bodies[..at], half), half)
    }
  }
}

// In unison, a wrong join is listed once for everyone, and not for each half.
pub spec fn Score.lists_joins_in_unison_once(self) -> Bool {
  @wrong_joins.size == @phrases.size
    and every at, joins in @wrong_joins { @phrases[at].is_in_halves or count_uneven(joins) == 0 }
}

pub fn Score.of(bodies: [Part]) -> Score {
  // A file is only refused here if it's too large to count.
  claim succeeds == written.are_countable(bodies)

  claim if succeeds { result.summarizes(bodies) }
  claim if succeeds { result.lists_wrong_joins_of(bodies) }
  claim if succeeds { result.lists_joins_in_unison_once() }

  // Nobody is sent to a beat where nothing is wrong, or told of a foot that isn't bearing the
  // weight there.
  claim if succeeds {
    every half: Half {
      every at, joins in result.wrong_joins {
        every clash in as_clashes(joins, half) {
          written_laws.stumbles_after(result.phrases[at].of(half).dance, clash.beats, clash.foot)
        }
      }
    }
  }

  // A phrase that can't be danced always leads to a wrong join, in it or in a phrase that it names.
  claim if succeeds {
    every half: Half {
      every at, joins in result.wrong_joins {
        dancing.is_danceable(result.phrases[at].of(half).dance)
          or as_clashes(joins, half).size > 0
          or written_laws.borrows_a_stumble(bodies[at], written.dances(bodies[..at], half), half)
      }
    }
  }

  // A wrong join is listed if, and only if, some phrase can't be danced by some half.
  claim if succeeds {
    result.wrong_joins.all(joins => joins.is_empty()) == every phrase in result.phrases {
      dancing.is_danceable(phrase.left.dance) and dancing.is_danceable(phrase.right.dance)
    }
  }

  var phrases = List<Halves>(), wrong_joins = List<List<WrongJoin>>()
  for at, body in bodies {
    invariant dances_of(phrases, :left) == written.dances(bodies[..at], :left)
    invariant dances_of(phrases, :right) == written.dances(bodies[..at], :right)

    // The phrases so far are in halves just where they have a split.
    invariant which_are_in_halves(phrases) == written.which_are_in_halves(bodies[..at])

    proof written_laws.clashes_match_the_dance(body, dances_of(phrases, :left), :left)
    proof written_laws.clashes_match_the_dance(body, dances_of(phrases, :right), :right)
    var wrong = List<WrongJoin>()
    phrases.push(summarize(body, phrases, start: 0, Swaps {}, edit wrong))
    wrong_joins.push(wrong)
  }

  Score { phrases, wrong_joins }
}

// Whether the mirrors and splits around a part swap each half's feet.
data Swaps { left: Bool = false, right: Bool = false }

fn Swaps.mirrored(self) -> Swaps { Swaps { left: not @left, right: not @right } }

fn Swaps.split(self) -> Swaps { Swaps { ..self, right: not @right } }

// Summarizes a part that begins `start` beats into its phrase, and lists the wrong joins that are
// written in it. Those inside a phrase that it names aren't listed again.
fn summarize(
  part: Part,
  earlier: [Halves],
  start: Int,
  swaps: Swaps,
  edit wrong: List<WrongJoin>,
) -> Halves {
  spec lefts = dances_of(earlier, :left)
  spec rights = dances_of(earlier, :right)
  claim succeeds
    == (written.is_countable(part, lefts, :left) and written.is_countable(part, rights, :right))
  claim if succeeds { result.left.dance == written.moves_of(part, lefts, :left) }
  claim if succeeds { result.right.dance == written.moves_of(part, rights, :right) }
  claim if succeeds {
    result.is_in_halves == written.is_in_halves(part, which_are_in_halves(earlier))
  }

  claim if succeeds {
    as_clashes(wrong, :left)
      == as_clashes(old wrong, :left) + written.clashes_in(part, lefts, :left, start, swaps.left)
  }

  claim if succeeds {
    as_clashes(wrong, :right)
      == as_clashes(old wrong, :right)
        + written.clashes_in(part, rights, :right, start, swaps.right)
  }

  claim if succeeds and not result.is_in_halves and swaps.left == swaps.right {
    count_uneven(wrong) == count_uneven(old wrong)
  }

  // Nothing is listed for a part that can be danced.
  claim if succeeds and result.joins_up() { wrong.size == old wrong.size }

  // A part that can't be danced is listed, unless the fault may be in an earlier phrase.
  claim if succeeds and not result.joins_up() {
    wrong.size > old wrong.size or any phrase in earlier { not phrase.joins_up() }
  }

  claim wrong.size >= old wrong.size

  match part.shape {
    :move(move) => Halves.in_unison(Phrase.of(move))
    :named(position) => earlier[position]
    :sequence(parts) => {
      var done = Halves.in_unison(Phrase.empty())
      for at, next_part in parts {
        invariant done.left.dance
          == parts[..at].flat_map(each_part => written.moves_of(each_part, lefts, :left))
        invariant done.right.dance
          == parts[..at].flat_map(each_part => written.moves_of(each_part, rights, :right))
        invariant as_clashes(wrong, :left)
          == as_clashes(old wrong, :left)
            + written.clashes_among(parts[..at], lefts, :left, start, swaps.left)
        invariant as_clashes(wrong, :right)
          == as_clashes(old wrong, :right)
            + written.clashes_among(parts[..at], rights, :right, start, swaps.right)
        invariant done.is_in_halves
          or swaps.left != swaps.right
          or count_uneven(wrong) == count_uneven(old wrong)

        next = summarize(next_part, earlier, start + done.beats(), swaps, edit wrong)
        if wrong_join(done, next, next_part.place, start, swaps, :in_sequence) is some(join) {
          wrong.push(join)
        }

        proof start_is_countable(parts, at, lefts, :left)
        proof start_is_countable(parts, at, rights, :right)
        done = done.then(next) catch _ { fail TooLargeAt { place: next_part.place } }
      }

      done
    }
    :mirror(inner) => summarize(inner, earlier, start, swaps.mirrored(), edit wrong).mirrored()
    :split(inner) => summarize(inner, earlier, start, swaps.split(), edit wrong).split()
    :repeat(times, inner) => {
      once = summarize(inner, earlier, start, swaps, edit wrong)
      if times > 1 and wrong_join(once, once, part.place, start, swaps, :in_repeat) is some(join) {
        wrong.push(join)
      }

      once.repeated(times) catch _ { fail TooLargeAt { place: part.place } }
    }
  }
}

// Returns the join of `first`, which begins `start` beats into its phrase, to `next`, if it's wrong
// for either half.
fn wrong_join(
  first: Halves,
  next: Halves,
  place: Place,
  start: Int,
  swaps: Swaps,
  kind: JoinKind,
) -> WrongJoin? {
  left = wrong_foot(first.left, next.left, is_swapped: swaps.left)
  right = wrong_foot(first.right, next.right, is_swapped: swaps.right)
  stumble: Stumble = match (left, right) {
    (none, none) => return none
    (some(foot), none) => :one_half(:left, foot)
    (none, some(foot)) => :one_half(:right, foot)
    (some(left_foot), some(right_foot)) => :both_halves(left_foot, right_foot)
  }

  WrongJoin { place, beats: start + first.beats(), stumble, kind }
}

fn wrong_foot(first: Phrase, next: Phrase, is_swapped: Bool) -> Foot? {
  foot = try first.summary.wrong_foot(next.summary)
  if is_swapped { foot.other() } else { foot }
}

// If a sequence can be counted, so can all that's danced up to the end of one of its parts.
proof fn start_is_countable(parts: [Part], at: Int, earlier: [[Move]], half: Half) {
  require 0 <= at < parts.size

  spec whole = parts.flat_map(part => written.moves_of(part, earlier, half))
  spec so_far = parts[..at].flat_map(part => written.moves_of(part, earlier, half))
    + written.moves_of(parts[at], earlier, half)
  claim if dancing.is_countable(whole) { dancing.is_countable(so_far) }

  rest = parts[at + 1..].flat_map(part => written.moves_of(part, earlier, half))
  dancing_laws.start_is_countable(so_far, rest)
}
