// What a written phrase means: the moves that it stands for, and the joins in it that are wrong.
// Like dancing.stet, none of this is built, and it calls none of the code that it judges.
import ./dancing
import ./moves { Foot, Half, Move }
import ./tree { JoinKind, Part, Place }

// Every move that one half makes in a part, written out in full. `earlier` has that half's moves in
// each phrase above it.
pub spec fn moves_of(part: Part, earlier: [[Move]], half: Half) -> [Move] {
  match part.shape {
    :move(move) => [move]
    :named(position) => earlier.get(position) else []
    :sequence(parts) => parts.flat_map(each_part => moves_of(each_part, earlier, half))
    :mirror(inner) => dancing.mirrored(moves_of(inner, earlier, half))
    :split(inner) => match half {
      :left => moves_of(inner, earlier, half)
      :right => dancing.mirrored(moves_of(inner, earlier, half))
    }
    :repeat(times, inner) => dancing.repeated(moves_of(inner, earlier, half), times)
  }
}

// The moves that one half makes in each phrase of a file.
pub spec fn dances(bodies: [Part], half: Half) -> [[Move]] {
  claim result.size == bodies.size

  last = bodies.last() else return []
  earlier = dances(bodies[..bodies.size - 1], half)
  earlier + [moves_of(last, earlier, half)]
}

// A part is in halves if it has a split, directly or through a name. `earlier` says which phrases
// above it are.
pub spec fn is_in_halves(part: Part, earlier: [Bool]) -> Bool {
  match part.shape {
    :move(_) => false
    :named(position) => earlier.get(position) else false
    :sequence(parts) => parts.any(each_part => is_in_halves(each_part, earlier))
    :split(_) => true
    :mirror(inner) | :repeat(_, inner) => is_in_halves(inner, earlier)
  }
}

// Whether each phrase in a file is in halves.
pub spec fn which_are_in_halves(bodies: [Part]) -> [Bool] {
  claim result.size == bodies.size

  last = bodies.last() else return []
  earlier = which_are_in_halves(bodies[..bodies.size - 1])
  earlier + [is_in_halves(last, earlier)]
}

// The program can count this part, and each part that's written inside it.
pub spec fn is_countable(part: Part, earlier: [[Move]], half: Half) -> Bool {
  is_whole_countable = dancing.is_countable(moves_of(part, earlier, half))
  match part.shape {
    :move(_) | :named(_) => true
    :sequence(parts) =>
      is_whole_countable and parts.all(inner => is_countable(inner, earlier, half))
    :mirror(inner) | :split(inner) => is_countable(inner, earlier, half)
    :repeat(_, inner) => is_whole_countable and is_countable(inner, earlier, half)
  }
}

pub spec fn are_countable(bodies: [Part]) -> Bool {
  every at, body in bodies {
    is_countable(body, dances(bodies[..at], :left), :left)
      and is_countable(body, dances(bodies[..at], :right), :right)
  }
}

// A score.WrongJoin as one half finds it, with no limit on its beats.
pub spec data Clash { place: Place, beats: Int, foot: Foot, kind: JoinKind }

// The wrong joins that are written in a whole phrase, which has no beats before it and no mirror
// around it.
pub spec fn clashes_of(body: Part, earlier: [[Move]], half: Half) -> [Clash] {
  clashes_in(body, earlier, half, start: 0, is_swapped: false)
}

// The wrong joins that are written in a part, which begins `start` beats into its phrase.
// `is_swapped` says whether the mirrors and splits around it there swap this half's feet. A named
// phrase keeps its own joins, and a repeat has only those of its first time round and of going
// round again.
pub spec fn clashes_in(
  part: Part,
  earlier: [[Move]],
  half: Half,
  start: Int,
  is_swapped: Bool,
) -> [Clash] {
  match part.shape {
    :move(_) | :named(_) => []
    :sequence(parts) => clashes_among(parts, earlier, half, start, is_swapped)
    :mirror(inner) => clashes_in(inner, earlier, half, start, not is_swapped)
    :split(inner) => clashes_in(inner, earlier, half, start, is_swapped != (half == :right))
    :repeat(times, inner) => {
      once = moves_of(inner, earlier, half)
      clashes_in(inner, earlier, half, start, is_swapped)
        + if times > 1 {
          clash_at(part.place, once, once, start, is_swapped, :in_repeat)
        } else {
          []
        }
    }
  }
}

pub spec fn clashes_among(
  parts: [Part],
  earlier: [[Move]],
  half: Half,
  start: Int,
  is_swapped: Bool,
) -> [Clash] {
  if parts.size == 0 { return [] }
  last = parts[parts.size - 1]
  others = parts[..parts.size - 1]
  before = others.flat_map(part => moves_of(part, earlier, half))
  clashes_among(others, earlier, half, start, is_swapped)
    + clashes_in(last, earlier, half, start + dancing.beats(before), is_swapped)
    + clash_at(last.place, before, moves_of(last, earlier, half), start, is_swapped, :in_sequence)
}

// The join of `first` to `next`, if it's wrong.
spec fn clash_at(
  place: Place,
  first: [Move],
  next: [Move],
  start: Int,
  is_swapped: Bool,
  kind: JoinKind,
) -> [Clash] {
  foot = dancing.first_foot_used(next) else return []
  if dancing.weight_after(first) != foot { return [] }
  [Clash { place, beats: start + dancing.beats(first), foot: swapped_if(is_swapped, foot), kind }]
}

pub spec fn swapped_if(is_swapped: Bool, foot: Foot) -> Foot {
  if is_swapped { dancing.opposite(foot) } else { foot }
}
