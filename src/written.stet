// What a written phrase means: the moves that it stands for, and the joins in it that are wrong.
// Like dancing.stet, none of this is built, and it calls none of the code that it judges.
import ./dancing
import ./moves { Move }
import ./score { Part }

// Every move of a part, written out in full. `earlier` has the moves of each phrase above it.
pub spec fn moves_of(part: Part, earlier: [[Move]]) -> [Move] {
  match part.shape {
    :move(move) => [move]
    :named(position) => earlier.get(position) else []
    :sequence(parts) => parts.flat_map(each_part => moves_of(each_part, earlier))
    :mirror(inner) => dancing.mirrored(moves_of(inner, earlier))
    :repeat(times, inner) => dancing.repeated(moves_of(inner, earlier), times)
  }
}

// The moves of each phrase in a file.
pub spec fn dances(bodies: [Part]) -> [[Move]] {
  claim result.size == bodies.size

  last = bodies.last() else return []
  earlier = dances(bodies[..bodies.size - 1])
  earlier + [moves_of(last, earlier)]
}
