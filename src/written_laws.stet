// Checks written.clashes_in against the dance itself, so that a slip in that definition can't send
// the leader to a beat where nothing is wrong, name the other foot, or leave her with nothing to
// look for.
import ./dancing { beats, first_foot_used, is_danceable, weight_after }
import ./dancing_laws
import ./moves { Foot, Half, Move }
import ./tree { Part }
import ./written { clashes_among, clashes_in, clashes_of, moves_of, swapped_if }

// After so many beats of this dance, this foot bears the weight, and is the next to be used.
pub spec fn stumbles_after(dance: [Move], count: Int, foot: Foot) -> Bool {
  any made in 0..=dance.size { stumbles_at(dance, made, count, foot) }
}

spec fn stumbles_at(dance: [Move], made: Int, count: Int, foot: Foot) -> Bool {
  0 <= made <= dance.size
    and beats(dance[..made]) == count
    and clashes_on(foot, dance[..made], dance[made..])
}

spec fn clashes_on(foot: Foot, first: [Move], next: [Move]) -> Bool {
  weight_after(first) == foot and first_foot_used(next) == foot
}

// Each wrong join of a phrase is a real stumble. If it has none, it can be danced, unless it names
// a phrase that can't.
pub proof fn clashes_match_the_dance(body: Part, earlier: [[Move]], half: Half) {
  spec dance = moves_of(body, earlier, half)
  spec clashes = clashes_of(body, earlier, half)
  claim every clash in clashes { stumbles_after(dance, clash.beats, clash.foot) }
  claim is_danceable(dance) or clashes.size > 0 or borrows_a_stumble(body, earlier, half)

  every_clash_is_real(body, earlier, half, start: 0, is_swapped: false)
  no_stumble_is_missed(body, earlier, half, start: 0, is_swapped: false)
}

// Whoever dances the part up to a wrong join's beat does find herself on the foot that it names,
// or on the other if what's around the part swaps them.
pub proof fn every_clash_is_real(
  part: Part,
  earlier: [[Move]],
  half: Half,
  start: Int,
  is_swapped: Bool,
) {
  claim every clash in clashes_in(part, earlier, half, start, is_swapped) {
    stumbles_after(
      moves_of(part, earlier, half),
      clash.beats - start,
      swapped_if(is_swapped, clash.foot),
    )
  }

  match part.shape {
    :move(_) | :named(_) => {}
    :sequence(parts) => real_in_sequence(parts, earlier, half, start, is_swapped)
    :split(inner) if half == :left => every_clash_is_real(inner, earlier, half, start, is_swapped)
    :mirror(inner) | :split(inner) => {
      every_clash_is_real(inner, earlier, half, start, not is_swapped)
      prove every clash in clashes_in(inner, earlier, half, start, not is_swapped) {
        stumbles_after(
          moves_of(part, earlier, half),
          clash.beats - start,
          swapped_if(is_swapped, clash.foot),
        )
      } by {
        stumble_in_mirror(
          moves_of(inner, earlier, half),
          clash.beats - start,
          swapped_if(not is_swapped, clash.foot),
        )
      }
    }
    :repeat(times, inner) => {
      once = moves_of(inner, earlier, half)
      rest = dancing.repeated(once, times - 1)
      every_clash_is_real(inner, earlier, half, start, is_swapped)
      dancing_laws.repeats_add_up(once, 1, times - 1)
      stumbles_of_join(once, rest, :left)
      stumbles_of_join(once, rest, :right)
      if times > 1 {
        dancing_laws.feet_of_join(once, dancing.repeated(once, times - 2))
      }
    }
  }
}

proof fn real_in_sequence(
  parts: [Part],
  earlier: [[Move]],
  half: Half,
  start: Int,
  is_swapped: Bool,
) {
  claim every clash in clashes_among(parts, earlier, half, start, is_swapped) {
    stumbles_after(
      parts.flat_map(part => moves_of(part, earlier, half)),
      clash.beats - start,
      swapped_if(is_swapped, clash.foot),
    )
  }

  if parts.size > 0 {
    last = parts[parts.size - 1]
    before = parts[..parts.size - 1].flat_map(part => moves_of(part, earlier, half))
    real_in_sequence(parts[..parts.size - 1], earlier, half, start, is_swapped)
    every_clash_is_real(last, earlier, half, start + beats(before), is_swapped)
    stumbles_of_join(before, moves_of(last, earlier, half), :left)
    stumbles_of_join(before, moves_of(last, earlier, half), :right)
  }
}

proof fn stumbles_of_join(first: [Move], next: [Move], foot: Foot) {
  spec whole = first + next
  claim every made in 0..=first.size {
    if clashes_on(foot, first[..made], first[made..]) {
      stumbles_after(whole, beats(first[..made]), foot)
    }
  }

  claim every made in 0..=next.size {
    if clashes_on(foot, next[..made], next[made..]) {
      stumbles_after(whole, beats(first) + beats(next[..made]), foot)
    }
  }

  claim if clashes_on(foot, first, next) { stumbles_after(whole, beats(first), foot) }

  prove every made in 0..=first.size {
    if clashes_on(foot, first[..made], first[made..]) {
      stumbles_at(whole, made, beats(first[..made]), foot)
    }
  } by {
    dancing_laws.feet_of_join(first[made..], next)
  }

  prove every made in 0..=next.size {
    if clashes_on(foot, next[..made], next[made..]) {
      stumbles_at(whole, first.size + made, beats(first) + beats(next[..made]), foot)
    }
  } by {
    dancing_laws.feet_of_join(first, next[..made])
  }

  prove if clashes_on(foot, first, next) { stumbles_at(whole, first.size, beats(first), foot) }
}

proof fn stumble_in_mirror(dance: [Move], count: Int, foot: Foot) {
  require stumbles_after(dance, count, foot)

  spec image = dancing.mirrored(dance)
  claim stumbles_after(image, count, dancing.opposite(foot))

  prove every made in 0..=dance.size {
    if stumbles_at(dance, made, count, foot) {
      stumbles_at(image, made, count, dancing.opposite(foot))
    }
  } by {
    dancing_laws.mirror_image(dance[..made])
    dancing_laws.mirror_image(dance[made..])
  }
}

// The part names a phrase that can't be danced.
pub spec fn borrows_a_stumble(part: Part, earlier: [[Move]], half: Half) -> Bool {
  match part.shape {
    :move(_) => false
    :named(_) => not is_danceable(moves_of(part, earlier, half))
    :sequence(parts) => parts.any(each_part => borrows_a_stumble(each_part, earlier, half))
    :mirror(inner) | :split(inner) | :repeat(_, inner) => borrows_a_stumble(inner, earlier, half)
  }
}

// If a part can't be danced, it has a wrong join of its own, or names a phrase that can't be
// danced.
pub proof fn no_stumble_is_missed(
  part: Part,
  earlier: [[Move]],
  half: Half,
  start: Int,
  is_swapped: Bool,
) {
  claim if clashes_in(part, earlier, half, start, is_swapped).size == 0
      and not borrows_a_stumble(part, earlier, half) {
    is_danceable(moves_of(part, earlier, half))
  }

  match part.shape {
    :move(_) | :named(_) => {}
    :sequence(parts) => none_missed_in_sequence(parts, earlier, half, start, is_swapped)
    :split(inner) if half == :left => no_stumble_is_missed(inner, earlier, half, start, is_swapped)
    :mirror(inner) | :split(inner) => {
      no_stumble_is_missed(inner, earlier, half, start, not is_swapped)
      dancing_laws.mirror_image(moves_of(inner, earlier, half))
    }
    :repeat(times, inner) => {
      no_stumble_is_missed(inner, earlier, half, start, is_swapped)
      dancing_laws.feet_of_repeat(moves_of(inner, earlier, half), times)
    }
  }
}

proof fn none_missed_in_sequence(
  parts: [Part],
  earlier: [[Move]],
  half: Half,
  start: Int,
  is_swapped: Bool,
) {
  claim if clashes_among(parts, earlier, half, start, is_swapped).size == 0
      and not parts.any(part => borrows_a_stumble(part, earlier, half)) {
    is_danceable(parts.flat_map(part => moves_of(part, earlier, half)))
  }

  if parts.size > 0 {
    last = parts[parts.size - 1]
    before = parts[..parts.size - 1].flat_map(part => moves_of(part, earlier, half))
    none_missed_in_sequence(parts[..parts.size - 1], earlier, half, start, is_swapped)
    no_stumble_is_missed(last, earlier, half, start + beats(before), is_swapped)
    dancing_laws.feet_of_join(before, moves_of(last, earlier, half))
  }
}
