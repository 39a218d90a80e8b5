// A phrase as each half of the group dances it. Without a split, they both dance the same.
import ./dancing
import ./dancing_laws
import ./moves { Count, Half }
import ./phrase { Phrase }

// `is_in_halves` stays true even where two splits cancel.
pub type Halves {
  pub readonly left: Phrase,
  pub readonly right: Phrase,
  pub readonly is_in_halves: Bool,
}
  claim @is_in_halves or @left.dance == @right.dance

  // The halves keep in time.
  claim @left.dance.size == @right.dance.size and @left.summary.beats == @right.summary.beats

pub fn Halves.in_unison(phrase: Phrase) -> Halves {
  Halves { left: phrase, right: phrase, is_in_halves: false }
}

pub fn Halves.of(self, half: Half) -> Phrase {
  match half {
    :left => @left
    :right => @right
  }
}

pub fn Halves.beats(self) -> Int { @left.summary.beats }

pub fn Halves.joins_up(self) -> Bool { @left.summary.joins_up and @right.summary.joins_up }

pub fn Halves.then(self, next: Halves) -> Halves {
  claim succeeds
    == (dancing.is_countable(@left.dance + next.left.dance)
      and dancing.is_countable(@right.dance + next.right.dance))

  Halves {
    left: @left.then(next.left),
    right: @right.then(next.right),
    is_in_halves: @is_in_halves or next.is_in_halves,
  }
}

// Each dancer swaps her own left and right, and stays in her half.
pub fn Halves.mirrored(self) -> Halves {
  Halves { ..self, left: @left.mirrored(), right: @right.mirrored() }
}

pub fn Halves.split(self) -> Halves {
  Halves { ..self, right: @right.mirrored(), is_in_halves: true }
}

pub fn Halves.repeated(self, times: Count) -> Halves {
  proof dancing_laws.repeats_keep_in_time(@left.dance, @right.dance, times)
  left = @left.repeated(times)
  Halves { ..self, left, right: if @is_in_halves { @right.repeated(times) } else { left } }
}

// Two splits cancel, and it doesn't matter whether a split or a mirror comes first.
pub proof fn splits_nest_like_mirrors(phrase: Halves, half: Half) {
  claim phrase.split().split().of(half).summary == phrase.of(half).summary
  claim phrase.split().mirrored().of(half).summary == phrase.mirrored().split().of(half).summary
}
