// Ties a summary to the moves that it stands for, so that claims can speak of those moves.
import ./dancing
import ./dancing_laws
import ./moves { Count, Move }
import ./summary { Summary, describes }

// The moves are never listed when the program runs.
pub type Phrase { pub readonly summary: Summary, pub readonly dance: ProofOnly<List<Move>> }
  claim describes(@summary, @dance)

pub fn Phrase.empty() -> Phrase { Phrase { summary: Summary {}, dance: proof_only([]) } }

pub fn Phrase.of(move: Move) -> Phrase {
  Phrase { summary: Summary.of(move), dance: proof_only([move]) }
}

pub fn Phrase.then(self, next: Phrase) -> Phrase {
  claim succeeds == dancing.is_countable(@dance + next.dance)

  proof summary.joining_is_exact(@summary, next.summary, @dance, next.dance)
  Phrase { summary: @summary.then(next.summary), dance: proof_only(@dance + next.dance) }
}

pub fn Phrase.mirrored(self) -> Phrase {
  proof summary.mirroring_is_exact(@summary, @dance)
  Phrase { summary: @summary.mirrored(), dance: proof_only(dancing.mirrored(@dance)) }
}

pub fn Phrase.repeated(self, times: Count) -> Phrase {
  claim succeeds == dancing.is_countable(dancing.repeated(@dance, times))
  claim if succeeds { result.dance == dancing.repeated(@dance, times) }

  // A repeat joins up just when the phrase does, and can follow itself.
  claim if succeeds {
    result.summary.joins_up
      == (@summary.joins_up and (times == 1 or @summary.wrong_foot(@summary) is none))
  }

  proof dancing_laws.feet_of_repeat(@dance, times)
  Phrase {
    summary: @summary.repeated(times, @dance),
    dance: proof_only(dancing.repeated(@dance, times)),
  }
}
