// Phrases as they're written, and the check that summarizes them and finds their wrong joins.
import ./dancing
import ./dancing_laws
import ./moves { Count, Foot, Move }
import ./summary { Summary, describes }
import ./written { Clash }
import ./written_laws

// Both count from 1, and a column is a character.
pub data Place { line: Int, column: Int }

pub fn Place.text(self) -> Text { "line {@line}, column {@column}" }

pub data Part { place: Place, shape: Shape }

pub type Shape =
  | move(Move)
  | named(Size)  // the position of an earlier phrase
  | sequence(List<Part>)
  | mirror(Part)
  | repeat(Count, Part)

// A summary, tied to the moves that it stands for. Those are never listed when the program runs.
pub type Phrase { pub readonly summary: Summary, pub readonly dance: ProofOnly<List<Move>> }
  claim describes(@summary, @dance)

// `foot` is needed, and bears the weight. It's named as it's written there, before any mirror
// around it. `beats` is how far into the phrase the join first comes.
pub data WrongJoin { place: Place, beats: Int, foot: Foot, is_repeat: Bool }

pub data TooLargeAt { place: Place }

pub spec fn dances_of(phrases: [Phrase]) -> [[Move]] { phrases.map(phrase => phrase.dance) }

pub spec fn as_clashes(joins: [WrongJoin]) -> [Clash] {
  joins.map(join => Clash {
    place: join.place,
    beats: join.beats,
    foot: join.foot,
    is_repeat: join.is_repeat,
  })
}

// Both lists have an item for each phrase.
pub data Score { phrases: List<Phrase>, wrong_joins: List<List<WrongJoin>> }

pub fn Score.of(bodies: [Part]) -> Score {
  // A file is only refused here if it's too large to count.
  claim succeeds == written.are_countable(bodies)

  claim if succeeds {
    result.phrases.size == bodies.size and result.wrong_joins.size == bodies.size
  }

  // Each summary is that of its own phrase, written out in full.
  claim if succeeds { dances_of(result.phrases) == written.dances(bodies) }

  // Each phrase lists just the wrong joins that are written in it, with their places, beats and
  // feet.
  claim if succeeds {
    every at, joins in result.wrong_joins {
      as_clashes(joins) == written.clashes_in(bodies[at], written.dances(bodies[..at]), 0)
    }
  }

  // Nobody is sent to a beat where nothing is wrong.
  claim if succeeds {
    every at, joins in result.wrong_joins {
      every clash in as_clashes(joins) {
        written_laws.stumbles_after(result.phrases[at].dance, clash.beats)
      }
    }
  }

  // A phrase that can't be danced always leads to a wrong join, in it or in a phrase that it names.
  claim if succeeds {
    every at, joins in result.wrong_joins {
      dancing.is_danceable(result.phrases[at].dance)
        or joins.size > 0
        or written_laws.borrows_a_stumble(bodies[at], written.dances(bodies[..at]))
    }
  }

  // A wrong join is listed if, and only if, some phrase can't be danced.
  claim if succeeds {
    result.wrong_joins.all(joins => joins.is_empty())
      == every phrase in result.phrases { dancing.is_danceable(phrase.dance) }
  }

  var phrases = List<Phrase>(), wrong_joins = List<List<WrongJoin>>()
  for at, body in bodies {
    invariant dances_of(phrases) == written.dances(bodies[..at])

    proof written_laws.every_clash_is_real(body, dances_of(phrases), 0)
    proof written_laws.no_stumble_is_missed(body, dances_of(phrases), 0)
    var wrong = List<WrongJoin>()
    phrases.push(summarize(body, phrases, 0, edit wrong))
    wrong_joins.push(wrong)
  }

  Score { phrases, wrong_joins }
}

// Summarizes a part that begins `start` beats into its phrase, and lists the wrong joins that are
// written in it. Those inside a phrase that it names aren't listed again.
fn summarize(part: Part, earlier: [Phrase], start: Int, edit wrong: List<WrongJoin>) -> Phrase {
  claim succeeds == written.is_countable(part, dances_of(earlier))
  claim if succeeds { result.dance == written.moves_of(part, dances_of(earlier)) }

  claim if succeeds {
    as_clashes(wrong) == as_clashes(old wrong) + written.clashes_in(part, dances_of(earlier), start)
  }

  // Nothing is listed for a part that can be danced.
  claim if succeeds and result.summary.joins_up { wrong.size == old wrong.size }

  // A part that can't be danced is listed, unless the fault may be in an earlier phrase.
  claim if succeeds and not result.summary.joins_up {
    wrong.size > old wrong.size or any phrase in earlier { not phrase.summary.joins_up }
  }

  claim wrong.size >= old wrong.size

  match part.shape {
    :move(move) => Phrase { summary: Summary.of(move), dance: proof_only([move]) }
    :named(position) => earlier[position]
    :sequence(parts) => {
      var done = Phrase { summary: Summary {}, dance: proof_only([]) }
      for at, next_part in parts {
        invariant done.dance
          == parts[..at].flat_map(each_part => written.moves_of(each_part, dances_of(earlier)))
        invariant as_clashes(wrong)
          == as_clashes(old wrong) + written.clashes_among(parts[..at], dances_of(earlier), start)

        beats = start + done.summary.beats
        next = summarize(next_part, earlier, beats, edit wrong)
        if done.summary.wrong_foot(next.summary) is some(foot) {
          wrong.push(WrongJoin { place: next_part.place, beats, foot, is_repeat: false })
        }

        spec rest =
          parts[at + 1..].flat_map(each_part => written.moves_of(each_part, dances_of(earlier)))
        prove written.moves_of(part, dances_of(earlier)) == done.dance + next.dance + rest
        proof dancing_laws.start_is_countable(done.dance + next.dance, rest)
        done = done.then(next) catch _ { fail TooLargeAt { place: next_part.place } }
      }

      done
    }
    :mirror(inner) => summarize(inner, earlier, start, edit wrong).mirrored()
    :repeat(times, inner) => {
      once = summarize(inner, earlier, start, edit wrong)
      if times > 1 and once.summary.wrong_foot(once.summary) is some(foot) {
        beats = start + once.summary.beats
        wrong.push(WrongJoin { place: part.place, beats, foot, is_repeat: true })
      }

      once.repeated(times) catch _ { fail TooLargeAt { place: part.place } }
    }
  }
}

fn Phrase.then(self, next: Phrase) -> Phrase {
  claim succeeds == dancing.is_countable(@dance + next.dance)

  proof summary.joining_is_exact(@summary, next.summary, @dance, next.dance)
  Phrase { summary: @summary.then(next.summary), dance: proof_only(@dance + next.dance) }
}

fn Phrase.mirrored(self) -> Phrase {
  proof summary.mirroring_is_exact(@summary, @dance)
  Phrase { summary: @summary.mirrored(), dance: proof_only(dancing.mirrored(@dance)) }
}

pub fn Phrase.repeated(self, times: Count) -> Phrase {
  claim succeeds == dancing.is_countable(dancing.repeated(@dance, times))
  claim if succeeds { result.dance == dancing.repeated(@dance, times) }

  // A repeat joins up just when the phrase does, and can follow itself.
  claim if succeeds {
    result.summary.joins_up
      == (@summary.joins_up and (times == 1 or @summary.wrong_foot(@summary) is none))
  }

  proof dancing_laws.feet_of_repeat(@dance, times)
  Phrase {
    summary: @summary.repeated(times, @dance),
    dance: proof_only(dancing.repeated(@dance, times)),
  }
}
