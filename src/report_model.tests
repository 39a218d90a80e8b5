// Compares every word of a report with the model's. That covers what the proofs don't: reading the
// text, and wording the findings.
import ./report
import ./samples { Links, Rows, Sample, some_sample }

// Padding is left to the examples in reports/.
fn compare(sample: Sample) {
  found = report.check(sample.file)
  unpadded = found.text.lines().map(line => line.words().list().join(" ") + "\n").join("")
  expect (sample.file, unpadded, found.has_passed)
    == (sample.file, sample.show.report(), sample.show.passes())
}

test "every word of a report agrees with walking each dancer" (seed: u64) {
  compare(some_sample(seed))
}

test "every word of a report on a long chain of names agrees too" (links: Links, rows: Rows) {
  compare(samples.chain(links, rows))
}

test "every word of a report on halves agrees with walking each dancer" (seed: u64) {
  compare(some_sample(seed, may_split: true))
}

test "every word of a report with slabs agrees with trying each line" (seed: u64, may_split: Bool) {
  compare(some_sample(seed, may_split, has_slabs: true))
}

type Variety = in_unison | with_halves | with_slabs

test "the first 300 samples of each variety agree, and have every kind of finding among them" {
  variety = each(Variety.all)
  var reports = ""
  for seed in 0..300 {
    sample = match variety {
      :in_unison => some_sample(u64(seed))
      :with_halves => some_sample(u64(seed), may_split: true)
      :with_slabs => some_sample(u64(seed), may_split: seed % 3 == 0, has_slabs: true)
    }

    compare(sample)
    reports.add(sample.show.report())
  }

  expect findings_due(variety).filter(kind => not reports.contains(kind)) == []

  // Plenty of the aisles start wide enough, and have to be searched.
  if variety == :with_halves {
    expect reports.count("NARROW") - reports.count("NARROW after beat 0:") >= 20
  }
}

fn findings_due(variety: Variety) -> List<Text> {
  match variety {
    :in_unison => [
      "Every join is",
      "What comes next",
      "Going round again",
      "either",
      " around ",
      "Plaza fits",
      "0.01 m too wide",
      "0.01 m too deep",
      "too wide and",
      "the other way",
      "floor's front edge",
      "doesn't join",
      "no more floor",
      "every 2 times",
      "every 4 times",
      "which fits",
      "which doesn't fit",
      "room for 1 time,",
      "room for 2 times",
      "either, then",
      "then either",
      "CLOSE between neighbours:",
      "CLOSE between rows:",
      "and between rows:",
      "be 0.01 m or more",
    ]
    :with_halves => [
      "(left half), after",
      "(right half), after",
      "WRONG FOOT in p0, after",
      "Going round again",
      "at its narrowest",
      "NARROW after beat 0:",
      "NARROW after beat 1:",
      "would be 0.01 m too wide",
      "the left half starts",
      "the right half starts",
      "no more floor",
      "check it with repeat",
      "Plaza fits",
      "0.01 m too wide",
      "0.01 m too deep",
      "drifts",
      "CLOSE between neighbours:",
      "CLOSE between rows:",
    ]
    :with_slabs => [
      " 0 slabs (",
      " 1 slab (",
      " 2 slabs (",
      "m) from the plaza's",
      "m) from the floor's",
      "plaza's front edge, as no line",
      "floor's front edge, as no line",
      "left edge, as no line",
      "m) from its left edge\nAisle",
      "leaves room\nAisle",
      "which fits",
      "from this start",
    ]
  }
}
