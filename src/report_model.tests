// Compares every word of a report with the model's. That covers what the proofs don't: reading the
// text, and wording the findings.
import random
import ./model { Area, needs, repeated }
import ./report
import ./samples { Author, Links, Rows, Sample, some_group, some_sample, some_slab }

// Padding is left to the examples in main.tests.
fn compare(sample: Sample) {
  found = report.check(sample.file)
  unpadded = found.text.lines().map(line => line.words().list().join(" ") + "\n").join("")
  expect (sample.file, unpadded, found.has_passed)
    == (sample.file, sample.show.report(), sample.show.passes())
}

test "every word of a report agrees with walking each dancer" (seed: u64) {
  compare(some_sample(seed))
}

test "every word of a report on a long chain of names agrees too" (links: Links, rows: Rows) {
  compare(samples.chain(links, rows))
}

test "the first 300 samples agree, and have every kind of finding among them" {
  var reports = ""
  for seed in 0..300 {
    sample = some_sample(u64(seed))
    compare(sample)
    reports.add(sample.show.report())
  }

  kinds = [
    "Every join is",
    "What comes next",
    "Going round again",
    "either",
    " around ",
    "Plaza fits",
    "0.01 m too wide",
    "0.01 m too deep",
    "too wide and",
    "the other way",
    "floor's front edge",
    "doesn't join",
    "no more floor",
    "every 2 times",
    "every 4 times",
    "which fits",
    "which doesn't fit",
    "room for 1 time,",
    "room for 2 times",
    "either, then",
    "then either",
    "CLOSE between neighbours:",
    "CLOSE between rows:",
    "and between rows:",
    "be 0.01 m or more",
  ]
  expect kinds.filter(kind => not reports.contains(kind)) == []
}

test "every word of a report on halves agrees with walking each dancer" (seed: u64) {
  compare(some_sample(seed, may_split: true))
}

test "the first 300 samples with halves agree, and have every kind of finding among them" {
  var reports = ""
  for seed in 0..300 {
    sample = some_sample(u64(seed), may_split: true)
    compare(sample)
    reports.add(sample.show.report())
  }

  kinds = [
    "(left half), after",
    "(right half), after",
    "WRONG FOOT in p0, after",
    "Going round again",
    "at its narrowest",
    "NARROW after beat 0:",
    "NARROW after beat 1:",
    "would be 0.01 m too wide",

    "the left half starts",
    "the right half starts",
    "no more floor",
    "check it with repeat",
    "Plaza fits",
    "0.01 m too wide",
    "0.01 m too deep",
    "drifts",
    "CLOSE between neighbours:",
    "CLOSE between rows:",
  ]
  expect kinds.filter(kind => not reports.contains(kind)) == []

  // Plenty of the aisles start wide enough, and have to be searched.
  expect reports.count("NARROW") - reports.count("NARROW after beat 0:") >= 20
}

test "every word of a report with slabs agrees with trying each line" (seed: u64, may_split: Bool) {
  compare(some_sample(seed, may_split, has_slabs: true))
}

test "the first 300 samples with slabs agree, and have every kind of start among them" {
  var reports = ""
  for seed in 0..300 {
    sample = some_sample(u64(seed), may_split: seed % 3 == 0, has_slabs: true)
    compare(sample)
    reports.add(sample.show.report())
  }

  kinds = [
    " 0 slabs (",
    " 1 slab (",
    " 2 slabs (",
    "m) from the plaza's",
    "m) from the floor's",
    "plaza's front edge, as no line",
    "floor's front edge, as no line",
    "left edge, as no line",
    "m) from its left edge\nAisle",
    "leaves room\nAisle",
    "which fits",
    "from this start",
  ]
  expect kinds.filter(kind => not reports.contains(kind)) == []
}

// How many times running this line of a report says that the plaza has room for, if it does.
fn times_promised(line: Str) -> Int? {
  if line.contains("fits in") { return 1 }
  if line.ends_with("which fits") { return 9 }
  (try line.cut_text("has room for ").1).cut(' ').0.replace(",", "").to_int()
}

type Metres = Decimal(2)

// Where there's a count of slabs, it goes by that, and not by the length beside it.
fn centimetres_after(label: Str, line: Str, slab: Int?) -> Int? {
  words = (try line.cut_text(label).1).words().list()
  if words[1] == "m" { return (try Metres.read(words[0])).units }
  (try words[0].to_int()) * (try slab)
}

// This follows the report as the leader would, and doesn't ask how a start ought to be chosen.
test "wherever there's said to be room, the start that's given keeps everyone on the plaza" (
  seed: u64,
) {
  follow_the_starts(seed, has_slabs: false)
  follow_the_starts(seed, has_slabs: true)
}

fn follow_the_starts(seed: u64, has_slabs: Bool) {
  var author = Author { rng: random.new(seed), stride: 50, is_careful: true }, file = ""
  routine = author.sequence(2)
  group = some_group(edit author, edit file)
  once = needs(routine.moves, group).area
  plaza = Area {
    width: once.width + author.pick([0, 151, 700]),
    depth: once.depth + author.pick([0, 151, 700]),
  }

  file.add("plaza {author.length(plaza.width)} by {author.length(plaza.depth)}\n")
  slab = if has_slabs { some(some_slab(edit author, edit file)) } else { none }
  found = report.check("{file}routine a = {routine.text}")
  lines = found.text.lines()
  expect lines.any(line => times_promised(line) is not none)
  for at, line in lines {
    times = times_promised(line) else continue
    start = lines[at + 1..].first_items(2).join("\n")
    from_front = centimetres_after("front row ", start, slab) else panic("no start follows: {line}")
    from_left = centimetres_after("left end ", start, slab) else panic("no start follows: {line}")
    song = needs(repeated(routine.moves, times), group)
    expect 0 <= from_front - song.from_front <= plaza.depth - song.area.depth
    expect 0 <= from_left - song.from_left <= plaza.width - song.area.width
  }
}

// Taking out a space moves the columns after it, so this leaves out the lines that give one.
fn without_places(text: Str) -> List<Str> {
  text.lines().filter(line => not line.starts_with("WRONG FOOT"))
}

test "a file with any one space missed is refused, or gets the same findings" (
  seed: u64,
  may_split: Bool,
  in_capitals: Bool,
) {
  written = some_sample(seed, may_split, has_slabs: true).file
  file = if in_capitals { written.upper_ascii() } else { written }
  meant = report.check(file)
  for at, byte in file.bytes {
    if byte != ' ' { continue }
    typed = "{file[..at]}{file[at + 1..]}"
    found = report.check(typed) catch _ { continue }
    expect (typed, without_places(found.text), found.has_passed)
      == (typed, without_places(meant.text), meant.has_passed)
  }
}

// The length that comes just before these words, if they're there.
fn centimetres_before(words: Str, text: Str) -> Int? {
  (before, some(_)) = text.cut_text(" m {words}") else return none
  (try Metres.read(try before.words().last())).units
}

fn routine_sections(file: Str) -> List<Text> {
  report.check(file).text.split_text("\nRoutine ").map(text => Text(text))[1..]
}

// This follows the report as the leader would, and doesn't ask how a floor ought to be measured.
test "with the aisle that's advised, a routine is too wide by just what the report warned of" (
  seed: u64,
  has_slabs: Bool,
) {
  file = some_sample(seed, may_split: true, has_slabs).file
  without_aisle = file.lines().filter(line => not line.starts_with("aisle")).join("\n")
  for at, first in routine_sections(file) {
    advised = centimetres_after("it must start at ", first, none) else continue
    again = routine_sections("aisle {advised}cm\n{without_aisle}")[at]
    expect not again.contains("TOO NARROW")
    expect (file, centimetres_before("too wide for the plaza", first))
      == (file, centimetres_before("too wide", again))
  }
}
