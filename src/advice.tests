// Follows a report's advice as the leader would, and doesn't ask how it ought to be worked out.
import ./model { needs, repeated }
import ./report
import ./samples { Sample, some_roomy_sample, some_sample }

test "wherever there's said to be room, the start that's given keeps everyone on the plaza" (
  seed: u64,
) {
  follow_the_starts(some_roomy_sample(seed, has_slabs: false))
  follow_the_starts(some_roomy_sample(seed, has_slabs: true))
}

fn follow_the_starts(sample: Sample) {
  group = sample.show.group
  plaza = sample.show.plaza else panic("a roomy sample has a plaza")
  lines = report.check(sample.file).text.lines()
  expect lines.any(line => times_promised(line) is not none)
  for at, line in lines {
    times = times_promised(line) else continue
    start = lines[at + 1..].first_items(2).join("\n")
    from_front =
      length_after("front row ", start, group.slab) else panic("no start follows: {line}")
    from_left = length_after("left end ", start, group.slab) else panic("no start follows: {line}")
    song = needs(repeated(sample.show.entries[0].phrase.moves, times), group)
    expect 0 <= from_front - song.from_front <= plaza.depth - song.area.depth
    expect 0 <= from_left - song.from_left <= plaza.width - song.area.width
  }
}

test "with the aisle that's advised, a routine is too wide by just what the report warned of" (
  seed: u64,
  has_slabs: Bool,
) {
  file = some_sample(seed, may_split: true, has_slabs).file
  without_aisle = file.lines().filter(line => not line.starts_with("aisle")).join("\n")
  for at, first in routine_sections(file) {
    advised = length_after("it must start at ", first) else continue
    again = routine_sections("aisle {advised}cm\n{without_aisle}")[at]
    expect not again.contains("TOO NARROW")
    expect (file, length_before("too wide for the plaza", first))
      == (file, length_before("too wide", again))
  }
}

fn routine_sections(file: Str) -> List<Text> {
  report.check(file).text.split_text("\nRoutine ").map(text => Text(text))[1..]
}

// How many times running this line of a report says that the plaza has room for, if it does.
fn times_promised(line: Str) -> Int? {
  if line.contains("fits in") { return 1 }
  if line.ends_with("which fits") { return 9 }
  (try line.cut_text("has room for ").1).cut(' ').0.replace(",", "").to_int()
}

// Where there's a count of slabs, it goes by that, and not by the length beside it.
fn length_after(label: Str, text: Str, slab: Int? = none) -> Int? {
  words = (try text.cut_text(label).1).words().list()
  if words[1] == "m" { centimetres(words[0]) } else { (try words[0].to_int()) * (try slab) }
}

// The length that comes just before these words, if they're there.
fn length_before(words: Str, text: Str) -> Int? {
  (before, some(_)) = text.cut_text(" m {words}") else return none
  centimetres(try before.words().last())
}

type Metres = Decimal(2)

fn centimetres(metres: Str) -> Int? { (try Metres.read(metres)).units }
