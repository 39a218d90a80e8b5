// Puts measurements into words.
import ./moves { Direction, Foot, Length, Travel }

type Hundredths = Decimal(2)

pub fn beats(hundredths: Int) -> Text { decimal(hundredths) }

pub fn metres(centimetres: Int) -> Text { "{decimal(centimetres)} m" }

pub fn rectangle(width: Int, depth: Int) -> Text { "{metres(width)} by {metres(depth)}" }

// Rounds up, so that it never says less than is needed.
pub fn square_metres(width: Length, depth: Length) -> Text {
  "{(i128(width) * depth + 9999) / 10_000} m²"
}

pub fn travel(net: Travel) -> Text {
  sides = Direction.all.filter(side => net.toward(side) > 0)
  if sides.is_empty() { return "none" }
  sides.map(side => "{metres(net.toward(side))} {side.name}").join(", ")
}

pub table turn(side: Direction) -> Str {
  :forward => "none"
  :right   => "right"
  :back    => "around"
  :left    => "left"
}

pub fn free_foot(foot: Foot?) -> Str { foot?.name else "either" }

fn decimal(hundredths: Int) -> Text { Hundredths.units(hundredths).text().without_trailing_zeros() }

expect travel(Travel { right: -105, forward: 1000 }) == "10 m forward, 1.05 m left"
expect travel(Travel {}) == "none"
expect beats(50) == "0.5"
expect square_metres(101, 200) == "3 m²"
expect square_metres(73, 137) == "2 m²"  // That's one square centimetre over.
