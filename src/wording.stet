// Puts measurements into words.
import ./moves { Direction, Foot, Length, Travel }
import ./slabs { Slab }

type Hundredths = Decimal(2)

pub fn beats(hundredths: Int) -> Text { decimal(hundredths) }

pub fn metres(centimetres: Int) -> Text { "{decimal(centimetres)} m" }

pub fn in_slabs(distance: Length, slab: Slab) -> Text {
  proved require distance % slab == 0

  count = distance / slab
  "{count} {if count == 1 { "slab" } else { "slabs" }} ({metres(distance)})"
}

pub fn rectangle(width: Int, depth: Int) -> Text { "{metres(width)} by {metres(depth)}" }

// Rounds up, so that it never says less than is needed.
pub fn square_metres(width: Length, depth: Length) -> Text {
  "{(i128(width) * depth + 9999) / 10_000} m²"
}

pub fn travel(net: Travel) -> Text {
  sides = Direction.all.filter(side => net.toward(side) > 0)
  if sides.is_empty() { return "none" }
  sides.map(side => "{metres(net.toward(side))} {side.name}").join(", ")
}

pub table turn(side: Direction) -> Str {
  :forward => "none"
  :right   => "right"
  :back    => "around"
  :left    => "left"
}

pub fn free_foot(foot: Foot?) -> Str { foot?.name else "either" }

fn decimal(hundredths: Int) -> Text { Hundredths.units(hundredths).text().without_trailing_zeros() }

expect travel(Travel { right: -105, forward: 1000 }) == "10 m forward, 1.05 m left"
expect travel(Travel {}) == "none"
expect in_slabs(0, 60) == "0 slabs (0 m)"
expect in_slabs(60, 60) == "1 slab (0.6 m)"
expect in_slabs(1250, 1) == "1250 slabs (12.5 m)"
expect beats(50) == "0.5"
expect square_metres(101, 200) == "3 m²"
expect square_metres(73, 137) == "2 m²"  // That's one square centimetre over.
