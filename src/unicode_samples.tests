// Lists characters from Unicode's own tables, so that a test can try all of a kind.
import unicode

pub fn chars_with(property: Str) -> List<Char> {
  ranges = unicode.property_ranges(property) else panic("the property exists")
  var chars = List<Char>()
  for range in ranges.chunks(2) {
    for code in range[0]..=range[1] {
      chars.push(Char.of(u32(code)) else panic("it's no surrogate"))
    }
  }

  chars
}
