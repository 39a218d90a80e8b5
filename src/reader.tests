fn length(text: Str) -> Text {
  var input = Reader(text)
  "{input.length()}" catch e { e.message }
}

fn count(text: Str) -> Text {
  var input = Reader(text)
  "{input.count()}" catch e { e.message }
}

fn beats(text: Str) -> Text {
  var input = Reader(text)
  "{input.beats()}" catch e { e.message }
}

test "a length is a whole number of centimetres" {
  expect length(each("150cm", "1.5m", "1.500 M", "150.0 cm")) == "150"
  expect length("1.505m") == "1.505 is finer than a centimetre, so round it"
  expect length("0.5cm") == "0.5 is finer than a centimetre, so round it"
  expect length("1.2.3m") == "1.2.3 isn't a number"
  expect length("2") == "expected \"cm\" or \"m\", but found the end of the line"
  expect length("10000000000000m") == "1000000000000000"
  expect length("10000000000000.01m") == "10000000000000.01 is too large to count"
  expect length("99999999999999999999m") == "99999999999999999999 is too large to count"
}

test "a count is a whole number from 1 up" {
  expect count("10") == "10"
  expect count("00") == "expected a whole number from 1 up, but found \"00\""
  expect count("1.5") == "expected a whole number from 1 up, but found \"1.5\""
  expect count("1000000000000000") == "1000000000000000"
  expect count("1000000000000001") == "1000000000000001 is too large to count"
  expect count("99999999999999999999") == "99999999999999999999 is too large to count"
}

test "beats may be split" {
  expect beats("0.5 beat") == "50"
  expect beats("2 beats") == "200"
  expect beats("10000000000000.01 beats") == "10000000000000.01 is too large to count"
  expect beats("0.333 beats") == "0.333 is finer than a hundredth of a beat, so round it"
}
