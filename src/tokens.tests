import ./unicode_samples { chars_with }

fn spelled(text: Str) -> Text {
  split(text)
    .map(token => if token.text.is_empty() { "<{token.kind.name}>" } else { token.text })
    .join(" ")
}

expect spelled("") == "<end_of_file>"

expect spelled("box-2=(1.5m,e\u{301}) # note\r\n\r\nb")
  == "box-2 = ( 1.5 m , e\u{301} ) <end_of_line> b <end_of_line> <end_of_file>"

test "a line goes on after a comma or an equals sign, and inside brackets" {
  expect spelled("a =\nb,\n# note\n(c\n)\n") == "a = b , ( c ) <end_of_line> <end_of_file>"
}

// Any of Unicode's white space that isn't a space or a tab takes the text down to a new line.
test "white space ends a line, and its comment, unless it's a space or a tab" {
  gap = each(chars_with("White_Space"))
  if gap == '\t' or unicode.category(gap) == :space_separator {
    expect spelled("a{gap}b # note{gap}c") == "a b <end_of_line> <end_of_file>"
  } else {
    text = "a{gap}b # note{gap}c"
    expect spelled(text) == "a <end_of_line> b <end_of_line> c <end_of_line> <end_of_file>"
    expect split(text)[4].place == Place { line: 3, column: 1 }
  }
}

test "Chinese names and punctuation are read, and a column is a character" {
  expect spelled("\u{feff}十字步＝（甲，乙、丙）\u{3000}１２＃注")
    == "十字步 = ( 甲 , 乙 , 丙 ) 12 <end_of_line> <end_of_file>"
  expect split("\n十字步 = a")[1].place == Place { line: 2, column: 5 }
}

test "every ideograph can be in a name, and can begin one unless it's a mark" {
  refused = chars_with("Ideographic").filter(c => {
    name = if unicode.category(c) == :nonspacing_mark { "舞{c}" } else { "{c}舞{c}" }
    first = split(name)[0]
    first.kind != :word or first.text != name
  })

  expect refused == []
}

test "a name goes on with digits, dashes, underscores and accents, but begins with a letter" {
  expect spelled("a_1-b का") == "a_1-b का <end_of_line> <end_of_file>"
  expect split(each("_a", "-a"))[0].kind == :stray
}

test "full-width letters and a no-break space are read as plain ones" {
  expect spelled("ｓｔｅｐ\u{a0}Ｌ") == "step L <end_of_line> <end_of_file>"
}
