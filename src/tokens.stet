// Splits a routine's text into words, numbers and punctuation.
import unicode
import ./tree { Place }

// A stray character is a token too, so that a mistake before it is the one that's reported.
pub type Kind = word | number | comma | open | close | equals | stray | end_of_line | end_of_file

pub data Token { kind: Kind, text: Text, place: Place }

// Something in the file that can't be understood.
pub data Mistake { place: Place, message: Text }

// The last token is always the end of the file.
pub fn split(text: Str) -> List<Token> {
  var tokens = List<Token>(), open_brackets = 0, end = Place { line: 1, column: 1 }
  for index, line in lines(text.trim_prefix("\u{feff}")) {
    chars = line.char_list().map(c => plain_form(c))
    var at = 0
    while at < chars.size and chars[at] != '#' {
      if chars[at].is_space() {
        at += 1
        continue
      }

      token = token_at(chars, at, Place { line: index + 1, column: at + 1 })
      if token.kind == :open { open_brackets += 1 }
      if token.kind == :close { open_brackets -= 1 }
      at += token.text.char_count()
      end = Place { line: index + 1, column: at + 1 }
      tokens.push(token)
    }

    if open_brackets <= 0 and tokens.last() is some(last) and can_end_line(last.kind) {
      tokens.push(Token { kind: :end_of_line, text: "", place: end })
    }
  }

  tokens.push(Token { kind: :end_of_file, text: "", place: end })
  tokens
}

// Whatever an editor may show as a new line has to end one here, or a comment would hide it.
fn lines(text: Str) -> List<Str> {
  text.lines().flat_map(line => unicode.split_where(line, c => is_line_break(c)))
}

fn is_line_break(c: Char) -> Bool { c is '\n'..='\r' | '\u{85}' | '\u{2028}' | '\u{2029}' }

// A line that ends in a comma or an equals sign goes on in the next one.
fn can_end_line(kind: Kind) -> Bool { kind is not :comma | :equals | :end_of_line }

// A Chinese keyboard types full-width punctuation, letters and digits, which mean the same.
fn plain_form(c: Char) -> Char {
  match c {
    '\u{ff01}'..='\u{ff5e}' => Char(u8(Int(c) - 0xfee0))
    '\u{3000}' | '\u{a0}' => ' '
    '、' => ','
    else => c
  }
}

fn token_at(chars: [Char], at: Size, place: Place) -> Token {
  kind: Kind = match chars[at] {
    ',' => :comma
    '(' => :open
    ')' => :close
    '=' => :equals
    '0'..='9' => :number
    c if is_letter(c) => :word
    else => :stray
  }

  var text = "{chars[at]}"
  for c in chars[at + 1..] {
    if not continues(kind, c) { break }
    text.push_char(c)
  }

  Token { kind, text, place }
}

fn continues(kind: Kind, c: Char) -> Bool {
  match kind {
    :number => c is '0'..='9' | '.'
    :word => is_letter(c) or c is '0'..='9' | '_' | '-' or is_accent(c)
    else => false
  }
}

// The 〇 of a Chinese year is a numeral to Unicode, though 一 and 二 are letters.
fn is_letter(c: Char) -> Bool {
  unicode.is_letter(c) or unicode.category(c) == :letter_number
}

fn is_accent(c: Char) -> Bool { unicode.category(c) is :nonspacing_mark | :spacing_mark }

pub fn stray_mistake(stray: Token) -> Mistake {
  Mistake {
    place: stray.place,
    message: "{describe(stray.text.char_list()[0])} can't be used here",
  }
}

fn describe(c: Char) -> Text {
  if unicode.is_printable(c) { "\"{c}\"" } else { "the character U+{Int(c).hex(4).upper_ascii()}" }
}
