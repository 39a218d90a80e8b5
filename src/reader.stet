// Reads tokens in order, along with the numbers and lengths that they spell.
import ./moves { Beats, Count, Length }
import ./tokens { Kind, Mistake, Token }

type Hundredths = Decimal(2)

// `at` stops at the last token, which is the end of the file.
pub type Reader { tokens: List<Token>, at: Size } where at < tokens.size

pub fn Reader.new(text: Str) -> Reader { Reader { tokens: tokens.split(text), at: 0 } }

pub fn Reader.peek(self) -> Token { @tokens[@at] }

pub fn Reader.next(edit self) -> Token {
  token = @peek()
  if token.kind != :end_of_file { @at += 1 }
  token
}

pub fn Reader.eat(edit self, kind: Kind) -> Bool {
  if @peek().kind != kind { return false }
  _ = @next()
  true
}

// The next token in lower case, since a keyword may be typed in either.
pub fn Reader.keyword(self) -> Text { @peek().text.lower_ascii() }

pub fn Reader.eat_keyword(edit self, keyword: Str) -> Bool { @keyword() == keyword and @eat(:word) }

pub fn Reader.expected(self, wanted: Str) -> Mistake {
  token = @peek()
  found: Text = match token.kind {
    :stray => return tokens.stray_mistake(token)
    :end_of_line => "the end of the line"
    :end_of_file => "the end of the file"
    else => "\"{token.text}\""
  }

  Mistake { place: token.place, message: "expected {wanted}, but found {found}" }
}

pub fn Reader.count(edit self) -> Count {
  number = @peek()
  if number.kind != :number or number.text.has('.') or number.text.trim_chars("0").is_empty() {
    fail @expected("a whole number from 1 up")
  }

  _ = @next()
  Count.of(number.text.to_int() else fail too_large(number)) else fail too_large(number)
}

pub fn Reader.beats(edit self) -> Beats {
  number = @peek()
  if not @eat(:number) { fail @expected("a number of beats") }

  amount = Beats.of(hundredths(number, "a hundredth of a beat")) else fail too_large(number)
  if not (@eat_keyword("beats") or @eat_keyword("beat")) { fail @expected("\"beats\"") }
  amount
}

pub fn Reader.length(edit self) -> Length {
  number = @peek()
  if not @eat(:number) { fail @expected("a length, such as 50cm or 1.5m") }

  amount = hundredths(number, "a centimetre")
  centimetres = if @eat_keyword("m") {
    amount
  } else if @eat_keyword("cm") {
    if amount % 100 != 0 { fail too_fine(number, "a centimetre") }
    amount / 100
  } else {
    fail @expected("\"cm\" or \"m\"")
  }

  Length.of(centimetres) else fail too_large(number)
}

fn hundredths(number: Token, smallest: Str) -> Int {
  if number.text.count(".") > 1 {
    fail Mistake { place: number.place, message: "{number.text} isn't a number" }
  }

  places = number.text.without_trailing_zeros().cut('.').1 else ""
  if places.size > 2 { fail too_fine(number, smallest) }

  (Hundredths.read(number.text) else fail too_large(number)).units
}

fn too_large(number: Token) -> Mistake {
  Mistake { place: number.place, message: "{number.text} is too large to count" }
}

fn too_fine(number: Token, smallest: Str) -> Mistake {
  Mistake { place: number.place, message: "{number.text} is finer than {smallest}, so round it" }
}
