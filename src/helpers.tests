// What several modules' tests share.
import ./functions { Function }
import ./reader
import ./terms { Letter }

pub fn function(definition: Str) -> Function {
  Function(reader.read_functions(definition, Letter.all)[0], [])
}

pub fn letters(symbols: Str) -> List<Letter> {
  Letter.all.filter(letter => symbols.contains(letter.symbol))
}

// The numbers from 0 to 255 stand for every choice of letters.
pub fn choice_of_letters(number: u8) -> List<Letter> {
  Letter.all.filter(letter => ((number >> Int(letter)) & 1) == 1)
}

// The body of a function of x, y and z.
pub type Body = name(Name) | pair(Body, Body)
pub type Name = x | y | z

pub fn Body.source(self) -> Text {
  match self {
    :name(name) => name.name
    :pair(left, right) => "({left.source()} {right.source()})"
  }
}

pub table Ending      | text: Str {
  line_feed           | "\n"
  carriage_return     | "\r"
  both                | "\r\n"
  vertical_tab        | "\u{b}"
  form_feed           | "\u{c}"
  next_line           | "\u{85}"
  line_separator      | "\u{2028}"
  paragraph_separator | "\u{2029}"
}
