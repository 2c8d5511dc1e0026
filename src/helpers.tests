// What several modules' tests share.
import ./alphabet { Alphabet }
import ./functions { Function }
import ./pages { Height, Paper, Width }
import ./reader { read_functions }
import ./settings { Settings }
import ./sheet { Sheet, make_sheet }
import ./terms { Letter }

pub fn function(definition: Str) -> Function {
  Function(read_functions(definition, Letter.all)[0], [])
}

// With S and K allowed, returns the functions as a sheet would show them, or else the mistake.
pub fn reread(text: Str) -> Text {
  functions = read_functions(text, [:s, :k]) catch e { return "{e.line}:{e.column}: {e.message}" }
  functions.map(function => function.text()).join("; ")
}

pub fn letters(symbols: Str) -> List<Letter> {
  Letter.all.filter(letter => symbols.contains(letter.symbol))
}

// The numbers from 0 to 255 stand for every choice of letters.
pub fn choice_of_letters(number: u8) -> List<Letter> {
  Letter.all.filter(letter => ((number >> Int(letter)) & 1) == 1)
}

// The body of a function of x, y and z.
pub type Body = name(Name) | pair(Body, Body)
pub type Name = x | y | z

pub fn Body.source(self) -> Text {
  match self {
    :name(name) => name.name
    :pair(left, right) => "({left.source()} {right.source()})"
  }
}

pub table Ending      | text: Str {
  line_feed           | "\n"
  carriage_return     | "\r"
  both                | "\r\n"
  vertical_tab        | "\u{b}"
  form_feed           | "\u{c}"
  next_line           | "\u{85}"
  line_separator      | "\u{2028}"
  paragraph_separator | "\u{2029}"
}

// Makes a sheet as the command does, with the same defaults for the page and the step limit.
pub fn sheet_of(
  input: Str,
  symbols: Str,
  width: Width = 72,
  height: Height = 60,
  steps: Size = 20,
  title: Str = "Title",
) -> Sheet {
  allowed = letters(symbols)
  settings = Settings { title, paper: Paper { width, height }, step_limit: steps }
  make_sheet(read_functions(input, allowed), Alphabet(allowed), settings)
}

// What's said of each function that's left off that sheet, by its name.
pub fn reasons(
  input: Str,
  symbols: Str,
  width: Width = 72,
  height: Height = 60,
  steps: Size = 20,
) -> Map<Text, Text> {
  sheet = sheet_of(input, symbols, width, height, steps)
  Map.of(sheet.left_off, omission => (omission.name, omission.explanation()))
}

pub const no_method = "no method can write it with these letters"

// A function whose answer has this many steps.
pub fn taking(steps: Size) -> Text { "constants: c\nf = {"I ".repeat(steps)}c" }

// Each copy is on its own line, with its own number in place of `_`.
pub fn copies_of(definition: Str, count: Size) -> Text {
  List.filled_by(count, at => "{definition.replace("_", "{at}")}\n").join("")
}
