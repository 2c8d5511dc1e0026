import unicode
import ./helpers { Ending, reread }

test "a comment ends at a carriage return, which counts as a line's end" {
  expect reread("f x = x # easy\rg y = y y\r") == "f x = x; g y = y y"
  expect reread("# Week 1\r\n\rf x = x\r\rg x = (x") == "5:9: expected ')'"
}

type Line = blank | comment | function | function_and_comment

test "every function is read, whatever ends each line" (lines: List<(Line, Ending)>) {
  var text = "", written = List<Text>()
  for at, (line, ending) in lines {
    if line is :function | :function_and_comment {
      written.push("f{at} x = x")
      text.add("f{at} x = x")
    }

    if line is :comment | :function_and_comment { text.add("# g x = x") }
    text.add(ending.text)
  }

  expect reread(text) == written.join("; ")
}

// By Unicode's tables, so that it doesn't depend on a list like the reader's. White space either
// moves along a line, as a tab or a space does, or ends it.
fn ends_line(char: Char) -> Bool {
  char.is_space() and char != '\t' and unicode.category(char) != :space_separator
}

fn all_chars() -> List<Char> {
  var chars = List<Char>()
  for code in 0..=0x10ffff {
    if Char.of(u32(code)) is some(char) { chars.push(char) }
  }

  chars
}

test "a comment ends at each of Unicode's line ends, and at no other character" {
  for char in all_chars() {
    told = reread("# Week 1{char}f x = (")
    expect (char, told.cut(':').0) == (char, if ends_line(char) { "2" } else { "" })
  }
}

test "each character is a space, can be seen, or is named ahead of its line's other mistakes" {
  set_time_limit(120s)
  for char in all_chars() {
    if ends_line(char) { continue }

    told = reread("f x = λy.{char}z (")
    if char.is_space() {
      expect (char, told) == (char, reread("f x = λy. z ("))
    } else if char is '!'..='~' | 'λ' {
      expect not told.contains("can't be used here")
    } else {
      code = Int(char).to_radix(16, 4).upper_ascii()
      expect told == "1:10: U+{code} can't be used here"
    }
  }
}

test "a line is blank just if it has only white space and characters of no width" {
  set_time_limit(120s)
  for char in all_chars() {
    is_blank = char.is_space() or char is '\u{200b}'..='\u{200d}' | '\u{2060}' | '\u{feff}'
    is_accepted = reread("f x = x\n {char} # note") == "f x = x"
    expect (char, is_accepted) == (char, is_blank or char == '#')
  }
}

test "a stray character is reported after the lines above, and ahead of the rest of its own" {
  expect reread("f x = (x\ng x = é") == "1:9: expected ')'"
  expect reread("f x = x\nf K \u{1f600} é") == "2:5: U+1F600 can't be used here"
  expect reread("constants: K \u{7f}") == "1:14: U+007F can't be used here"
  expect reread("f ={" K".repeat(499)}é") == "1:1002: U+00E9 can't be used here"
}

test "a byte order mark is only passed over at the very start of a line" {
  above = each("", "g x = x\n")
  line = above.count("\n") + 1
  expect reread("{above} \u{feff}f x = x") == "{line}:2: U+FEFF can't be used here"
  expect reread("{above}\u{feff}\u{feff}f x = x") == "{line}:1: U+FEFF can't be used here"
}

table Typed  | text: Str {
  blank      | " "
  comment    | "# a \u{200b} é"
  constants  | " constants: c d"
  function   | "f_ x = λ y . x y "
  given      | "given: g_ x = x"
  unknown    | "h_ x = x y"
  unfinished | "h_ x = ( x "
  unseen     | "h_ x = x \u{ad}"
}

table Gap  | text: Str {
  plain    | " "
  tab      | "\t"
  no_break | "\u{a0}"
  thin     | "\u{2009}"
  wide     | "\u{3000}"
}

data Pasted { has_mark: Bool, typed: Typed, gap: Gap, ending: Ending }

test "other spaces and byte order marks change no function, and no mistake's place" (
  lines: List<Pasted>,
) {
  var plain = "", pasted = ""
  for at, line in lines {
    typed = line.typed.text.replace("_", "{at}")
    plain.add("{typed}\n")
    if line.has_mark { pasted.add("\u{feff}") }
    pasted.add(typed.replace(" ", line.gap.text) + line.ending.text)
  }

  expect reread(pasted) == reread(plain)
}
