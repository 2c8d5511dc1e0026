import unicode
import ./helpers { Ending, sheet_of }

// Returns the functions as a sheet would show them, or else the mistake.
fn reread(text: Str) -> Text {
  functions = read_functions(text, [:s, :k]) catch e { return "{e.line}:{e.column}: {e.message}" }
  functions.map(function => function.text()).join("; ")
}

test "a function is shown with just the brackets that it needs" {
  expect reread("twice  f x=((f) (f x))") == "twice f x = f (f x)"
  expect reread("flip f x y = (f y) x") == "flip f x y = f y x"
  expect reread("same = SKK") == "same = S K K"
}

test "lambdas at the front are parameters, and others reach as far as they can" {
  expect reread(`first = \x y. x`) == "first x y = x"
  expect reread("first x = λy. x") == "first x y = x"
  expect reread(`f x = x \y. y x`) == `f x = x (\y. y x)`
  expect reread(`f = (\x. x x) (\x. x x)`) == `f = (\x. x x) (\x. x x)`
  expect reread(`f x = \x. x`) == `f x = \x. x`
}

test "a repeated variable is reported ahead of what follows it, and a new list may reuse one" {
  repeated = "x is already in this list of variables"
  expect reread(each("f x x = x", "f x x", "f x x K = (y", "K x x = x")) == "1:5: {repeated}"
  expect reread("given: f y = y (λx y  x. z") == "1:23: {repeated}"
  expect reread(`f f _ = (\_ f. f) (\_. _)`) == `f f _ = (\_. \f. f) (\_. _)`
}

type Variable = x | xx | y | z
type Variables = List<Variable> where 1 <= it.size <= 4
type VariableLists = List<Variables> where 1 <= it.size <= 3

// The first list comes before the `=`, and each of the others is an inner function's.
test "each variable before `=` is in the start line, or else a list's first repeat is refused" (
  lists: VariableLists,
) {
  var line = "f", repeats = List<Mistake>()
  for depth, list in lists {
    for at, variable in list {
      line.add(" ")
      if list[..at].has(variable) {
        message = "{variable.name} is already in this list of variables"
        repeats.push(Mistake { line: 1, column: line.size + 1, message })
      }

      line.add(variable.name)
    }

    line.add(if depth == 0 { " = " } else { ". " })
    line.add(if depth < lists.size - 1 { `\` } else { "I K" })
  }

  sheet = sheet_of(line, "IK", steps: 500) catch e {
    expect e == repeats.first()
    return
  }

  text = sheet.text else panic("it's on the sheet")
  start = text.lines().filter(row => row.starts_with("    start  "))[0]
  arguments = start.words().filter_map(word => Variable.from_name(word))
  expect arguments.first_items(lists[0].size) == lists[0]
  expect repeats == []
}

test "comments, blank lines, constants and Windows files are read" {
  expect reread(
    "\u{feff}# Week 1\r\n\r\nconstants: plus 1\r\nnext n = plus n 1 # easy\r\nf x' = x'"
  ) == "next n = plus n 1; f x' = x'"
}

test "a comment ends at a carriage return, which counts as a line's end" {
  expect reread("f x = x # easy\rg y = y y\r") == "f x = x; g y = y y"
  expect reread("# Week 1\r\n\rf x = x\r\rg x = (x") == "5:9: expected ')'"
}

test "a constant counts from its own line on, and no variable may have its name after that" {
  expect reread("f = c\nconstants: c")
    == "1:5: c isn't a variable here, a function above, or on a 'constants:' line above"
  expect reread("# constants: c\nconstants: d # c\nf = d c")
    == "3:7: c isn't a variable here, a function above, or on a 'constants:' line above"
  expect reread("constants: c\nf x = c (\\c. x)") == "2:11: c is already a constant"
  expect reread("f c = c\nconstants: c\nconstants: d\ng = c d") == "f c = c; g = c d"
  expect reread("constants: K") == "1:12: a name can't begin with a capital"
}

test "a mistake is reported with its place" {
  expect reread("f x = x\n\ng x = y")
    == "3:7: y isn't a variable here, a function above, or on a 'constants:' line above"
  expect reread(`f = (\x. x) x`)
    == "1:13: x isn't a variable here, a function above, or on a 'constants:' line above"
  expect reread("f x = B x") == "1:7: this capital isn't one of the allowed letters"
  expect reread("f K = K") == "1:3: a name can't begin with a capital"
  expect reread("constants: a\nf a = a") == "2:3: a is already a constant"
  expect reread("constants: a, b") == "1:13: expected a name"
  expect reread("f x = (x x") == "1:11: expected ')'"
  expect reread("f x = x) x") == "1:8: this bracket was never opened"
  expect reread("f x =") == "1:6: expected a name, a letter, '(' or '\\'"
  expect reread("f x") == "1:4: expected a variable or '='"
  expect reread(`f = \. K`) == "1:6: expected a variable"
  expect reread("= K") == "1:1: expected a function's name"
  expect reread("f = " + "(".repeat(499)) == "1:1: this function is too long for any page"
}

test "a word that begins with a letter isn't read as that letter and a name" {
  expect reread("Keep x y = x\nf eep = Keep eep") == "2:9: a name can't begin with a capital"
  expect reread("f o = So o") == "1:7: a name can't begin with a capital"
  expect reread("constants: 1\nf x = SK1 x") == "2:7: a name can't begin with a capital"
}

test "a function can't have the name of an earlier one" {
  expect reread("# Week 1\nf x = x\ng x = x\n\n  f x = x")
    == "5:3: f is already the function on line 2"
  expect reread("f x = x\nf x = (y") == "2:1: f is already the function on line 1"
  expect reread("f x = x\nF x = x\nf' x = x\nff x = x") == "f x = x; F x = x; f' x = x; ff x = x"
}

test "of a constant and a function that share a name, the later is a mistake" {
  expect reread("constants: true false\n  true x y = x") == "2:3: true is already a constant"
  expect reread("# Week 1\ntrue x y = x\nconstants: false  true")
    == "3:19: true is already the function on line 2"
  expect reread("constants: c c\nconstants: c\nC' x = c\ncc x = c") == "C' x = c; cc x = c"
}

test "a shared name is reported ahead of the rest of its line" {
  expect reread("constants: c\nc K = (y") == "2:1: c is already a constant"
  expect reread("f x = x\nconstants: f, K") == "2:12: f is already the function on line 1"
  expect reread("f x = x\nconstants: K f") == "2:12: a name can't begin with a capital"
}

test "a name can't be two or more allowed letters" {
  name = each("SK", "KK", "SKS")
  expect reread("f x = x\n  {name} x y = y") == "2:3: {name} would be read as allowed letters"
  expect reread("{name} x = (y") == "1:1: {name} would be read as allowed letters"
}

test "any other name is free" {
  name = each("T", "KI", "IK", "SKI", "X", "Kx", "K'", "K1", "kS", "k")
  expect reread("{name} x y = y") == "{name} x y = y"
}

test "an allowed letter may name its own rule, whatever the variables are called" {
  expect reread(each("K a b = a", `K = \a b. a`, `K a = (\b. (a))`)) == "K a b = a"
  expect reread("S z x y = (z y) (x y)") == "S z x y = z y (x y)"
}

test "an allowed letter can't name anything else, even if it does the same work" {
  rest = each(
    "x y = y",
    `x = \x. x`,
    "x = x",
    "x y z = x",
    "x y z = x z",
    "= K",
    "x y = K x y",
    `x y = (\u. u) x`,
    "x y = c",
  )

  expect reread("constants: c\n K {rest}") == "2:2: K is an allowed letter, with another rule"
}

test "of the rules on the card, each letter may name just its own" {
  rules: List<(Text, Text)> = [
    ("B", "a b c = a (b c)"),
    ("C", "a b c = a c b"),
    ("I", "a = a"),
    ("K", "a b = a"),
    ("M", "a = a a"),
    ("S", "a b c = a c (b c)"),
    ("T", "a b = b a"),
    ("W", "a b = a b b"),
  ]

  for (name, _) in rules {
    for (owner, rule) in rules {
      if name == owner {
        expect read_functions("{name} {rule}", Letter.all).size == 1
      } else {
        expect read_functions("{name} {rule}", Letter.all) fails Mistake { column: 1, .. }
      }
    }
  }
}

test "a letter's rule is checked after the earlier names, and after the rest of its line" {
  expect reread("K x y = x\nK x y = y") == "2:1: K is already the function on line 1"
  expect reread("K x y = y)") == "1:10: this bracket was never opened"
  expect reread("K x = y")
    == "1:7: y isn't a variable here, a function above, or on a 'constants:' line above"
  expect reread("K x = x\nf x = (") == "1:1: K is an allowed letter, with another rule"
}

test "a function is given just if `given:` comes before it" {
  functions = read_functions("given: f x = x\n  given:g x = x\ngiven x = x\nh x = x", [:k])
  expect functions.map(function => function.is_given) == [true, true, false, false]
  expect reread("given: f x = x\ngiven x = x") == "f x = x; given x = x"
  expect reread("given:") == "1:7: expected a function's name"
  expect reread("given: given: f x = x") == "1:13: expected a variable or '='"
  expect reread("given: constants: c") == "1:17: expected a variable or '='"
}

test "the rules for names apply to a given function" {
  expect reread("given: f x = x\nf x = x") == "2:1: f is already the function on line 1"
  expect reread("f x = x\ngiven: f x = x") == "2:8: f is already the function on line 1"
  expect reread("given: f x = x\nconstants: f") == "2:12: f is already the function on line 1"
  expect reread("given: SK x = x") == "1:8: SK would be read as allowed letters"
  expect reread("given: K x = x") == "1:8: K is an allowed letter, with another rule"
  expect reread("given: K a b = a") == "K a b = a"
}

test "a function may have 500 characters, besides its spaces and any `given:`" {
  front = each("", "  ", "given: ", "\u{feff}given:")
  longest = "f ={" K".repeat(498)}"
  expect reread(front + longest) == longest
  expect reread("{front}{longest} K") == "1:1: this function is too long for any page"
}

fn named_by_last(text: Str) -> List<Text>? { read_functions(text, [:k]).last()?.named }

test "a body may name the functions above, unless a variable has the name there" {
  above = "a = K\ngiven: b = K\n2 = K\n"
  expect reread("{above}f x = 2 (b x) a") == "a = K; b = K; 2 = K; f x = 2 (b x) a"
  expect named_by_last("{above}f = b (2 b) a 2") == ["b", "2", "a"]
  expect named_by_last("{above}f a f = a b f") == ["b"]
  expect named_by_last(above + `f = (\a. a b) a`) == ["b", "a"]
  expect named_by_last(above + `f = a (\a. a b)`) == ["a", "b"]
}

test "a function can't use itself, a later one, or one whose name begins with a capital" {
  unknown = "isn't a variable here, a function above, or on a 'constants:' line above"
  expect reread("f x = f x") == "1:7: f {unknown}"
  expect reread("f x = g x\ng x = x") == "1:7: g {unknown}"
  expect reread("If p = p\nf = If") == "2:5: a name can't begin with a capital"
  expect reread("T x y = x\nf = T") == "2:5: this capital isn't one of the allowed letters"
  expect named_by_last("K x y = x\nf = K") == []
  expect reread("k x y = x\nK x y = k x y") == "2:1: K is an allowed letter, with another rule"
}

table Piece | text: Str {
  x         | " x"
  y         | " y"
  letter    | " K"
  open      | "("
  close     | ")"
  lambda    | "\\y."
}

// A heading brackets each inner function, which can take it past the limit on a function's length.
// It's then too wide to be printed, but still has to mean the same.
fn expect_reads_back(function: Definition) {
  shown = function.text()
  if shown.replace(" ", "").size <= 500 {
    expect read_functions(shown, [:k]) == [function]
    return
  }

  expect reread(shown) == "1:1: this function is too long for any page"
  var input = scan.new(shown.trim_prefix("f "))
  vocabulary = Vocabulary { letters: [:k], constants: [], line_of_function: Map() }
  expect read_lambda(edit input, vocabulary, [], "=") == function.expression and input.is_at_end()
}

test "whatever is accepted is shown in a form that reads back the same" (pieces: List<Piece>) {
  line = "f x = " + pieces.map(piece => piece.text).join("")
  functions = read_functions(line, [:k]) catch _ { return }
  expect_reads_back(functions[0])
}

test "a function that's accepted can be shown in more than 500 characters" {
  function = read_functions("f x = {`x \y. `.repeat(100)}x", [:k])[0]
  expect function.text().replace(" ", "").size == 604
  expect_reads_back(function)
}

table Scrap | text: Str {
  x         | "x"
  digit     | "1"
  prime     | "'"
  k         | "K"
  s         | "S"
  space     | " "
}

test "a body is accepted just if each word is a name or all letters" (scraps: List<Scrap>) {
  names: List<Text> = ["x", "xx", "xK", "x1", "x'", "1"]
  body = "x " + scraps.last_items(8).map(scrap => scrap.text).join("")
  shown = body.words().map(word => {
    is_letters = word.chars.all(char => char is 'K' | 'S')
    if is_letters { word.chars.map(char => "{char}").join(" ") } else { "{word}" }
  })

  head = "f {names.join(" ")} = "
  if shown.join(" ").words().all(word => word is "K" | "S" or names.has(word)) {
    expect reread(head + body) == head + shown.join(" ")
  } else {
    expect read_functions(head + body, [:s, :k]) fails Mistake { .. }
  }
}

type Line = blank | comment | function | function_and_comment

test "every function is read, whatever ends each line" (lines: List<(Line, Ending)>) {
  var text = "", written = List<Text>()
  for at, (line, ending) in lines {
    if line is :function | :function_and_comment {
      written.push("f{at} x = x")
      text.add("f{at} x = x")
    }

    if line is :comment | :function_and_comment { text.add("# g x = x") }
    text.add(ending.text)
  }

  expect reread(text) == written.join("; ")
}

// By Unicode's tables, so that it doesn't depend on a list like the reader's. White space either
// moves along a line, as a tab or a space does, or ends it.
fn ends_line(char: Char) -> Bool {
  char.is_space() and char != '\t' and unicode.category(char) != :space_separator
}

fn all_chars() -> List<Char> {
  var chars = List<Char>()
  for code in 0..=0x10ffff {
    if Char.of(u32(code)) is some(char) { chars.push(char) }
  }

  chars
}

test "a comment ends at each of Unicode's line ends, and at no other character" {
  for char in all_chars() {
    told = reread("# Week 1{char}f x = (")
    expect (char, told.cut(':').0) == (char, if ends_line(char) { "2" } else { "" })
  }
}

test "each character is a space, can be seen, or is named ahead of its line's other mistakes" {
  set_time_limit(120s)
  for char in all_chars() {
    if ends_line(char) { continue }

    told = reread("f x = λy.{char}z (")
    if char.is_space() {
      expect (char, told) == (char, reread("f x = λy. z ("))
    } else if char is '!'..='~' | 'λ' {
      expect not told.contains("can't be used here")
    } else {
      code = Int(char).to_radix(16, 4).upper_ascii()
      expect told == "1:10: U+{code} can't be used here"
    }
  }
}

test "a line is blank just if it has only white space and characters of no width" {
  set_time_limit(120s)
  for char in all_chars() {
    is_blank = char.is_space() or char is '\u{200b}'..='\u{200d}' | '\u{2060}' | '\u{feff}'
    is_accepted = reread("f x = x\n {char} # note") == "f x = x"
    expect (char, is_accepted) == (char, is_blank or char == '#')
  }
}

test "a stray character is reported after the lines above, and ahead of the rest of its own" {
  expect reread("f x = (x\ng x = é") == "1:9: expected ')'"
  expect reread("f x = x\nf K \u{1f600} é") == "2:5: U+1F600 can't be used here"
  expect reread("constants: K \u{7f}") == "1:14: U+007F can't be used here"
  expect reread("f ={" K".repeat(499)}é") == "1:1002: U+00E9 can't be used here"
}

test "a byte order mark is only passed over at the very start of a line" {
  above = each("", "g x = x\n")
  line = above.count("\n") + 1
  expect reread("{above} \u{feff}f x = x") == "{line}:2: U+FEFF can't be used here"
  expect reread("{above}\u{feff}\u{feff}f x = x") == "{line}:1: U+FEFF can't be used here"
}

table Typed  | text: Str {
  blank      | " "
  comment    | "# a \u{200b} é"
  constants  | " constants: c d"
  function   | "f_ x = λ y . x y "
  given      | "given: g_ x = x"
  unknown    | "h_ x = x y"
  unfinished | "h_ x = ( x "
  unseen     | "h_ x = x \u{ad}"
}

table Gap  | text: Str {
  plain    | " "
  tab      | "\t"
  no_break | "\u{a0}"
  thin     | "\u{2009}"
  wide     | "\u{3000}"
}

data Pasted { has_mark: Bool, typed: Typed, gap: Gap, ending: Ending }

test "other spaces and byte order marks change no function, and no mistake's place" (
  lines: List<Pasted>,
) {
  var plain = "", pasted = ""
  for at, line in lines {
    typed = line.typed.text.replace("_", "{at}")
    plain.add("{typed}\n")
    if line.has_mark { pasted.add("\u{feff}") }
    pasted.add(typed.replace(" ", line.gap.text) + line.ending.text)
  }

  expect reread(pasted) == reread(plain)
}

test "no text makes the reader panic" (text: Text) {
  _ = reread(text) + reread("f x = " + text)
  _ = term(text) catch _ { return }
}

test "a string is refused if it has a lambda or a stray bracket" {
  expect term(each(`(I \x. x) K`, "K x) y", "(K x", "")) fails scan.ParseError { .. }
}
