import ./helpers { reread, sheet_of }
import ./literals { term }

test "a function is shown with just the brackets that it needs" {
  expect reread("twice  f x=((f) (f x))") == "twice f x = f (f x)"
  expect reread("flip f x y = (f y) x") == "flip f x y = f y x"
  expect reread("same = SKK") == "same = S K K"
}

test "lambdas at the front are parameters, and others reach as far as they can" {
  expect reread(`first = \x y. x`) == "first x y = x"
  expect reread("first x = λy. x") == "first x y = x"
  expect reread(`f x = x \y. y x`) == `f x = x (\y. y x)`
  expect reread(`f = (\x. x x) (\x. x x)`) == `f = (\x. x x) (\x. x x)`
  expect reread(`f x = \x. x`) == `f x = \x. x`
}

test "a repeated variable is reported ahead of what follows it, and a new list may reuse one" {
  repeated = "x is already in this list of variables"
  expect reread(each("f x x = x", "f x x", "f x x K = (y", "K x x = x")) == "1:5: {repeated}"
  expect reread("given: f y = y (λx y  x. z") == "1:23: {repeated}"
  expect reread(`f f _ = (\_ f. f) (\_. _)`) == `f f _ = (\_. \f. f) (\_. _)`
}

type Variable = x | xx | y | z
type Variables = List<Variable> where 1 <= it.size <= 4
type VariableLists = List<Variables> where 1 <= it.size <= 3

// The first list comes before the `=`, and each of the others is an inner function's.
test "each variable before `=` is in the start line, or else a list's first repeat is refused" (
  lists: VariableLists,
) {
  var line = "f", repeats = List<Mistake>()
  for depth, list in lists {
    for at, variable in list {
      line.add(" ")
      if list[..at].has(variable) {
        message = "{variable.name} is already in this list of variables"
        repeats.push(Mistake { line: 1, column: line.size + 1, message })
      }

      line.add(variable.name)
    }

    line.add(if depth == 0 { " = " } else { ". " })
    line.add(if depth < lists.size - 1 { `\` } else { "I K" })
  }

  sheet = sheet_of(line, "IK", steps: 500) catch e {
    expect e == repeats.first()
    return
  }

  text = sheet.text else panic("it's on the sheet")
  start = text.lines().filter(row => row.starts_with("    start  "))[0]
  arguments = start.words().filter_map(word => Variable.from_name(word))
  expect arguments.first_items(lists[0].size) == lists[0]
  expect repeats == []
}

test "comments, blank lines, constants and Windows files are read" {
  expect reread(
    "\u{feff}# Week 1\r\n\r\nconstants: plus 1\r\nnext n = plus n 1 # easy\r\nf x' = x'"
  ) == "next n = plus n 1; f x' = x'"
}

test "a constant counts from its own line on, and no variable may have its name after that" {
  expect reread("f = c\nconstants: c")
    == "1:5: c isn't a variable here, a function above, or on a 'constants:' line above"
  expect reread("# constants: c\nconstants: d # c\nf = d c")
    == "3:7: c isn't a variable here, a function above, or on a 'constants:' line above"
  expect reread("constants: c\nf x = c (\\c. x)") == "2:11: c is already a constant"
  expect reread("f c = c\nconstants: c\nconstants: d\ng = c d") == "f c = c; g = c d"
  expect reread("constants: K") == "1:12: a name can't begin with a capital"
}

test "a mistake is reported with its place" {
  expect reread("f x = x\n\ng x = y")
    == "3:7: y isn't a variable here, a function above, or on a 'constants:' line above"
  expect reread(`f = (\x. x) x`)
    == "1:13: x isn't a variable here, a function above, or on a 'constants:' line above"
  expect reread("f x = B x") == "1:7: this capital isn't one of the allowed letters"
  expect reread("f K = K") == "1:3: a name can't begin with a capital"
  expect reread("constants: a\nf a = a") == "2:3: a is already a constant"
  expect reread("constants: a, b") == "1:13: expected a name"
  expect reread("f x = (x x") == "1:11: expected ')'"
  expect reread("f x = x) x") == "1:8: this bracket was never opened"
  expect reread("f x =") == "1:6: expected a name, a letter, '(' or '\\'"
  expect reread("f x") == "1:4: expected a variable or '='"
  expect reread(`f = \. K`) == "1:6: expected a variable"
  expect reread("= K") == "1:1: expected a function's name"
  expect reread("f = " + "(".repeat(499)) == "1:1: this function is too long for any page"
}

test "a word that begins with a letter isn't read as that letter and a name" {
  expect reread("Keep x y = x\nf eep = Keep eep") == "2:9: a name can't begin with a capital"
  expect reread("f o = So o") == "1:7: a name can't begin with a capital"
  expect reread("constants: 1\nf x = SK1 x") == "2:7: a name can't begin with a capital"
}

test "a function can't have the name of an earlier one" {
  expect reread("# Week 1\nf x = x\ng x = x\n\n  f x = x")
    == "5:3: f is already the function on line 2"
  expect reread("f x = x\nf x = (y") == "2:1: f is already the function on line 1"
  expect reread("f x = x\nF x = x\nf' x = x\nff x = x") == "f x = x; F x = x; f' x = x; ff x = x"
}

test "of a constant and a function that share a name, the later is a mistake" {
  expect reread("constants: true false\n  true x y = x") == "2:3: true is already a constant"
  expect reread("# Week 1\ntrue x y = x\nconstants: false  true")
    == "3:19: true is already the function on line 2"
  expect reread("constants: c c\nconstants: c\nC' x = c\ncc x = c") == "C' x = c; cc x = c"
}

test "a shared name is reported ahead of the rest of its line" {
  expect reread("constants: c\nc K = (y") == "2:1: c is already a constant"
  expect reread("f x = x\nconstants: f, K") == "2:12: f is already the function on line 1"
  expect reread("f x = x\nconstants: K f") == "2:12: a name can't begin with a capital"
}

test "a name can't be two or more allowed letters" {
  name = each("SK", "KK", "SKS")
  expect reread("f x = x\n  {name} x y = y") == "2:3: {name} would be read as allowed letters"
  expect reread("{name} x = (y") == "1:1: {name} would be read as allowed letters"
}

test "any other name is free" {
  name = each("T", "KI", "IK", "SKI", "X", "Kx", "K'", "K1", "kS", "k")
  expect reread("{name} x y = y") == "{name} x y = y"
}

test "an allowed letter may name its own rule, whatever the variables are called" {
  expect reread(each("K a b = a", `K = \a b. a`, `K a = (\b. (a))`)) == "K a b = a"
  expect reread("S z x y = (z y) (x y)") == "S z x y = z y (x y)"
}

test "an allowed letter can't name anything else, even if it does the same work" {
  rest = each(
    "x y = y",
    `x = \x. x`,
    "x = x",
    "x y z = x",
    "x y z = x z",
    "= K",
    "x y = K x y",
    `x y = (\u. u) x`,
    "x y = c",
  )

  expect reread("constants: c\n K {rest}") == "2:2: K is an allowed letter, with another rule"
}

test "of the rules on the card, each letter may name just its own" {
  rules: List<(Text, Text)> = [
    ("B", "a b c = a (b c)"),
    ("C", "a b c = a c b"),
    ("I", "a = a"),
    ("K", "a b = a"),
    ("M", "a = a a"),
    ("S", "a b c = a c (b c)"),
    ("T", "a b = b a"),
    ("W", "a b = a b b"),
  ]

  for (name, _) in rules {
    for (owner, rule) in rules {
      if name == owner {
        expect read_functions("{name} {rule}", Letter.all).size == 1
      } else {
        expect read_functions("{name} {rule}", Letter.all) fails Mistake { column: 1, .. }
      }
    }
  }
}

test "a letter's rule is checked after the earlier names, and after the rest of its line" {
  expect reread("K x y = x\nK x y = y") == "2:1: K is already the function on line 1"
  expect reread("K x y = y)") == "1:10: this bracket was never opened"
  expect reread("K x = y")
    == "1:7: y isn't a variable here, a function above, or on a 'constants:' line above"
  expect reread("K x = x\nf x = (") == "1:1: K is an allowed letter, with another rule"
}

test "a function is given just if `given:` comes before it" {
  functions = read_functions("given: f x = x\n  given:g x = x\ngiven x = x\nh x = x", [:k])
  expect functions.map(function => function.is_given) == [true, true, false, false]
  expect reread("given: f x = x\ngiven x = x") == "f x = x; given x = x"
  expect reread("given:") == "1:7: expected a function's name"
  expect reread("given: given: f x = x") == "1:13: expected a variable or '='"
  expect reread("given: constants: c") == "1:17: expected a variable or '='"
}

test "the rules for names apply to a given function" {
  expect reread("given: f x = x\nf x = x") == "2:1: f is already the function on line 1"
  expect reread("f x = x\ngiven: f x = x") == "2:8: f is already the function on line 1"
  expect reread("given: f x = x\nconstants: f") == "2:12: f is already the function on line 1"
  expect reread("given: SK x = x") == "1:8: SK would be read as allowed letters"
  expect reread("given: K x = x") == "1:8: K is an allowed letter, with another rule"
  expect reread("given: K a b = a") == "K a b = a"
}

test "a function may have 500 characters, besides its spaces and any `given:`" {
  front = each("", "  ", "given: ", "\u{feff}given:")
  longest = "f ={" K".repeat(498)}"
  expect reread(front + longest) == longest
  expect reread("{front}{longest} K") == "1:1: this function is too long for any page"
}

fn named_by_last(text: Str) -> List<Text>? { read_functions(text, [:k]).last()?.named }

test "a body may name the functions above, unless a variable has the name there" {
  above = "a = K\ngiven: b = K\n2 = K\n"
  expect reread("{above}f x = 2 (b x) a") == "a = K; b = K; 2 = K; f x = 2 (b x) a"
  expect named_by_last("{above}f = b (2 b) a 2") == ["b", "2", "a"]
  expect named_by_last("{above}f a f = a b f") == ["b"]
  expect named_by_last(above + `f = (\a. a b) a`) == ["b", "a"]
  expect named_by_last(above + `f = a (\a. a b)`) == ["a", "b"]
}

test "a function can't use itself, a later one, or one whose name begins with a capital" {
  unknown = "isn't a variable here, a function above, or on a 'constants:' line above"
  expect reread("f x = f x") == "1:7: f {unknown}"
  expect reread("f x = g x\ng x = x") == "1:7: g {unknown}"
  expect reread("If p = p\nf = If") == "2:5: a name can't begin with a capital"
  expect reread("T x y = x\nf = T") == "2:5: this capital isn't one of the allowed letters"
  expect named_by_last("K x y = x\nf = K") == []
  expect reread("k x y = x\nK x y = k x y") == "2:1: K is an allowed letter, with another rule"
}

table Piece | text: Str {
  x         | " x"
  y         | " y"
  letter    | " K"
  open      | "("
  close     | ")"
  lambda    | "\\y."
}

// A heading brackets each inner function, which can take it past the limit on a function's length.
// It's then too wide to be printed, but still has to mean the same.
fn expect_reads_back(function: Definition) {
  shown = function.text()
  if shown.replace(" ", "").size <= 500 {
    expect read_functions(shown, [:k]) == [function]
    return
  }

  expect reread(shown) == "1:1: this function is too long for any page"
  var input = scan.new(shown.trim_prefix("f "))
  expect read_lambda(edit input, Vocabulary([:k]), [], "=") == function.expression
    and input.is_at_end()
}

test "whatever is accepted is shown in a form that reads back the same" (pieces: List<Piece>) {
  line = "f x = " + pieces.map(piece => piece.text).join("")
  functions = read_functions(line, [:k]) catch _ { return }
  expect_reads_back(functions[0])
}

test "a function that's accepted can be shown in more than 500 characters" {
  function = read_functions("f x = {`x \y. `.repeat(100)}x", [:k])[0]
  expect function.text().replace(" ", "").size == 604
  expect_reads_back(function)
}

table Scrap | text: Str {
  x         | "x"
  digit     | "1"
  prime     | "'"
  k         | "K"
  s         | "S"
  space     | " "
}

test "a body is accepted just if each word is a name or all letters" (scraps: List<Scrap>) {
  names: List<Text> = ["x", "xx", "xK", "x1", "x'", "1"]
  body = "x " + scraps.last_items(8).map(scrap => scrap.text).join("")
  shown = body.words().map(word => {
    is_letters = word.chars.all(char => char is 'K' | 'S')
    if is_letters { word.chars.map(char => "{char}").join(" ") } else { "{word}" }
  })

  head = "f {names.join(" ")} = "
  if shown.join(" ").words().all(word => word is "K" | "S" or names.has(word)) {
    expect reread(head + body) == head + shown.join(" ")
  } else {
    expect read_functions(head + body, [:s, :k]) fails Mistake { .. }
  }
}

test "no text makes the reader panic" (text: Text) {
  _ = reread(text) + reread("f x = " + text)
  _ = term(text) catch _ { return }
}
