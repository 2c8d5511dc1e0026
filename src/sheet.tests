import ./helpers { Body, choice_of_letters, copies_of, no_method, reasons, sheet_of, taking }
import ./pages { Height, Width }
import ./reader { Mistake }
import ./terms { Letter }

test "the whole card and its notes fit on the smallest page" {
  sheet = sheet_of(`f x = x (\y. y)`, "BCIKMSTW", width: 40, height: 30, steps: 500)
  expect sheet.text is some(text) and text.contains("has no name")
}

test "an exercise may reach the page's last column, and is left off if it needs one more" {
  expect sheet_of(taking(15), "I", width: 42, height: 30, steps: 500).left_off == []
  expect sheet_of(taking(15), "I", width: 41, height: 30, steps: 500)
    == Sheet { text: none, left_off: [Omission { name: "f", reason: :needs_page(42, none) }] }
}

test "an exercise may reach the page's last line, and is left off if it needs one more" {
  expect sheet_of(taking(24), "I", height: 30, steps: 500).left_off == []
  expect reasons(taking(25), "I", height: 30, steps: 500).get("f")
    == "it needs a page that's 31 lines high"
  expect reasons(taking(25), "I", width: 40, height: 30, steps: 500).get("f")
    == "it needs a page that's 62 columns wide and 31 lines high"
}

test "a `where` row counts toward the page's width and height" {
  name = "n".repeat(20)
  wide = "given: {name} = K (K K K)\nf = {name} K"
  expect sheet_of(wide, "K", width: 43, height: 30, steps: 500).left_off == []
  expect reasons(wide, "K", width: 42, height: 30).get("f")
    == "it needs a page that's 43 columns wide"

  high = "given: i = I\ngiven: j = I\nf x = i j {"i ".repeat(20)}x"
  expect sheet_of(high, "I", height: 30, steps: 500).left_off == []
  expect reasons(high.replace("i j", "i j j"), "I", height: 30, steps: 30).get("f")
    == "it needs a page that's 31 lines high"
}

test "the names at the end of an answer count toward the page's width" {
  above = "given: {"a".repeat(12)} = K\ngiven: {"b".repeat(12)} = K\n"
  expect sheet_of("{above}f = I K", "IK", width: 42, height: 30, steps: 500).text is some(text)
    and text.ends_with("\n   1 by I  K = aaaaaaaaaaaa = bbbbbbbbbbbb\n")
  expect reasons("{above}f = I K", "IK", width: 41, height: 30).get("f")
    == "it needs a page that's 42 columns wide"

  expect reasons("given: {"n".repeat(485)} = K\nf = I K", "IK").get("f")
    == "it needs a page that's 500 columns wide"
  expect reasons("given: {"n".repeat(each(486, 497, 498))} = K\nf = I K", "IK").get("f")
    == "it's too large for any page"
}

test "the lines to fill in are spaced out only if the page has room" {
  roomy = sheet_of(taking(12), "I", height: 30, steps: 500)
  packed = sheet_of(taking(13), "I", height: 30, steps: 500)
  expect roomy.text is some(text) and text.contains("_\n\n   2 by _")
  expect packed.text is some(text) and text.contains("_\n   2 by _")
}

test "a function that's left off takes no number, and so no width, from those after it" {
  // With a number of one digit, each of these is 40 columns wide.
  fitting = List.filled_by(10, at => "f{"_".repeat(27)}{at} x = I x\n")
  sheet = sheet_of("keep = I\n{fitting.join("")}last x = x", "I", width: 40, height: 30)
  expect sheet.left_off.map(omission => omission.explanation())
    == ["there's nothing to rewrite", "it needs a page that's 41 columns wide"]
  expect sheet.text is some(text) and text.count("\n9. f_") == 2 and text.count("\n10. last") == 2
}

test "the tutor is told which letter would help" {
  expect reasons("twice f x = f (f x)", "BCI").get("twice")
    == "no method can write it with these letters (allowing M or S or W would do)"
  expect reasons("f x y = x x", "I").get("f") == "no method can write it with these letters"
}

test "a letter isn't suggested if the function would still be left off" {
  expect reasons(`loop = (\x. x x) (\x. x x)`, "K").get("loop")
    == "no method can write it with these letters"
  expect reasons("f x = x (x x)", "BIMT").get("f") == "it doesn't finish within 20 steps"
  expect reasons("f x = x (x x)", "BIM").get("f")
    == "no method can write it with these letters (allowing C or S would do)"
}

test "the reason names the first function in the body that has no string" {
  above = "given: same x = x\ngiven: a x y = x x\nb x y = y y\n"
  told = reasons("{above}f a = same a b\ng = same b a b\nh = (\\b. b) a b\nj = same f", "I")
  expect told.values()
    == [no_method] + ["b", "b", "a", "f"].map(name => "it uses {name}, which has no string")
}

test "a letter is tried under the number that the function would then have" {
  wide = "g".repeat(29)  // With a number of one digit, its heading is 40 columns wide.
  ninth = "{copies_of("first_ x y = x", 8)}keep = I\n{wide} x y = x"
  expect reasons(ninth, "I", width: 40).get(wide) == "{no_method} (allowing K would do)"
  expect reasons(ninth, "IK", width: 40).keys() == ["keep"]

  tenth = "same x = x\n{ninth}"
  expect reasons(tenth, "I", width: 40).get(wide) == no_method
  expect reasons(tenth, "IK", width: 40).get(wide) == "it needs a page that's 41 columns wide"
  expect reasons(tenth, "I", width: 41).get(wide) == "{no_method} (allowing K would do)"
}

test "a given function takes no number when a letter is tried, and its name still counts" {
  wide = "g".repeat(29)
  ninth = "{copies_of("first_ x y = x", 8)}given: same x = x\n{wide} x y = x"
  expect reasons(ninth, "I", width: 40).get(wide) == "{no_method} (allowing K would do)"
  expect reasons("given: T x = x\nswap x y = y x", "IK").get("swap")
    == "{no_method} (allowing C or S would do)"
}

test "a letter isn't suggested if it would make a name in the file a mistake" {
  swap = "swap x y = y x"
  for other in ["T x y = x", "KT x = x", "TT x = x", "T = I"] {
    for input in ["{other}\n{swap}", "{swap}\n{other}"] {
      expect reasons(input, "IK").get("swap") == "{no_method} (allowing C or S would do)"
    }
  }

  for other in ["T a b = b a", "CT x = x", "T' x = x"] {
    expect reasons("{other}\n{swap}", "IK").get("swap")
      == "{no_method} (allowing C or S or T would do)"
  }

  expect reasons("C x y = y x", "IK").get("C") == "{no_method} (allowing S or T would do)"
  expect reasons("T x = x\nS x = x\nCI x = x\n{swap}", "IK").get("swap") == no_method
}

test "when a letter is tried, the functions above have the strings that they'd then have" {
  chain = "given: a x y = x\ngiven: b = a\nf x = b x x x"
  expect reasons(chain, "IW").get("f") == "it uses b, which has no string (allowing K would do)"

  // With just S and K, `m` has seven symbols, and so `a` has too many.
  long = "given: m x = x x\ngiven: a = c{" m".repeat(80)}\nf = K c a"
  expect reasons("constants: c\n{long}", "SK", width: 200).get("f")
    == "it uses a, which has no string (allowing M would do)"
}

test "a function that uses another takes a number when a letter is tried" {
  wide = "g".repeat(27)  // With a number of one digit, its heading is 40 columns wide.
  ninth = "given: k x y = x\n{copies_of("first_ x y = k x y", 8)}{wide} x = k x x"
  stuck = "it uses k, which has no string"
  expect reasons(ninth, "IW", width: 40).get(wide) == "{stuck} (allowing K would do)"
  expect reasons("same x = x\n{ninth}", "IW", width: 40).get(wide) == stuck
}

test "when a letter is tried, the answer has the names that it would then have" {
  long = "n".repeat(26)  // After a line of one letter, it makes a row 41 columns wide.
  input = "given: {long} x y = x\nf = I (\\x y. x)"
  expect reasons(input, "I", width: 41).get("f") == "{no_method} (allowing K would do)"
  expect reasons(input, "I", width: 40).get("f") == no_method
  expect reasons(input, "IK", width: 40).get("f") == "it needs a page that's 41 columns wide"
}

test "when a letter is tried, an answer takes no number if its names are too wide" {
  wide = "g".repeat(29)  // With a number of one digit, its heading is 40 columns wide.
  (long, named) = ("given: {"n".repeat(26)} = I\n", "f = I I\n")
  (first, last) = (copies_of("first_ x y = x", 8), "{wide} x y = x")
  expect reasons(first + long + named + last, "I", width: 40).get(wide)
    == "{no_method} (allowing K would do)"

  // A function below the answer isn't named in it, even if another answer has looked it up since.
  looks_up = "stuck x y = I\n"
  expect reasons(first + named + long + looks_up + last, "I", width: 40).get(wide) == no_method
}

fn symbols_of(choice: u8) -> Text {
  choice_of_letters(choice).map(letter => letter.symbol).join("")
}

// Runs again with each letter. It should have been suggested just if the function had no string,
// and is now on the sheet.
fn expect_helpful_letters(
  input: Str,
  symbols: Str,
  width: Width = 72,
  height: Height = 60,
  steps: Size = 20,
) {
  for name, told in reasons(input, symbols, width, height, steps) {
    is_stuck = told.starts_with(no_method) or told.starts_with("it uses")
    for letter in Letter.all {
      again = symbols + letter.symbol
      is_left_off = reasons(input, again, width, height, steps).has(name) catch e {
        expect e.column == 1 and e.message.contains("allowed letter")
        true
      }

      expect told.contains(letter.symbol) == (is_stuck and not is_left_off)
    }
  }
}

// In its body, z is the function on the line above, if there is one.
data Link { is_given: Bool, body: Body }
type Chain = List<Link> where it.size <= 4

test "a letter is suggested just if it would do, where functions use each other" (
  chain: Chain,
  choice: u8,
  width: Width,
) {
  var input = "constants: f0\n"
  for at, link in chain {
    if link.is_given { input.add("given: ") }
    input.add("f{at + 1} x y = {link.body.source().replace("z", "f{at}")}\n")
  }

  expect_helpful_letters(input, symbols_of(choice), width)
}

// A name is one or two letters, or else a plain one.
data Named { capitals: (Letter, Letter?)?, body: Body }
type NamedFunctions = List<Named> where it.size <= 4

test "a letter is suggested just if the file is then accepted, with the function on the sheet" (
  definitions: NamedFunctions,
  choice: u8,
) {
  var input = ""
  for at, definition in definitions {
    name = match definition.capitals {
      some((first, second)) => "{first.symbol}{second?.symbol else ""}"
      none => "f{at}"
    }

    input.add("{name} x y z = {definition.body.source()}\n")
  }

  _ = sheet_of(input, symbols_of(choice)) catch _ { return }  // A name may be a mistake already.
  expect_helpful_letters(input, symbols_of(choice))
}

test "a page isn't suggested if it's larger than any that can be chosen" {
  expect reasons(taking(244), "I", steps: 500).get("f")
    == "it needs a page that's 500 columns wide and 250 lines high"
  expect reasons(taking(245), "I", steps: 500).get("f") == "it's too large for any page"
  expect reasons("f x = {`x \y. `.repeat(100)}x", "SKI", steps: 500).get("f")
    == "it's too large for any page"
}

type StepLimit = Int where 1 <= it <= 500

test "the suggested letters are just those that put it on the sheet" (
  body: Body,
  choice: u8,
  paper: Paper,
  step_limit: StepLimit,
) {
  definition = "f x y z = {body.source()}"
  expect_helpful_letters(definition, symbols_of(choice), paper.width, paper.height, step_limit)
}

fn number_before(unit: Str, text: Str) -> Int? {
  words = text.words().list()
  words[(try words.find(unit)) - 1].to_int()
}

type Copies = Int where 1 <= it <= 70

test "the suggested page can be chosen, and puts it on the sheet" (copies: Copies, paper: Paper) {
  definition = "f x y = {"y x ".repeat(copies)}"
  told = reasons(definition, "SK", paper.width, paper.height, steps: 500).get("f") else return
  if not told.starts_with("it needs a page") { return }

  width = number_before("columns", told) else paper.width
  height = number_before("lines", told) else paper.height
  expect Width.of(width) is not none and Height.of(height) is not none
  expect reasons(definition, "SK", width, height, steps: 500).is_empty()
}

test "a larger page can make its number two digits longer" {
  // With a number of one digit, each heading is 41 columns wide.
  input = List.filled_by(100, at => "f{at.zero_pad(31)} x = x\n").join("")
  widths = List.filled(9, 41) + List.filled(90, 42) + [43]
  expect reasons(input, "I", width: 40).values()
    == widths.map(width => "it needs a page that's {width} columns wide")
}

test "no page is suggested if the number would make a heading too wide for the widest" {
  (first, second) = ("f".repeat(491), "g".repeat(491))
  input = "{copies_of("f_ x = x", 8)}{first} x = x\n{second} x = x"
  expect reasons(input, "I").values()
    == ["it needs a page that's 500 columns wide", "it's too large for any page"]
}

// Some functions whose headings are `width` columns wide, with a number of one digit.
data Batch { count: Few, width: NearEdge, is_high: Bool, is_given: Bool }
type Few = Int where 1 <= it <= 3
type NearEdge = Int where 69 <= it <= 73
type Batches = List<Batch> where it.size <= 4

test "a suggested page is the smallest on which a second run sets the function" (
  batches: Batches,
  is_near_100: Bool,
) {
  var input = copies_of("f_ x = x", if is_near_100 { 97 } else { 7 })
  for at, batch in batches {
    rest = " x = {"I ".repeat(if batch.is_high { 25 } else { 0 })}x"
    name = "g{at}_".pad_end(batch.width - "1. ".size - rest.size, 'g')
    input.add(copies_of("{if batch.is_given { "given: " } else { "" }}{name}{rest}", batch.count))
  }

  for name, told in reasons(input, "I", width: 70, height: 30, steps: 500) {
    width = number_before("columns", told) else 70
    height = number_before("lines", told) else 30
    expect not reasons(input, "I", width, height, steps: 500).has(name)
    expect height == 30 or reasons(input, "I", 500, height - 1, steps: 500).has(name)
    for narrower in 70..width {
      expect reasons(input, "I", narrower, height, steps: 500).has(name)
    }
  }
}

type Variable = x | xx | y | z
type Variables = List<Variable> where 1 <= it.size <= 4
type VariableLists = List<Variables> where 1 <= it.size <= 3

// The first list comes before the `=`, and each of the others is an inner function's.
test "each variable before `=` is in the start line, or else a list's first repeat is refused" (
  lists: VariableLists,
) {
  var line = "f", repeats = List<Mistake>()
  for depth, list in lists {
    for at, variable in list {
      line.add(" ")
      if list[..at].has(variable) {
        message = "{variable.name} is already in this list of variables"
        repeats.push(Mistake { line: 1, column: line.size + 1, message })
      }

      line.add(variable.name)
    }

    line.add(if depth == 0 { " = " } else { ". " })
    line.add(if depth < lists.size - 1 { `\` } else { "I K" })
  }

  sheet = sheet_of(line, "IK", steps: 500) catch e {
    expect e == repeats.first()
    return
  }

  text = sheet.text else panic("it's on the sheet")
  start = text.lines().filter(row => row.starts_with("    start  "))[0]
  arguments = start.words().filter_map(word => Variable.from_name(word))
  expect arguments.first_items(lists[0].size) == lists[0]
  expect repeats == []
}

table Sample     | rest: Str               | is_on_sheet: Bool | shows_backslash: Bool {
  plain          | "x = x"                 | true              | false
  front_lambda   | `= \x. x`               | true              | false
  inner_lambda   | `f = f (\y. y)`         | true              | true
  greek_lambda   | "f = f (λy. y)"         | true              | true
  used_up_lambda | `x = (\y. y) x`         | true              | true
  repeated_name  | `x = \x. x`             | true              | true
  endless        | `= (\x. x x) (\x. x x)` | false             | false
}

test "a sheet explains the backslash just if one of its exercises shows one" {
  samples = [each(Sample.all), each(Sample.all), each(Sample.all)]
  input = List.filled_by(3, at => "f{at} {samples[at].rest}\n").join("")
  sheet = sheet_of(input, "SKI", title: `A title with a \`)
  expect sheet.left_off.size == samples.count(sample => not sample.is_on_sheet)

  text = sheet.text else return
  is_shown = samples.any(sample => sample.shows_backslash)
  expect text.lines().any(line => line.contains(" = ") and line.has('\\')) == is_shown
  expect text.count(`A function such as \y. y y has no name.`) == if is_shown { 1 } else { 0 }
}

test "a backslash in a function that's only used isn't explained" {
  sheet = sheet_of("given: g f = f (\\y. y)\nh x = g x", "SKI", steps: 500)
  expect sheet.text is some(text) and text.contains("where  g = S I (K I)") and not text.has('\\')
}
