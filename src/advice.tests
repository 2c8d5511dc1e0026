// The letters and the pages that are suggested. numbering.tests has the cases where they depend on
// a function's number.
import ./helpers { Body, choice_of_letters, copies_of, no_method, reasons, sheet_of, taking }
import ./pages { Width }

test "the tutor is told which letter would help" {
  expect reasons("twice f x = f (f x)", "BCI").get("twice")
    == "no method can write it with these letters (allowing M or S or W would do)"
  expect reasons("f x y = x x", "I").get("f") == "no method can write it with these letters"
}

test "a letter isn't suggested if the function would still be left off" {
  expect reasons(`loop = (\x. x x) (\x. x x)`, "K").get("loop")
    == "no method can write it with these letters"
  expect reasons("f x = x (x x)", "BIMT").get("f") == "it doesn't finish within 20 steps"
  expect reasons("f x = x (x x)", "BIM").get("f")
    == "no method can write it with these letters (allowing C or S would do)"
}

test "a letter isn't suggested if it would make a name in the file a mistake" {
  swap = "swap x y = y x"
  for other in ["T x y = x", "KT x = x", "TT x = x", "T = I"] {
    for input in ["{other}\n{swap}", "{swap}\n{other}"] {
      expect reasons(input, "IK").get("swap") == "{no_method} (allowing C or S would do)"
    }
  }

  for other in ["T a b = b a", "CT x = x", "T' x = x"] {
    expect reasons("{other}\n{swap}", "IK").get("swap")
      == "{no_method} (allowing C or S or T would do)"
  }

  expect reasons("C x y = y x", "IK").get("C") == "{no_method} (allowing S or T would do)"
  expect reasons("T x = x\nS x = x\nCI x = x\n{swap}", "IK").get("swap") == no_method
}

test "when a letter is tried, the functions above have the strings that they'd then have" {
  chain = "given: a x y = x\ngiven: b = a\nf x = b x x x"
  expect reasons(chain, "IW").get("f") == "it uses b, which has no string (allowing K would do)"

  // With just S and K, `m` has seven symbols, and so `a` has too many.
  long = "given: m x = x x\ngiven: a = c{" m".repeat(80)}\nf = K c a"
  expect reasons("constants: c\n{long}", "SK", width: 200).get("f")
    == "it uses a, which has no string (allowing M would do)"
}

test "when a letter is tried, the answer has the names that it would then have" {
  long = "n".repeat(26)  // After a line of one letter, it makes a row 41 columns wide.
  input = "given: {long} x y = x\nf = I (\\x y. x)"
  expect reasons(input, "I", width: 41).get("f") == "{no_method} (allowing K would do)"
  expect reasons(input, "I", width: 40).get("f") == no_method
  expect reasons(input, "IK", width: 40).get("f") == "it needs a page that's 41 columns wide"
}

fn symbols_of(choice: u8) -> Text {
  choice_of_letters(choice).map(letter => letter.symbol).join("")
}

// Runs again with each letter. It should have been suggested just if the function had no string,
// and is now on the sheet.
fn expect_helpful_letters(
  input: Str,
  symbols: Str,
  width: Width = 72,
  height: Height = 60,
  steps: Size = 20,
) {
  for name, told in reasons(input, symbols, width, height, steps) {
    is_stuck = told.starts_with(no_method) or told.starts_with("it uses")
    for letter in Letter.all {
      again = symbols + letter.symbol
      is_left_off = reasons(input, again, width, height, steps).has(name) catch e {
        expect e.column == 1 and e.message.contains("allowed letter")
        true
      }

      expect told.contains(letter.symbol) == (is_stuck and not is_left_off)
    }
  }
}

type StepLimit = Int where 1 <= it <= 500

test "the suggested letters are just those that put it on the sheet" (
  body: Body,
  choice: u8,
  paper: Paper,
  step_limit: StepLimit,
) {
  definition = "f x y z = {body.source()}"
  expect_helpful_letters(definition, symbols_of(choice), paper.width, paper.height, step_limit)
}

// In its body, z is the function on the line above, if there is one.
data Link { is_given: Bool, body: Body }
type Chain = List<Link> where it.size <= 4

test "a letter is suggested just if it would do, where functions use each other" (
  chain: Chain,
  choice: u8,
  width: Width,
) {
  var input = "constants: f0\n"
  for at, link in chain {
    if link.is_given { input.add("given: ") }
    input.add("f{at + 1} x y = {link.body.source().replace("z", "f{at}")}\n")
  }

  expect_helpful_letters(input, symbols_of(choice), width)
}

// A name is one or two letters, or else a plain one.
data Named { capitals: (Letter, Letter?)?, body: Body }
type NamedFunctions = List<Named> where it.size <= 4

test "a letter is suggested just if the file is then accepted, with the function on the sheet" (
  definitions: NamedFunctions,
  choice: u8,
) {
  var input = ""
  for at, definition in definitions {
    name = match definition.capitals {
      some((first, second)) => "{first.symbol}{second?.symbol else ""}"
      none => "f{at}"
    }

    input.add("{name} x y z = {definition.body.source()}\n")
  }

  _ = sheet_of(input, symbols_of(choice)) catch _ { return }  // A name may be a mistake already.
  expect_helpful_letters(input, symbols_of(choice))
}

test "a page isn't suggested if it's larger than any that can be chosen" {
  expect reasons(taking(244), "I", steps: 500).get("f")
    == "it needs a page that's 500 columns wide and 250 lines high"
  expect reasons(taking(245), "I", steps: 500).get("f") == "it's too large for any page"
  expect reasons("f x = {`x \y. `.repeat(100)}x", "SKI", steps: 500).get("f")
    == "it's too large for any page"
}

fn number_before(unit: Str, text: Str) -> Int? {
  words = text.words().list()
  words[(try words.find(unit)) - 1].to_int()
}

type Copies = Int where 1 <= it <= 70

test "the suggested page can be chosen, and puts it on the sheet" (copies: Copies, paper: Paper) {
  definition = "f x y = {"y x ".repeat(copies)}"
  told = reasons(definition, "SK", paper.width, paper.height, steps: 500).get("f") else return
  if not told.starts_with("it needs a page") { return }

  width = number_before("columns", told) else paper.width
  height = number_before("lines", told) else paper.height
  expect Width.of(width) is not none and Height.of(height) is not none
  expect reasons(definition, "SK", width, height, steps: 500).is_empty()
}

// Some functions whose headings are `width` columns wide, with a number of one digit.
data Batch { count: Few, width: NearEdge, is_high: Bool, is_given: Bool }
type Few = Int where 1 <= it <= 3
type NearEdge = Int where 69 <= it <= 73
type Batches = List<Batch> where it.size <= 4

test "a suggested page is the smallest on which a second run sets the function" (
  batches: Batches,
  is_near_100: Bool,
) {
  var input = copies_of("f_ x = x", if is_near_100 { 97 } else { 7 })
  for at, batch in batches {
    rest = " x = {"I ".repeat(if batch.is_high { 25 } else { 0 })}x"
    name = "g{at}_".pad_end(batch.width - "1. ".size - rest.size, 'g')
    input.add(copies_of("{if batch.is_given { "given: " } else { "" }}{name}{rest}", batch.count))
  }

  for name, told in reasons(input, "I", width: 70, height: 30, steps: 500) {
    width = number_before("columns", told) else 70
    height = number_before("lines", told) else 30
    expect not reasons(input, "I", width, height, steps: 500).has(name)
    expect height == 30 or reasons(input, "I", 500, height - 1, steps: 500).has(name)
    for narrower in 70..width {
      expect reasons(input, "I", narrower, height, steps: 500).has(name)
    }
  }
}
