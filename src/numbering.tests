// The number that a function has on the sheet, or would have with another page or letter.
import ./expansions { expand }
import ./helpers { copies_of, letters, no_method, reasons, sheet_of }
import ./reader { read_functions }

test "a function that's left off takes no number, and so no width, from those after it" {
  // With a number of one digit, each of these is 40 columns wide.
  fitting = List.filled_by(10, at => "f{"_".repeat(27)}{at} x = I x\n")
  sheet = sheet_of("keep = I\n{fitting.join("")}last x = x", "I", width: 40, height: 30)
  expect sheet.left_off.map(omission => omission.explanation())
    == ["there's nothing to rewrite", "it needs a page that's 41 columns wide"]
  expect sheet.text is some(text) and text.count("\n9. f_") == 2 and text.count("\n10. last") == 2
}

test "a larger page can make its number two digits longer" {
  // With a number of one digit, each heading is 41 columns wide.
  input = List.filled_by(100, at => "f{at.zero_pad(31)} x = x\n").join("")
  widths = List.filled(9, 41) + List.filled(90, 42) + [43]
  expect reasons(input, "I", width: 40).values()
    == widths.map(width => "it needs a page that's {width} columns wide")
}

test "no page is suggested if the number would make a heading too wide for the widest" {
  (first, second) = ("f".repeat(491), "g".repeat(491))
  input = "{copies_of("f_ x = x", 8)}{first} x = x\n{second} x = x"
  expect reasons(input, "I").values()
    == ["it needs a page that's 500 columns wide", "it's too large for any page"]
}

test "a letter is tried under the number that the function would then have" {
  wide = "g".repeat(29)  // With a number of one digit, its heading is 40 columns wide.
  ninth = "{copies_of("first_ x y = x", 8)}keep = I\n{wide} x y = x"
  expect reasons(ninth, "I", width: 40).get(wide) == "{no_method} (allowing K would do)"
  expect reasons(ninth, "IK", width: 40).keys() == ["keep"]

  tenth = "same x = x\n{ninth}"
  expect reasons(tenth, "I", width: 40).get(wide) == no_method
  expect reasons(tenth, "IK", width: 40).get(wide) == "it needs a page that's 41 columns wide"
  expect reasons(tenth, "I", width: 41).get(wide) == "{no_method} (allowing K would do)"
}

test "a given function takes no number when a letter is tried, and its name still counts" {
  wide = "g".repeat(29)
  ninth = "{copies_of("first_ x y = x", 8)}given: same x = x\n{wide} x y = x"
  expect reasons(ninth, "I", width: 40).get(wide) == "{no_method} (allowing K would do)"
  expect reasons("given: T x = x\nswap x y = y x", "IK").get("swap")
    == "{no_method} (allowing C or S would do)"
}

test "a function that uses another takes a number when a letter is tried" {
  wide = "g".repeat(27)  // With a number of one digit, its heading is 40 columns wide.
  ninth = "given: k x y = x\n{copies_of("first_ x y = k x y", 8)}{wide} x = k x x"
  stuck = "it uses k, which has no string"
  expect reasons(ninth, "IW", width: 40).get(wide) == "{stuck} (allowing K would do)"
  expect reasons("same x = x\n{ninth}", "IW", width: 40).get(wide) == stuck
}

test "when a letter is tried, an answer takes no number if its names are too wide" {
  wide = "g".repeat(29)  // With a number of one digit, its heading is 40 columns wide.
  (long, named) = ("given: {"n".repeat(26)} = I\n", "f = I I\n")
  (first, last) = (copies_of("first_ x y = x", 8), "{wide} x y = x")
  expect reasons(first + long + named + last, "I", width: 40).get(wide)
    == "{no_method} (allowing K would do)"

  // A function below the answer isn't named in it, even if another answer has looked it up since.
  looks_up = "stuck x y = I\n"
  expect reasons(first + named + long + looks_up + last, "I", width: 40).get(wide) == no_method
}

test "a function's number on a page doesn't depend on what was asked before" {
  // With a number of one digit, the second heading is 41 columns wide.
  input = "a x = x\n{"b".repeat(32)} x = x\ngiven: c x = x\nkeep = I\nd x = x\ne x = x"
  numbers: List<(Int, List<Int>)> = [(40, [1, 2, 2, 2, 2, 3]), (41, [1, 2, 3, 3, 3, 4])]
  alphabet = Alphabet(letters("I"))
  settings = Settings { title: "Title", paper: Paper { width: 72, height: 60 }, step_limit: 20 }
  expansions = expand(read_functions(input, alphabet.allowed), alphabet)
  var numbering = Numbering(expansions, alphabet, settings)
  for at in [each(0..6), each(0..6)] {
    (width, expected) = each(numbers)
    expect numbering.number(at, Paper { width, height: 60 }) == expected[at]
  }
}
