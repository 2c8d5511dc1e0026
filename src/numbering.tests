import ./expansions { expand }
import ./helpers { letters }
import ./reader { read_functions }

test "a function's number on a page doesn't depend on what was asked before" {
  // With a number of one digit, the second heading is 41 columns wide.
  input = "a x = x\n{"b".repeat(32)} x = x\ngiven: c x = x\nkeep = I\nd x = x\ne x = x"
  numbers: List<(Int, List<Int>)> = [(40, [1, 2, 2, 2, 2, 3]), (41, [1, 2, 3, 3, 3, 4])]
  alphabet = Alphabet(letters("I"))
  settings = Settings { title: "Title", paper: Paper { width: 72, height: 60 }, step_limit: 20 }
  expansions = expand(read_functions(input, alphabet.allowed), alphabet)
  var numbering = Numbering(expansions, alphabet, settings)
  for at in [each(0..6), each(0..6)] {
    (width, expected) = each(numbers)
    expect numbering.number(at, Paper { width, height: 60 }) == expected[at]
  }
}
