// Reads the strings that are written in this program, such as the recipes.
import scan
import ./functions { to_term }
import ./grammar { Vocabulary, read_expression }
import ./terms { Letter, Term }

// A string may use any letter and x, y and z.
pub fn term(text: Str) -> Term {
  var input = scan.new(text)
  expression = read_expression(edit input, Vocabulary(Letter.all), ["x", "y", "z"])
  input.expect_end()
  to_term(expression) else fail input.error("a string has no lambdas")
}
