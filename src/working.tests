import ./literals { term }

fn steps_from(start: Str) -> Text {
  work_out(term(start), 10).steps.map(step => "{step.letter.symbol}: {step.term}").join(", ")
}

test "each step uses the leftmost letter that has enough arguments" {
  expect steps_from("S K K x") == "S: K x (K x), K: x"
  expect steps_from("I x (I y)") == "I: x (I y), I: x y"
  expect steps_from("B (I x) (I y)") == "I: B x (I y), I: B x y"
  expect steps_from("S x y") == ""
}

test "an endless part that gets dropped is never started" {
  expect steps_from("K x (M M)") == "K: x"
}

test "an answer may use the whole step limit, and no more" {
  expect work_out(term("S K K x"), 2).is_finished()
  expect not work_out(term("S K K x"), 1).is_finished()
  endless = work_out(term("M M"), 7)
  expect endless.steps.size == 7 and not endless.is_finished()
}

test "work stops at the first line that's too long for any page" {
  doubling = work_out(term("M (B x M) (M M)"), 100_000)
  expect doubling.last_line().length() > longest_line and doubling.steps.size < 2000
}

test "a letter at the front goes first, even if its arguments could be rewritten" {
  expect steps_from("K (I x) (I y) (I z)") == "K: I x (I z), I: x (I z), I: x z"
  expect steps_from("x (y (I x)) (I z)") == "I: x (y x) (I z), I: x (y x) z"
}
