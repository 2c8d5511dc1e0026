import ./helpers { function, letters }

// Returns where the answer ends, or else why the exercise is left off.
fn outcome(definition: Str, symbols: Str, step_limit: Size = 20) -> Text {
  parsed = function(definition)
  exercise = Exercise(parsed, Alphabet(letters(symbols)), step_limit) catch e { return e.text() }

  exercise.answer.last_line().text()
}

test "an exercise may use the whole step limit, and no more" {
  expect outcome("twice f x = f (f x)", "BW", 2) == "f (f x)"
  expect outcome("twice f x = f (f x)", "BW", 1) == "it doesn't finish within 1 step"
  expect outcome(`loop = (\x. x x) (\x. x x)`, "SKI") == "it doesn't finish within 20 steps"
}

test "an inner function is worked out if it has an argument, and otherwise stays in letters" {
  expect outcome(`f x = (\y. y y) x`, "SKI") == "x x"
  expect outcome(`f x = x (\y. y x)`, "STI") == "x (T x)"
}

test "a function that the letters can't write is left off" {
  expect outcome("twice f x = f (f x)", "BCI") == "no method can write it with these letters"
  expect outcome("f x y = x x", "I") == "no method can write it with these letters"
}

test "an exercise with no work or with endless lines is left off" {
  expect outcome("keep = K", "K") == "there's nothing to rewrite"
  expect outcome("constants: c\ngrow = M (B (c c c c) M)", "BM", 500)
    == "it needs a line of more than 500 symbols"
  expect outcome("f a b c d e g h i = " + "i h g e d c b a ".repeat(20), "SK")
    == "it needs a line of more than 500 symbols"
}

test "an answer ends at the function's body, unless a rule fits that too" {
  expect outcome("f x y = K (y x)", "SK") == "K (y x)"
  expect outcome("f x y = K x y", "SK") == "x"
  expect outcome(`f x = \x. x`, "SKI") == "I"
}
