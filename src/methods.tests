import ./helpers { Body, Name, choice_of_letters, function, letters }
import ./terms { apply_to_variables }
import ./working { work_out }

fn translated(definition: Str, symbols: Str) -> Text {
  shortest(function(definition), Alphabet(letters(symbols)))?.text() else "none"
}

test "the string depends on the allowed letters" {
  twice = "twice f x = f (f x)"
  expect translated(twice, "SKI") == "S (S (K S) K) I"
  expect translated(twice, "SK") == "S (S (K S) K) (S K K)"
  expect translated(twice, "SKIBC") == "S B I"
  expect translated(twice, "BW") == "W B"
  expect translated(twice, "BCKI") == "none"
}

test "a constant stays, and a letter in a function is kept" {
  expect translated("constants: times\nsquare x = times x x", "W") == "W times"
  expect translated("same x = S K K x", "SKI") == "S K K"
}

fn times_used(body: Body, wanted: Name) -> Int {
  match body {
    :name(name) => if name == wanted { 1 } else { 0 }
    :pair(left, right) => times_used(left, wanted) + times_used(right, wanted)
  }
}

test "every method's string rewrites to the function's body" (body: Body, choice: u8) {
  given = function("f x y z = {body.source()}")
  (parameters, expected) = given.parts()
  alphabet = Alphabet(choice_of_letters(choice))
  for method in Method.all {
    :string(string) = attempt(given, alphabet, method) else continue
    ending = work_out(apply_to_variables(string, parameters), 100_000).last_line()

    // A long string can grow past any page on the way.
    if ending.length() <= longest_line { expect ending.text() == expected.text() }
  }
}

test "B, C and I are enough, with K if a variable is dropped and W if one is copied" (body: Body) {
  var symbols = "BCI"
  if Name.all.any(name => times_used(body, name) == 0) { symbols.add("K") }
  if Name.all.any(name => times_used(body, name) > 1) { symbols.add("W") }
  given = function("f x y z = {body.source()}")
  expect attempt(given, Alphabet(letters(symbols)), :bckw) is not :needs_other_letters
}

test "a string may have 500 symbols, and no more" {
  alphabet = Alphabet(letters("SK"))
  fitting = function("f = {"I ".repeat(166)}K K")  // Each I is spelled with three letters.
  expect shortest(fitting, alphabet)?.length() == 500
  expect shortest(function("f = {"I ".repeat(166)}K K K"), alphabet) is none
}
