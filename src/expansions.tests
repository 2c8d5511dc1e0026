import ./comparison { comparison }
import ./helpers { Body, choice_of_letters, letters }
import ./reader { read_functions }
import ./terms { Letter }

fn last_string(input: Str, allowed: [Letter]) -> Text? {
  alphabet = Alphabet(allowed)
  expansion = try expand(read_functions(input, allowed), alphabet).last()
  expansion.kept_string(alphabet)?.text()
}

test "a name stands for its function's kept string, even if that one would be left off" {
  expect last_string("twice f x = f (f x)\nfour = twice twice", letters("BW")) == "W B (W B)"
  expect last_string("loop = M M\nf x = loop", letters("KM")) == "K (M M)"
  expect last_string("a = K\nb = a a\nc = b a b", letters("K")) == "K K K (K K)"
}

test "a variable hides a function's name just where it can be used" {
  expect last_string("a = K\nf a = a", letters("IK")) == "I"
  expect last_string("a = K\nf = a (\\a. a) a", letters("IK")) == "K I K"
}

test "a string that's built from others may have 500 symbols, and no more" {
  above = "given: a ={" K".repeat(250)}\n"
  expect last_string("{above}f = a a", letters("K"))?.count("K") == 500
  expect last_string("{above}f = a a K", letters("K")) is none
}

// The last row of --compare, without its padding.
fn last_row(input: Str, allowed: [Letter]) -> Text {
  rows = comparison(read_functions(input, allowed), Alphabet(allowed)).lines()
  rows[rows.size - 1].words().list().join(" ")
}

test "each method gives what it would if the string were typed in brackets" (
  used: Body,
  user: Body,
  choice: u8,
) {
  allowed = choice_of_letters(choice)
  above = "constants: c\ny x y = {used.source().replace("z", "c")}\n"
  body = user.source()
  row = last_row("{above}f x z = {body}", allowed)
  string = last_string(above, allowed) else {
    if body.has('y') { expect row == "f - - - - - - - -" }
    return
  }

  typed = "f x z = {body.replace("y", "({string})")}"
  if typed.replace(" ", "").size <= 500 { expect row == last_row(above + typed, allowed) }
}
