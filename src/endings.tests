import ./exercises { exercise_for }
import ./expansions { expand }
import ./helpers { letters }
import ./reader { read_functions }

// The names that the last function's answer ends with.
fn last_names(input: Str, symbols: Str = "SKI") -> List<Text>? {
  alphabet = Alphabet(letters(symbols))
  expansions = expand(read_functions(input, alphabet.allowed), alphabet)
  last = expansions.size - 1
  var catalog = Catalog()
  catalog.find_names(exercise_for(expansions[last], alphabet, 20), expansions, last, alphabet)
}

test "each function with the string is named in order, whether it's given, set or left off" {
  expect last_names("z x y = x\nother x = x\ngiven: a x y = x\nm = K\nf = I K") == ["z", "a", "m"]
}

test "a name that begins with a capital is passed over, and no other" {
  expect last_names("K x y = x\nA = K\nZ = K\n1 = K\n_A = K\n' = K\naZ = K\nf = I K")
    == ["1", "_A", "'", "aZ"]
}

test "a parameter's name is passed over, but not an inner function's variable" {
  above = "a x y = x\nb x y = x\n"
  expect last_names("{above}f a = K") == ["b"]
  expect last_names("{above}f = \\b. K") == ["a"]
  expect last_names("{above}f b a = K") == []
  expect last_names("{above}f = (\\a. a) K") == ["a", "b"]
}

test "the whole line has to be the kept string, symbol for symbol" {
  above = "constants: c\nfalse x y = y\nlater = I K\njust_c = c\n"
  expect last_names("{above}f = I (K I)") == ["false"]
  expect last_names("{above}f x = c") == ["just_c"]
  for other in ["= I (S K)", "= I K", "= I (c (K I))", "x = x (K I)", "= I (K (K I))"] {
    expect last_names("{above}f {other}") == []
  }
}

test "the string is the one that's kept with these letters, if there is one" {
  input = "same x = x\nfirst x y = x\nf = K (W K) W"
  expect last_names(input, "KW") == ["same"]
  expect last_names(input, "IKW") == []
  expect last_names("first x y = x\nuser = first\nf = I I", "I") == []
}

test "the names are given up once they're wider than any page" {
  expect last_names("{"a".repeat(247)} = K\n{"b".repeat(247)} = K\nf = I K")?.size == 2
  expect last_names("{"a".repeat(247)} = K\n{"b".repeat(248)} = K\nf = I K") is none
}

test "only the functions above are named, whichever answer was looked up before" {
  alphabet = Alphabet(letters("IK"))
  input = "f = I K\na = K\ng = I K\nb = K\nh = I K"
  expansions = expand(read_functions(input, alphabet.allowed), alphabet)
  answers: List<(Size, List<Text>)> = [(0, []), (2, ["a"]), (4, ["a", "b"])]
  var catalog = Catalog()
  for (at, names) in [each(answers), each(answers), each(answers)] {
    exercise = exercise_for(expansions[at], alphabet, 20)
    expect catalog.find_names(exercise, expansions, at, alphabet) == names
  }
}
