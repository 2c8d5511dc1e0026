import ./helpers { function, letters }

fn removed(definition: Str, moves: Moves) -> Text {
  remove_variables(function(definition).expression, moves)?.string.text() else "too long"
}

fn with_shortcuts(symbols: Str) -> Moves {
  Moves { skips: true, trims: true, shortcuts: letters(symbols) }
}

test "the basic moves give the textbook's strings" {
  expect removed("same x = x", Moves {}) == "I"
  expect removed("first x y = x", Moves {}) == "S (K K) I"
  expect removed("swap x y = y x", Moves {}) == "S (S (K S) (K I)) (S (K K) I)"
}

test "skipping and trimming shorten them" {
  expect removed("swap x y = y x", Moves { skips: true }) == "S (K (S I)) (S (K K) I)"
  expect removed("swap x y = y x", with_shortcuts("")) == "S (K (S I)) K"
  expect removed("self x = x x", with_shortcuts("")) == "S I I"
}

test "each letter's own function becomes that letter" {
  for (definition, symbol) in [
    ("f x y z = x (y z)", "B"),
    ("f x y z = x z y", "C"),
    ("f x = x", "I"),
    ("f x y = x", "K"),
    ("f x = x x", "M"),
    ("f x y z = x z (y z)", "S"),
    ("f x y = y x", "T"),
    ("f x y = x y y", "W"),
  ] {
    expect removed(definition, with_shortcuts("BCMTW")) == symbol
  }
}

test "W, B and C can do the work of S" {
  moves = Moves { ..with_shortcuts("BCW"), avoids_s: true }
  expect removed("f x = K x (M x)", moves) == "W (B (C K) M)"
}

test "an inner variable hides an outer one of the same name" {
  expect removed(`f x = x (\x. x)`, with_shortcuts("T")) == "T I"
}

test "a string that would have billions of letters is given up" {
  wide = "f a b c d e g h i j k l m n o p q r s t u v w x y z = a z"
  expect removed(wide, Moves {}) == "too long"
  expect removed(wide, with_shortcuts("BC")) != "too long"
}
