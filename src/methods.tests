import ./helpers { Body, Name, choice_of_letters, function, letters }
import ./functions { Expression }
import ./terms { apply, apply_to_variables }
import ./working { work_out }

fn translated(definition: Str, symbols: Str) -> Text {
  shortest(function(definition), Alphabet(letters(symbols)))?.text() else "none"
}

test "the string depends on the allowed letters" {
  twice = "twice f x = f (f x)"
  expect translated(twice, "SKI") == "S (S (K S) K) I"
  expect translated(twice, "SK") == "S (S (K S) K) (S K K)"
  expect translated(twice, "SKIBC") == "S B I"
  expect translated(twice, "BW") == "W B"
  expect translated(twice, "BCKI") == "none"
}

test "a constant stays, and a letter in a function is kept" {
  expect translated("constants: times\nsquare x = times x x", "W") == "W times"
  expect translated("same x = S K K x", "SKI") == "S K K"
}

fn times_used(body: Body, wanted: Name) -> Int {
  match body {
    :name(name) => if name == wanted { 1 } else { 0 }
    :pair(left, right) => times_used(left, wanted) + times_used(right, wanted)
  }
}

test "every method's string rewrites to the function's body" (body: Body, choice: u8) {
  parsed = function("f x y z = {body.source()}")
  (parameters, expected) = parsed.expression.parts()
  alphabet = Alphabet(choice_of_letters(choice))
  for method in Method.all {
    :string(string) = attempt(parsed, alphabet, method) else continue
    ending = work_out(apply_to_variables(string, parameters), 100_000).last_line()

    // A long string can grow past any page on the way.
    if ending.length() <= longest_line { expect ending.text() == expected.text() }
  }
}

test "B, C and I are enough, with K if a variable is dropped and W if one is copied" (body: Body) {
  var symbols = "BCI"
  if Name.all.any(name => times_used(body, name) == 0) { symbols.add("K") }
  if Name.all.any(name => times_used(body, name) > 1) { symbols.add("W") }
  parsed = function("f x y z = {body.source()}")
  expect attempt(parsed, Alphabet(letters(symbols)), :bckw) is not :needs_other_letters
}

test "a string may have 500 symbols, and no more" {
  alphabet = Alphabet(letters("SK"))
  fitting = function("f = {"I ".repeat(166)}K K")  // Each I is spelled with three letters.
  expect shortest(fitting, alphabet)?.length() == 500
  expect shortest(function("f = {"I ".repeat(166)}K K K"), alphabet) is none
}

fn string_by(method: Method, definition: Str, symbols: Str) -> Text {
  :string(string) =
    attempt(function(definition), Alphabet(letters(symbols)), method) else return "-"

  string.text()
}

test "each method has the moves of the one before, and adds its own" {
  for (method, definition, expected) in [
    (Method.basic, "f x = K K", "S (K K) (K K)"),
    (:skip, "f x = K K", "K (K K)"),
    (:skip, "f x = K x", "S (K K) I"),
    (:trim, "f x = K x", "K"),
    (:trim, "f x = K (M x)", "S (K K) M"),
    (:steer, "f x = K (M x)", "B K M"),
    (:steer, "f x = M x K", "C M K"),
    (:steer, "f x = K x x", "S K I"),
    (:bckw, "f x = K x x", "W K"),
    (:bckw, "f x = K x (M x)", "W (B (C K) M)"),
    (:bckw, "f x = x x", "W I"),
    (:bckw, "f x = x K", "C I K"),
    (:full, "f x = K x (M x)", "S K M"),
    (:full, "f x = x x", "M"),
    (:full, "f x = x K", "T K"),
  ] {
    expect string_by(method, definition, "BCIKMSTW") == expected
  }
}

test "fitted takes the shortcuts that are allowed, and does without S if that isn't" {
  expect string_by(:fitted, "f x = x K", "IKST") == "T K"
  expect string_by(:fitted, "f x = x K", "CIKS") == "C I K"
  expect string_by(:fitted, "f x = x K", "IKS") == "S I (K K)"
  expect string_by(:fitted, "f x = K x (M x)", "BCKMSW") == "S K M"
  expect string_by(:fitted, "f x = K x (M x)", "BCKMW") == "W (B (C K) M)"
}

// A model of the methods, from README.md. These are the letters that a method's moves may bring in,
// besides K and I.
fn letters_used_by(method: Method, allowed: [Letter]) -> List<Letter> {
  match method {
    :basic | :skip | :trim => letters("S")
    :steer => letters("SBC")
    :bckw => letters("BCW")
    :full => letters("SBCWMT")
    :fitted => copy allowed
  }
}

// What the first move that fits makes of `\name. body`.
fn model_move(name: Str, body: Term, method: Method, usable: [Letter]) -> Term {
  x = Term.variable(name)
  if body == x { return :letter(:i) }
  :apply(left, right) = body else return string_of(:k, [body])

  (f, g) = (left.value, right.value)
  (f_is_fixed, g_is_fixed) = (not appears(x, f), not appears(x, g))
  (new_f, new_g) = (model_move(name, f, method, usable), model_move(name, g, method, usable))
  moves: List<(Bool, Term)> = [
    (method != :basic and f_is_fixed and g_is_fixed, string_of(:k, [body])),
    (method is not :basic | :skip and f_is_fixed and g == x, f),
    (usable.has(:m) and f == x and g == x, :letter(:m)),
    (usable.has(:w) and g == x, string_of(:w, [new_f])),
    (usable.has(:t) and f == x and g_is_fixed, string_of(:t, [g])),
    (usable.has(:b) and f_is_fixed, string_of(:b, [f, new_g])),
    (usable.has(:c) and g_is_fixed, string_of(:c, [new_f, g])),
    (usable.has(:s), string_of(:s, [new_f, new_g])),
  ]
  moves.first_where(move => move.0)?.1
    else string_of(:w, [string_of(:b, [string_of(:c, [new_f]), new_g])])
}

fn appears(symbol: Term, term: Term) -> Bool {
  :apply(left, right) = term else return term == symbol
  appears(symbol, left) or appears(symbol, right)
}

fn string_of(letter: Letter, arguments: [Term]) -> Term {
  var string = Term.letter(letter)
  for argument in arguments { string = apply(string, argument) }
  string
}

fn model_string(expression: Expression, method: Method, usable: [Letter]) -> Term {
  match expression {
    :letter(letter) => :letter(letter)
    :variable(name) => :variable(name)
    :constant(name) => :constant(name)
    :apply(f, g) => apply(model_string(f, method, usable), model_string(g, method, usable))
    :lambda(name, body) => model_move(name, model_string(body, method, usable), method, usable)
  }
}

fn expect_model_strings(definition: Str, alphabet: Alphabet) {
  parsed = function(definition)
  for method in Method.all {
    unspelled = model_string(parsed.expression, method, letters_used_by(method, alphabet.allowed))
    expected: Attempt = match alphabet.spell(unspelled) {
      some(string) if string.length() <= 500 => :string(string)
      none if unspelled.length() <= 500 => :needs_other_letters
      else => :too_long
    }

    expect attempt(parsed, alphabet, method) == expected
  }
}

fn bodies_of(size: Int) -> List<Text> {
  if size == 1 { return ["x", "y", "c"] }

  var bodies = List<Text>()
  for left_size in 1..size {
    for left in bodies_of(left_size) {
      for right in bodies_of(size - left_size) { bodies.push("({left} {right})") }
    }
  }

  bodies
}

test "every method agrees with the model, for every body of up to four symbols" {
  alphabet = Alphabet(Letter.all)
  for body in bodies_of(each(1..=4)) {
    expect_model_strings("constants: c\nf x y = {body}", alphabet)
  }
}

test "every method agrees with the model on each move, with every choice of letters" {
  alphabet = Alphabet(choice_of_letters(u8(each(0..256))))
  for body in ["x", "c c", "c x", "x x", "x c", "c x x", "c x c", "c (c x)", "c x (c x)"] {
    expect_model_strings("constants: c\nf x = {body}", alphabet)
  }
}

test "every method agrees with the model, for any body and letters" (body: Body, choice: u8) {
  expect_model_strings("f x y z = {body.source()}", Alphabet(choice_of_letters(choice)))
}
