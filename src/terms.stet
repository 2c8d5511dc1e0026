// The combinators, and the strings that are made of them.

// The width of the widest page. Nothing that's longer can be printed, so no work is spent on it.
pub const longest_line = 500

// Each letter takes `arity` arguments. Its rule is in rules.stet.
pub table Letter | symbol: Str | arity: Int | effect: Str {
  b              | "B"         | 3          | "groups y with z"
  c              | "C"         | 3          | "swaps y and z"
  i              | "I"         | 1          | "leaves x alone"
  k              | "K"         | 2          | "drops y"
  m              | "M"         | 1          | "copies x"
  s              | "S"         | 3          | "copies z"
  t              | "T"         | 2          | "swaps x and y"
  w              | "W"         | 2          | "copies y"
}

pub fn Letter.from_symbol(symbol: Str) -> Letter? {
  for letter in Letter.all {
    if letter.symbol == symbol { return letter }
  }

  none
}

// A string of symbols with its brackets, so `K x y` is `apply(apply(K, x), y)`.
pub type Term =
  | letter(Letter)
  | variable(Text)
  | constant(Text)  // A name that the tutor lets a function use without binding it.
  | apply(Frozen<Term>, Frozen<Term>)

pub fn apply(take function: Term, take argument: Term) -> Term {
  :apply(Frozen.of(function), Frozen.of(argument))
}

// Puts the variables after `function`, in order.
pub fn apply_to_variables(function: Term, names: [Text]) -> Term {
  claim result == followed_by(function, names)
  claim every allowed: List<Letter> {
    if has_only_letters(function, allowed) { has_only_letters(result, allowed) }
  }

  last = names.last() else return function
  apply(apply_to_variables(function, names[..names.size - 1]), :variable(last))
}

pub spec fn followed_by(function: Term, names: [Text]) -> Term {
  last = names.last() else return function
  apply(followed_by(function, names[..names.size - 1]), :variable(last))
}

// The number of letters and names. Brackets don't count.
pub fn Term.length(self) -> Int {
  claim result == symbol_count(self)

  match self {
    :apply(function, argument) => function.length() + argument.length()
    else => 1
  }
}

pub spec fn symbol_count(term: Term) -> Int {
  claim result >= 1

  :apply(function, argument) = term else return 1
  symbol_count(function) + symbol_count(argument)
}

pub spec fn has_only_letters(term: Term, allowed: [Letter]) -> Bool {
  match term {
    :letter(letter) => allowed.has(letter)
    :variable(_) | :constant(_) => true
    :apply(function, argument) =>
      has_only_letters(function, allowed) and has_only_letters(argument, allowed)
  }
}

pub spec fn has_variable(term: Term, name: Str) -> Bool {
  match term {
    :variable(found) => found == name
    :letter(_) | :constant(_) => false
    :apply(function, argument) => has_variable(function, name) or has_variable(argument, name)
  }
}

pub fn Term.has_variables(self) -> Bool {
  claim result == any name: Text { has_variable(self, name) }

  match self {
    :variable(name) => {
      prove has_variable(self, name)
      true
    }
    :letter(_) | :constant(_) => false
    :apply(function, argument) => function.has_variables() or argument.has_variables()
  }
}

pub spec fn has_constant(term: Term, name: Str) -> Bool {
  match term {
    :constant(found) => found == name
    :letter(_) | :variable(_) => false
    :apply(function, argument) => has_constant(function, name) or has_constant(argument, name)
  }
}

pub spec fn has_no_names(term: Term) -> Bool {
  claim if result {
    every name: Text {
      not has_variable(term, name) and not has_constant(term, name)
    }
  }

  match term {
    :variable(_) | :constant(_) => false
    :letter(_) => true
    :apply(function, argument) => has_no_names(function) and has_no_names(argument)
  }
}

pub fn Term.is_all_letters(self) -> Bool {
  claim result == has_no_names(self)

  :apply(function, argument) = self else return self is :letter(_)
  function.is_all_letters() and argument.is_all_letters()
}

// Whether it's one word that can't be taken for a letter.
pub spec fn is_name(word: [u8]) -> Bool {
  word.size > 0 and word[0] is not 'A'..='Z' and every byte in word { is_word_byte(byte) }
}

pub spec fn is_word_byte(byte: u8) -> Bool {
  byte is 'a'..='z' | 'A'..='Z' | '0'..='9' | '_' | '\''
}

pub spec fn printed(term: Term) -> [u8] {
  match term {
    :letter(letter) => letter.symbol.bytes
    :variable(name) | :constant(name) => name.bytes
    :apply(function, argument) if argument.value is :apply(_, _) =>
      printed(function) + [' '] + ['('] + printed(argument) + [')']
    :apply(function, argument) => printed(function) + [' '] + printed(argument)
  }
}

// Brackets that open at the far left are left out, as is usual.
Term is Shown {
  fn text(self) -> Text {
    claim result == printed(self)

    match self {
      :letter(letter) => letter.symbol
      :variable(name) | :constant(name) => name
      :apply(function, argument) if argument.value is :apply(_, _) =>
        "{function.text()} ({argument.text()})"
      :apply(function, argument) => "{function.text()} {argument.text()}"
    }
  }
}

test "only the brackets that matter are shown" {
  (k, x) = (Term.letter(:k), Term.variable("x"))
  expect apply(apply(k, x), x).text() == "K x x"
  expect apply(k, apply(x, x)).text() == "K (x x)"
  expect apply(k, apply(x, x)).length() == 3
}
