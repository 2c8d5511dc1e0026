// The textbook's translation into S, K and I, which the methods are measured against. Nothing here
// runs.
import ./functions { Expression, uses_only }
import ./terms { Letter, Term, apply, has_only_letters, has_variable, symbol_count }

pub spec fn textbook_string(expression: Expression) -> Term {
  match expression {
    :letter(letter) => :letter(letter)
    :variable(name) => :variable(name)
    :constant(name) => :constant(name)
    :apply(function, argument) => apply(textbook_string(function), textbook_string(argument))
    :lambda(name, body) => abstracted(name, textbook_string(body))
  }
}

// Curry's algorithm, with his rule that turns `f x` into `f`.
pub spec fn abstracted(name: Str, term: Term) -> Term {
  claim letters_in(result) >= letters_in(term)

  if not has_variable(term, name) { return apply(:letter(:k), term) }
  :apply(left, right) = term else return :letter(:i)
  if not has_variable(left, name) and right.value is :variable(_) { return left.value }
  apply(apply(:letter(:s), abstracted(name, left)), abstracted(name, right))
}

pub spec fn letters_in(term: Term) -> Int {
  claim 0 <= result <= symbol_count(term)

  match term {
    :letter(_) => 1
    :variable(_) | :constant(_) => 0
    :apply(function, argument) => letters_in(function) + letters_in(argument)
  }
}

// Whether the letters are enough for the expression's textbook string.
pub spec fn are_enough(allowed: [Letter], expression: Expression) -> Bool {
  allowed.has(:s) and allowed.has(:k) and allowed.has(:i) and uses_only(expression, allowed)
}

pub proof fn textbook_needs_no_other_letters(expression: Expression, allowed: [Letter]) {
  claim if are_enough(allowed, expression) {
    has_only_letters(textbook_string(expression), allowed)
  }

  match expression {
    :apply(function, argument) => {
      textbook_needs_no_other_letters(function, allowed)
      textbook_needs_no_other_letters(argument, allowed)
    }
    :lambda(name, body) => {
      textbook_needs_no_other_letters(body, allowed)
      abstracting_needs_no_other_letters(name, textbook_string(body), allowed)
    }
    else => {}
  }
}

proof fn abstracting_needs_no_other_letters(name: Str, term: Term, allowed: [Letter]) {
  claim if allowed.has(:s)
      and allowed.has(:k)
      and allowed.has(:i)
      and has_only_letters(term, allowed) {
    has_only_letters(abstracted(name, term), allowed)
  }
}
