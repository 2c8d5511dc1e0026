// Bracket abstraction: removes a function's variables, starting with the innermost.
import ./functions { Expression, is_free, uses_constant }
import ./meaning { abstraction_is_undone, is_abstraction, lambdas_stand, pairs_stand, stands_for }
import ./terms { Letter, Term, apply, has_constant, has_variable, longest_line }
import ./textbook { abstracted, letters_in, textbook_string }

// The moves that may be made, beyond the three basic ones with S, K and I.
pub data Moves {
  skips: Bool = false,           // One K covers a whole part that doesn't have the variable.
  trims: Bool = false,           // `f x` becomes `f`, which is known as eta reduction.
  avoids_s: Bool = false,        // W, B and C do the work of S.
  shortcuts: List<Letter> = [],  // Those of B, C, M, T and W that are used wherever they fit.
}

spec fn are_textbook(moves: Moves) -> Bool { moves == Moves { skips: true, trims: true } }

// A string, with a count of its letters. A function that uses others can have a quarter of a
// million symbols, which is too many to count again for each part.
pub data Counted { string: Term, letters: Int }

// Returns none if the string has too many letters for any page. Each variable can triple them, and
// no move takes one away, so it gives up as soon as a part is too long.
pub fn remove_variables(expression: Expression, moves: Moves) -> Counted? {
  claim if result is some(found) { found.letters == letters_in(found.string) <= longest_line }
  claim if result is some(found) { stands_for(found.string, expression) }
  claim if result is some(found) {
    every name: Text {
      has_variable(found.string, name) == is_free(expression, name)
    }
  }

  claim if result is some(found) {
    every name: Text {
      has_constant(found.string, name) == uses_constant(expression, name)
    }
  }

  claim if are_textbook(moves) {
    expected = textbook_string(expression)
    result?.string == if letters_in(expected) <= longest_line { some(expected) } else { none }
  }

  found = match expression {
    :letter(letter) => Counted { string: :letter(letter), letters: 1 }
    :variable(name) => Counted { string: :variable(name), letters: 0 }
    :constant(name) => Counted { string: :constant(name), letters: 0 }
    :apply(function, argument) => {
      (left, right) = (try remove_variables(function, moves), try remove_variables(argument, moves))
      proof pairs_stand(left.string, right.string, function, argument)
      Counted { letters: left.letters + right.letters, string: apply(left.string, right.string) }
    }
    :lambda(name, body) => {
      inner = (try remove_variables(body, moves)).string
      outer = remove(name, inner, moves)
      proof abstraction_is_undone(outer, :variable(name), inner)
      proof lambdas_stand(outer, name, inner, body)
      Counted { letters: letter_count(outer), string: outer }
    }
  }

  if found.letters > longest_line { none } else { found }
}

// Returns a string without the variable, which rewrites to `term` when the variable is put after
// it.
fn remove(name: Str, term: Term, moves: Moves) -> Term {
  claim is_abstraction(result, :variable(name), term)
  claim every other: Text {
    has_variable(result, other) == (other != name and has_variable(term, other))
  }

  claim every other: Text { has_constant(result, other) == has_constant(term, other) }
  claim if are_textbook(moves) { result == abstracted(name, term) }

  if is_variable(term, name) { return :letter(:i) }
  :apply(left, right) = term else return with_one(:k, term)
  (is_in_left, is_in_right) = (mentions(left, name), mentions(right, name))
  if moves.skips and not is_in_left and not is_in_right { return with_one(:k, term) }

  if is_variable(right, name) {
    if moves.trims and not is_in_left { return left.value }
    if moves.shortcuts.has(:m) and is_variable(left, name) { return :letter(:m) }
    if moves.shortcuts.has(:w) { return with_one(:w, remove(name, left, moves)) }
  }

  if moves.shortcuts.has(:t) and is_variable(left, name) and not is_in_right {
    return with_one(:t, right)
  }

  if moves.shortcuts.has(:b) and not is_in_left {
    return with_two(:b, left, remove(name, right, moves))
  }

  if moves.shortcuts.has(:c) and not is_in_right {
    return with_two(:c, remove(name, left, moves), right)
  }

  (first, second) = (remove(name, left, moves), remove(name, right, moves))
  if moves.avoids_s {
    return with_one(:w, with_two(:b, with_one(:c, first), second))
  }

  with_two(:s, first, second)
}

fn with_one(letter: Letter, x: Term) -> Term { apply(:letter(letter), x) }
fn with_two(letter: Letter, x: Term, y: Term) -> Term { apply(with_one(letter, x), y) }
fn is_variable(term: Term, name: Str) -> Bool { term is :variable(found) and found == name }

fn mentions(term: Term, name: Str) -> Bool {
  claim result == has_variable(term, name)

  :apply(function, argument) = term else return is_variable(term, name)
  mentions(function, name) or mentions(argument, name)
}

fn letter_count(term: Term) -> Int {
  claim result == letters_in(term)

  match term {
    :letter(_) => 1
    :variable(_) | :constant(_) => 0
    :apply(function, argument) => letter_count(function) + letter_count(argument)
  }
}
