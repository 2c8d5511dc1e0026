// The sheet's instruction to "use the leftmost letter whose rule fits". Nothing here runs.
// A symbol's place is the number of symbols to its left on the line.
import ./rules { is_left_side, is_rule }
import ./terms { Letter, Term, symbol_count }

// Whether `after` is `before` with the rule used for the leftmost letter whose rule fits.
pub spec fn is_leftmost_rewrite(letter: Letter, before: Term, after: Term) -> Bool {
  leftmost_fit(before, 0) is some(place) and is_rewrite_at(place, letter, before, after)
}

// The place of the first letter that enough follows, if `following` arguments come after `term`.
pub spec fn leftmost_fit(term: Term, following: Int) -> Int? {
  claim if result is some(place) { 0 <= place < symbol_count(term) }

  match term {
    :letter(letter) => if letter.arity <= following { 0 } else { none }
    :variable(_) | :constant(_) => none
    :apply(function, argument) => {
      if leftmost_fit(function, following + 1) is some(place) { return place }
      if leftmost_fit(argument, 0) is some(place) { symbol_count(function) + place } else { none }
    }
  }
}

// Whether `after` is `before` with the rule used for the letter at `place`, and the rest unchanged.
pub spec fn is_rewrite_at(place: Int, letter: Letter, before: Term, after: Term) -> Bool {
  if place == 0 and is_rule(letter, before, after) { return true }
  :apply(function, argument) = before else return false
  :apply(new_function, new_argument) = after else return false
  if place < symbol_count(function) {
    is_rewrite_at(place, letter, function, new_function) and argument == new_argument
  } else {
    function == new_function
      and is_rewrite_at(place - symbol_count(function), letter, argument, new_argument)
  }
}

// How many more arguments the first symbol needs. It's never 0 for a name, which has no rule.
pub spec fn missing(term: Term) -> Int {
  claim result <= 3

  match term {
    :letter(letter) => letter.arity
    :variable(_) | :constant(_) => -1
    :apply(function, _) => missing(function) - 1
  }
}

proof fn first_letter_fits(term: Term, following: Int) {
  require following >= 0
  claim leftmost_fit(term, following)
    == if 0 <= missing(term) <= following { some(0) } else { leftmost_fit(term, 0) }

  if term is :apply(function, _) {
    first_letter_fits(function, following + 1)
    first_letter_fits(function, 1)
  }
}

pub proof fn left_sides_miss_nothing(term: Term) {
  claim is_left_side(term) == (missing(term) == 0)
}

// The leftmost letter that fits is the first symbol, if the whole is the left side of its rule.
// Otherwise the two halves can be searched apart.
pub proof fn halves_are_searched_in_order(term: Term) {
  claim if is_left_side(term) {
    leftmost_fit(term, 0) == some(0)
  } else if term is :apply(function, _) {
    leftmost_fit(function, 1) == leftmost_fit(function, 0)
  }

  first_letter_fits(term, 0)
}

pub proof fn rewrite_at_is_unique(
  place: Int,
  letter: Letter,
  before: Term,
  after: Term,
  other_letter: Letter,
  other: Term,
) {
  claim if is_rewrite_at(place, letter, before, after)
      and is_rewrite_at(place, other_letter, before, other) {
    letter == other_letter and after == other
  }

  :apply(function, argument) = before else return
  if (after, other) is (:apply(f, x), :apply(g, y)) {
    rewrite_at_is_unique(place, letter, function, f, other_letter, g)
    rewrite_at_is_unique(place - symbol_count(function), letter, argument, x, other_letter, y)
  }
}
