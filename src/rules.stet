// The letters' rules, and the card that lists them.
import ./terms { Letter, Term, apply, apply_to_variables }

// One rewrite: the letter whose rule was used, and the string that came of it.
pub data Step { letter: Letter, term: Term }

// Whether `left` and `right` are the two sides of the letter's rule.
pub spec fn is_rule(letter: Letter, left: Term, right: Term) -> Bool {
  match left {
    :apply(:letter(head), x) => head == letter and match letter {
      :i => right == x
      :m => is_pair(right, x, x)
      else => false
    }
    :apply(:apply(:letter(head), x), y) => head == letter and match letter {
      :k => right == x
      :t => is_pair(right, y, x)
      :w => right is :apply(front, back) and is_pair(front, x, y) and back == y
      else => false
    }
    :apply(:apply(:apply(:letter(head), x), y), z) => head == letter
      and right is :apply(front, back)
      and match letter {
        :b => front == x and is_pair(back, y, z)
        :c => is_pair(front, x, z) and back == y
        :s => is_pair(front, x, z) and is_pair(back, y, z)
        else => false
      }
    else => false
  }
}

spec fn is_pair(term: Term, first: Term, second: Term) -> Bool {
  term is :apply(function, argument) and function == first and argument == second
}

// Whether `term` is a letter with just as many arguments as its rule takes.
pub spec fn is_left_side(term: Term) -> Bool {
  match term {
    :apply(:letter(letter), _) => letter.arity == 1
    :apply(:apply(:letter(letter), _), _) => letter.arity == 2
    :apply(:apply(:apply(:letter(letter), _), _), _) => letter.arity == 3
    else => false
  }
}

// Rewrites the whole of `term`, if it's the left side of a rule.
pub fn use_rule(term: Term) -> Step? {
  claim (result is not none) == is_left_side(term)
  claim if result is some(step) { is_rule(step.letter, term, step.term) }

  match term {
    :apply(:letter(:i), x) => Step { letter: :i, term: x.value }
    :apply(:letter(:m), x) => Step { letter: :m, term: apply(x, x) }
    :apply(:apply(:letter(:k), x), _) => Step { letter: :k, term: x.value }
    :apply(:apply(:letter(:t), x), y) => Step { letter: :t, term: apply(y, x) }
    :apply(:apply(:letter(:w), x), y) => Step { letter: :w, term: apply(apply(x, y), y) }
    :apply(:apply(:apply(:letter(:b), x), y), z) => Step { letter: :b, term: apply(x, apply(y, z)) }
    :apply(:apply(:apply(:letter(:c), x), y), z) => Step { letter: :c, term: apply(apply(x, z), y) }
    :apply(:apply(:apply(:letter(:s), x), y), z) => Step {
      letter: :s,
      term: apply(apply(x, z), apply(y, z)),
    }
    else => none
  }
}

const placeholders: List<Text> = ["x", "y", "z"]

// The card gets each rule by using it, so it can't show a rule that the answers don't follow.
pub fn card(letters: [Letter]) -> List<Text> {
  letters.map(letter => {
    left = apply_to_variables(:letter(letter), placeholders[..letter.arity])
    step = use_rule(left) else panic("a letter's rule takes `arity` arguments")
    "  {left.text().pad_end(7)} -> {step.term.text().pad_end(9)}  {letter.effect}"
  })
}

test "the card has the textbook's rules" {
  expect card(Letter.all).join("\n") == """
      B x y z -> x (y z)    groups y with z
      C x y z -> x z y      swaps y and z
      I x     -> x          leaves x alone
      K x y   -> x          drops y
      M x     -> x x        copies x
      S x y z -> x z (y z)  copies z
      T x y   -> y x        swaps x and y
      W x y   -> x y y      copies y
    """
}
