// The letters' rules, and the card that lists them.
import ./terms { Letter, Term, apply, apply_to_variables }

// Returns the right side of a rule, if the whole of `term` is that rule's left side.
pub fn use_rule(term: Term) -> Term? {
  match term {
    :apply(:letter(:i), x) => x.value
    :apply(:letter(:m), x) => apply(x, x)
    :apply(:apply(:letter(:k), x), _) => x.value
    :apply(:apply(:letter(:t), x), y) => apply(y, x)
    :apply(:apply(:letter(:w), x), y) => apply(apply(x, y), y)
    :apply(:apply(:apply(:letter(:b), x), y), z) => apply(x, apply(y, z))
    :apply(:apply(:apply(:letter(:c), x), y), z) => apply(apply(x, z), y)
    :apply(:apply(:apply(:letter(:s), x), y), z) => apply(apply(x, z), apply(y, z))
    else => none
  }
}

const placeholders: List<Text> = ["x", "y", "z"]

// The card gets each rule by using it, so it can't show a rule that the answers don't follow.
pub fn card(letters: [Letter]) -> List<Text> {
  letters.map(letter => {
    left = apply_to_variables(:letter(letter), placeholders[..letter.arity])
    right = use_rule(left) else panic("a letter's rule takes `arity` arguments")
    "  {left.text().pad_end(7)} -> {right.text().pad_end(9)}  {letter.effect}"
  })
}

test "the card has the textbook's rules" {
  expect card(Letter.all).join("\n") == """
      B x y z -> x (y z)    groups y with z
      C x y z -> x z y      swaps y and z
      I x     -> x          leaves x alone
      K x y   -> x          drops y
      M x     -> x x        copies x
      S x y z -> x z (y z)  copies z for both
      T x y   -> y x        swaps x and y
      W x y   -> x y y      copies y
    """
}
