// The two sides of each rule, with any arguments in place of x, y and z.
import ./rewriting { after }
import ./terms { Letter, Term, apply }

pub data Arguments { x: Term, y: Term, z: Term }

// The left side of the letter's rule, with `head` in the letter's place.
pub fn left_side(head: Term, letter: Letter, arguments: Arguments) -> Term {
  match letter.arity {
    1 => apply(head, arguments.x)
    2 => apply(apply(head, arguments.x), arguments.y)
    else => apply(apply(apply(head, arguments.x), arguments.y), arguments.z)
  }
}

pub spec fn right_side(letter: Letter, arguments: Arguments) -> Term {
  after(left_side(:letter(letter), letter, arguments), :whole)
}

// The arguments in the left side of a rule. The last is repeated if there are fewer than three.
pub spec fn arguments_of(left: Term) -> Arguments {
  match left {
    :apply(:apply(:apply(_, x), y), z) => Arguments { x, y, z }
    :apply(:apply(_, x), y) => Arguments { x, y, z: y }
    :apply(_, x) => Arguments { x, y: x, z: x }
    else => Arguments { x: left, y: left, z: left }
  }
}

pub fn placeholders() -> Arguments {
  Arguments { x: :variable("x"), y: :variable("y"), z: :variable("z") }
}

// Puts the arguments in place of x, y and z.
pub spec fn filled(string: Term, arguments: Arguments) -> Term {
  match string {
    :variable(name) => if name == "x" {
      arguments.x
    } else if name == "y" {
      arguments.y
    } else {
      arguments.z
    }
    :apply(left, right) => apply(filled(left, arguments), filled(right, arguments))
    :letter(_) | :constant(_) => string
  }
}

pub proof fn right_side_is_filled(letter: Letter, arguments: Arguments) {
  claim right_side(letter, arguments) == filled(right_side(letter, placeholders()), arguments)
}
