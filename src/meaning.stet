// What it means for a string to do a function's work. Nothing here runs.
import ./functions { Expression, Function, body_of, parameters_of }
import ./rewriting { Plan, after, rewrites_in_halves, rewrites_in_turn, rewrites_to }
import ./rewriting { rewrites_to_itself }
import ./terms { Letter, Term, apply, followed_by, has_variable }

// Whether `string` is `expression` with each lambda replaced by a string that doesn't have its
// variable, and that rewrites to its body's string when that variable is put after it.
pub spec fn stands_for(string: Term, expression: Expression) -> Bool {
  any bodies: Bodies { agrees(string, expression, bodies) }
}

// The string of each lambda's body, in a tree that's shaped like the expression.
pub spec type Bodies = symbol | pair(Bodies, Bodies) | lambda(Term, Bodies)

pub spec fn agrees(string: Term, expression: Expression, bodies: Bodies) -> Bool {
  match expression {
    :letter(letter) => string == :letter(letter)
    :variable(name) => string == :variable(name)
    :constant(name) => string == :constant(name)
    :apply(function, argument) => string is :apply(left, right)
      and bodies is :pair(in_left, in_right)
      and agrees(left, function, in_left)
      and agrees(right, argument, in_right)
    :lambda(name, body) => not has_variable(string, name)
      and bodies is :lambda(inner, in_body)
      and agrees(inner, body, in_body)
      and rewrites_to(apply(string, :variable(name)), inner)
  }
}

// Whether `string` is what some moves of bracket abstraction make of `term`, when they remove `x`.
pub spec fn is_abstraction(string: Term, x: Term, term: Term) -> Bool {
  if string == :letter(:i) and term == x { return true }
  if string is :apply(:letter(:k), kept) and kept == term { return true }
  :apply(left, right) = term else return false
  if right == x and (string == left or (string == :letter(:m) and left == x)) { return true }
  match string {
    :apply(:letter(:t), p) => left == x and p == right
    :apply(:letter(:w), p) => (right == x and is_abstraction(p, x, left))
      or (p is :apply(:apply(:letter(:b), :apply(:letter(:c), q)), r)
        and is_abstraction(q, x, left)
        and is_abstraction(r, x, right))
    :apply(:apply(:letter(:b), p), q) => p == left and is_abstraction(q, x, right)
    :apply(:apply(:letter(:c), p), q) => is_abstraction(p, x, left) and q == right
    :apply(:apply(:letter(:s), p), q) => is_abstraction(p, x, left) and is_abstraction(q, x, right)
    else => false
  }
}

// The rewrites that put `x` back.
spec fn plan_for(string: Term, x: Term, term: Term) -> Plan {
  claim if is_abstraction(string, x, term) { after(apply(string, x), result) == term }

  if string == :letter(:i) and term == x { return :whole }
  if string is :apply(:letter(:k), kept) and kept == term { return :whole }
  :apply(left, right) = term else return :stay
  if right == x and string == left { return :stay }
  match string {
    :apply(:letter(:w), p) if right == x and is_abstraction(p, x, left) =>
      :in_turn(:whole, :halves(plan_for(p, x, left), :stay))
    :apply(:letter(:w), :apply(:apply(_, :apply(_, p)), q)) => :in_turn(
      :in_turn(:whole, :in_turn(:halves(:whole, :stay), :whole)),
      :halves(plan_for(p, x, left), plan_for(q, x, right)),
    )
    :apply(:apply(:letter(:b), _), q) => :in_turn(:whole, :halves(:stay, plan_for(q, x, right)))
    :apply(:apply(:letter(:c), p), _) => :in_turn(:whole, :halves(plan_for(p, x, left), :stay))
    :apply(:apply(:letter(:s), p), q) =>
      :in_turn(:whole, :halves(plan_for(p, x, left), plan_for(q, x, right)))
    else => :whole
  }
}

pub proof fn abstraction_is_undone(string: Term, x: Term, term: Term) {
  require is_abstraction(string, x, term)
  claim rewrites_to(apply(string, x), term)

  prove after(apply(string, x), plan_for(string, x, term)) == term
}

pub proof fn pairs_stand(left: Term, right: Term, function: Expression, argument: Expression) {
  require stands_for(left, function), stands_for(right, argument)
  claim stands_for(apply(left, right), :apply(Frozen.of(function), Frozen.of(argument)))

  spec whole = Expression.apply(Frozen.of(function), Frozen.of(argument))
  prove every in_left: Bodies {
    every in_right: Bodies {
      if agrees(left, function, in_left) and agrees(right, argument, in_right) {
        agrees(apply(left, right), whole, :pair(in_left, in_right))
      }
    }
  }
}

pub proof fn lambdas_stand(string: Term, name: Text, inner: Term, body: Expression) {
  require stands_for(inner, body),
    rewrites_to(apply(string, :variable(name)), inner),
    not has_variable(string, name)
  claim stands_for(string, :lambda(name, Frozen.of(body)))

  prove every in_body: Bodies {
    if agrees(inner, body, in_body) {
      agrees(string, :lambda(name, Frozen.of(body)), :lambda(inner, in_body))
    }
  }
}

// Whether `line` rewrites to a string that stands for `expression`.
pub spec fn reaches(line: Term, expression: Expression) -> Bool {
  any string: Term { stands_for(string, expression) and rewrites_to(line, string) }
}

// The expression itself, symbol for symbol. It's none if there's a lambda in it.
pub spec fn as_string(expression: Expression) -> Term? {
  match expression {
    :letter(letter) => Term.letter(letter)
    :variable(name) => Term.variable(name)
    :constant(name) => Term.constant(name)
    :apply(function, argument) => apply(try as_string(function), try as_string(argument))
    :lambda(_, _) => none
  }
}

pub proof fn start_reaches_body(string: Term, function: Function) {
  require stands_for(string, function.expression)
  claim reaches(followed_by(string, function.parameters()), function.body())
  claim if as_string(function.body()) is some(body) {
    rewrites_to(followed_by(string, function.parameters()), body)
  }

  rewrites_to_itself(string)
  parameters_go_in(string, [], string, function.expression)
  prove every inner: Term {
    if stands_for(inner, function.body()) and as_string(function.body()) is some(body) {
      inner == body
    }
  } by {
    plain_body_has_one_string(inner, function.body())
  }
}

// The `earlier` parameters have gone in, which has left `current`. The rest go in one at a time.
proof fn parameters_go_in(string: Term, earlier: [Text], current: Term, expression: Expression) {
  require rewrites_to(followed_by(string, earlier), current), stands_for(current, expression)
  claim reaches(
    followed_by(string, parameters_of(expression, earlier)),
    body_of(expression, earlier),
  )

  :lambda(name, body) = expression else return
  if earlier.has(name) { return }
  (x, more) = (Term.variable(name), earlier + [name])
  rewrites_to_itself(x)
  rewrites_in_halves(followed_by(string, earlier), x, current, x)
  prove every bodies: Bodies {
    if agrees(current, expression, bodies) {
      reaches(followed_by(string, parameters_of(body, more)), body_of(body, more))
    }
  } by {
    if bodies is :lambda(inner, _) {
      rewrites_in_turn(followed_by(string, more), apply(current, x), inner)
      parameters_go_in(string, more, inner, body)
    }
  }
}

proof fn plain_body_has_one_string(string: Term, expression: Expression) {
  require stands_for(string, expression)
  claim if as_string(expression) is some(plain) { string == plain }

  if expression is :apply(function, argument) and string is :apply(left, right) {
    plain_body_has_one_string(left, function)
    plain_body_has_one_string(right, argument)
  }
}
