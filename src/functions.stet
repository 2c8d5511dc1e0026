// The tutor's functions, before their variables are removed.
import ./definitions { Definition }
import ./meaning { as_string }
import ./terms { Letter, Term, apply, is_name }

pub type Expression =
  | letter(Letter)
  | variable(Text)
  | constant(Text)
  | apply(Frozen<Expression>, Frozen<Expression>)
  | lambda(Text, Frozen<Expression>)

// Whether the variable appears with no lambda around it that binds it.
pub spec fn is_free(expression: Expression, name: Str) -> Bool {
  match expression {
    :variable(found) => found == name
    :letter(_) | :constant(_) => false
    :apply(function, argument) => is_free(function, name) or is_free(argument, name)
    :lambda(bound, body) => bound != name and is_free(body, name)
  }
}

pub spec fn uses_letter(expression: Expression, letter: Letter) -> Bool {
  match expression {
    :letter(found) => found == letter
    :variable(_) | :constant(_) => false
    :apply(function, argument) => uses_letter(function, letter) or uses_letter(argument, letter)
    :lambda(_, body) => uses_letter(body, letter)
  }
}

pub spec fn uses_only(expression: Expression, allowed: [Letter]) -> Bool {
  every letter: Letter {
    if uses_letter(expression, letter) { allowed.has(letter) }
  }
}

pub spec fn uses_constant(expression: Expression, name: Str) -> Bool {
  match expression {
    :constant(found) => found == name
    :letter(_) | :variable(_) => false
    :apply(function, argument) => uses_constant(function, name) or uses_constant(argument, name)
    :lambda(_, body) => uses_constant(body, name)
  }
}

// Whether it's the name of a parameter, or of an inner function's variable.
pub spec fn binds(expression: Expression, name: Str) -> Bool {
  match expression {
    :letter(_) | :variable(_) | :constant(_) => false
    :apply(function, argument) => binds(function, name) or binds(argument, name)
    :lambda(bound, body) => bound == name or binds(body, name)
  }
}

// Whether a reader can tell the expression's letters, variables and constants apart on paper.
pub spec fn has_clear_names(expression: Expression) -> Bool {
  every name: Text {
    (if binds(expression, name) { is_name(name) and not uses_constant(expression, name) })
      and (if uses_constant(expression, name) { is_name(name) })
  }
}

// A function that another one names, and the string that its name stands for.
pub type Use {
  pub readonly name: Text,
  pub readonly string: Term,
  expression: Expression,  // The string as if it were typed, which all of its uses share.
}
  claim as_string(@expression) == @string

pub fn Use.new(name: Str, string: Term) -> Use {
  Use { name, string, expression: to_expression(string) }
}

// `expression` is the definition's, with a string in place of each function's name.
pub type Function {
  pub readonly definition: Definition,
  pub readonly uses: List<Use>,
  pub readonly expression: Expression,
}
  // A function binds every variable that it uses.
  claim every variable: Text { not is_free(@expression, variable) }
  claim has_clear_names(@expression)

pub fn Function.new(definition: Definition, take uses: List<Use>) -> Function {
  expression = fill_in(definition.expression, uses)
  Function { definition, uses, expression }
}

fn fill_in(written: Expression, uses: [Use]) -> Expression {
  if uses.is_empty() { return written }

  match written {
    :letter(_) | :constant(_) => written
    :variable(name) => uses.first_where(use => use.name == name)?.expression else written
    :apply(function, argument) =>
      :apply(Frozen.of(fill_in(function, uses)), Frozen.of(fill_in(argument, uses)))
    :lambda(name, body) =>
      :lambda(name, Frozen.of(fill_in(body, uses.filter(use => use.name != name))))
  }
}

pub spec fn Function.parameters(self) -> [Text] { parameters_of(@expression, []) }
pub spec fn Function.body(self) -> Expression { body_of(@expression, []) }

// The `earlier` parameters, and then the names of the lambdas at the front, up to a repeated one.
pub spec fn parameters_of(expression: Expression, earlier: [Text]) -> [Text] {
  :lambda(name, body) = expression else return earlier
  if earlier.has(name) { earlier } else { parameters_of(body, earlier + [name]) }
}

// What's left inside those lambdas.
pub spec fn body_of(expression: Expression, earlier: [Text]) -> Expression {
  :lambda(name, body) = expression else return expression
  if earlier.has(name) { expression } else { body_of(body, earlier + [name]) }
}

// Returns the parameters and the body. A repeated name stays in the body as an inner function, so
// that an exercise's arguments can be told apart.
pub fn Expression.parts(self) -> (List<Text>, Expression) {
  claim result.0 == parameters_of(self, []) and result.1 == body_of(self, [])

  var parameters = List<Text>(), body = copy self
  while body is :lambda(name, inner) and not parameters.has(name) {
    invariant parameters_of(body, parameters) == parameters_of(self, [])
    invariant body_of(body, parameters) == body_of(self, [])

    parameters.push(name)
    body = inner.value
  }

  (parameters, body)
}

Expression is Shown {
  fn text(self) -> Text {
    match self {
      :letter(letter) => letter.symbol
      :variable(name) | :constant(name) => name
      :lambda(name, body) => "\\{name}. {body.text()}"
      :apply(function, argument) => {
        left = bracketed_if(function.value is :lambda(_, _), function.text())
        right = bracketed_if(argument.value is :lambda(_, _) | :apply(_, _), argument.text())
        "{left} {right}"
      }
    }
  }
}

fn bracketed_if(is_needed: Bool, take text: Text) -> Text {
  if is_needed { "({text})" } else { text }
}

// Returns none if there's a lambda in it.
pub fn to_term(expression: Expression) -> Term? {
  claim result == as_string(expression)

  match expression {
    :letter(letter) => :letter(letter)
    :variable(name) => :variable(name)
    :constant(name) => :constant(name)
    :apply(function, argument) => apply(try to_term(function), try to_term(argument))
    :lambda(_, _) => none
  }
}

fn to_expression(term: Term) -> Expression {
  claim as_string(result) == term

  match term {
    :letter(letter) => :letter(letter)
    :variable(name) => :variable(name)
    :constant(name) => :constant(name)
    :apply(function, argument) =>
      :apply(Frozen.of(to_expression(function)), Frozen.of(to_expression(argument)))
  }
}
