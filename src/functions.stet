// The tutor's functions, before their variables are removed.
import ./definitions { Definition }
import ./meaning { as_string }
import ./terms { Letter, Term, apply, has_constant, has_only_letters, has_variable, is_name }

pub type Expression =
  | letter(Letter)
  | variable(Text)
  | constant(Text)
  | apply(Frozen<Expression>, Frozen<Expression>)
  | lambda(Text, Frozen<Expression>)

// Whether the variable appears with no lambda around it that binds it.
pub spec fn is_free(expression: Expression, name: Str) -> Bool {
  match expression {
    :variable(found) => found == name
    :letter(_) | :constant(_) => false
    :apply(function, argument) => is_free(function, name) or is_free(argument, name)
    :lambda(bound, body) => bound != name and is_free(body, name)
  }
}

pub spec fn uses_letter(expression: Expression, letter: Letter) -> Bool {
  match expression {
    :letter(found) => found == letter
    :variable(_) | :constant(_) => false
    :apply(function, argument) => uses_letter(function, letter) or uses_letter(argument, letter)
    :lambda(_, body) => uses_letter(body, letter)
  }
}

pub spec fn uses_only(expression: Expression, allowed: [Letter]) -> Bool {
  every letter: Letter {
    if uses_letter(expression, letter) { allowed.has(letter) }
  }
}

pub spec fn uses_constant(expression: Expression, name: Str) -> Bool {
  match expression {
    :constant(found) => found == name
    :letter(_) | :variable(_) => false
    :apply(function, argument) => uses_constant(function, name) or uses_constant(argument, name)
    :lambda(_, body) => uses_constant(body, name)
  }
}

// Whether it's the name of a parameter, or of an inner function's variable.
pub spec fn binds(expression: Expression, name: Str) -> Bool {
  match expression {
    :letter(_) | :variable(_) | :constant(_) => false
    :apply(function, argument) => binds(function, name) or binds(argument, name)
    :lambda(bound, body) => bound == name or binds(body, name)
  }
}

// Whether a reader can tell the expression's letters, variables and constants apart on paper.
pub spec fn has_clear_names(expression: Expression) -> Bool {
  every name: Text {
    (if binds(expression, name) { is_name(name) and not uses_constant(expression, name) })
      and (if uses_constant(expression, name) { is_name(name) })
  }
}

// A function that another one names, and the string that its name stands for.
pub type Use {
  pub readonly name: Text,
  pub readonly string: Term,
  expression: Expression,  // The string as if it were typed, which all of its uses share.
}
  claim as_string(@expression) == @string
  claim every variable: Text { not has_variable(@string, variable) }
  claim every constant: Text {
    if has_constant(@string, constant) { is_name(constant) }
  }

pub fn Use.new(name: Str, string: Term) -> Use {
  proved require every variable: Text { not has_variable(string, variable) }
  proved require every constant: Text {
    if has_constant(string, constant) { is_name(constant) }
  }

  Use { name, string, expression: to_expression(string) }
}

// Whether none of the strings has a constant with the name of one of the expression's variables.
pub spec fn stay_clear_of(uses: [Use], expression: Expression) -> Bool {
  every use in uses {
    every name: Text {
      not (has_constant(use.string, name) and binds(expression, name))
    }
  }
}

pub type Function {
  pub readonly definition: Definition,
  pub readonly uses: List<Use>,
  pub readonly expression: Expression,
}
  // It's the definition, with a string in place of each function's name.
  claim @uses.map(use => use.name) == @definition.named
  claim is_filled_in(@expression, @definition.expression, @uses, [])

  // A function binds every variable that it uses.
  claim every variable: Text { not is_free(@expression, variable) }
  claim has_clear_names(@expression) and stay_clear_of(@uses, @expression)
  claim every name: Text {
    binds(@expression, name) == binds(@definition.expression, name)
  }

pub fn Function.new(definition: Definition, take uses: List<Use>) -> Function {
  proved require uses.map(use => use.name) == definition.named
  proved require stay_clear_of(uses, definition.expression)
  claim result.definition == definition and result.uses == uses

  written = definition.expression
  if uses.is_empty() {
    proof nothing_to_fill_in(written, [])
  }

  expression = if uses.is_empty() { written } else { fill_in(written, uses, []) }
  proof filling_in_adds_only_strings(expression, written, uses, [])
  Function { definition, uses, expression }
}

// Whether `full` is `written`, but for each name that isn't a variable in `scope`. There it has
// that function's string, symbol for symbol.
pub spec fn is_filled_in(
  full: Expression,
  written: Expression,
  uses: [Use],
  scope: [Text],
) -> Bool {
  match written {
    :variable(name) if not scope.has(name) => any use in uses {
      use.name == name and as_string(full) == use.string
    }
    :apply(function, argument) => full is :apply(left, right)
      and is_filled_in(left, function, uses, scope)
      and is_filled_in(right, argument, uses, scope)
    :lambda(name, body) => full is :lambda(bound, inner)
      and bound == name
      and is_filled_in(inner, body, uses, scope + [name])
    else => full == written
  }
}

fn fill_in(written: Expression, uses: [Use], scope: [Text]) -> Expression {
  proved require every name: Text {
    if is_free(written, name) { scope.has(name) or uses.any(use => use.name == name) }
  }

  claim is_filled_in(result, written, uses, scope)

  match written {
    :variable(name) if not scope.has(name) =>
      uses.first_where(use => use.name == name)?.expression else panic("every name has a use")
    :apply(function, argument) =>
      :apply(Frozen.of(fill_in(function, uses, scope)), Frozen.of(fill_in(argument, uses, scope)))
    :lambda(name, body) => :lambda(name, Frozen.of(fill_in(body, uses, scope + [name])))
    else => written
  }
}

proof fn nothing_to_fill_in(written: Expression, scope: [Text]) {
  require every name: Text {
    if is_free(written, name) { scope.has(name) }
  }

  claim is_filled_in(written, written, [], scope)

  match written {
    :apply(function, argument) => {
      nothing_to_fill_in(function, scope)
      nothing_to_fill_in(argument, scope)
    }
    :lambda(name, body) => nothing_to_fill_in(body, scope + [name])
    else => {}
  }
}

pub proof fn filling_in_adds_only_strings(
  full: Expression,
  written: Expression,
  uses: [Use],
  scope: [Text],
) {
  require is_filled_in(full, written, uses, scope)
  claim every name: Text {
    binds(full, name) == binds(written, name) and if is_free(full, name) { scope.has(name) }
  }

  claim every name: Text {
    if uses_constant(full, name) {
      uses_constant(written, name) or any use in uses { has_constant(use.string, name) }
    }
  }

  claim every allowed: List<Letter> {
    if uses_only(written, allowed) and every use in uses { has_only_letters(use.string, allowed) } {
      uses_only(full, allowed)
    }
  }

  match (full, written) {
    (_, :variable(_)) => if as_string(full) is some(string) { has_same_symbols(full, string) }
    (:apply(left, right), :apply(function, argument)) => {
      filling_in_adds_only_strings(left, function, uses, scope)
      filling_in_adds_only_strings(right, argument, uses, scope)
    }
    (:lambda(name, inner), :lambda(_, body)) =>
      filling_in_adds_only_strings(inner, body, uses, scope + [name])
    else => {}
  }
}

proof fn has_same_symbols(expression: Expression, string: Term) {
  require as_string(expression) == string
  claim every name: Text {
    not binds(expression, name)
      and is_free(expression, name) == has_variable(string, name)
      and uses_constant(expression, name) == has_constant(string, name)
  }

  claim every allowed: List<Letter> {
    if has_only_letters(string, allowed) { uses_only(expression, allowed) }
  }

  if expression is :apply(function, argument) and string is :apply(left, right) {
    has_same_symbols(function, left)
    has_same_symbols(argument, right)
  }
}

pub spec fn Function.parameters(self) -> [Text] { parameters_of(@expression, []) }
pub spec fn Function.body(self) -> Expression { body_of(@expression, []) }

// The `earlier` parameters, and then the names of the lambdas at the front, up to a repeated one.
pub spec fn parameters_of(expression: Expression, earlier: [Text]) -> [Text] {
  :lambda(name, body) = expression else return earlier
  if earlier.has(name) { earlier } else { parameters_of(body, earlier + [name]) }
}

// What's left inside those lambdas.
pub spec fn body_of(expression: Expression, earlier: [Text]) -> Expression {
  :lambda(name, body) = expression else return expression
  if earlier.has(name) { expression } else { body_of(body, earlier + [name]) }
}

// Returns the parameters and the body. A repeated name stays in the body as an inner function, so
// that an exercise's arguments can be told apart.
pub fn Expression.parts(self) -> (List<Text>, Expression) {
  claim result.0 == parameters_of(self, []) and result.1 == body_of(self, [])

  var parameters = List<Text>(), body = copy self
  while body is :lambda(name, inner) and not parameters.has(name) {
    invariant parameters_of(body, parameters) == parameters_of(self, [])
    invariant body_of(body, parameters) == body_of(self, [])

    parameters.push(name)
    body = inner.value
  }

  (parameters, body)
}

Expression is Shown {
  fn text(self) -> Text {
    match self {
      :letter(letter) => letter.symbol
      :variable(name) | :constant(name) => name
      :lambda(name, body) => "\\{name}. {body.text()}"
      :apply(function, argument) => {
        left = bracketed_if(function.value is :lambda(_, _), function.text())
        right = bracketed_if(argument.value is :lambda(_, _) | :apply(_, _), argument.text())
        "{left} {right}"
      }
    }
  }
}

fn bracketed_if(is_needed: Bool, take text: Text) -> Text {
  if is_needed { "({text})" } else { text }
}

// Returns none if there's a lambda in it.
pub fn to_term(expression: Expression) -> Term? {
  claim result == as_string(expression)

  match expression {
    :letter(letter) => :letter(letter)
    :variable(name) => :variable(name)
    :constant(name) => :constant(name)
    :apply(function, argument) => apply(try to_term(function), try to_term(argument))
    :lambda(_, _) => none
  }
}

fn to_expression(term: Term) -> Expression {
  claim as_string(result) == term

  match term {
    :letter(letter) => :letter(letter)
    :variable(name) => :variable(name)
    :constant(name) => :constant(name)
    :apply(function, argument) =>
      :apply(Frozen.of(to_expression(function)), Frozen.of(to_expression(argument)))
  }
}
