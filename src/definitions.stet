// The tutor's functions as they're written, with the names of the other functions that they use.
import ./functions { Expression, binds, body_of, has_clear_names, is_free, parameters_of }
import ./functions { uses_constant }

// The parameters are lambdas around the body, so `f x = x` is the same as `f = \x. x`. A variable
// that nothing binds is another function's name.
pub type Definition {
  pub readonly name: Text,
  pub readonly expression: Expression,
  pub readonly is_given: Bool,     // It's only there for later lines to use, and isn't an exercise.
  pub readonly named: List<Text>,  // The functions that it uses, in order of first use.
}
  claim has_clear_names(@expression)
  claim every name: Text { @named.has(name) == is_free(@expression, name) }

pub fn Definition.new(name: Str, take expression: Expression, is_given: Bool) -> Definition {
  proved require has_clear_names(expression)

  named = free_names(expression)
  Definition { name, expression, is_given, named }
}

fn free_names(expression: Expression) -> List<Text> {
  claim every name: Text { result.has(name) == is_free(expression, name) }

  match expression {
    :variable(name) => [name]
    :letter(_) | :constant(_) => []
    :apply(function, argument) => {
      var names = free_names(function)
      for name in free_names(argument) { names.push_unique(name) }
      names
    }
    :lambda(bound, body) => free_names(body).filter(name => name != bound)
  }
}

// Whether no variable has the name of a constant that an earlier function uses. A string brings its
// constants along, and they mustn't be taken for the variables of the function that uses it.
pub spec fn hide_no_constants(definitions: [Definition]) -> Bool {
  every at, definition in definitions {
    every name: Text {
      if binds(definition.expression, name) { not is_used_in(name, definitions[..at]) }
    }
  }
}

pub spec fn is_used_in(constant: Text, definitions: [Definition]) -> Bool {
  any definition in definitions { uses_constant(definition.expression, constant) }
}

pub spec fn Definition.parameters(self) -> [Text] { parameters_of(@expression, []) }
pub spec fn Definition.body(self) -> Expression { body_of(@expression, []) }

Definition is Shown {
  fn text(self) -> Text {
    (parameters, body) = @expression.parts()
    left = ([@name] + parameters).join(" ")
    "{left} = {body.text()}"
  }
}
