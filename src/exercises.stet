// Makes a function into an exercise, or says why it has to be left off.
import ./alphabet { Alphabet }
import ./confluence { ending_is_unique }
import ./expansions { Expansion }
import ./functions { Function, binds, uses_only }
import ./meaning { as_string, reaches, stands_for, start_reaches_body }
import ./methods { Method, attempt, has_same_constants, is_allowed, shortest }
import ./notation { answer_is_legible, is_legible }
import ./reasons { Obstacle }
import ./rewriting { rewrites_to }
import ./terms { Term, apply_to_variables, followed_by, has_constant, has_variable }
import ./working { Working, finishes, has_short_lines, needs_no_other_rules, some_rule_fits }
import ./working { there_is_one_answer, work_out }

pub type Exercise {
  pub readonly function: Function,
  pub readonly string: Term,
  pub readonly answer: Working,
}
  // The string does the function's work, with its letters spelled as they're printed.
  claim stands_for(@string, @function.expression)

  // Its constants are the function's. No symbol in it has the name of a variable that's bound
  // there.
  claim has_same_constants(@string, @function)
  claim every name: Text {
    not has_variable(@string, name)
      and not (has_constant(@string, name) and binds(@function.expression, name))
  }

  // The answer starts from the string, followed by the function's parameters.
  claim @answer.start == followed_by(@string, @function.parameters())
  claim not some_rule_fits(@answer.last_line()) and @answer.steps.size > 0

  // On paper, no line's variables can be taken for constants, or its names for letters.
  claim every use in @function.uses { is_legible(use.string, @function.parameters()) }
  claim is_legible(@string, @function.parameters())
  claim is_legible(@answer.start, @function.parameters())
  claim every step in @answer.steps { is_legible(step.term, @function.parameters()) }

  // The start line rewrites to a string for the function's body. If the body has no inner function
  // and nothing to rewrite, it's the last line.
  claim reaches(@answer.start, @function.body())
  claim if as_string(@function.body()) is some(body) and not some_rule_fits(body) {
    @answer.last_line() == body
  }

  // No other order of rewriting ends on a different line.
  claim every ending: Term {
    if rewrites_to(@answer.start, ending) and not some_rule_fits(ending) {
      @answer.last_line() == ending
    }
  }

pub fn exercise_for(expansion: Expansion, alphabet: Alphabet, step_limit: Size) -> Exercise {
  proved require expansion.keeps_to(alphabet)

  // Its own exercise has the string that `where` rows show for it.
  claim if succeeds { result.string == expansion.kept_string(alphabet) }
  claim match expansion {
    :whole(function) => not fails :uses_stringless(_)
      and if Exercise(function, alphabet, step_limit) returns _ {
        succeeds and result.function == function
      }
    :lacking(_, missing) => fails :uses_stringless(name) and name == missing
  }

  match expansion {
    :whole(function) => Exercise(function, alphabet, step_limit)
    :lacking(_, missing) => fail Obstacle.uses_stringless(missing)
  }
}

pub fn Exercise.new(function: Function, alphabet: Alphabet, step_limit: Size) -> Exercise {
  proved require uses_only(function.expression, alphabet.allowed)
  claim if succeeds { result.function == function }
  claim if succeeds { result.string == shortest(function, alphabet) }
  claim if succeeds { is_allowed(result.string, alphabet) }
  claim if succeeds { result.answer.steps.size <= step_limit }

  // The card has the rule of every step.
  claim if succeeds {
    every step in result.answer.steps { alphabet.allowed.has(step.letter) }
  }

  // If the kept string has an answer that finishes in time, it's an exercise. The exceptions are
  // that there's nothing to rewrite, or that a line is too long for any page.
  claim if start_line(shortest(function, alphabet), function) is some(start)
      and some_rule_fits(start) {
    every answer: Working {
      if finishes(answer, start, step_limit) and has_short_lines(answer) { succeeds }
    }
  }

  // The tutor is told the true reason.
  claim if fails :no_string { shortest(function, alphabet) is none }
  claim if fails :nothing_to_rewrite {
    start_line(shortest(function, alphabet), function) is some(start) and not some_rule_fits(start)
  }

  claim if fails :unfinished(limit) {
    limit == step_limit
      and start_line(shortest(function, alphabet), function) is some(start)
      and every answer: Working { not finishes(answer, start, step_limit) }
  }

  string = shortest(function, alphabet) else fail why_no_string(function, alphabet)
  (parameters, _) = function.expression.parts()
  answer = work_out(apply_to_variables(string, parameters), step_limit)
  prove every other: Working {
    if finishes(other, answer.start, step_limit) {
      answer.steps.size <= other.steps.size and answer.last_line() == other.line(answer.steps.size)
    }
  } by {
    there_is_one_answer(answer, other)
  }

  if not answer.is_finished() {
    fail if answer.steps.size == step_limit {
      Obstacle.unfinished(step_limit)
    } else {
      Obstacle.too_long
    }
  }

  if answer.steps.is_empty() { fail Obstacle.nothing_to_rewrite }

  proof needs_no_other_rules(answer, alphabet.allowed, answer.steps.size)
  proof answer_is_legible(function, string, answer)
  proof start_reaches_body(string, function)
  prove every ending: Term {
    if rewrites_to(answer.start, ending) and not some_rule_fits(ending) {
      answer.last_line() == ending
    }
  } by {
    ending_is_unique(answer, ending)
  }

  Exercise { function, string, answer }
}

spec fn start_line(string: Term?, function: Function) -> Term? {
  followed_by(try string, function.parameters())
}

fn why_no_string(function: Function, alphabet: Alphabet) -> Obstacle {
  is_too_long = Method.all.all(method => attempt(function, alphabet, method) is :too_long)
  if is_too_long { :too_long } else { :no_string }
}
