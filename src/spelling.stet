// Why a string still does its function's work when letters are spelled out. Nothing here runs.
import ./functions { Expression, uses_letter }
import ./meaning { Bodies, agrees, lambdas_stand, pairs_stand, stands_for }
import ./patterns { Arguments, arguments_of, left_side, placeholders, right_side }
import ./recipes { acts_like, one_trial_is_enough }
import ./rewriting { Plan, after, rewrites_in_halves, rewrites_in_turn, rewrites_to }
import ./rewriting { rewrites_to_itself }
import ./rules { use_rule }
import ./terms { Letter, Term, apply, has_no_names, has_variable }

pub spec fn are_right(spellings: Map<Letter, Term>) -> Bool {
  every letter, spelling in spellings { acts_like(spelling, letter) and has_no_names(spelling) }
}

// Replaces each letter that has a spelling.
pub spec fn spelled_out(string: Term, spellings: Map<Letter, Term>) -> Term {
  match string {
    :letter(letter) => spellings.get(letter) else string
    :apply(left, right) => apply(spelled_out(left, spellings), spelled_out(right, spellings))
    :variable(_) | :constant(_) => string
  }
}

pub proof fn spelling_keeps_meaning(
  string: Term,
  expression: Expression,
  spellings: Map<Letter, Term>,
) {
  require are_right(spellings), stands_for(string, expression)
  require every letter, _ in spellings { not uses_letter(expression, letter) }
  claim stands_for(spelled_out(string, spellings), expression)

  spelled = spelled_out(string, spellings)
  prove every bodies: Bodies {
    if agrees(string, expression, bodies) { stands_for(spelled, expression) }
  } by {
    match expression {
      :apply(function, argument) => if string is :apply(left, right) {
        spelling_keeps_meaning(left, function, spellings)
        spelling_keeps_meaning(right, argument, spellings)
        pairs_stand(spelled_out(left, spellings), spelled_out(right, spellings), function, argument)
      }
      :lambda(name, body) => if bodies is :lambda(inner, _) {
        spelling_keeps_meaning(inner, body, spellings)
        spelling_keeps_rewrites(apply(string, :variable(name)), inner, spellings)
        spelling_adds_no_name(string, name, spellings)
        lambdas_stand(spelled, name, spelled_out(inner, spellings), body)
      }
      else => {}
    }
  }
}

pub proof fn spelling_keeps_acting(string: Term, letter: Letter, spellings: Map<Letter, Term>) {
  require are_right(spellings), acts_like(string, letter)
  require has_no_names(string)
  claim acts_like(spelled_out(string, spellings), letter)

  spelled = spelled_out(string, spellings)
  (start, end) = (left_side(string, letter, placeholders()), right_side(letter, placeholders()))
  spelling_keeps_rewrites(start, end, spellings)
  prove spelled_out(start, spellings) == left_side(spelled, letter, placeholders())
  prove spelled_out(end, spellings) == end by { cases letter }
  spelling_adds_no_name(string, "", spellings)
  one_trial_is_enough(spelled, letter)
}

proof fn spelling_adds_no_name(string: Term, name: Text, spellings: Map<Letter, Term>) {
  require every _, spelling in spellings { has_no_names(spelling) }
  claim has_variable(spelled_out(string, spellings), name) == has_variable(string, name)
  claim has_no_names(spelled_out(string, spellings)) == has_no_names(string)

  match string {
    :apply(left, right) => {
      spelling_adds_no_name(left, name, spellings)
      spelling_adds_no_name(right, name, spellings)
    }
    :letter(_) => no_names_means_no_variable(spelled_out(string, spellings), name)
    else => {}
  }
}

proof fn no_names_means_no_variable(string: Term, name: Text) {
  require has_no_names(string)
  claim not has_variable(string, name)
}

proof fn spelling_keeps_rewrites(start: Term, end: Term, spellings: Map<Letter, Term>) {
  require are_right(spellings), rewrites_to(start, end)
  claim rewrites_to(spelled_out(start, spellings), spelled_out(end, spellings))

  prove every plan: Plan {
    rewrites_to(spelled_out(start, spellings), spelled_out(after(start, plan), spellings))
  } by {
    spelling_follows_plan(start, plan, spellings)
  }
}

proof fn spelling_follows_plan(start: Term, plan: Plan, spellings: Map<Letter, Term>) {
  require are_right(spellings)
  claim rewrites_to(spelled_out(start, spellings), spelled_out(after(start, plan), spellings))

  (from, to) = (spelled_out(start, spellings), spelled_out(after(start, plan), spellings))
  match plan {
    :stay => {}
    :whole => spelling_keeps_rule(start, spellings)
    :halves(in_left, in_right) => if start is :apply(left, right) {
      spelling_follows_plan(left, in_left, spellings)
      spelling_follows_plan(right, in_right, spellings)
      rewrites_in_halves(
        spelled_out(left, spellings),
        spelled_out(right, spellings),
        spelled_out(after(left, in_left), spellings),
        spelled_out(after(right, in_right), spellings),
      )
    }
    :in_turn(first, second) => {
      spelling_follows_plan(start, first, spellings)
      spelling_follows_plan(after(start, first), second, spellings)
      rewrites_in_turn(from, spelled_out(after(start, first), spellings), to)
    }
  }
}

proof fn spelling_keeps_rule(start: Term, spellings: Map<Letter, Term>) {
  require are_right(spellings)
  claim rewrites_to(spelled_out(start, spellings), spelled_out(after(start, :whole), spellings))

  (from, to) = (spelled_out(start, spellings), spelled_out(after(start, :whole), spellings))
  rewrites_to_itself(from)
  step = use_rule(start) else return
  letter = step.letter
  arguments = arguments_of(start)
  spelled = Arguments {
    x: spelled_out(arguments.x, spellings),
    y: spelled_out(arguments.y, spellings),
    z: spelled_out(arguments.z, spellings),
  }

  head = spelled_out(:letter(letter), spellings)
  prove start == left_side(:letter(letter), letter, arguments)
  prove from == left_side(head, letter, spelled)
  prove to == right_side(letter, spelled)
}
