// Rewriting in any number of steps, and in any order. Nothing here runs.
import ./rules { is_rule, use_rule }
import ./terms { Letter, Term, apply }
import ./working { Working, is_one_rewrite }

// Which rewrites to make, and in what order.
pub spec type Plan = stay | whole | halves(Plan, Plan) | in_turn(Plan, Plan)

pub spec fn after(term: Term, plan: Plan) -> Term {
  match plan {
    :stay => term
    :whole => if use_rule(term) is some(step) { step.term } else { term }
    :halves(left, right) => if term is :apply(function, argument) {
      apply(after(function, left), after(argument, right))
    } else {
      term
    }
    :in_turn(first, second) => after(after(term, first), second)
  }
}

// Whether the letters' rules can turn `start` into `end`, in any number of steps.
pub spec fn rewrites_to(start: Term, end: Term) -> Bool {
  any plan: Plan { after(start, plan) == end }
}

pub proof fn rewrites_to_itself(term: Term) {
  claim rewrites_to(term, term)

  prove after(term, :stay) == term
}

pub proof fn rewrites_in_turn(start: Term, middle: Term, end: Term) {
  require rewrites_to(start, middle), rewrites_to(middle, end)
  claim rewrites_to(start, end)

  prove every first: Plan {
    every second: Plan {
      if after(start, first) == middle and after(middle, second) == end {
        after(start, :in_turn(first, second)) == end
      }
    }
  }
}

pub proof fn rewrites_in_halves(left: Term, right: Term, new_left: Term, new_right: Term) {
  require rewrites_to(left, new_left), rewrites_to(right, new_right)
  claim rewrites_to(apply(left, right), apply(new_left, new_right))

  prove every in_left: Plan {
    every in_right: Plan {
      if after(left, in_left) == new_left and after(right, in_right) == new_right {
        after(apply(left, right), :halves(in_left, in_right)) == apply(new_left, new_right)
      }
    }
  }
}

// The plan that makes one step of an answer.
spec fn plan_for_step(letter: Letter, line: Term, next: Term) -> Plan {
  claim if is_one_rewrite(letter, line, next) { after(line, result) == next }

  if is_rule(letter, line, next) { return :whole }
  :apply(left, right) = line else return :stay
  :apply(new_left, new_right) = next else return :stay
  if is_one_rewrite(letter, left, new_left) and right == new_right {
    :halves(plan_for_step(letter, left, new_left), :stay)
  } else {
    :halves(:stay, plan_for_step(letter, right, new_right))
  }
}

pub proof fn start_rewrites_to_last_line(working: Working) {
  claim rewrites_to(working.start, working.last_line())

  start_rewrites_to_line(working, working.steps.size)
}

proof fn start_rewrites_to_line(working: Working, count: Int) {
  require 0 <= count <= working.steps.size
  claim rewrites_to(working.start, working.line(count))
  decreases count

  if count == 0 {
    rewrites_to_itself(working.start)
  } else {
    (line, next) = (working.line(count - 1), working.line(count))
    start_rewrites_to_line(working, count - 1)
    prove after(line, plan_for_step(working.steps[count - 1].letter, line, next)) == next
    rewrites_in_turn(working.start, line, next)
  }
}
