// Why the order of rewriting can't change where an answer ends. Nothing here runs.
//
// The proof is by Dehornoy and van Oostrom's Z property. One rewrite never gets ahead of a sweep,
// and a sweep keeps any ending within reach. So each line of an answer can still reach it.
import ./leftmost { left_sides_miss_nothing, missing }
import ./patterns { Arguments, arguments_of, filled, left_side, placeholders, right_side }
import ./patterns { right_side_is_filled }
import ./rewriting { Plan, after, rewrites_in_halves, rewrites_in_turn, rewrites_to }
import ./rewriting { rewrites_to_itself }
import ./rules { is_rule, use_rule }
import ./terms { Letter, Term, apply }
import ./working { Working, is_one_rewrite, some_rule_fits }

// If any order of rewriting comes to an `ending`, a finished answer has the same one.
pub proof fn ending_is_unique(working: Working, ending: Term) {
  require rewrites_to(working.start, ending)
  require not some_rule_fits(ending), not some_rule_fits(working.last_line())
  claim working.last_line() == ending

  line_reaches_ending(working, working.steps.size, ending)
  prove every plan: Plan { after(working.last_line(), plan) == working.last_line() } by {
    ending_stays(working.last_line(), plan)
  }
}

proof fn line_reaches_ending(working: Working, count: Int, ending: Term) {
  require 0 <= count <= working.steps.size
  require rewrites_to(working.start, ending), not some_rule_fits(ending)
  claim rewrites_to(working.line(count), ending)
  decreases count

  if count == 0 { return }
  (line, next) = (working.line(count - 1), working.line(count))
  line_reaches_ending(working, count - 1, ending)
  step_is_behind_sweep(working.steps[count - 1].letter, line, next)
  ending_stays(ending, :stay)
  prove every plan: Plan { rewrites_to(swept(line), swept(after(line, plan))) } by {
    sweep_follows_plan(line, plan)
  }

  rewrites_in_turn(next, swept(line), ending)
}

// Rewrites each part once, from the inside out.
spec fn swept(term: Term) -> Term {
  :apply(left, right) = term else return term
  after(apply(swept(left), swept(right)), :whole)
}

proof fn ending_stays(ending: Term, plan: Plan) {
  require not some_rule_fits(ending)
  claim after(ending, plan) == ending
  claim swept(ending) == ending
}

proof fn rewrites_to_sweep(term: Term) {
  claim rewrites_to(term, swept(term))

  :apply(left, right) = term else {
    rewrites_to_itself(term)
    return
  }

  rewrites_to_sweep(left)
  rewrites_to_sweep(right)
  pair_reaches_sweep(left, right, left, right)
}

proof fn pair_reaches_sweep(left: Term, right: Term, new_left: Term, new_right: Term) {
  require rewrites_to(left, swept(new_left)), rewrites_to(right, swept(new_right))
  claim rewrites_to(apply(left, right), swept(apply(new_left, new_right)))

  pair = apply(swept(new_left), swept(new_right))
  rewrites_in_halves(left, right, swept(new_left), swept(new_right))
  rewrites_in_turn(apply(left, right), pair, after(pair, :whole))
}

proof fn step_is_behind_sweep(letter: Letter, line: Term, next: Term) {
  require is_one_rewrite(letter, line, next)
  claim rewrites_to(next, swept(line))

  :apply(left, right) = line else return
  rewrites_to_sweep(left)
  rewrites_to_sweep(right)  // The half that isn't rewritten reaches its own sweep.
  if is_rule(letter, line, next) {
    rule_can_wait(left, right, swept(left), swept(right))
  } else if next is :apply(new_left, new_right) {
    if is_one_rewrite(letter, left, new_left) and right == new_right {
      step_is_behind_sweep(letter, left, new_left)
    } else {
      step_is_behind_sweep(letter, right, new_right)
    }

    pair_reaches_sweep(new_left, new_right, left, right)
  }
}

proof fn sweep_follows_plan(start: Term, plan: Plan) {
  claim rewrites_to(swept(start), swept(after(start, plan)))

  match plan {
    :stay => {}
    :whole => sweep_follows_rule(start)
    :halves(in_left, in_right) => if start is :apply(left, right) {
      (new_left, new_right) = (after(left, in_left), after(right, in_right))
      sweep_follows_plan(left, in_left)
      sweep_follows_plan(right, in_right)
      rule_can_wait(swept(left), swept(right), swept(new_left), swept(new_right))
    }
    :in_turn(first, second) => {
      sweep_follows_plan(start, first)
      sweep_follows_plan(after(start, first), second)
      rewrites_in_turn(swept(start), swept(after(start, first)), swept(after(start, plan)))
    }
  }
}

proof fn sweep_follows_rule(start: Term) {
  claim rewrites_to(swept(start), swept(after(start, :whole)))

  rewrites_to_itself(swept(start))
  step = use_rule(start) else return
  (letter, arguments) = (step.letter, arguments_of(start))
  inner = Arguments { x: swept(arguments.x), y: swept(arguments.y), z: swept(arguments.z) }
  prove start == left_side(:letter(letter), letter, arguments)
  prove swept(start) == right_side(letter, inner)
  right_side_is_filled(letter, arguments)
  right_side_is_filled(letter, inner)
  filling_reaches_sweep(right_side(letter, placeholders()), arguments, inner)
}

proof fn filling_reaches_sweep(pattern: Term, arguments: Arguments, inner: Arguments) {
  require inner == Arguments { x: swept(arguments.x), y: swept(arguments.y), z: swept(arguments.z) }
  claim rewrites_to(filled(pattern, inner), swept(filled(pattern, arguments)))

  :apply(left, right) = pattern else {
    rewrites_to_itself(filled(pattern, inner))
    return
  }

  filling_reaches_sweep(left, arguments, inner)
  filling_reaches_sweep(right, arguments, inner)
  pair_reaches_sweep(
    filled(left, inner),
    filled(right, inner),
    filled(left, arguments),
    filled(right, arguments),
  )
}

// Using a rule and then rewriting its arguments can end where the other order does.
proof fn rule_can_wait(left: Term, right: Term, new_left: Term, new_right: Term) {
  require rewrites_to(left, new_left), rewrites_to(right, new_right)
  claim rewrites_to(after(apply(left, right), :whole), after(apply(new_left, new_right), :whole))

  (start, end) = (apply(left, right), apply(new_left, new_right))
  step = use_rule(start) else {
    rewrites_in_halves(left, right, new_left, new_right)
    rewrites_in_turn(start, end, after(end, :whole))
    return
  }

  waiting_letter_stays(left, new_left)
  if left is :apply(front, _) and new_left is :apply(new_front, _) {
    waiting_letter_stays(front, new_front)
    if front is :apply(head, _) and new_front is :apply(new_head, _) {
      waiting_letter_stays(head, new_head)
    }
  }

  (letter, arguments, rewritten) = (step.letter, arguments_of(start), arguments_of(end))
  prove start == left_side(:letter(letter), letter, arguments)
  right_side_is_filled(letter, arguments)
  right_side_is_filled(letter, rewritten)
  filling_follows_arguments(right_side(letter, placeholders()), arguments, rewritten)
}

proof fn filling_follows_arguments(pattern: Term, arguments: Arguments, rewritten: Arguments) {
  require rewrites_to(arguments.x, rewritten.x),
    rewrites_to(arguments.y, rewritten.y),
    rewrites_to(arguments.z, rewritten.z)
  claim rewrites_to(filled(pattern, arguments), filled(pattern, rewritten))

  :apply(left, right) = pattern else {
    rewrites_to_itself(pattern)
    return
  }

  filling_follows_arguments(left, arguments, rewritten)
  filling_follows_arguments(right, arguments, rewritten)
  rewrites_in_halves(
    filled(left, arguments),
    filled(right, arguments),
    filled(left, rewritten),
    filled(right, rewritten),
  )
}

// Whether `end` differs from `start` only by rewrites inside its two halves.
spec fn keeps_shape(start: Term, end: Term) -> Bool {
  :apply(left, right) = start else return end == start
  end is :apply(new_left, new_right)
    and rewrites_to(left, new_left)
    and rewrites_to(right, new_right)
}

// While the first letter waits for more arguments, only those that it has can be rewritten.
proof fn waiting_letter_stays(start: Term, end: Term) {
  require missing(start) > 0, rewrites_to(start, end)
  claim keeps_shape(start, end)

  prove every plan: Plan { keeps_shape(start, after(start, plan)) } by {
    waiting_letter_outlasts_plan(start, plan)
  }
}

proof fn waiting_letter_outlasts_plan(start: Term, plan: Plan) {
  require missing(start) > 0
  claim missing(after(start, plan)) == missing(start) and keeps_shape(start, after(start, plan))

  // A half that the plan leaves alone rewrites to itself.
  if start is :apply(left, right) {
    rewrites_to_itself(left)
    rewrites_to_itself(right)
  }

  match plan {
    :stay | :whole => {}
    :halves(in_left, _) => if start is :apply(left, _) {
      waiting_letter_outlasts_plan(left, in_left)
    }
    :in_turn(first, second) => {
      middle = after(start, first)
      waiting_letter_outlasts_plan(start, first)
      waiting_letter_outlasts_plan(middle, second)
      if (start, middle, after(start, plan)) is (:apply(a, x), :apply(b, y), :apply(c, z)) {
        rewrites_in_turn(a, b, c)
        rewrites_in_turn(x, y, z)  // Each half goes through both plans.
      }
    }
  }
}
