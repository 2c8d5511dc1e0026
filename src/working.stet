// Works out an answer, one rewrite at a time.
import ./leftmost { halves_are_searched_in_order, is_leftmost_rewrite, leftmost_fit }
import ./leftmost { rewrite_at_is_unique }
import ./rules { Step, is_left_side, is_rule, use_rule }
import ./terms { Letter, Term, apply, has_only_letters, longest_line, symbol_count }

// Whether `after` is `before` with the letter's rule used in one place, and the rest unchanged.
pub spec fn is_one_rewrite(letter: Letter, before: Term, after: Term) -> Bool {
  if is_rule(letter, before, after) { return true }
  :apply(function, argument) = before else return false
  :apply(new_function, new_argument) = after else return false
  (is_one_rewrite(letter, function, new_function) and argument == new_argument)
    or (function == new_function and is_one_rewrite(letter, argument, new_argument))
}

pub spec fn some_rule_fits(term: Term) -> Bool {
  :apply(function, argument) = term else return false
  is_left_side(term) or some_rule_fits(function) or some_rule_fits(argument)
}

// Uses the rule of the leftmost letter that has enough arguments. If any order of rewriting comes
// to an end, this one does.
fn next_step(term: Term) -> Step? {
  claim (result is not none) == some_rule_fits(term)
  claim if result is some(step) { is_one_rewrite(step.letter, term, step.term) }
  claim (result is not none) == (leftmost_fit(term, 0) is not none)
  claim if result is some(step) { is_leftmost_rewrite(step.letter, term, step.term) }

  proof halves_are_searched_in_order(term)
  if use_rule(term) is some(step) { return step }
  :apply(function, argument) = term else return none
  if next_step(function) is some(step) {
    return Step { letter: step.letter, term: apply(step.term, argument) }
  }

  step = try next_step(argument)
  Step { letter: step.letter, term: apply(function, step.term) }
}

// The lines of an answer, as far as it was worked out.
pub type Working { pub readonly start: Term, pub readonly steps: List<Step> }
  // Each line follows from the last by one use of the rule that it names.
  claim every at, step in @steps {
    is_one_rewrite(step.letter, if at == 0 { @start } else { @steps[at - 1].term }, step.term)
  }
  // It's always the rule of the leftmost letter whose rule fits, as the sheet tells students.
  claim every at, step in @steps {
    is_leftmost_rewrite(step.letter, if at == 0 { @start } else { @steps[at - 1].term }, step.term)
  }

// The line that's reached after `count` steps.
pub spec fn Working.line(self, count: Int) -> Term {
  if @steps.get(count - 1) is some(step) { step.term } else { @start }
}

pub fn Working.last_line(self) -> Term {
  if @steps.last() is some(step) { step.term } else { @start }
}

pub fn Working.is_finished(self) -> Bool {
  claim result == not some_rule_fits(@last_line())

  next_step(@last_line()) is none
}

pub fn work_out(start: Term, step_limit: Size) -> Working {
  claim result.start == start and result.steps.size <= step_limit

  // It only stops at the end, at the step limit, or at a line that's too long for any page.
  claim not some_rule_fits(result.last_line())
    or result.steps.size == step_limit
    or result.last_line().length() > longest_line

  var steps = List<Step>(), line = start
  while steps.size < step_limit and line.length() <= longest_line {
    invariant line == if steps.last() is some(last) { last.term } else { start }

    step = next_step(line) else break
    line = step.term
    steps.push(step)
  }

  Working { start, steps }
}

// No rule brings in a letter, so an answer only needs the rules of the letters that it starts with.
pub proof fn needs_no_other_rules(working: Working, allowed: [Letter], count: Int) {
  require has_only_letters(working.start, allowed), 0 <= count <= working.steps.size
  claim every at in 0..count {
    allowed.has(working.steps[at].letter) and has_only_letters(working.steps[at].term, allowed)
  }

  decreases count

  if count > 0 {
    needs_no_other_rules(working, allowed, count - 1)
    step = working.steps[count - 1]
    before = if count == 1 { working.start } else { working.steps[count - 2].term }
    brings_in_no_letter(step.letter, before, step.term, allowed)
  }
}

proof fn brings_in_no_letter(letter: Letter, before: Term, after: Term, allowed: [Letter]) {
  require is_one_rewrite(letter, before, after), has_only_letters(before, allowed)
  claim allowed.has(letter) and has_only_letters(after, allowed)
}

// Whether it's an answer from `start` that comes to an end within the step limit.
pub spec fn finishes(answer: Working, start: Term, step_limit: Int) -> Bool {
  answer.start == start
    and answer.steps.size <= step_limit
    and not some_rule_fits(answer.last_line())
}

pub spec fn has_short_lines(answer: Working) -> Bool {
  every count in 0..=answer.steps.size { symbol_count(answer.line(count)) <= longest_line }
}

// A student who follows the sheet's instructions writes the same lines as the answer has, and can't
// finish sooner.
pub proof fn there_is_one_answer(answer: Working, other: Working) {
  require answer.start == other.start
  claim every count in 0..=min(answer.steps.size, other.steps.size) {
    answer.line(count) == other.line(count)
  }

  claim if not some_rule_fits(other.last_line()) {
    answer.steps.size <= other.steps.size and answer.last_line() == other.line(answer.steps.size)
  }

  prove every count in 0..=min(answer.steps.size, other.steps.size) {
    answer.line(count) == other.line(count)
  } by {
    lines_agree(answer, other, count)
  }

  if other.steps.size < answer.steps.size { unfinished_line_fits_a_rule(answer, other.steps.size) }
}

proof fn lines_agree(answer: Working, other: Working, count: Int) {
  require answer.start == other.start, 0 <= count <= min(answer.steps.size, other.steps.size)
  claim answer.line(count) == other.line(count)
  decreases count

  if count == 0 { return }
  lines_agree(answer, other, count - 1)
  (line, step, other_step) =
    (answer.line(count - 1), answer.steps[count - 1], other.steps[count - 1])
  place = leftmost_fit(line, 0) else return
  rewrite_at_is_unique(place, step.letter, line, step.term, other_step.letter, other_step.term)
}

proof fn unfinished_line_fits_a_rule(answer: Working, count: Int) {
  require 0 <= count < answer.steps.size
  claim some_rule_fits(answer.line(count))

  rewritten_line_fits_a_rule(answer.steps[count].letter, answer.line(count), answer.line(count + 1))
}

proof fn rewritten_line_fits_a_rule(letter: Letter, before: Term, after: Term) {
  require is_one_rewrite(letter, before, after)
  claim some_rule_fits(before)
}
