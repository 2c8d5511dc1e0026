// Decides which functions go on the sheet, and which are left off.
import ./alphabet { Alphabet }
import ./blocks { answer_block, question_block, shows_answer, shows_question }
import ./exercises { Exercise }
import ./functions { Function, uses_only }
import ./pages { Block, Paper, header_height }
import ./sheet { Settings }

pub type Outcome = entry(Entry) | omission(Omission)
pub data Entry { question: Block, answer: Block, has_lambdas: Bool }
pub data Omission { name: Text, reason: Text }

pub fn entries_in(outcomes: [Outcome]) -> List<Entry> {
  claim result.map(entry => Outcome.entry(entry)) == outcomes.filter(each => each is :entry(_))

  outcomes.filter_map(outcome => if outcome is :entry(entry) { entry } else { none })
}

pub fn omissions_in(outcomes: [Outcome]) -> List<Omission> {
  claim result.map(omission => Outcome.omission(omission))
    == outcomes.filter(each => each is :omission(_))

  outcomes.filter_map(outcome => if outcome is :omission(omission) { omission } else { none })
}

pub fn select(functions: [Function], alphabet: Alphabet, settings: Settings) -> List<Outcome> {
  proved require every function in functions { uses_only(function.expression, alphabet.allowed) }

  // Each function has one outcome, in order. Only those that go on the sheet take a number.
  claim result.size == functions.size
  claim every at, function in functions {
    number = 1 + result[..at].count(outcome => outcome is :entry(_))
    result[at] == decide(function, number, alphabet, settings)
  }

  var outcomes = List<Outcome>(), next_number = 1
  for done, function in functions {
    invariant outcomes.size == done
    invariant next_number == 1 + outcomes.count(outcome => outcome is :entry(_))

    decided = decide(function, next_number, alphabet, settings)
    if decided is :entry(_) { next_number += 1 }
    outcomes.push(decided)
  }

  outcomes
}

fn decide(function: Function, number: Int, alphabet: Alphabet, settings: Settings) -> Outcome {
  proved require uses_only(function.expression, alphabet.allowed)

  // A function goes on the sheet just if it makes an exercise whose answer fits on a page.
  claim (result is :entry(_))
    == (Exercise(function, alphabet, settings.step_limit) returns exercise
      and settings.paper.fits(answer_block(number, exercise)))

  claim if result is :entry(entry) {
    Exercise(function, alphabet, settings.step_limit) returns exercise
      and shows_question(entry.question, exercise)
      and shows_answer(entry.answer, exercise)
      and settings.paper.fits(entry.question)
      and settings.paper.fits(entry.answer)
  }

  claim if result is :omission(omission) { omission.name == function.name }

  exercise = Exercise(function, alphabet, settings.step_limit) catch e {
    return :omission(Omission { name: function.name, reason: e.text() })
  }

  paper = settings.paper
  answer = answer_block(number, exercise)
  if not paper.fits(answer) {
    return :omission(Omission { name: function.name, reason: why_too_large(answer, paper) })
  }

  question = question_block(number, exercise, paper)
  :entry(Entry { question, answer, has_lambdas: function.text().has('\\') })
}

fn why_too_large(answer: Block, paper: Paper) -> Text {
  var needs = List<Text>()
  if answer.width() > paper.width { needs.push("{answer.width()} columns wide") }
  if answer.height() > paper.room() { needs.push("{header_height + answer.height()} lines high") }

  "it needs a page that's {needs.join(" and ")}"
}
