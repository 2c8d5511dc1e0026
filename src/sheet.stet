// Lays out the sheet: the rule card, the exercises, and then the answers on pages of their own.
import ./alphabet { Alphabet }
import ./blocks { answer_block, question_block }
import ./exercises { Exercise }
import ./functions { Function, uses_only }
import ./pages { Block, Paper, Section, header_height }
import ./rules

pub data Settings { title: Text, paper: Paper, step_limit: Size }

// `text` is none if every function was left off.
pub data Sheet { text: Text?, left_off: List<Omission> }
pub data Omission { name: Text, reason: Text }

const about_rules = "Here x, y and z each stand for one symbol, or for anything in brackets. A "
  + "rule fits if its letter is first in the line or first in its brackets, and enough follows it. "
  + "The rest of the line stays as it is. Leave out brackets around one symbol, and those that "
  + "come first in the line or in other brackets."

const about_brackets: Text = "So (x y) z is written x y z."

const about_exercises = "Each string does the work of its function, with no variables. To show "
  + "that, rewrite the start line, with one rule for each line, until no rule fits. Always use "
  + "the leftmost letter whose rule fits, and write that letter after \"by\"."

const about_lambdas = "A function such as \\y. y y has no name. It takes y, and gives y y. If one "
  + "is left at the end of an exercise, it's in letters."

pub fn make_sheet(functions: [Function], alphabet: Alphabet, settings: Settings) -> Sheet {
  proved require every function in functions { uses_only(function.expression, alphabet.allowed) }

  paper = settings.paper
  var questions = List<Block>(), answers = List<Block>(), left_off = List<Omission>()
  var has_lambdas = false
  for function in functions {
    exercise = Exercise(function, alphabet, settings.step_limit) catch e {
      left_off.push(Omission { name: function.name, reason: e.text() })
      continue
    }

    number = answers.size + 1
    (question, answer) = (question_block(number, exercise, paper), answer_block(number, exercise))
    if not (paper.fits(question) and paper.fits(answer)) {
      left_off.push(Omission { name: function.name, reason: why_too_large(answer, paper) })
      continue
    }

    questions.push(question)
    answers.push(answer)
    if function.text().has('\\') { has_lambdas = true }
  }

  if answers.is_empty() { return Sheet { text: none, left_off } }

  sections = [
    Section { name: "Exercises", blocks: introduction(alphabet, paper, has_lambdas) + questions },
    Section { name: "Answers", blocks: answers },
  ]
  Sheet { text: paper.typeset(settings.title, sections), left_off }
}

fn introduction(alphabet: Alphabet, paper: Paper, has_lambdas: Bool) -> List<Block> {
  var card: List<Text> = ["The rules"]
  card.append(rules.card(alphabet.allowed))

  var blocks: List<Block> = [
    Block { lines: card },
    Block { lines: paper.wrap(about_rules) + [about_brackets] },
    Block { lines: paper.wrap(about_exercises) },
  ]
  if has_lambdas { blocks.push(Block { lines: paper.wrap(about_lambdas) }) }
  blocks
}

// A question can always be set in the room that its answer takes.
fn why_too_large(answer: Block, paper: Paper) -> Text {
  var needs = List<Text>()
  if answer.width() > paper.width { needs.push("{answer.width()} columns wide") }
  if answer.height() > paper.room() { needs.push("{header_height + answer.height()} lines high") }

  "it needs a page that's {needs.join(" and ")}"
}
