// Lays out the sheet: the rule card, the exercises, and then the answers on pages of their own.
import ./alphabet { Alphabet }
import ./definitions { Definition, hide_no_constants }
import ./functions { uses_only }
import ./outcomes { Entry, entries_in }
import ./pages { Block, Paper, Section, shows_blocks, stays_on_paper }
import ./reasons { Omission }
import ./rules
import ./selection { list_omissions, select }
import ./settings { Settings }

// `text` is none if every function was left off.
pub data Sheet { text: Text?, left_off: List<Omission> }

const about_rules = "Here x, y and z each stand for one symbol, or for anything in brackets. A "
  + "rule fits if its letter is first in the line or first in its brackets, and enough follows it "
  + "there. The rest of the line stays as it is. Leave out brackets around one symbol, and those "
  + "that come first in the line or first in other brackets."

const about_brackets: Text = "So (x y) z is written x y z."

const about_exercises = "Each string does the work of its function, with no variables. To show "
  + "that, rewrite the start line, with one rule for each line, until no rule fits. Always use "
  + "the leftmost letter whose rule fits, and write that letter after \"by\"."

const about_lambdas = "A function such as \\y. y y has no name. It takes y, and gives y y. If one "
  + "is left at the end of an exercise, it's in letters."

pub fn make_sheet(definitions: [Definition], alphabet: Alphabet, settings: Settings) -> Sheet {
  proved require every definition in definitions {
    uses_only(definition.expression, alphabet.allowed)
  }

  proved require hide_no_constants(definitions)

  // The tutor is told of each function that's left off, and all the other exercises are on the
  // sheet.
  spec selected = select(definitions, alphabet, settings)
  claim result.left_off == list_omissions(selected, definitions, alphabet, settings)
  claim (result.text is none) == entries_in(selected).is_empty()
  claim if result.text is some(text) {
    entries = entries_in(selected)
    stays_on_paper(text, settings.paper)
      and shows_blocks(
        text,
        settings.title,
        introduction(alphabet, settings.paper, entries)
          + entries.map(entry => entry.question)
          + entries.map(entry => entry.answer),
      )
  }

  outcomes = select(definitions, alphabet, settings)
  left_off = list_omissions(outcomes, definitions, alphabet, settings)
  entries = entries_in(outcomes)
  if entries.is_empty() { return Sheet { text: none, left_off } }

  paper = settings.paper
  questions = entries.map(entry => entry.question)
  sections = [
    Section { name: "Exercises", blocks: introduction(alphabet, paper, entries) + questions },
    Section { name: "Answers", blocks: entries.map(entry => entry.answer) },
  ]
  Sheet { text: paper.typeset(settings.title, sections), left_off }
}

fn introduction(alphabet: Alphabet, paper: Paper, entries: [Entry]) -> List<Block> {
  var card: List<Text> = ["The rules"]
  card.append(rules.card(alphabet.allowed))

  var blocks: List<Block> = [
    Block { lines: card },
    Block { lines: paper.wrap(about_rules) + [about_brackets] },
    Block { lines: paper.wrap(about_exercises) },
  ]
  if entries.any(entry => entry.has_lambdas) {
    blocks.push(Block { lines: paper.wrap(about_lambdas) })
  }

  blocks
}
