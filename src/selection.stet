// Decides which functions go on the sheet, and which are left off.
import ./alphabet { Alphabet }
import ./blocks { answer_block, question_block, shows_answer, shows_question }
import ./exercises { Exercise, LeftOff }
import ./functions { Function, uses_only }
import ./pages { Block, Height, Paper, Width, header_height }
import ./sheet { Settings }
import ./terms { Letter }

pub type Outcome = entry(Entry) | omission(Omission)
pub data Entry { question: Block, answer: Block, has_lambdas: Bool }
pub data Omission { name: Text, reason: Reason }

pub type Reason =
  | no_exercise(LeftOff, would_help: List<Letter>)
  | needs_page(width: Width?, height: Height?)  // Each is none if the page's own will do.
  | fits_no_page

Reason is Shown {
  fn text(self) -> Text {
    match self {
      :no_exercise(left_off, []) => left_off.text()
      :no_exercise(left_off, would_help) =>
        "{left_off} (allowing {would_help.map(letter => letter.symbol).join(" or ")} would do)"
      :needs_page(width, height) => {
        var needs = List<Text>()
        if width is some(columns) { needs.push("{columns} columns wide") }
        if height is some(lines) { needs.push("{lines} lines high") }

        "it needs a page that's {needs.join(" and ")}"
      }
      :fits_no_page => "it's too large for any page"
    }
  }
}

pub fn entries_in(outcomes: [Outcome]) -> List<Entry> {
  claim result.map(entry => Outcome.entry(entry)) == outcomes.filter(each => each is :entry(_))

  outcomes.filter_map(outcome => if outcome is :entry(entry) { entry } else { none })
}

pub fn omissions_in(outcomes: [Outcome]) -> List<Omission> {
  claim result.map(omission => Outcome.omission(omission))
    == outcomes.filter(each => each is :omission(_))

  outcomes.filter_map(outcome => if outcome is :omission(omission) { omission } else { none })
}

pub fn select(functions: [Function], alphabet: Alphabet, settings: Settings) -> List<Outcome> {
  proved require every function in functions { uses_only(function.expression, alphabet.allowed) }

  // Each function has one outcome, in order. Only those that go on the sheet take a number.
  claim result.size == functions.size
  claim every at, function in functions {
    number = 1 + result[..at].count(outcome => outcome is :entry(_))
    result[at] == decide(function, number, alphabet, settings)
  }

  var outcomes = List<Outcome>(), next_number = 1
  for done, function in functions {
    invariant outcomes.size == done
    invariant next_number == 1 + outcomes.count(outcome => outcome is :entry(_))

    decided = decide(function, next_number, alphabet, settings)
    if decided is :entry(_) { next_number += 1 }
    outcomes.push(decided)
  }

  outcomes
}

spec fn goes_on_sheet(
  function: Function,
  number: Int,
  alphabet: Alphabet,
  settings: Settings,
) -> Bool {
  uses_only(function.expression, alphabet.allowed)
    and Exercise(function, alphabet, settings.step_limit) returns exercise
    and settings.paper.fits(answer_block(number, exercise))
}

// Whether it's what went wrong, and following its advice puts the function on the sheet.
spec fn is_true_reason(
  reason: Reason,
  function: Function,
  number: Int,
  alphabet: Alphabet,
  settings: Settings,
) -> Bool {
  match reason {
    :no_exercise(left_off, would_help) => uses_only(function.expression, alphabet.allowed)
      and Exercise(function, alphabet, settings.step_limit) fails found
      and found == left_off
      and every letter in would_help {
        goes_on_sheet(function, number, alphabet.with_letter(letter), settings)
      }
    :needs_page(width, height) => {
      paper = Paper {
        width: width else settings.paper.width,
        height: height else settings.paper.height,
      }

      goes_on_sheet(function, number, alphabet, Settings { ..settings, paper })
    }
    :fits_no_page => every paper: Paper {
      not goes_on_sheet(function, number, alphabet, Settings { ..settings, paper })
    }
  }
}

fn decide(function: Function, number: Int, alphabet: Alphabet, settings: Settings) -> Outcome {
  proved require uses_only(function.expression, alphabet.allowed)

  // A function goes on the sheet just if it makes an exercise whose answer fits on a page.
  claim (result is :entry(_)) == goes_on_sheet(function, number, alphabet, settings)

  claim if result is :entry(entry) {
    Exercise(function, alphabet, settings.step_limit) returns exercise
      and shows_question(entry.question, exercise)
      and shows_answer(entry.answer, exercise)
      and settings.paper.fits(entry.question)
      and settings.paper.fits(entry.answer)
  }

  claim if result is :omission(omission) {
    omission.name == function.name
      and is_true_reason(omission.reason, function, number, alphabet, settings)
  }

  exercise = Exercise(function, alphabet, settings.step_limit) catch e {
    would_help = if e is :no_string {
      helpful_letters(function, number, alphabet, settings)
    } else {
      []
    }

    return :omission(Omission { name: function.name, reason: :no_exercise(e, would_help) })
  }

  paper = settings.paper
  answer = answer_block(number, exercise)
  if not paper.fits(answer) {
    return :omission(Omission { name: function.name, reason: why_too_large(answer, paper) })
  }

  question = question_block(number, exercise, paper)
  :entry(Entry { question, answer, has_lambdas: function.text().has('\\') })
}

// The letters that would put the function on the sheet, if one of them were allowed too.
fn helpful_letters(
  function: Function,
  number: Int,
  alphabet: Alphabet,
  settings: Settings,
) -> List<Letter> {
  proved require uses_only(function.expression, alphabet.allowed)
  claim every letter: Letter {
    result.has(letter) == goes_on_sheet(function, number, alphabet.with_letter(letter), settings)
  }

  var helpful = List<Letter>()
  for done, letter in Letter.all {
    invariant every tried: Letter {
      helpful.has(tried)
        == (Int(tried) < done
          and goes_on_sheet(function, number, alphabet.with_letter(tried), settings))
    }

    exercise = Exercise(function, alphabet.with_letter(letter), settings.step_limit) catch _ {
      continue
    }

    if settings.paper.fits(answer_block(number, exercise)) { helpful.push(letter) }
  }

  helpful
}

fn why_too_large(answer: Block, paper: Paper) -> Reason {
  width = Width.of(max(answer.width(), paper.width)) else return :fits_no_page
  height = Height.of(max(header_height + answer.height(), paper.height)) else return :fits_no_page
  :needs_page(
    if width > paper.width { width } else { none },
    if height > paper.height { height } else { none },
  )
}
