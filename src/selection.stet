// Decides which functions go on the sheet, and what the tutor is told of the others.
import ./advice { helpful_letters, why_too_large }
import ./alphabet { Alphabet }
import ./blocks { question_block }
import ./criteria { is_on_sheet, is_right_omission, is_right_outcome, number_after }
import ./definitions { Definition, hide_no_constants }
import ./expansions { expand }
import ./functions { uses_only }
import ./numbering { Numbering }
import ./outcomes { Entry, Outcome }
import ./reasons { Omission }
import ./settings { Settings }

pub fn select(definitions: [Definition], alphabet: Alphabet, settings: Settings) -> List<Outcome> {
  proved require every definition in definitions {
    uses_only(definition.expression, alphabet.allowed)
  }

  proved require hide_no_constants(definitions)
  spec expansions = expand(definitions, alphabet)

  // Each function has one outcome, in order. Only those that go on the sheet take a number.
  claim result.size == definitions.size
  claim every at, expansion in expansions {
    number = 1 + result[..at].count(outcome => outcome is :entry(_))
    is_right_outcome(result[at], expansion, expansions[..at], number, alphabet, settings)
  }

  claim every at, outcome in result {
    (outcome is :entry(_)) == is_on_sheet(expansions, at, alphabet, settings)
  }

  var numbering = Numbering(expand(definitions, alphabet), alphabet, settings)
  var outcomes = List<Outcome>()
  for done in 0..definitions.size {
    invariant outcomes.size == done
    invariant 1 + outcomes.count(outcome => outcome is :entry(_))
      == number_after(expansions[..done], alphabet, settings)
    invariant every at, outcome in outcomes {
      number = 1 + outcomes[..at].count(each => each is :entry(_))
      number == number_after(expansions[..at], alphabet, settings)
        and is_right_outcome(outcome, expansions[at], expansions[..at], number, alphabet, settings)
    }

    outcomes.push(decide(edit numbering, done))
  }

  outcomes
}

fn decide(edit numbering: Numbering, at: Size) -> Outcome {
  proved require at < numbering.expansions.size
  claim {
    (expansion, above) = (numbering.expansions[at], numbering.expansions[..at])
    number = number_after(above, numbering.alphabet, numbering.settings)
    is_right_outcome(result, expansion, above, number, numbering.alphabet, numbering.settings)
  }

  paper = numbering.settings.paper
  match take numbering.draft(at) {
    :given => :given
    :left_off(reason) => :left_off(reason)
    :ready(exercise, answer, extent) => {
      if not numbering.fits(at, extent, paper) {
        return :left_off(why_too_large(edit numbering, at, extent))
      }

      number = numbering.number(at, paper)
      has_lambdas = answer.function.has('\\')
      question = question_block(number, exercise, paper)
      :entry(Entry { question, answer: answer.under(number), has_lambdas })
    }
  }
}

// The letters are found here, and not by `decide`, since each is tried once on the whole file.
pub fn list_omissions(
  outcomes: [Outcome],
  definitions: [Definition],
  alphabet: Alphabet,
  settings: Settings,
) -> List<Omission> {
  proved require every definition in definitions {
    uses_only(definition.expression, alphabet.allowed)
  }

  proved require hide_no_constants(definitions) and outcomes.size == definitions.size

  // There's one for each function that's left off, in order.
  claim result.size == outcomes.count(outcome => outcome is :left_off(_))
  claim every at, outcome in outcomes {
    if outcome is :left_off(reason) {
      result.get(outcomes[..at].count(each => each is :left_off(_))) is some(omission)
        and is_right_omission(omission, reason, definitions, at, alphabet, settings)
    }
  }

  helpful = helpful_letters(definitions, outcomes.map(is_stuck), alphabet, settings)
  var omissions = List<Omission>()
  for done, outcome in outcomes {
    invariant omissions.size == outcomes[..done].count(each => each is :left_off(_))

    :left_off(reason) = outcome else continue
    omissions.push(Omission {
      name: definitions[done].name,
      reason,
      helpful_letters: helpful[done],
    })
  }

  omissions
}

// Whether it's left off for one of the two reasons that come with suggested letters.
fn is_stuck(outcome: Outcome) -> Bool {
  outcome is :left_off(:no_exercise(:no_string | :uses_stringless(_)))
}
