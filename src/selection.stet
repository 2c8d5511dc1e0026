// Decides which functions go on the sheet, and which are left off.
import ./advice { helpful_letters, why_too_large }
import ./alphabet { Alphabet }
import ./blocks { question_block }
import ./criteria { is_on_sheet, is_right_outcome, number_after, would_help }
import ./definitions { Definition, hide_no_constants }
import ./expansions { Expansion, expand }
import ./functions { uses_only }
import ./numbering { Numbering }
import ./outcomes { Entry, Outcome }
import ./reasons { Omission }
import ./settings { Settings }
import ./terms { Letter }

pub fn select(definitions: [Definition], alphabet: Alphabet, settings: Settings) -> List<Outcome> {
  proved require every definition in definitions {
    uses_only(definition.expression, alphabet.allowed)
  }

  proved require hide_no_constants(definitions)

  // Apart from the letters that they suggest, the outcomes are those of `decide_each`.
  claim result.size == definitions.size
  claim every at, decided in decide_each(expand(definitions, alphabet), alphabet, settings) {
    with_letters(result[at], []) == decided
  }

  // If no method can write a function, or it uses one with no string, just the letters that would
  // help it are suggested.
  claim every at, outcome in result {
    every letter: Letter {
      suggests(outcome, letter)
        == (has_no_string(outcome) and would_help(letter, definitions, at, alphabet, settings))
    }
  }

  outcomes = decide_each(expand(definitions, alphabet), alphabet, settings)
  is_stuck = outcomes.map(outcome => has_no_string(outcome))
  helpful = helpful_letters(definitions, is_stuck, alphabet, settings)
  List.filled_by(outcomes.size, at => with_letters(outcomes[at], helpful[at]))
}

fn decide_each(
  take expansions: List<Expansion>,
  alphabet: Alphabet,
  settings: Settings,
) -> List<Outcome> {
  proved require every expansion in expansions { expansion.keeps_to(alphabet) }

  // Each function has one outcome, in order. Only those that go on the sheet take a number.
  claim result.size == (old expansions).size
  claim every at, expansion in old expansions {
    number = 1 + result[..at].count(outcome => outcome is :entry(_))
    is_right_outcome(result[at], expansion, (old expansions)[..at], number, alphabet, settings)
  }

  claim every outcome in result { with_letters(outcome, []) == outcome }
  claim every at, outcome in result {
    (outcome is :entry(_)) == is_on_sheet(old expansions, at, alphabet, settings)
  }

  var outcomes = List<Outcome>(), numbering = Numbering(expansions, alphabet, settings)
  for done in 0..numbering.expansions.size {
    invariant outcomes.size == done
    invariant 1 + outcomes.count(outcome => outcome is :entry(_))
      == number_after(numbering.expansions[..done], alphabet, settings)
    invariant every at, outcome in outcomes {
      number = 1 + outcomes[..at].count(each => each is :entry(_))
      above = numbering.expansions[..at]
      number == number_after(above, alphabet, settings)
        and is_right_outcome(outcome, numbering.expansions[at], above, number, alphabet, settings)
    }

    outcomes.push(decide(edit numbering, done))
  }

  outcomes
}

fn has_no_string(outcome: Outcome) -> Bool {
  outcome is :omission(omission)
    and omission.reason is :no_exercise(:no_string | :uses_stringless(_), _)
}

// Replaces the letters that are suggested, if it's an outcome that can have any.
fn with_letters(outcome: Outcome, letters: [Letter]) -> Outcome {
  :omission(Omission { name, reason: :no_exercise(left_off, _) }) = outcome else return outcome
  :omission(Omission { name, reason: :no_exercise(left_off, copy letters) })
}

spec fn suggests(outcome: Outcome, letter: Letter) -> Bool {
  outcome is :omission(omission)
    and omission.reason is :no_exercise(_, letters)
    and letters.has(letter)
}

// It suggests no letters, since those depend on the rest of the file.
fn decide(edit numbering: Numbering, at: Size) -> Outcome {
  proved require at < numbering.expansions.size
  claim {
    (above, alphabet, settings) =
      (numbering.expansions[..at], numbering.alphabet, numbering.settings)
    number = number_after(above, alphabet, settings)
    is_right_outcome(result, numbering.expansions[at], above, number, alphabet, settings)
  }

  (name, paper) = (numbering.expansions[at].definition().name, numbering.settings.paper)
  match numbering.draft(at) {
    :given => :given
    :left_off(reason) => :omission(Omission { name, reason })
    :ready(exercise, answer, extent) => {
      if not numbering.fits(at, extent, paper) {
        return :omission(Omission { name, reason: why_too_large(edit numbering, at, extent) })
      }

      number = numbering.number(at, paper)
      has_lambdas = answer.function.has('\\')
      question = question_block(number, exercise, paper)
      :entry(Entry { question, answer: answer.under(number), has_lambdas })
    }
  }
}
