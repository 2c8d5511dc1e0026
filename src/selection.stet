// Decides which functions go on the sheet, and which are left off.
import ./advice { helpful_letters }
import ./alphabet { Alphabet }
import ./blocks { Extent, question_block }
import ./criteria { is_on_sheet, is_right_outcome, number_after, would_help }
import ./definitions { Definition, hide_no_constants }
import ./drafts { Draft, is_extent_of }
import ./endings { Catalog }
import ./expansions { Expansion, expand }
import ./functions { uses_only }
import ./numbering { Numbering, number_on }
import ./outcomes { Entry, Outcome }
import ./pages { Paper }
import ./reasons { Omission, Reason }
import ./settings { Settings }
import ./terms { Letter }

pub fn select(definitions: [Definition], alphabet: Alphabet, settings: Settings) -> List<Outcome> {
  proved require every definition in definitions {
    uses_only(definition.expression, alphabet.allowed)
  }

  proved require hide_no_constants(definitions)

  // Apart from the letters that they suggest, the outcomes are those of `decide_each`.
  claim result.size == definitions.size
  claim every at, decided in decide_each(expand(definitions, alphabet), alphabet, settings) {
    with_letters(result[at], []) == decided
  }

  // If no method can write a function, or it uses one with no string, just the letters that would
  // help it are suggested.
  claim every at, outcome in result {
    every letter: Letter {
      suggests(outcome, letter)
        == (has_no_string(outcome) and would_help(letter, definitions, at, alphabet, settings))
    }
  }

  outcomes = decide_each(expand(definitions, alphabet), alphabet, settings)
  is_stuck = outcomes.map(outcome => has_no_string(outcome))
  helpful = helpful_letters(definitions, is_stuck, alphabet, settings)
  List.filled_by(outcomes.size, at => with_letters(outcomes[at], helpful[at]))
}

fn decide_each(expansions: [Expansion], alphabet: Alphabet, settings: Settings) -> List<Outcome> {
  proved require every expansion in expansions { expansion.keeps_to(alphabet) }

  // Each function has one outcome, in order. Only those that go on the sheet take a number.
  claim result.size == expansions.size
  claim every at, expansion in expansions {
    number = 1 + result[..at].count(outcome => outcome is :entry(_))
    is_right_outcome(result[at], expansion, expansions[..at], number, alphabet, settings)
  }

  claim every outcome in result { with_letters(outcome, []) == outcome }
  claim every at, outcome in result {
    (outcome is :entry(_)) == is_on_sheet(expansions, at, alphabet, settings)
  }

  var outcomes = List<Outcome>(), next_number = 1, catalog = Catalog(), numbering = Numbering()
  for done, expansion in expansions {
    invariant outcomes.size == done
    invariant next_number == 1 + outcomes.count(outcome => outcome is :entry(_))
    invariant next_number == number_after(expansions[..done], alphabet, settings)
    invariant catalog.agrees_with(expansions, alphabet)
    invariant counts_like(numbering.extents, expansions[..done], alphabet, settings)
    invariant every at, outcome in outcomes {
      number = 1 + outcomes[..at].count(each => each is :entry(_))
      is_right_outcome(outcome, expansions[at], expansions[..at], number, alphabet, settings)
    }

    (decided, extent) =
      decide(expansions, done, edit catalog, edit numbering, next_number, alphabet, settings)
    numbering.add(extent)
    if decided is :entry(_) { next_number += 1 }
    outcomes.push(decided)
  }

  outcomes
}

fn has_no_string(outcome: Outcome) -> Bool {
  outcome is :omission(omission)
    and omission.reason is :no_exercise(:no_string | :uses_stringless(_), _)
}

// Replaces the letters that are suggested, if it's an outcome that can have any.
fn with_letters(outcome: Outcome, letters: [Letter]) -> Outcome {
  :omission(Omission { name, reason: :no_exercise(left_off, _) }) = outcome else return outcome
  :omission(Omission { name, reason: :no_exercise(left_off, copy letters) })
}

spec fn suggests(outcome: Outcome, letter: Letter) -> Bool {
  outcome is :omission(omission)
    and omission.reason is :no_exercise(_, letters)
    and letters.has(letter)
}

// Whether the extents give the next exercise its number on every page.
spec fn counts_like(
  extents: [Extent?],
  above: [Expansion],
  alphabet: Alphabet,
  settings: Settings,
) -> Bool {
  every paper: Paper {
    number_on(paper, extents) == number_after(above, alphabet, Settings { ..settings, paper })
  }
}

// It suggests no letters, since those depend on the rest of the file. It also returns the room that
// the answer takes, if some page could hold it.
fn decide(
  expansions: [Expansion],
  at: Int,
  edit catalog: Catalog,
  edit numbering: Numbering,
  number: Int,
  alphabet: Alphabet,
  settings: Settings,
) -> (Outcome, Extent?) {
  proved require 0 <= at < expansions.size and expansions[at].keeps_to(alphabet)
  proved require catalog.agrees_with(expansions, alphabet)
  proved require number >= 1
    and counts_like(numbering.extents, expansions[..at], alphabet, settings)
  claim catalog.agrees_with(expansions, alphabet) and numbering.extents == old numbering.extents
  claim is_right_outcome(result.0, expansions[at], expansions[..at], number, alphabet, settings)
  claim is_extent_of(result.1, expansions[at], expansions[..at], alphabet, settings)

  (name, paper) = (expansions[at].definition().name, settings.paper)
  match Draft(expansions, at, edit catalog, alphabet, settings) {
    :given => (:given, none)
    :left_off(reason) => (:omission(Omission { name, reason }), none)
    :ready(exercise, answer, extent) => {
      if not extent.fits(number, paper) {
        reason = why_too_large(numbering.smallest_page(extent, paper), paper)
        return (:omission(Omission { name, reason }), extent)
      }

      has_lambdas = answer.function.has('\\')
      question = question_block(number, exercise, paper)
      (:entry(Entry { question, answer: answer.under(number), has_lambdas }), extent)
    }
  }
}

fn why_too_large(smallest: Paper?, paper: Paper) -> Reason {
  needed = smallest else return :fits_no_page
  :needs_page(
    if needed.width > paper.width { needed.width } else { none },
    if needed.height > paper.height { needed.height } else { none },
  )
}
