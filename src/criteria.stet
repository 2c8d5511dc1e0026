// Which functions belong on a sheet, and what the tutor should be told of the others. Nothing here
// runs.
import ./alphabet { Alphabet }
import ./appearance { answer_fits, shows_answer, shows_question }
import ./definitions { Definition, hide_no_constants }
import ./endings { names_at_end }
import ./exercises { exercise_for }
import ./expansions { Expansion, expand }
import ./names { keeps_clear_of }
import ./outcomes { Outcome }
import ./pages { Paper }
import ./reasons { Omission, Reason }
import ./settings { Settings }
import ./terms { Letter }

// Whether the function would go on the sheet, if it had this number.
pub spec fn goes_on_sheet(
  expansion: Expansion,
  above: [Expansion],
  number: Int,
  alphabet: Alphabet,
  settings: Settings,
) -> Bool {
  not expansion.definition().is_given
    and expansion.keeps_to(alphabet)
    and exercise_for(expansion, alphabet, settings.step_limit) returns exercise
    and answer_fits(number, exercise, names_at_end(exercise, above, alphabet), settings.paper)
}

// The number that the next exercise would have.
pub spec fn number_after(earlier: [Expansion], alphabet: Alphabet, settings: Settings) -> Int {
  claim 1 <= result <= earlier.size + 1

  last = earlier.last() else return 1
  above = earlier[..earlier.size - 1]
  number = number_after(above, alphabet, settings)
  if goes_on_sheet(last, above, number, alphabet, settings) { number + 1 } else { number }
}

// The same, if the tutor ran again with this page.
pub spec fn number_on(
  paper: Paper,
  above: [Expansion],
  alphabet: Alphabet,
  settings: Settings,
) -> Int {
  number_after(above, alphabet, Settings { ..settings, paper })
}

// Whether the function at this place in the file is on the sheet.
pub spec fn is_on_sheet(
  expansions: [Expansion],
  at: Int,
  alphabet: Alphabet,
  settings: Settings,
) -> Bool {
  0 <= at < expansions.size
    and goes_on_sheet(
      expansions[at],
      expansions[..at],
      number_after(expansions[..at], alphabet, settings),
      alphabet,
      settings,
    )
}

pub spec fn is_right_outcome(
  outcome: Outcome,
  expansion: Expansion,
  above: [Expansion],
  number: Int,
  alphabet: Alphabet,
  settings: Settings,
) -> Bool {
  // A given function is neither on the sheet nor left off, and any other is one or the other.
  (outcome is :given) == expansion.definition().is_given
    // It goes on the sheet just if it makes an exercise whose answer fits on a page.
    and (outcome is :entry(_)) == goes_on_sheet(expansion, above, number, alphabet, settings)
    and match outcome {
      :entry(entry) => expansion.keeps_to(alphabet)
        and exercise_for(expansion, alphabet, settings.step_limit) returns exercise
        and shows_question(entry.question, exercise)
        and shows_answer(entry.answer, exercise, names_at_end(exercise, above, alphabet))
        and settings.paper.fits(entry.question)
        and settings.paper.fits(entry.answer)
      :left_off(reason) => is_true_reason(reason, expansion, above, alphabet, settings)
      :given => true
    }
}

// Whether it's what went wrong. A page that it suggests is the smallest that would do, of those
// that are no narrower or lower than the tutor's.
pub spec fn is_true_reason(
  reason: Reason,
  expansion: Expansion,
  above: [Expansion],
  alphabet: Alphabet,
  settings: Settings,
) -> Bool {
  match reason {
    :no_exercise(obstacle) => expansion.keeps_to(alphabet)
      and exercise_for(expansion, alphabet, settings.step_limit) fails found
      and found == obstacle
    :needs_page(width, height) => {
      paper = Paper {
        width: width else settings.paper.width,
        height: height else settings.paper.height,
      }

      paper.covers(settings.paper)
        and page_would_do(paper, expansion, above, alphabet, settings)
        and every other: Paper {
          if other.covers(settings.paper)
              and page_would_do(other, expansion, above, alphabet, settings) {
            other.covers(paper)
          }
        }
    }
    :fits_no_page => every paper: Paper {
      not (paper.covers(settings.paper)
        and page_would_do(paper, expansion, above, alphabet, settings))
    }
  }
}

// Whether the function would be on the sheet if the tutor ran again with this page, under the
// number that it would then have.
spec fn page_would_do(
  paper: Paper,
  expansion: Expansion,
  above: [Expansion],
  alphabet: Alphabet,
  settings: Settings,
) -> Bool {
  number = number_on(paper, above, alphabet, settings)
  goes_on_sheet(expansion, above, number, alphabet, Settings { ..settings, paper })
}

// Whether it names the function at this place, and gives this reason. If no method can write the
// function, or it uses one with no string, just the letters that would help it are suggested.
pub spec fn is_right_omission(
  omission: Omission,
  reason: Reason,
  definitions: [Definition],
  at: Int,
  alphabet: Alphabet,
  settings: Settings,
) -> Bool {
  omission.name == definitions.get(at)?.name
    and omission.reason == reason
    and every letter: Letter {
      omission.helpful_letters.has(letter)
        == (reason is :no_exercise(:no_string | :uses_stringless(_))
          and would_help(letter, definitions, at, alphabet, settings))
    }
}

// Whether it's a new letter with which no name in the file would be a mistake, and the function at
// this place would be on the sheet. Those above it have the strings that they'd then have.
pub spec fn would_help(
  letter: Letter,
  definitions: [Definition],
  at: Int,
  alphabet: Alphabet,
  settings: Settings,
) -> Bool {
  not alphabet.allowed.has(letter)
    and (every definition in definitions {
      keeps_clear_of(definition, alphabet.allowed + [letter])
    })
    and hide_no_constants(definitions)
    and is_on_sheet(
      expand(definitions, alphabet.with_letter(letter)),
      at,
      alphabet.with_letter(letter),
      settings,
    )
}
