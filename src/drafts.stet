// Takes a function as far toward the sheet as it can go without knowing its number or the page.
import ./alphabet { Alphabet }
import ./blocks { Layout, is_answer_to, lay_out_answer }
import ./criteria { goes_on_sheet, is_true_reason }
import ./endings { Catalog, names_at_end }
import ./exercises { Exercise, exercise_for }
import ./expansions { Expansion }
import ./extents { Extent, has_room }
import ./pages { Paper }
import ./reasons { Reason }
import ./settings { Settings }

pub type Draft =
  | given
  | left_off(Reason)  // No page would do.
  | ready(Exercise, answer: Layout, Extent)

pub fn Draft.extent(self) -> Extent? {
  if self is :ready(_, _, extent) { extent } else { none }
}

// Drafts the function at this place in the file.
pub fn Draft.new(
  expansions: [Expansion],
  at: Size,
  edit catalog: Catalog,
  alphabet: Alphabet,
  settings: Settings,
) -> Draft {
  proved require at < expansions.size and expansions[at].keeps_to(alphabet)
  proved require catalog.agrees_with(expansions, alphabet)
  claim catalog.agrees_with(expansions, alphabet)
  claim is_draft_of(result, expansions[at], expansions[..at], alphabet, settings)
  claim is_extent_of(result.extent(), expansions[at], expansions[..at], alphabet, settings)

  expansion = expansions[at]
  if expansion.definition().is_given { return :given }

  exercise = exercise_for(expansion, alphabet, settings.step_limit) catch e {
    return :left_off(:no_exercise(e))
  }

  names =
    catalog.find_names(exercise, expansions, at, alphabet) else return :left_off(:fits_no_page)
  answer = lay_out_answer(exercise, names)
  extent = Extent(answer)
  :ready(exercise, answer, extent)
}

pub spec fn is_draft_of(
  draft: Draft,
  expansion: Expansion,
  above: [Expansion],
  alphabet: Alphabet,
  settings: Settings,
) -> Bool {
  (draft is :given) == expansion.definition().is_given and match draft {
    :given => true
    :left_off(reason) => is_true_reason(reason, expansion, above, alphabet, settings)
    :ready(exercise, answer, _) => expansion.keeps_to(alphabet)
      and exercise_for(expansion, alphabet, settings.step_limit) returns expected
      and identical(exercise, expected)
      and is_answer_to(answer, exercise, names_at_end(exercise, above, alphabet))
  }
}

// Whether the extent tells if the function would go on the sheet, on any page and under any number.
pub spec fn is_extent_of(
  extent: Extent?,
  expansion: Expansion,
  above: [Expansion],
  alphabet: Alphabet,
  settings: Settings,
) -> Bool {
  every paper: Paper {
    every number: Int {
      has_room(extent, number, paper)
        == goes_on_sheet(expansion, above, number, alphabet, Settings { ..settings, paper })
    }
  }
}
