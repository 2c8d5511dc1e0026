// Finds what would put a function on the sheet: a larger page, or another letter.
import ./alphabet { Alphabet }
import ./criteria { is_on_sheet, is_true_reason, number_on, would_help }
import ./definitions { Definition, hide_no_constants }
import ./expansions { Expansion, expand }
import ./extents { Extent, lower_numbers_are_no_longer }
import ./functions { uses_only }
import ./names { has_bad_name }
import ./numbering { Numbering }
import ./pages { Height, Paper }
import ./reasons { Reason }
import ./settings { Settings }
import ./terms { Letter, longest_line }

// The reason for an answer that doesn't fit the tutor's page.
pub fn why_too_large(edit numbering: Numbering, at: Size, extent: Extent) -> Reason {
  proved require numbering.has_extent(at, extent)
  claim {
    (expansion, above) = (numbering.expansions[at], numbering.expansions[..at])
    is_true_reason(result, expansion, above, numbering.alphabet, numbering.settings)
  }

  paper = numbering.settings.paper
  needed = smallest_page(edit numbering, at, extent, paper) else return :fits_no_page
  :needs_page(
    if needed.width > paper.width { needed.width } else { none },
    if needed.height > paper.height { needed.height } else { none },
  )
}

// The smallest page, no narrower or lower than `least`, that would hold the function at this place.
fn smallest_page(edit numbering: Numbering, at: Size, extent: Extent, least: Paper) -> Paper? {
  proved require at < numbering.expansions.size
  claim if result is some(paper) { paper.covers(least) and numbering.holds(at, extent, paper) }
  claim every other: Paper {
    if other.covers(least) and numbering.holds(at, extent, other) {
      result is some(paper) and other.covers(paper)
    }
  }

  // A larger page can only raise the number, so extra lines never save a column.
  proof larger_pages_only_raise_numbers(
    numbering.expansions[..at],
    numbering.alphabet,
    numbering.settings,
  )
  narrowest = max(extent.width_under(numbering.number(at, least)), least.width)
  height = try Height.of(max(extent.height, least.height))
  for width in narrowest..longest_line + 1 {
    invariant every other: Paper {
      if other.covers(least) and numbering.holds(at, extent, other) { other.width >= width }
    }

    paper = Paper { width, height }
    if numbering.fits(at, extent, paper) { return paper }
  }

  none
}

// The letters that would help each function. Only those that are stuck get any.
pub fn helpful_letters(
  definitions: [Definition],
  is_stuck: [Bool],
  alphabet: Alphabet,
  settings: Settings,
) -> List<List<Letter>> {
  proved require every definition in definitions {
    uses_only(definition.expression, alphabet.allowed)
  }

  proved require hide_no_constants(definitions)
  proved require is_stuck.size == definitions.size
  claim result.size == definitions.size
  claim every at, letters in result {
    every letter: Letter {
      letters.has(letter)
        == (is_stuck[at] and would_help(letter, definitions, at, alphabet, settings))
    }
  }

  var helpful = List.filled(definitions.size, List<Letter>())
  if not is_stuck.has(true) { return helpful }

  for done, letter in Letter.all {
    invariant every at, letters in helpful {
      every tried: Letter {
        letters.has(tried)
          == (Int(tried) < done
            and is_stuck[at]
            and would_help(tried, definitions, at, alphabet, settings))
      }
    }

    if alphabet.allowed.has(letter) { continue }
    wider = alphabet.with_letter(letter)
    if definitions.any(definition => has_bad_name(definition, wider.allowed)) { continue }

    var numbering = Numbering(expand(definitions, wider), wider, settings)
    spec before = helpful
    for at in 0..definitions.size {
      invariant helpful.size == before.size and every place, letters in helpful {
        is_helped = place < at
          and is_stuck[place]
          and is_on_sheet(numbering.expansions, place, wider, settings)
        letters == if is_helped { before[place] + [letter] } else { before[place] }
      }

      if is_stuck[at] and numbering.is_on_sheet(at) { helpful[at].push(letter) }
    }
  }

  helpful
}

proof fn larger_pages_only_raise_numbers(
  above: [Expansion],
  alphabet: Alphabet,
  settings: Settings,
) {
  claim every small: Paper {
    every large: Paper {
      (low, high) =
        (number_on(small, above, alphabet, settings), number_on(large, above, alphabet, settings))
      if large.covers(small) { low <= high and decimal(low).size <= decimal(high).size }
    }
  }

  decreases above.size

  if not above.is_empty() {
    larger_pages_only_raise_numbers(above[..above.size - 1], alphabet, settings)
  }

  prove every large: Paper {
    high = number_on(large, above, alphabet, settings)
    every number in 0..=high { decimal(number).size <= decimal(high).size }
  } by {
    lower_numbers_are_no_longer(number_on(large, above, alphabet, settings))
  }
}
