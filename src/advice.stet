// Finds the letters to suggest for a function that no method can write, or that uses one with no
// string.
import ./alphabet { Alphabet }
import ./blocks { lower_numbers_are_no_longer }
import ./criteria { goes_on_sheet, is_on_sheet, number_after, would_help }
import ./definitions { Definition, hide_no_constants }
import ./drafts { Draft }
import ./endings { Catalog }
import ./expansions { Expansion, expand }
import ./functions { uses_only }
import ./names { has_bad_name }
import ./settings { Settings }
import ./terms { Letter }

// The letters that would help each function. Only those that are stuck get any.
pub fn helpful_letters(
  definitions: [Definition],
  is_stuck: [Bool],
  alphabet: Alphabet,
  settings: Settings,
) -> List<List<Letter>> {
  proved require every definition in definitions {
    uses_only(definition.expression, alphabet.allowed)
  }

  proved require hide_no_constants(definitions)
  proved require is_stuck.size == definitions.size
  claim result.size == definitions.size
  claim every at, letters in result {
    every letter: Letter {
      letters.has(letter)
        == (is_stuck[at] and would_help(letter, definitions, at, alphabet, settings))
    }
  }

  var helpful = List.filled(definitions.size, List<Letter>())
  if not is_stuck.has(true) { return helpful }

  for done, letter in Letter.all {
    invariant every at, letters in helpful {
      every tried: Letter {
        letters.has(tried)
          == (Int(tried) < done
            and is_stuck[at]
            and would_help(tried, definitions, at, alphabet, settings))
      }
    }

    if alphabet.allowed.has(letter) { continue }
    wider = alphabet.with_letter(letter)
    if definitions.any(definition => has_bad_name(definition, wider.allowed)) { continue }

    is_helped = try_again(expand(definitions, wider), is_stuck, wider, settings)
    for at, edit letters in helpful {
      if is_helped[at] { letters.push(letter) }
    }
  }

  helpful
}

// For each function, whether it's one that was stuck, and is on the sheet with this alphabet.
fn try_again(
  expansions: [Expansion],
  is_stuck: [Bool],
  alphabet: Alphabet,
  settings: Settings,
) -> List<Bool> {
  proved require every expansion in expansions { expansion.keeps_to(alphabet) }
  proved require is_stuck.size == expansions.size
  claim result.size == expansions.size
  claim every at, is_on in result {
    is_on == (is_stuck[at] and is_on_sheet(expansions, at, alphabet, settings))
  }

  var found = List<Bool>(), catalog = Catalog(), counted = 0, number = 1
  for at, expansion in expansions {
    invariant found.size == at and 0 <= counted <= at
    invariant number == number_after(expansions[..counted], alphabet, settings)
    invariant catalog.agrees_with(expansions, alphabet)
    invariant every done, is_on in found {
      is_on == (is_stuck[done] and is_on_sheet(expansions, done, alphabet, settings))
    }

    if not is_stuck[at] {
      found.push(false)
      continue
    }

    // Its number is from 1 to at + 1, and only decides whether a very wide heading fits. To find it
    // means working out all of the earlier exercises, so that's put off until it matters.
    match fit_of(expansions, at, edit catalog, at + 1, alphabet, settings) {
      :no_number => found.push(false)
      :every_number => found.push(true)
      :some_numbers => {
        while counted < at {
          invariant 0 <= counted <= at
          invariant number == number_after(expansions[..counted], alphabet, settings)
          invariant catalog.agrees_with(expansions, alphabet)

          if takes_number(expansions, counted, edit catalog, number, alphabet, settings) {
            number += 1
          }

          counted += 1
        }

        found.push(takes_number(expansions, at, edit catalog, number, alphabet, settings))
      }
    }
  }

  found
}

type Fit = no_number | some_numbers | every_number

// Under which of the numbers from 1 to `highest` the function would go on the sheet.
fn fit_of(
  expansions: [Expansion],
  at: Int,
  edit catalog: Catalog,
  highest: Int,
  alphabet: Alphabet,
  settings: Settings,
) -> Fit {
  proved require 0 <= at < expansions.size and expansions[at].keeps_to(alphabet) and highest >= 1
  proved require catalog.agrees_with(expansions, alphabet)
  claim catalog.agrees_with(expansions, alphabet)
  claim if result != :some_numbers {
    every number in 1..=highest {
      goes_on_sheet(expansions[at], expansions[..at], number, alphabet, settings)
        == (result == :every_number)
    }
  }

  extent = Draft(expansions, at, edit catalog, alphabet, settings).extent() else return :no_number
  proof lower_numbers_are_no_longer(highest)
  if extent.fits(highest, settings.paper) { return :every_number }
  if extent.fits(1, settings.paper) { :some_numbers } else { :no_number }
}

fn takes_number(
  expansions: [Expansion],
  at: Int,
  edit catalog: Catalog,
  number: Int,
  alphabet: Alphabet,
  settings: Settings,
) -> Bool {
  proved require 0 <= at < expansions.size and expansions[at].keeps_to(alphabet)
  proved require catalog.agrees_with(expansions, alphabet)
  claim catalog.agrees_with(expansions, alphabet)
  claim result == goes_on_sheet(expansions[at], expansions[..at], number, alphabet, settings)

  extent = Draft(expansions, at, edit catalog, alphabet, settings).extent() else return false
  extent.fits(number, settings.paper)
}
