import ./helpers { choice_of_letters, letters }
import ./reader { term }
import ./rules { use_rule }
import ./terms { apply_to_variables }
import ./working { work_out }

fn spelling(string: Str, symbols: Str) -> Text {
  Alphabet(letters(symbols)).spell(term(string))?.text() else "none"
}

fn acts_like(string: Term, letter: Letter) -> Bool {
  names: List<Text> = ["x", "y", "z"]
  arguments = names[..letter.arity]
  ending = work_out(apply_to_variables(string, arguments), 1000).last_line()
  use_rule(apply_to_variables(:letter(letter), arguments))?.term == ending
}

test "every recipe acts like its letter" {
  for recipe in recipes() { expect acts_like(recipe.string, recipe.letter) }
}

test "every spelling acts like its letter, with every choice of letters" {
  for number in 0..256 {
    alphabet = Alphabet(choice_of_letters(u8(number)))
    for letter in Letter.all {
      if alphabet.spell(:letter(letter)) is some(string) { expect acts_like(string, letter) }
    }
  }
}

test "the well-known bases spell every letter" {
  alphabet = Alphabet(letters(each("SK", "BCKW", "BKMT")))
  for letter in Letter.all { expect alphabet.spell(:letter(letter)) is not none }
}

test "an allowed letter stays, and another gets its shortest recipe" {
  expect spelling("S I x", "SKI") == "S I x"
  expect spelling("S I x", "SK") == "S (S K K) x"
  expect spelling("S I x", "SKW") == "S (W K) x"
}

test "letters that can't copy or drop don't spell one that does" {
  expect spelling("W", "BCIKT") == "none"
  expect spelling("K", "BCIMSTW") == "none"
}
