import ./helpers { choice_of_letters, letters }
import ./literals { term }
import ./rules { use_rule }
import ./terms { apply_to_variables }
import ./working { work_out }

fn spelling(string: Str, symbols: Str) -> Text {
  Alphabet(letters(symbols)).spell(term(string))?.text() else "none"
}

fn acts_like(string: Term, letter: Letter) -> Bool {
  names: List<Text> = ["x", "y", "z"]
  arguments = names[..letter.arity]
  ending = work_out(apply_to_variables(string, arguments), 1000).last_line()
  use_rule(apply_to_variables(:letter(letter), arguments))?.term == ending
}

test "every recipe acts like its letter" {
  for recipe in recipes() { expect acts_like(recipe.string, recipe.letter) }
}

test "every spelling acts like its letter, with every choice of letters" {
  for number in 0..256 {
    alphabet = Alphabet(choice_of_letters(u8(number)))
    for letter in Letter.all {
      if alphabet.spell(:letter(letter)) is some(string) { expect acts_like(string, letter) }
    }
  }
}

test "the well-known bases spell every letter" {
  alphabet = Alphabet(letters(each("SK", "BCKW", "BKMT")))
  for letter in Letter.all { expect alphabet.spell(:letter(letter)) is not none }
}

test "an allowed letter stays, and another gets its shortest recipe" {
  expect spelling("S I x", "SKI") == "S I x"
  expect spelling("S I x", "SK") == "S (S K K) x"
  expect spelling("S I x", "SKW") == "S (W K) x"
  expect spelling("I", "CK") == "C K K"
  expect spelling("W", "ST") == "S T"
}

// The letters that are known to spell each letter, and in how many symbols. A larger choice is only
// listed if it gives a shorter spelling.
const known_spellings: List<(Letter, List<(Text, Int)>)> = [
  (:b, [("KS", 4)]),
  (:c, [("BT", 8), ("KS", 12), ("BKS", 6)]),
  (:i, [("CK", 3), ("KS", 3), ("KW", 2), ("BKM", 3), ("BKT", 4)]),
  (:k, []),
  (:m, [("IS", 3), ("IW", 2), ("KS", 7), ("KW", 3), ("ST", 3), ("TW", 2)]),
  (:s, [("BCM", 10), ("BCW", 6), ("BMT", 38), ("BTW", 13)]),
  (:t, [("CI", 2), ("CK", 4), ("KS", 7), ("BKS", 6), ("CKW", 3), ("IKS", 5), ("KSW", 6)]),
  (:t, [("BIKS", 4), ("BKSW", 5)]),
  (:w, [("CS", 6), ("KS", 4), ("ST", 2), ("BCM", 5), ("BMT", 26), ("CIS", 3)]),
]

fn shortest_known(letter: Letter, allowed: [Letter]) -> Int? {
  if allowed.has(letter) { return 1 }

  var lengths = List<Int>()
  for (spelled, ways) in known_spellings {
    for (symbols, length) in ways {
      if spelled == letter and letters(symbols).all(needed => allowed.has(needed)) {
        lengths.push(length)
      }
    }
  }

  lengths.min()
}

test "each letter gets the shortest spelling that's known, with every choice of letters" {
  alphabet = Alphabet(choice_of_letters(u8(each(0..256))))
  for letter in Letter.all {
    expect alphabet.spell(:letter(letter))?.length() == shortest_known(letter, alphabet.allowed)
  }
}

test "a letter that's tried for advice spells the others as if it had been chosen" {
  allowed = choice_of_letters(u8(each(0..256)))
  alphabet = Alphabet(allowed)
  for letter in Letter.all {
    expect alphabet.with_letter(letter) == Alphabet(allowed + [letter])
  }
}

test "letters that can't copy or drop don't spell one that does" {
  expect spelling("W", "BCIKT") == "none"
  expect spelling("K", "BCIMSTW") == "none"
}
