// The allowed letters, and how to spell the others with them.
import ./recipes { Recipe, recipes }
import ./terms { Letter, Term, apply, has_only_letters, has_variable }

pub type Alphabet { pub readonly allowed: List<Letter>, spellings: Map<Letter, Term> }
  claim every _, spelling in @spellings { has_only_letters(spelling, @allowed) }
  claim every _, spelling in @spellings {
    every name: Text { not has_variable(spelling, name) }
  }

// A recipe may need letters that other recipes spell, so they're all tried until none helps.
pub fn Alphabet.new(allowed: [Letter]) -> Alphabet {
  claim result.allowed == allowed

  var alphabet = Alphabet { allowed: copy allowed, spellings: Map() }
  candidates = recipes()
  loop {
    var has_improved = false
    for recipe in candidates {
      if alphabet.adopt(recipe) { has_improved = true }
    }

    if not has_improved { return alphabet }
  }
}

// Keeps a recipe if it gives the letter its first spelling, or a shorter one.
fn Alphabet.adopt(edit self, recipe: Recipe) -> Bool {
  claim @allowed == old @allowed

  letter = recipe.letter
  spelling = @spell(recipe.string) else return false
  if @spell(:letter(letter)) is some(known) and known.length() <= spelling.length() { return false }
  @spellings[letter] = spelling
  true
}

// Replaces each letter that isn't allowed. Returns none if one of them has no spelling.
pub fn Alphabet.spell(self, string: Term) -> Term? {
  claim if result is some(spelled) { has_only_letters(spelled, @allowed) }
  claim if result is some(spelled) {
    every name: Text { has_variable(spelled, name) == has_variable(string, name) }
  }

  match string {
    :letter(letter) if not @allowed.has(letter) => @spellings.get(letter)
    :apply(function, argument) => apply(try @spell(function), try @spell(argument))
    else => string
  }
}
