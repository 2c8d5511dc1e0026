// The allowed letters, and how to spell the others with them.
import ./reader { term }
import ./terms { Letter, Term, apply, has_only_letters, has_variable }

// Strings that act like a letter, once they have as many arguments as its rule takes.
const recipes: List<(Letter, Text)> = [
  (:b, "S (K S) K"),
  (:c, "S (B B S) (K K)"),
  (:c, "B (T K) (B B S)"),
  (:c, "B (T (B B T)) (B B T)"),
  (:i, "W K"),
  (:i, "S K K"),
  (:i, "C K K"),
  (:i, "B M K"),
  (:i, "B (T K) K"),
  (:m, "W I"),
  (:m, "W T"),
  (:m, "S I I"),
  (:m, "S T T"),
  (:s, "B (B W) (B B C)"),
  (:t, "C I"),
  (:t, "B (S I) K"),
  (:t, "S (K (S I)) K"),
  (:w, "S T"),
  (:w, "S S (S K)"),
  (:w, "S S (C K)"),
  (:w, "S S (K I)"),
  (:w, "C (B M (C C))"),
  (:w, "C (S (C C) (C C))"),
]

pub type Alphabet { pub readonly allowed: List<Letter>, spellings: Map<Letter, Term> }
  claim every _, spelling in @spellings { has_only_letters(spelling, @allowed) }
  claim every _, spelling in @spellings {
    every name: Text { not has_variable(spelling, name) }
  }

// A recipe may need letters that other recipes spell, so they're all tried until none helps.
pub fn Alphabet.new(allowed: [Letter]) -> Alphabet {
  claim result.allowed == allowed

  var alphabet = Alphabet { allowed: copy allowed, spellings: Map() }
  loop {
    var has_improved = false
    for (letter, recipe) in recipes {
      // allow(slow-guard): a recipe has only a few letters.
      if alphabet.adopt(letter, term(recipe)) { has_improved = true }
    }

    if not has_improved { return alphabet }
  }
}

// Keeps a recipe if it gives the letter its first spelling, or a shorter one.
fn Alphabet.adopt(edit self, letter: Letter, recipe: Term) -> Bool {
  require recipe.is_closed()
  claim @allowed == old @allowed

  spelling = @spell(recipe) else return false
  if @spell(:letter(letter)) is some(known) and known.length() <= spelling.length() { return false }
  @spellings[letter] = spelling
  true
}

// Replaces each letter that isn't allowed. Returns none if one of them has no spelling.
pub fn Alphabet.spell(self, string: Term) -> Term? {
  claim if result is some(spelled) { has_only_letters(spelled, @allowed) }
  claim if result is some(spelled) {
    every name: Text { has_variable(spelled, name) == has_variable(string, name) }
  }

  match string {
    :letter(letter) if not @allowed.has(letter) => @spellings.get(letter)
    :apply(function, argument) => apply(try @spell(function), try @spell(argument))
    else => string
  }
}
