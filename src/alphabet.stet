// The allowed letters, and how to spell the others with them.
import ./functions { Expression, uses_only }
import ./meaning { stands_for }
import ./recipes { Recipe, recipes }
import ./spelling { are_right, spelled_out, spelling_keeps_acting, spelling_keeps_meaning }
import ./terms { Letter, Term, apply, has_constant, has_no_names, has_only_letters, has_variable }

pub type Alphabet {
  pub readonly allowed: List<Letter>,
  spellings: Map<Letter, Term>,
  recipes: List<Recipe>,  // Kept so that `with_letter` needn't read and try them again.
}
  claim every _, spelling in @spellings { has_only_letters(spelling, @allowed) }
  claim every letter, _ in @spellings { not @allowed.has(letter) }

  // Each spelling acts like its letter, and has only letters.
  claim are_right(@spellings)

pub fn Alphabet.new(allowed: [Letter]) -> Alphabet {
  claim result.allowed == allowed

  from_recipes(allowed, recipes())
}

pub fn Alphabet.with_letter(self, letter: Letter) -> Alphabet {
  claim result.allowed == @allowed + [letter]

  var allowed = copy @allowed
  allowed.push(letter)
  from_recipes(allowed, @recipes)
}

// A recipe may need letters that other recipes spell, so they're all tried until none helps.
fn from_recipes(allowed: [Letter], candidates: [Recipe]) -> Alphabet {
  claim result.allowed == allowed

  var alphabet = Alphabet { allowed: copy allowed, spellings: Map(), recipes: copy candidates }
  loop {
    var has_improved = false
    for recipe in candidates {
      if alphabet.adopt(recipe) { has_improved = true }
    }

    if not has_improved { return alphabet }
  }
}

// Keeps a recipe if it gives the letter its first spelling, or a shorter one.
fn Alphabet.adopt(edit self, recipe: Recipe) -> Bool {
  claim @allowed == old @allowed

  letter = recipe.letter
  spelling = @spell(recipe.string) else return false
  if @spell(:letter(letter)) is some(known) and known.length() <= spelling.length() { return false }
  proof spelling_keeps_acting(recipe.string, letter, @spellings)
  @spellings[letter] = spelling
  true
}

// Replaces each letter that isn't allowed. Returns none if one of them has no spelling.
pub fn Alphabet.spell(self, string: Term) -> Term? {
  claim if result is some(spelled) { spelled == @spelled(string) }
  claim if has_only_letters(string, @allowed) { result == string }
  claim if result is some(spelled) { has_only_letters(spelled, @allowed) }
  claim if result is some(spelled) {
    every name: Text { has_variable(spelled, name) == has_variable(string, name) }
  }

  claim if result is some(spelled) {
    every name: Text { has_constant(spelled, name) == has_constant(string, name) }
  }

  claim if result is some(spelled) { has_no_names(spelled) == has_no_names(string) }

  match string {
    :letter(letter) if not @allowed.has(letter) => @spellings.get(letter)
    :apply(function, argument) => apply(try @spell(function), try @spell(argument))
    else => string
  }
}

pub spec fn Alphabet.spelled(self, string: Term) -> Term { spelled_out(string, @spellings) }

pub proof fn spelled_string_stands(alphabet: Alphabet, string: Term, expression: Expression) {
  require stands_for(string, expression)
  claim if uses_only(expression, alphabet.allowed) {
    stands_for(alphabet.spelled(string), expression)
  }

  if uses_only(expression, alphabet.allowed) {
    spelling_keeps_meaning(string, expression, alphabet.spellings)
  }
}
