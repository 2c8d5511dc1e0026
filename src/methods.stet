// Translates a function by several methods, and keeps the shortest string.
import ./abstraction { Moves, remove_variables }
import ./alphabet { Alphabet, spelled_string_stands }
import ./functions { Function, uses_constant, uses_only }
import ./meaning { stands_for }
import ./terms {
  Letter, Term, has_constant, has_only_letters, has_variable, longest_line, symbol_count,
}
import ./textbook { are_enough, textbook_needs_no_other_letters, textbook_string }

pub type Method =
  | basic   // Only S, K and I, a symbol at a time.
  | skip    // Also one K for a whole part.
  | trim    // Also eta reduction.
  | steer   // Also B and C, to send an argument only where it's used.
  | bckw    // Also W, and never S.
  | full    // Every letter, wherever it fits.
  | fitted  // Only the shortcuts whose letters are allowed, as others have to be spelled out.

const every_shortcut: List<Letter> = [:b, :c, :m, :t, :w]

fn Method.moves(self, allowed: [Letter]) -> Moves {
  trimming = Moves { skips: true, trims: true }
  match self {
    :basic => Moves {}
    :skip => Moves { skips: true }
    :trim => trimming
    :steer => Moves { ..trimming, shortcuts: [:b, :c] }
    :bckw => Moves { ..trimming, shortcuts: [:b, :c, :w], avoids_s: true }
    :full => Moves { ..trimming, shortcuts: every_shortcut }
    :fitted => Moves {
      ..trimming,
      shortcuts: every_shortcut.filter(letter => allowed.has(letter)),
      avoids_s: not allowed.has(:s),
    }
  }
}

pub type Attempt = string(Term) | too_long | needs_other_letters

// Whether a string has only the allowed letters, and no variables.
pub spec fn is_allowed(string: Term, alphabet: Alphabet) -> Bool {
  has_only_letters(string, alphabet.allowed) and every name: Text { not has_variable(string, name) }
}

pub spec fn has_same_constants(string: Term, function: Function) -> Bool {
  every name: Text {
    has_constant(string, name) == uses_constant(function.expression, name)
  }
}

// Whether the function's textbook string has only allowed letters, and isn't too long for any page.
pub spec fn has_textbook_string(function: Function, alphabet: Alphabet) -> Bool {
  are_enough(alphabet.allowed, function.expression)
    and symbol_count(textbook_string(function.expression)) <= longest_line
}

pub fn attempt(function: Function, alphabet: Alphabet, method: Method) -> Attempt {
  claim if result is :string(string) { is_allowed(string, alphabet) }
  claim if result is :string(string) { has_same_constants(string, function) }
  claim if result is :string(string) and uses_only(function.expression, alphabet.allowed) {
    stands_for(string, function.expression)
  }

  claim if method == :trim and has_textbook_string(function, alphabet) {
    result == :string(textbook_string(function.expression))
  }

  proof textbook_needs_no_other_letters(function.expression, alphabet.allowed)
  moves = method.moves(alphabet.allowed)
  unspelled = remove_variables(function.expression, moves)?.string else return :too_long
  string = alphabet.spell(unspelled) else return :needs_other_letters
  proof spelled_string_stands(alphabet, unspelled, function.expression)
  if string.length() > longest_line { :too_long } else { :string(string) }
}

pub fn shortest(function: Function, alphabet: Alphabet) -> Term? {
  claim if result is some(kept) {
    is_allowed(kept, alphabet) and has_same_constants(kept, function)
  }

  claim if result is some(kept) and uses_only(function.expression, alphabet.allowed) {
    stands_for(kept, function.expression)
  }

  claim every method in Method.all {
    if attempt(function, alphabet, method) is :string(string) {
      result is some(kept) and kept.length() <= string.length()
    }
  }

  // The methods don't all give up, and do no worse than the textbook.
  claim if has_textbook_string(function, alphabet) {
    result is some(kept)
      and symbol_count(kept) <= symbol_count(textbook_string(function.expression))
  }

  // What's kept is one of the methods' strings. If two tie, the one that's listed first wins.
  claim if result is some(kept) {
    any winner in 0..Method.all.size {
      attempt(function, alphabet, Method.all[winner]) == :string(kept)
        and every earlier in 0..winner {
          if attempt(function, alphabet, Method.all[earlier]) is :string(string) {
            kept.length() < string.length()
          }
        }
    }
  }

  var best: Term? = none
  for done, method in Method.all {
    // It's `trim` that gives the textbook string.
    invariant if done > Int(Method.trim) and has_textbook_string(function, alphabet) {
      best is some(kept)
        and symbol_count(kept) <= symbol_count(textbook_string(function.expression))
    }

    :string(string) = attempt(function, alphabet, method) else continue
    if best is some(kept) and kept.length() <= string.length() { continue }
    best = string
  }

  best
}
