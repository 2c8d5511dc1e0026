// Which names a function can't have, because they'd be taken for the allowed letters.
import ./definitions { Definition }
import ./functions { to_term }
import ./meaning { as_string }
import ./rules { is_rule, use_rule }
import ./terms { Letter, apply_to_variables, followed_by }

// A name may be made of allowed letters only if it's one letter, and the function is its rule.
pub spec fn keeps_clear_of(definition: Definition, allowed: [Letter]) -> Bool {
  if is_in_letters(definition.name, allowed) {
    definition.name.size < 2 and every letter in allowed {
      if letter.symbol == definition.name { states_rule(definition, letter) }
    }
  }
}

spec fn is_in_letters(name: [u8], allowed: [Letter]) -> Bool {
  every byte in name {
    any letter in allowed { letter.symbol.bytes[0] == byte }
  }
}

spec fn states_rule(definition: Definition, letter: Letter) -> Bool {
  as_string(definition.body()) is some(body)
    and is_rule(letter, followed_by(:letter(letter), definition.parameters()), body)
}

// Whether the reader would refuse the function's name, with these letters allowed.
pub fn has_bad_name(definition: Definition, allowed: [Letter]) -> Bool {
  claim result == not keeps_clear_of(definition, allowed)

  is_run_of_letters(definition.name, allowed) or redefines_letter(definition, allowed)
}

// Whether a body would read the name as two or more letters.
pub fn is_run_of_letters(name: Str, allowed: [Letter]) -> Bool {
  name.size >= 2 and name.bytes.all(byte => allowed.any(letter => letter.symbol[0] == byte))
}

// Whether the function is named with an allowed letter, and isn't just that letter's rule.
pub fn redefines_letter(definition: Definition, allowed: [Letter]) -> Bool {
  claim result == any letter in allowed {
    letter.symbol == definition.name and not states_rule(definition, letter)
  }

  letter = Letter.from_symbol(definition.name) else return false
  if not allowed.has(letter) { return false }

  (parameters, body) = definition.expression.parts()
  step = use_rule(apply_to_variables(:letter(letter), parameters)) else return true
  to_term(body) != step.term
}
