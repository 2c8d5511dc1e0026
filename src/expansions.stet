// Gives each function the strings of the ones above it that it uses.
import ./alphabet { Alphabet }
import ./definitions { Definition, hide_no_constants, is_used_in }
import ./functions { Function, Use, filling_in_adds_only_strings, stay_clear_of }
import ./functions { uses_constant, uses_only }
import ./methods { shortest }
import ./terms { Term, has_constant, has_only_letters }

pub type Expansion =
  | whole(Function)
  | lacking(Definition, missing: Text)  // The first function that it uses that has no string.

pub fn Expansion.definition(self) -> read Definition {
  match self {
    :whole(function) => function.definition
    :lacking(definition, _) => definition
  }
}

pub fn Expansion.kept_string(self, alphabet: Alphabet) -> Term? {
  :whole(function) = self else return none
  shortest(function, alphabet)
}

pub spec fn Expansion.keeps_to(self, alphabet: Alphabet) -> Bool {
  if self is :whole(function) { uses_only(function.expression, alphabet.allowed) }
}

// Whether one of the functions has this name, and this as its kept string.
spec fn has_string(name: Text, string: Term, above: [Expansion], alphabet: Alphabet) -> Bool {
  any expansion in above {
    expansion.definition().name == name and expansion.kept_string(alphabet) == string
  }
}

spec fn has_no_string(name: Text, above: [Expansion], alphabet: Alphabet) -> Bool {
  every expansion in above {
    if expansion.definition().name == name { expansion.kept_string(alphabet) is none }
  }
}

// Whether each name stands for its function's kept string, or else `missing` is the first with
// none.
spec fn follows(expansion: Expansion, above: [Expansion], alphabet: Alphabet) -> Bool {
  match expansion {
    :whole(function) => every use in function.uses {
      has_string(use.name, use.string, above, alphabet)
    }
    :lacking(definition, missing) => has_no_string(missing, above, alphabet)
      and any at, name in definition.named {
        name == missing and every earlier in definition.named[..at] {
          not has_no_string(earlier, above, alphabet)
        }
      }
  }
}

pub fn expand(definitions: [Definition], alphabet: Alphabet) -> List<Expansion> {
  proved require hide_no_constants(definitions)
  claim result.size == definitions.size
  claim every at, expansion in result {
    expansion.definition() == definitions[at] and follows(expansion, result[..at], alphabet)
  }

  // The strings bring in no other letters, and no constants but those that the functions use.
  claim if (every definition in definitions {
    uses_only(definition.expression, alphabet.allowed)
  }) {
    every expansion in result { expansion.keeps_to(alphabet) }
  }

  claim every expansion in result {
    every name: Text {
      if expansion is :whole(function) and uses_constant(function.expression, name) {
        is_used_in(name, definitions)
      }
    }
  }

  // This runs again for each letter that might be suggested, so it finds no string that isn't used.
  needed = Set.of(definitions.flat_map(definition => definition.named))
  var expansions = List<Expansion>(), usable = Map<Text, Use>()
  for done, definition in definitions {
    invariant expansions.size == done
    invariant every at, earlier in expansions { follows(earlier, expansions[..at], alphabet) }
    invariant every name, use in usable {
      use.name == name
        and has_string(name, use.string, expansions, alphabet)
        and has_only_letters(use.string, alphabet.allowed)
    }

    invariant every _, use in usable {
      every name: Text {
        if has_constant(use.string, name) { is_used_in(name, definitions[..done]) }
      }
    }

    invariant every name in needed {
      usable.has(name) or has_no_string(name, expansions, alphabet)
    }

    expansion = expand_one(definition, usable)
    prove every name in definition.named { needed.has(name) }
    prove follows(expansion, expansions, alphabet)
    if expansion is :whole(function) {
      proof filling_in_adds_only_strings(
        function.expression,
        definition.expression,
        function.uses,
        [],
      )
    }

    if needed.has(definition.name) and expansion.kept_string(alphabet) is some(string) {
      usable[definition.name] = Use(definition.name, string)
    }

    expansions.push(expansion)
  }

  expansions
}

fn expand_one(definition: Definition, usable: Map<Text, Use>) -> Expansion {
  proved require every name, use in usable { use.name == name }
  proved require every _, use in usable { stay_clear_of([use], definition.expression) }
  claim result.definition() == definition
  claim match result {
    :whole(function) => every use in function.uses { usable.get(use.name) == use }
    :lacking(_, missing) => not usable.has(missing) and any at, name in definition.named {
      name == missing and every earlier in definition.named[..at] { usable.has(earlier) }
    }
  }

  var uses = List<Use>()
  for name in definition.named {
    use = usable.get(name) else return :lacking(definition, name)
    uses.push(use)
  }

  :whole(Function(definition, uses))
}
