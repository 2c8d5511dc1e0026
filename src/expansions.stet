// Gives each function the strings of the ones above it that it uses.
import ./alphabet { Alphabet }
import ./definitions { Definition }
import ./functions { Function, Use, uses_only }
import ./methods { shortest }
import ./terms { Term }

pub type Expansion =
  | whole(Function)
  | lacking(Definition, missing: Text)  // The first function that it uses that has no string.

pub fn Expansion.definition(self) -> read Definition {
  match self {
    :whole(function) => function.definition
    :lacking(definition, _) => definition
  }
}

pub fn Expansion.kept_string(self, alphabet: Alphabet) -> Term? {
  :whole(function) = self else return none
  shortest(function, alphabet)
}

pub spec fn Expansion.keeps_to(self, alphabet: Alphabet) -> Bool {
  if self is :whole(function) { uses_only(function.expression, alphabet.allowed) }
}

pub fn expand(definitions: [Definition], alphabet: Alphabet) -> List<Expansion> {
  // This runs again for each letter that might be suggested, so it finds no string that isn't used.
  needed = Set.of(definitions.flat_map(definition => definition.named))
  var expansions = List<Expansion>(), usable = Map<Text, Use>()
  for definition in definitions {
    expansion = expand_one(definition, usable)
    if needed.has(definition.name) and expansion.kept_string(alphabet) is some(string) {
      usable[definition.name] = Use(definition.name, string)
    }

    expansions.push(expansion)
  }

  expansions
}

fn expand_one(definition: Definition, usable: Map<Text, Use>) -> Expansion {
  var uses = List<Use>()
  for name in definition.named {
    use = usable.get(name) else return :lacking(definition, name)
    uses.push(use)
  }

  :whole(Function(definition, uses))
}
