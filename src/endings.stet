// Finds the functions to name at the end of an answer: those above it whose string it ends on.
import ./alphabet { Alphabet }
import ./exercises { Exercise }
import ./expansions { Expansion }
import ./terms { Term, longest_line }

// A parameter's name is passed over, since in its answer that name means the parameter.
pub spec fn names_at_end(exercise: Exercise, above: [Expansion], alphabet: Alphabet) -> [Text] {
  parameters = exercise.function.parameters()
  names_for(exercise.answer.last_line(), above, alphabet).filter(name => not parameters.has(name))
}

// The names of the functions with this kept string, in order, but for any that begin with a
// capital.
spec fn names_for(string: Term, functions: [Expansion], alphabet: Alphabet) -> [Text] {
  claim every name in result {
    any function in functions {
      function.definition().name == name and function.kept_string(alphabet) == string
    }
  }

  last = functions.last() else return []
  earlier = names_for(string, functions[..functions.size - 1], alphabet)
  name = last.definition().name
  if name.size > 0 and name[0] is 'A'..='Z' { return earlier }
  if last.kept_string(alphabet) == string { earlier + [name] } else { earlier }
}

// The columns that the names take, with " = " before each.
pub spec fn width_of_names(names: [Text]) -> Int {
  claim result >= 0

  names.sum(name => " = ".size + name.size)
}

// The names of a file's first `count` functions, by their kept strings. Strings are slow to find,
// so it's only filled in when an answer may end on one.
pub type Catalog { count: Size, listings_by_string: Map<Term, List<Listing>> }

// A function's name, and its place in the file.
data Listing { name: Text, at: Size }

pub fn Catalog.new() -> Catalog { Catalog { count: 0, listings_by_string: Map() } }

// Whether it's right for this file's functions, as far as it has been filled in.
pub spec fn Catalog.agrees_with(self, functions: [Expansion], alphabet: Alphabet) -> Bool {
  @count <= functions.size and every string: Term {
    listings = @listings_by_string.get(string) else []
    listings.map(listing => listing.name) == names_for(string, functions[..@count], alphabet)
      and every at in 0..=@count {
        begins_with(listings, names_for(string, functions[..at], alphabet), at)
      }
  }
}

// Whether the first listings have these names, and they're just the ones above `at`.
spec fn begins_with(listings: [Listing], names: [Text], at: Int) -> Bool {
  names.size <= listings.size and every index, listing in listings {
    if index < names.size {
      listing.at < at and listing.name == names[index]
    } else {
      listing.at >= at
    }
  }
}

// The names for the answer of the function at this place in the file. Returns none if there are too
// many for any page, since a file could have thousands.
pub fn Catalog.find_names(
  edit self,
  exercise: Exercise,
  functions: [Expansion],
  at: Size,
  alphabet: Alphabet,
) -> List<Text>? {
  proved require at <= functions.size and @agrees_with(functions, alphabet)
  claim @agrees_with(functions, alphabet)

  // Whatever is named is a function above, whose kept string is exactly the last line.
  claim if result is some(names) {
    every name in names {
      any earlier in functions[..at] {
        earlier.definition().name == name
          and earlier.kept_string(alphabet) == exercise.answer.last_line()
      }
    }
  }

  // No such function is missed, unless it's passed over.
  claim match result {
    some(names) => names == names_at_end(exercise, functions[..at], alphabet)
    none => width_of_names(names_at_end(exercise, functions[..at], alphabet)) > longest_line
  }

  line = exercise.answer.last_line()
  if line.has_variables() { return [] }

  @fill_in(functions, at, alphabet)
  listings = @listings_by_string.get(line) else return []
  spec above = names_for(line, functions[..at], alphabet)
  prove begins_with(listings, above, at)

  (parameters, _) = exercise.function.expression.parts()
  var names = List<Text>(), width = 0
  for done, listing in listings {
    invariant done <= above.size and names == above[..done].filter(each => not parameters.has(each))
    invariant width == width_of_names(names)

    if listing.at >= at { break }
    if parameters.has(listing.name) { continue }
    width += " = ".size + listing.name.size
    if width > longest_line { return none }
    names.push(listing.name)
  }

  names
}

// Takes in the functions above `at`, unless it has them already.
fn Catalog.fill_in(edit self, functions: [Expansion], at: Size, alphabet: Alphabet) {
  proved require at <= functions.size and @agrees_with(functions, alphabet)
  claim @agrees_with(functions, alphabet) and @count >= at

  while @count < at {
    invariant @agrees_with(functions, alphabet)

    function = functions[@count]
    name = function.definition().name
    if name.get(0) is not some('A'..='Z') and function.kept_string(alphabet) is some(string) {
      @listings_by_string.get_or_insert(string, []).push(Listing { name, at: @count })
    }

    @count += 1
  }
}
