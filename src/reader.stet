// Reads the tutor's file, which has a function or some constants on each line.
import scan { Scanner }
import ./definitions { Definition, hide_no_constants }
import ./functions { uses_constant, uses_only }
import ./grammar { Vocabulary, Word, is_in_scope, keeps_to, read_expression, read_lambda }
import ./grammar { read_name, read_word, refuse_constant_name }
import ./lines { Mistake, lines_of, looks_empty, refuse_stray_char }
import ./names { is_run_of_letters, keeps_clear_of, redefines_letter }
import ./terms { Letter, longest_line }

pub fn read_functions(text: Str, letters: [Letter]) -> List<Definition> {
  claim if succeeds {
    every function in result { uses_only(function.expression, letters) }
  }

  // No two functions have the same name, and none gives the allowed letters another meaning.
  claim if succeeds { have_different_names(result) }
  claim if succeeds {
    every function in result { keeps_clear_of(function, letters) }
  }

  // No function has the name of a constant that any function uses.
  claim if succeeds {
    every function in result {
      every other in result { not uses_constant(other.expression, function.name) }
    }
  }

  // A function only names those above it, and no variable hides a constant that they use.
  claim if succeeds {
    every at, function in result {
      every name in function.named {
        any earlier in result[..at] { earlier.name == name }
      }
    }
  }

  claim if succeeds { hide_no_constants(result) }

  // No line is skipped, unless it's blank or has constants.
  claim if succeeds {
    result.size == lines_of(text).count(code => is_definition(code))
  }

  // Every constant that a function uses is on a `constants:` line.
  claim if succeeds {
    every function in result {
      every name: Text {
        if uses_constant(function.expression, name) { is_declared(name, lines_of(text)) }
      }
    }
  }

  var vocabulary = Vocabulary(letters), functions = List<Definition>()
  lines = lines_of(text)
  for index, code in lines {
    invariant every name in vocabulary.constants { is_declared(name, lines) }
    invariant functions.size == lines[..index].count(each => is_definition(each))
    invariant every function in functions { vocabulary.line_of_function.has(function.name) }
    invariant every name, _ in vocabulary.line_of_function {
      any function in functions { function.name == name }
    }

    invariant every name in vocabulary.constants { not vocabulary.line_of_function.has(name) }
    invariant every function in functions {
      every name: Text {
        if uses_constant(function.expression, name) { vocabulary.constants.has(name) }
      }
    }

    if looks_empty(code) { continue }

    {
      refuse_stray_char(code)
      if has_constants(code) {
        vocabulary.constants.extend(read_constants(code, vocabulary))
      } else {
        function = read_function(code, vocabulary)
        vocabulary.line_of_function[function.name] = index + 1
        functions.push(function)
      }
    } catch e {
      fail Mistake { line: index + 1, column: e.column, message: e.message }
    }
  }

  functions
}

spec fn have_different_names(functions: [Definition]) -> Bool {
  every at, function in functions {
    every earlier in 0..at { functions[earlier].name != function.name }
  }
}

spec fn is_definition(code: Str) -> Bool { not code.is_blank() and not has_constants(code) }

spec fn is_declared(name: Text, lines: [Text]) -> Bool {
  any code in lines {
    has_constants(code) and any above: Vocabulary {
      read_constants(code, above) returns names and names.has(name)
    }
  }
}

fn has_constants(code: Str) -> Bool {
  var input = scan.new(code)
  input.eat_token("constants:")
}

fn read_constants(code: Str, vocabulary: Vocabulary) -> List<Text> {
  claim if succeeds {
    every name in result { not vocabulary.line_of_function.has(name) }
  }

  var input = scan.new(code), names = List<Text>()
  input.expect_token("constants:")
  while input.skip_to_token() is not none {
    name = read_name(edit input)
    refuse_function_name(input, name, vocabulary)
    names.push(name.text)
  }

  names
}

fn read_function(code: Str, vocabulary: Vocabulary) -> Definition {
  claim if succeeds { keeps_to(result.expression, vocabulary) }
  claim if succeeds { is_in_scope(result.expression, vocabulary, []) }
  claim if succeeds { not vocabulary.line_of_function.has(result.name) }
  claim if succeeds { not vocabulary.constants.has(result.name) }
  claim if succeeds { keeps_clear_of(result, vocabulary.letters) }

  var input = scan.new(code)
  is_given = input.eat_token("given:")

  // This also limits how deep an expression can be.
  if code[input.offset()..].chars.filter(char => not char.is_space()).size > longest_line {
    fail input.error_at(0, "this function is too long for any page")
  }

  word = read_word(edit input)
  if word.text.is_empty() { fail input.error("expected a function's name") }

  refuse_function_name(input, word, vocabulary)
  refuse_constant_name(input, word, vocabulary)

  Word { text: name, start } = word
  if is_run_of_letters(name, vocabulary.letters) {
    fail input.error_at(start, "{name} would be read as allowed letters")
  }

  expression = if input.eat_token("=") {
    read_expression(edit input, vocabulary, [])
  } else {
    read_lambda(edit input, vocabulary, [], "=")
  }

  if input.skip_to_token() is not none { fail input.error("this bracket was never opened") }

  function = Definition(name, expression, is_given)
  if redefines_letter(function, vocabulary.letters) {
    fail input.error_at(start, "{name} is an allowed letter, with another rule")
  }

  function
}

fn refuse_function_name(input: Scanner, name: Word, vocabulary: Vocabulary) {
  line = vocabulary.line_of_function.get(name.text) else return
  fail input.error_at(name.start, "{name.text} is already the function on line {line}")
}
