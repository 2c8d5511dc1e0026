// Reads an expression: names, letters, brackets and inner functions.
import scan { Scanner }
import ./functions { Expression, binds, is_free, uses_constant, uses_only }
import ./terms { Letter, is_name }

// What a function may use besides its variables.
pub data Vocabulary {
  letters: List<Letter>,
  constants: List<Text>,
  line_of_function: Map<Text, Int>,
}

pub fn Vocabulary.new(letters: [Letter]) -> Vocabulary {
  Vocabulary { letters: copy letters, constants: [], line_of_function: Map() }
}

// `start` is its offset in the line, which is where a mistake about it is reported.
pub data Word { text: Text, start: Size }

const word_chars = ascii_set_where(c => c.is_letter() or c.is_digit() or c is '_' | '\'')

pub spec fn is_in_scope(expression: Expression, vocabulary: Vocabulary, scope: [Text]) -> Bool {
  every name: Text {
    if is_free(expression, name) { scope.has(name) or vocabulary.line_of_function.has(name) }
  }
}

// Whether its letters and constants are the vocabulary's, and its variables have other names.
pub spec fn keeps_to(expression: Expression, vocabulary: Vocabulary) -> Bool {
  uses_only(expression, vocabulary.letters) and every name: Text {
    (if uses_constant(expression, name) { is_name(name) and vocabulary.constants.has(name) })
      and (if binds(expression, name) { is_name(name) and not vocabulary.constants.has(name) })
  }
}

// Reads as far as a closing bracket or the end of the line.
pub fn read_expression(edit input: Scanner, vocabulary: Vocabulary, scope: [Text]) -> Expression {
  claim if succeeds {
    is_in_scope(result, vocabulary, scope) and keeps_to(result, vocabulary)
  }

  var expression = read_operand(edit input, vocabulary, scope)
  while input.skip_to_token() is some(next) and next != ')' {
    argument = read_operand(edit input, vocabulary, scope)
    expression = :apply(Frozen.of(expression), Frozen.of(argument))
  }

  expression
}

fn read_operand(edit input: Scanner, vocabulary: Vocabulary, scope: [Text]) -> Expression {
  claim if succeeds {
    is_in_scope(result, vocabulary, scope) and keeps_to(result, vocabulary)
  }

  if input.eat_token("(") {
    inner = read_expression(edit input, vocabulary, scope)
    if not input.eat_token(")") { fail input.error("expected ')'") }
    return inner
  }

  if input.eat_token("\\") or input.eat_token("λ") {
    if not is_at_word(edit input) { fail input.error("expected a variable") }
    return read_lambda(edit input, vocabulary, scope, ".")
  }

  if not is_at_word(edit input) { fail input.error("expected a name, a letter, '(' or '\\'") }
  if is_at_letters(input) { return :letter(read_letter(edit input, vocabulary)) }

  Word { text: name, start } = take read_name(edit input)
  if scope.has(name) or vocabulary.line_of_function.has(name) { return :variable(name) }
  if vocabulary.constants.has(name) { return :constant(name) }
  fail input.error_at(
    start,
    "{name} isn't a variable here, a function above, or on a 'constants:' line above",
  )
}

// Reads one or more variables, then `separator`, and then a body that goes on as far as it can.
// `listed` has those that were already read from the same list.
pub fn read_lambda(
  edit input: Scanner,
  vocabulary: Vocabulary,
  scope: [Text],
  separator: Str,
  listed: [Text] = [],
) -> Expression {
  claim if succeeds {
    is_in_scope(result, vocabulary, scope) and keeps_to(result, vocabulary)
  }

  if not is_at_word(edit input) { fail input.error("expected a variable or '{separator}'") }

  word = read_name(edit input)
  refuse_constant_name(input, word, vocabulary)
  Word { text: name, start } = take word
  if listed.has(name) {
    fail input.error_at(start, "{name} is already in this list of variables")
  }

  var inner_scope = copy scope
  inner_scope.push(name)
  body = if input.eat_token(separator) {
    read_expression(edit input, vocabulary, inner_scope)
  } else {
    read_lambda(edit input, vocabulary, inner_scope, separator, listed + [name])
  }

  :lambda(name, Frozen.of(body))
}

// Letters need no spaces between them, so `SKK` is three of them.
fn read_letter(edit input: Scanner, vocabulary: Vocabulary) -> Letter {
  for letter in vocabulary.letters {
    if input.eat(letter.symbol) { return letter }
  }

  fail input.error("this capital isn't one of the allowed letters")
}

// Only a function's own name may begin with a capital, so that one is read by `read_word`.
pub fn read_name(edit input: Scanner) -> Word {
  claim if succeeds { is_name(result.text) }

  name = read_word(edit input)
  first = name.text.get(0) else fail input.error("expected a name")
  if first is 'A'..='Z' {
    fail input.error_at(name.start, "a name can't begin with a capital")
  }

  name
}

// The word is empty if something else comes next.
pub fn read_word(edit input: Scanner) -> Word {
  _ = input.skip_to_token()
  start = input.offset()
  Word { text: input.eat_while(word_chars), start }
}

pub fn refuse_constant_name(input: Scanner, name: Word, vocabulary: Vocabulary) {
  if vocabulary.constants.has(name.text) {
    fail input.error_at(name.start, "{name.text} is already a constant")
  }
}

fn is_at_word(edit input: Scanner) -> Bool {
  input.skip_to_token() is some(next) and word_chars.has(next)
}

// Whether the word that starts here is all capitals. A word such as `If` isn't I and then f.
fn is_at_letters(input: Scanner) -> Bool {
  input.rest.bytes[..input.rest.skip(0, word_chars)].all(byte => byte is 'A'..='Z')
}
