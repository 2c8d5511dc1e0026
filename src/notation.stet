// How a student reads a printed line, and why that gives the string that was printed. Nothing here
// runs.
import ./functions { Expression, Function, binds, parameters_of }
import ./methods { has_same_constants }
import ./terms {
  Letter, Term, followed_by, has_constant, has_variable, is_name, is_word_byte, printed,
}
import ./working { Working, is_one_rewrite }

// Whether `line` reads as `term`, to someone who knows only the names of the variables.
pub spec fn reads_as(line: [u8], variables: [Text], term: Term) -> Bool {
  read_line(line) is some(tree) and means(tree, variables, term)
}

// A word is a letter if it begins with a capital, and a constant if it isn't one of the variables.
spec fn means(tree: Tree, variables: [Text], term: Term) -> Bool {
  match term {
    :letter(letter) => tree is :word(word) and word == letter.symbol.bytes
    :variable(name) => is_word_for(tree, name) and variables.has(name)
    :constant(name) => is_word_for(tree, name) and not variables.has(name)
    :apply(function, argument) => tree is :pair(left, right)
      and means(left, variables, function)
      and means(right, variables, argument)
  }
}

spec fn is_word_for(tree: Tree, name: Text) -> Bool {
  tree is :word(word) and word == name.bytes and is_name(word)
}

spec type Tree = word(List<u8>) | pair(Tree, Tree)

// For each bracket that's still open, what came before it.
spec type Brackets = closed | open(Tree?, Brackets)

// `group` is what has been read in the innermost brackets, up to the unfinished `word`.
spec data Reader { brackets: Brackets, group: Tree?, word: List<u8> }

spec fn read_line(line: [u8]) -> Tree? {
  reader = end_word(try read_bytes(at_start(:closed), line))
  if reader.brackets is :closed { reader.group } else { none }
}

spec fn at_start(brackets: Brackets) -> Reader { Reader { brackets, group: none, word: [] } }

spec fn read_bytes(reader: Reader, bytes: [u8]) -> Reader? {
  last = bytes.last() else return reader
  read_byte(try read_bytes(reader, bytes[..bytes.size - 1]), last)
}

spec fn read_byte(reader: Reader, byte: u8) -> Reader? {
  if is_word_byte(byte) { return Reader { ..reader, word: reader.word + [byte] } }
  ended = end_word(reader)
  if byte == ' ' { return ended }
  if byte == '(' { return at_start(:open(ended.group, ended.brackets)) }
  if byte == ')' and ended.brackets is :open(before, brackets) and ended.group is some(inside) {
    return Reader { brackets, group: extended(before, inside), word: [] }
  }

  none
}

spec fn end_word(reader: Reader) -> Reader {
  if reader.word.is_empty() { return reader }
  Reader { ..reader, group: extended(reader.group, :word(reader.word)), word: [] }
}

// `x y z` is read as `(x y) z`.
spec fn extended(group: Tree?, next: Tree) -> Tree {
  if group is some(before) { :pair(before, next) } else { next }
}

// Whether each name is one word, and is among `variables` just if it's a variable.
pub spec fn is_legible(term: Term, variables: [Text]) -> Bool {
  match term {
    :letter(_) => true
    :variable(name) => is_name(name) and variables.has(name)
    :constant(name) => is_name(name) and not variables.has(name)
    :apply(function, argument) =>
      is_legible(function, variables) and is_legible(argument, variables)
  }
}

pub proof fn printed_line_reads_back(term: Term, variables: [Text]) {
  require is_legible(term, variables)
  claim reads_as(printed(term), variables, term)

  term_is_read(term, variables, :closed)
  tree_has_meaning(term, variables)
}

pub proof fn line_has_one_reading(line: [u8], variables: [Text], term: Term, other: Term) {
  require reads_as(line, variables, term), reads_as(line, variables, other)
  claim term == other

  if read_line(line) is some(tree) { tree_has_one_meaning(tree, variables, term, other) }
}

proof fn tree_has_one_meaning(tree: Tree, variables: [Text], term: Term, other: Term) {
  require means(tree, variables, term), means(tree, variables, other)
  claim term == other

  if (tree, term, other) is (:pair(left, right), :apply(f, x), :apply(g, y)) {
    tree_has_one_meaning(left, variables, f, g)
    tree_has_one_meaning(right, variables, x, y)
  }
}

spec fn tree_of(term: Term) -> Tree {
  :apply(function, argument) = term else return :word(printed(term))
  :pair(tree_of(function), tree_of(argument))
}

proof fn tree_has_meaning(term: Term, variables: [Text]) {
  require is_legible(term, variables)
  claim means(tree_of(term), variables, term)
}

proof fn term_is_read(term: Term, variables: [Text], brackets: Brackets) {
  require is_legible(term, variables)
  claim read_bytes(at_start(brackets), printed(term)) is some(reader)
    and end_word(reader) == Reader { brackets, group: tree_of(term), word: [] }

  start = at_start(brackets)
  :apply(function, argument) = term else {
    symbol_is_one_word(term, variables)
    word_is_read(start, printed(term))
    return
  }

  term_is_read(function, variables, brackets)
  front = printed(function) + [' ']
  spaced = Reader { brackets, group: tree_of(function), word: [] }
  prove read_bytes(start, front) == some(spaced)
  if argument.value is :apply(_, _) {
    inside = Brackets.open(tree_of(function), brackets)
    prove read_bytes(start, front + ['(']) == some(at_start(inside))
    term_is_read(argument, variables, inside)
    reading_goes_on(start, front + ['('], printed(argument))
  } else {
    symbol_is_one_word(argument, variables)
    word_is_read(spaced, printed(argument))
    reading_goes_on(start, front, printed(argument))
  }
}

proof fn symbol_is_one_word(symbol: Term, variables: [Text]) {
  require is_legible(symbol, variables), symbol is not :apply(_, _)
  claim printed(symbol).size > 0 and every byte in printed(symbol) { is_word_byte(byte) }
}

proof fn word_is_read(reader: Reader, word: [u8]) {
  require reader.word.is_empty(), every byte in word { is_word_byte(byte) }
  claim read_bytes(reader, word) == some(Reader { ..reader, word })
  decreases word.size

  if word.size > 0 { word_is_read(reader, word[..word.size - 1]) }
}

proof fn reading_goes_on(reader: Reader, front: [u8], back: [u8]) {
  claim if read_bytes(reader, front) is some(next) {
    read_bytes(reader, front + back) == read_bytes(next, back)
  }

  decreases back.size

  if back.size > 0 { reading_goes_on(reader, front, back[..back.size - 1]) }
}

// If a function's names are clear, so is each line of its answer.
pub proof fn answer_is_legible(function: Function, string: Term, answer: Working) {
  require has_same_constants(string, function)
  require every name: Text { not has_variable(string, name) }
  require answer.start == followed_by(string, function.parameters())
  claim is_legible(string, function.parameters())
    and is_legible(answer.start, function.parameters())
  claim every step in answer.steps { is_legible(step.term, function.parameters()) }
  claim every use in function.uses { is_legible(use.string, function.parameters()) }

  parameters = function.parameters()
  parameters_are_bound(function.expression, [])
  string_is_legible(string, parameters)  // The start line and every step are built from it.
  start_is_legible(string, parameters, parameters)
  prove every use in function.uses { is_legible(use.string, parameters) } by {
    string_is_legible(use.string, parameters)
  }

  prove every at, step in answer.steps { is_legible(step.term, parameters) } by {
    line_is_legible(answer, at + 1, parameters)
  }
}

proof fn parameters_are_bound(expression: Expression, earlier: [Text]) {
  claim every name in parameters_of(expression, earlier) {
    earlier.has(name) or binds(expression, name)
  }

  if expression is :lambda(name, body) { parameters_are_bound(body, earlier + [name]) }
}

proof fn string_is_legible(string: Term, variables: [Text]) {
  require every name: Text { not has_variable(string, name) }
  require every name: Text {
    if has_constant(string, name) { is_name(name) and not variables.has(name) }
  }

  claim is_legible(string, variables)

  match string {
    :apply(function, argument) => {
      string_is_legible(function, variables)
      string_is_legible(argument, variables)
    }
    :variable(name) => { prove has_variable(string, name) }
    :letter(_) | :constant(_) => {}
  }
}

proof fn start_is_legible(string: Term, names: [Text], variables: [Text]) {
  require is_legible(string, variables),
    every name in names { is_name(name) and variables.has(name) }
  claim is_legible(followed_by(string, names), variables)
  decreases names.size

  if names.size > 0 { start_is_legible(string, names[..names.size - 1], variables) }
}

proof fn line_is_legible(answer: Working, count: Int, variables: [Text]) {
  require is_legible(answer.start, variables), 0 <= count <= answer.steps.size
  claim is_legible(answer.line(count), variables)
  decreases count

  if count == 0 { return }
  line_is_legible(answer, count - 1, variables)
  letter = answer.steps[count - 1].letter
  rewrite_is_legible(letter, answer.line(count - 1), answer.line(count), variables)
}

proof fn rewrite_is_legible(letter: Letter, line: Term, next: Term, variables: [Text]) {
  require is_one_rewrite(letter, line, next), is_legible(line, variables)
  claim is_legible(next, variables)
}
