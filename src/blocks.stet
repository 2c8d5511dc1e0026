// Lays out one exercise as a question and as an answer.
import ./endings { width_of_names }
import ./exercises { Exercise }
import ./functions { Use }
import ./notation { is_legible, printed_line_reads_back, reads_as }
import ./pages { Block, Paper, header_height }
import ./terms { Term, printed }

// The columns that a label and the gap after it take.
const margin = 11

// Whether the row is the label, and then text that reads as `term`.
pub spec fn is_row(row: [u8], label: [u8], term: Term, exercise: Exercise) -> Bool {
  front = in_margin(label)
  front.is_prefix_of(row) and reads_as(row[front.size..], exercise.function.parameters(), term)
}

spec fn in_margin(label: [u8]) -> [u8] {
  claim result.size >= margin

  label.pad_start(margin - 2, ' ') + "  "
}

// Whether the row is a function's name, and then text that reads as the string that it stands for.
spec fn is_where_row(row: [u8], use: Use, exercise: Exercise) -> Bool {
  front = in_margin("where") + use.name + " = "
  front.is_prefix_of(row)
    and reads_as(row[front.size..], exercise.function.parameters(), use.string)
}

// The number of rows above the first step.
spec fn opening_height(exercise: Exercise) -> Int { exercise.function.uses.size + 2 }

// Whether they begin with a row for each function that's used, the string and the start line.
spec fn opens(rows: [Text], exercise: Exercise) -> Bool {
  uses = exercise.function.uses
  rows.size >= opening_height(exercise)
    and (every at, use in uses { is_where_row(rows[at], use, exercise) })
    and is_row(rows[uses.size], "string", exercise.string, exercise)
    and is_row(rows[uses.size + 1], "start", exercise.answer.start, exercise)
}

pub spec fn shows_answer(block: Block, exercise: Exercise, names: [Text]) -> Bool {
  block.lines.size > 0 and are_answer_rows(block.lines[1..], exercise, names)
}

// Whether they open the exercise, and then have just its steps, with their numbers and letters.
spec fn are_answer_rows(rows: [Text], exercise: Exercise, names: [Text]) -> Bool {
  top = opening_height(exercise)
  opens(rows, exercise)
    and rows.size == top + exercise.answer.steps.size
    and every at in 0..exercise.answer.steps.size {
      is_step_row(rows[top + at], at, exercise, names)
    }
}

// The last step's row goes on with the names, and no other does.
spec fn is_step_row(row: [u8], at: Int, exercise: Exercise, names: [Text]) -> Bool {
  steps = exercise.answer.steps
  back = if at == steps.size - 1 { printed_names(names) } else { [] }
  steps.get(at) is some(step)
    and row.strip_suffix(back) is some(front)
    and is_row(front, step_label(at + 1, step.letter.symbol), step.term, exercise)
}

spec fn printed_names(names: [Text]) -> [u8] {
  claim result.size == width_of_names(names)

  last = names.last() else return []
  printed_names(names[..names.size - 1]) + " = " + last
}

pub spec fn shows_question(block: Block, exercise: Exercise) -> Bool {
  block.lines.size > 0 and are_question_rows(block.lines[1..], exercise)
}

// Whether they open the exercise, and end with the answer's last line.
spec fn are_question_rows(rows: [Text], exercise: Exercise) -> Bool {
  label = step_label(exercise.answer.steps.size, "_")
  opens(rows, exercise)
    and is_row(rows[rows.size - 1], label, exercise.answer.last_line(), exercise)
}

spec fn step_label(number: Int, letter: [u8]) -> [u8] { signed_decimal(number) + " by " + letter }

// Whether the answer fits a page. Its number only adds to the width of its heading, and the names
// to that of its last row.
pub spec fn answer_fits(number: Int, exercise: Exercise, names: [Text], paper: Paper) -> Bool {
  heading_width(number, exercise.function.definition.text()) <= paper.width
    and opening_height(exercise) + exercise.answer.steps.size <= most_rows(paper)
    and opening_fits(exercise, paper)
    and every at in 0..exercise.answer.steps.size {
      step_row_width(at, exercise, names) <= paper.width
    }
}

spec fn heading_width(number: Int, function: [u8]) -> Int {
  signed_decimal(number).size + ". ".size + function.size
}

// Above a block's rows are the page's header, a blank line and the block's own heading.
spec fn most_rows(paper: Paper) -> Int { paper.height - 4 }

spec fn opening_fits(exercise: Exercise, paper: Paper) -> Bool {
  (every use in exercise.function.uses { where_row_width(use) <= paper.width })
    and row_width("string", exercise.string) <= paper.width
    and row_width("start", exercise.answer.start) <= paper.width
}

spec fn step_row_width(at: Int, exercise: Exercise, names: [Text]) -> Int {
  steps = exercise.answer.steps
  step = steps.get(at) else return 0
  row_width(step_label(at + 1, step.letter.symbol), step.term)
    + if at == steps.size - 1 { width_of_names(names) } else { 0 }
}

spec fn row_width(label: [u8], term: Term) -> Int { in_margin(label).size + printed(term).size }

spec fn where_row_width(use: Use) -> Int {
  row_width("where", use.string) + use.name.size + " = ".size
}

// The room that an answer takes, whatever its number. `height` counts the page's header.
pub data Extent { width_after_number: Size, rows_width: Size, height: Size }

pub spec fn has_room(extent: Extent?, number: Int, paper: Paper) -> Bool {
  extent is some(needed)
    and signed_decimal(number).size + needed.width_after_number <= paper.width
    and needed.rows_width <= paper.width
    and needed.height <= paper.height
}

pub fn Extent.new(layout: Layout) -> Extent {
  claim every paper: Paper {
    every number: Int {
      has_room(result, number, paper) == layout.fits(number, paper)
    }
  }

  Extent {
    width_after_number: ". ".size + layout.function.size,
    rows_width: layout.rows.map(row => row.size).max() else 0,
    height: header_height + layout.rows.size + 2,  // With the blank line and the heading.
  }
}

pub fn Extent.width_under(self, number: Int) -> Int {
  max(digit_count(number) + @width_after_number, @rows_width)
}

pub fn Extent.fits(self, number: Int, paper: Paper) -> Bool {
  claim result == has_room(self, number, paper)

  @height <= paper.height and @width_under(number) <= paper.width
}

fn digit_count(number: Int) -> Int {
  require number >= 0
  claim result == decimal(number).size

  if number < 10 { 1 } else { 1 + digit_count(number / 10) }
}

// A question or an answer, before it has a number. Its heading shows `function`.
pub data Layout { function: Text, rows: List<Text> }

pub spec fn Layout.fits(self, number: Int, paper: Paper) -> Bool {
  heading_width(number, @function) <= paper.width
    and @rows.size <= most_rows(paper)
    and every row in @rows { row.size <= paper.width }
}

// Whether it shows the answer, and takes just the room that the answer should.
pub spec fn is_answer_to(layout: Layout, exercise: Exercise, names: [Text]) -> Bool {
  are_answer_rows(layout.rows, exercise, names) and every paper: Paper {
    every number: Int {
      layout.fits(number, paper) == answer_fits(number, exercise, names, paper)
    }
  }
}

pub fn Layout.under(take self, number: Int) -> Block {
  claim result.lines.size > 0 and result.lines[1..] == (old self).rows
  claim every paper: Paper { paper.fits(result) == (old self).fits(number, paper) }

  var lines: List<Text> = ["{number}. {@function}"]
  lines.append(take @rows)
  Block { lines }
}

// There's a line to fill in for each step but the last, which is given so that students can check
// their work. The lines are spaced out for handwriting, if the page has room.
pub fn question_block(number: Int, exercise: Exercise, paper: Paper) -> Block {
  claim shows_question(result, exercise)

  // A question can always be set in the room that its answer takes.
  claim if answer_fits(number, exercise, [], paper) { paper.fits(result) }

  steps = exercise.answer.steps
  spec top = opening_height(exercise)
  var spaced = opening_rows(exercise), packed = spaced
  for at, step in steps {
    invariant packed.size == top + at and opens(spaced, exercise) and opens(packed, exercise)
    invariant if answer_fits(number, exercise, [], paper) {
      every row in packed { row.size <= paper.width }
    }

    invariant if at == steps.size {
      are_question_rows(spaced, exercise) and are_question_rows(packed, exercise)
    }

    label = "{at + 1} by _"
    proof label_fits_margin(at + 1, "_")
    prove step_row_width(at, exercise, []) >= margin + printed(step.term).size
    line = if at == steps.size - 1 {
      row(label, step.term, exercise)
    } else {
      labeled(label, "_".repeat(paper.width - margin))
    }

    spaced.extend(["", line])
    packed.push(line)
  }

  function = exercise.function.definition.text()
  roomy = Layout { function, rows: spaced }.under(number)
  if paper.fits(roomy) { roomy } else { Layout { function, rows: packed }.under(number) }
}

// `names` are those of the functions that it ends on.
pub fn lay_out_answer(exercise: Exercise, names: [Text]) -> Layout {
  claim is_answer_to(result, exercise, names)

  spec top = opening_height(exercise)
  var rows = opening_rows(exercise)
  for at in 0..exercise.answer.steps.size {
    invariant rows.size == top + at and rows[..top] == opening_rows(exercise)
    invariant every done in 0..at { is_step_row(rows[top + done], done, exercise, names) }
    invariant every paper: Paper {
      (every row in rows { row.size <= paper.width })
        == (opening_fits(exercise, paper)
          and every done in 0..at { step_row_width(done, exercise, names) <= paper.width })
    }

    rows.push(step_row(at, exercise, names))
  }

  Layout { function: exercise.function.definition.text(), rows }
}

fn step_row(at: Size, exercise: Exercise, names: [Text]) -> Text {
  proved require at < exercise.answer.steps.size
  claim is_step_row(result, at, exercise, names)
  claim result.size == step_row_width(at, exercise, names)

  steps = exercise.answer.steps
  var text = row("{at + 1} by {steps[at].letter.symbol}", steps[at].term, exercise)
  if at == steps.size - 1 { text.add(names_text(names)) }
  text
}

fn names_text(names: [Text]) -> Text {
  claim result == printed_names(names)

  var text = ""
  for name in names { text.add(" = {name}") }
  text
}

fn opening_rows(exercise: Exercise) -> List<Text> {
  claim result.size == opening_height(exercise) and opens(result, exercise)
  claim every paper: Paper {
    (every row in result { row.size <= paper.width }) == opening_fits(exercise, paper)
  }

  var rows = List<Text>()
  for use in exercise.function.uses { rows.push(where_row(use, exercise)) }
  rows.push(row("string", exercise.string, exercise))
  rows.push(row("start", exercise.answer.start, exercise))
  rows
}

fn where_row(use: Use, exercise: Exercise) -> Text {
  proved require is_legible(use.string, exercise.function.parameters())
  claim is_where_row(result, use, exercise)
  claim result.size == where_row_width(use)

  proof printed_line_reads_back(use.string, exercise.function.parameters())
  labeled("where", "{use.name} = {use.string.text()}")
}

fn row(label: Str, term: Term, exercise: Exercise) -> Text {
  proved require is_legible(term, exercise.function.parameters())
  claim is_row(result, label, term, exercise)
  claim result.size == row_width(label, term)

  proof printed_line_reads_back(term, exercise.function.parameters())
  labeled(label, term.text())
}

fn labeled(label: Str, rest: Str) -> Text { "{label.pad_start(margin - 2)}  {rest}" }

proof fn label_fits_margin(number: Int, letter: [u8]) {
  require letter == "_"
  claim if 0 < number < 1000 { in_margin(step_label(number, letter)).size == margin }
}

pub proof fn lower_numbers_are_no_longer(highest: Int) {
  require highest >= 0
  claim every number in 0..=highest { 1 <= decimal(number).size <= decimal(highest).size }
  decreases highest

  if highest >= 10 { lower_numbers_are_no_longer(highest / 10) }
}
