// Lays out one exercise as a question and as an answer. appearance.stet says what they should show.
import ./appearance { answer_fits, are_answer_rows, are_question_rows, heading_width, in_margin }
import ./appearance { is_row, is_step_row, is_where_row, most_rows, opening_fits, opening_height }
import ./appearance { opens, printed_names, row_width, shows_question, step_label, step_row_width }
import ./appearance { where_row_width }
import ./exercises { Exercise }
import ./functions { Use }
import ./notation { is_legible, printed_line_reads_back }
import ./pages { Block, Paper }
import ./terms { Term, printed }

// The columns that a label and the gap after it take.
const margin = 11

// A question or an answer, before it has a number. Its heading shows `function`.
pub data Layout { function: Text, rows: List<Text> }

pub spec fn Layout.fits(self, number: Int, paper: Paper) -> Bool {
  heading_width(number, @function) <= paper.width
    and @rows.size <= most_rows(paper)
    and every row in @rows { row.size <= paper.width }
}

// Whether it shows the answer, and takes just the room that the answer should.
pub spec fn is_answer_to(layout: Layout, exercise: Exercise, names: [Text]) -> Bool {
  are_answer_rows(layout.rows, exercise, names) and every paper: Paper {
    every number: Int {
      layout.fits(number, paper) == answer_fits(number, exercise, names, paper)
    }
  }
}

pub fn Layout.under(take self, number: Int) -> Block {
  claim result.lines.size > 0 and result.lines[1..] == (old self).rows
  claim every paper: Paper { paper.fits(result) == (old self).fits(number, paper) }

  var lines: List<Text> = ["{number}. {@function}"]
  lines.append(take @rows)
  Block { lines }
}

// There's a line to fill in for each step but the last, which is given so that students can check
// their work. The lines are spaced out for handwriting, if the page has room.
pub fn question_block(number: Int, exercise: Exercise, paper: Paper) -> Block {
  claim shows_question(result, exercise)

  // A question can always be set in the room that its answer takes.
  claim if answer_fits(number, exercise, [], paper) { paper.fits(result) }

  steps = exercise.answer.steps
  spec top = opening_height(exercise)
  var spaced = opening_rows(exercise), packed = spaced
  for at, step in steps {
    invariant packed.size == top + at and opens(spaced, exercise) and opens(packed, exercise)
    invariant if answer_fits(number, exercise, [], paper) {
      every row in packed { row.size <= paper.width }
    }

    invariant if at == steps.size {
      are_question_rows(spaced, exercise) and are_question_rows(packed, exercise)
    }

    label = "{at + 1} by _"
    proof label_fits_margin(at + 1, "_")
    prove step_row_width(at, exercise, []) >= margin + printed(step.term).size
    line = if at == steps.size - 1 {
      row(label, step.term, exercise)
    } else {
      labeled(label, "_".repeat(paper.width - margin))
    }

    spaced.extend(["", line])
    packed.push(line)
  }

  function = exercise.function.definition.text()
  roomy = Layout { function, rows: spaced }.under(number)
  if paper.fits(roomy) { roomy } else { Layout { function, rows: packed }.under(number) }
}

// `names` are those of the functions that it ends on.
pub fn lay_out_answer(exercise: Exercise, names: [Text]) -> Layout {
  claim is_answer_to(result, exercise, names)

  spec top = opening_height(exercise)
  var rows = opening_rows(exercise)
  for at in 0..exercise.answer.steps.size {
    invariant rows.size == top + at and rows[..top] == opening_rows(exercise)
    invariant every done in 0..at { is_step_row(rows[top + done], done, exercise, names) }
    invariant every paper: Paper {
      (every row in rows { row.size <= paper.width })
        == (opening_fits(exercise, paper)
          and every done in 0..at { step_row_width(done, exercise, names) <= paper.width })
    }

    rows.push(step_row(at, exercise, names))
  }

  Layout { function: exercise.function.definition.text(), rows }
}

fn step_row(at: Size, exercise: Exercise, names: [Text]) -> Text {
  proved require at < exercise.answer.steps.size
  claim is_step_row(result, at, exercise, names)
  claim result.size == step_row_width(at, exercise, names)

  steps = exercise.answer.steps
  var text = row("{at + 1} by {steps[at].letter.symbol}", steps[at].term, exercise)
  if at == steps.size - 1 { text.add(names_text(names)) }
  text
}

fn names_text(names: [Text]) -> Text {
  claim result == printed_names(names)

  var text = ""
  for name in names { text.add(" = {name}") }
  text
}

fn opening_rows(exercise: Exercise) -> List<Text> {
  claim result.size == opening_height(exercise) and opens(result, exercise)
  claim every paper: Paper {
    (every row in result { row.size <= paper.width }) == opening_fits(exercise, paper)
  }

  var rows = List<Text>()
  for use in exercise.function.uses { rows.push(where_row(use, exercise)) }
  rows.push(row("string", exercise.string, exercise))
  rows.push(row("start", exercise.answer.start, exercise))
  rows
}

fn where_row(use: Use, exercise: Exercise) -> Text {
  proved require is_legible(use.string, exercise.function.parameters())
  claim is_where_row(result, use, exercise)
  claim result.size == where_row_width(use)

  proof printed_line_reads_back(use.string, exercise.function.parameters())
  labeled("where", "{use.name} = {use.string.text()}")
}

fn row(label: Str, term: Term, exercise: Exercise) -> Text {
  proved require is_legible(term, exercise.function.parameters())
  claim is_row(result, label, term, exercise)
  claim result.size == row_width(label, term)

  proof printed_line_reads_back(term, exercise.function.parameters())
  labeled(label, term.text())
}

fn labeled(label: Str, rest: Str) -> Text { "{label.pad_start(margin - 2)}  {rest}" }

proof fn label_fits_margin(number: Int, letter: [u8]) {
  require letter == "_"
  claim if 0 < number < 1000 { in_margin(step_label(number, letter)).size == margin }
}
