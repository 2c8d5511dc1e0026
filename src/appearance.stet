// What a printed question or answer has to show, and when an answer fits a page. Nothing here runs.
// A block is a heading, and then rows. Each row has a label in the margin.
import ./endings { width_of_names }
import ./exercises { Exercise }
import ./functions { Use }
import ./notation { reads_as }
import ./pages { Block, Paper }
import ./terms { Term, printed }

// A label is right-aligned in this many columns.
const label_columns = 9

pub spec fn shows_answer(block: Block, exercise: Exercise, names: [Text]) -> Bool {
  block.lines.size > 0 and are_answer_rows(block.lines[1..], exercise, names)
}

// Whether they open the exercise, and then have just its steps, with their numbers and letters.
pub spec fn are_answer_rows(rows: [Text], exercise: Exercise, names: [Text]) -> Bool {
  top = opening_height(exercise)
  opens(rows, exercise)
    and rows.size == top + exercise.answer.steps.size
    and every at in 0..exercise.answer.steps.size {
      is_step_row(rows[top + at], at, exercise, names)
    }
}

pub spec fn shows_question(block: Block, exercise: Exercise) -> Bool {
  block.lines.size > 0 and are_question_rows(block.lines[1..], exercise)
}

// Whether they open the exercise, and end with the answer's last line.
pub spec fn are_question_rows(rows: [Text], exercise: Exercise) -> Bool {
  label = step_label(exercise.answer.steps.size, "_")
  opens(rows, exercise)
    and is_row(rows[rows.size - 1], label, exercise.answer.last_line(), exercise)
}

// Whether they begin with a row for each function that's used, the string and the start line.
pub spec fn opens(rows: [Text], exercise: Exercise) -> Bool {
  uses = exercise.function.uses
  rows.size >= opening_height(exercise)
    and (every at, use in uses { is_where_row(rows[at], use, exercise) })
    and is_row(rows[uses.size], "string", exercise.string, exercise)
    and is_row(rows[uses.size + 1], "start", exercise.answer.start, exercise)
}

// The number of rows above the first step: the `where` rows, the string and the start line.
pub spec fn opening_height(exercise: Exercise) -> Int { exercise.function.uses.size + 2 }

// Whether the row is the label, and then text that reads as `term`.
pub spec fn is_row(row: [u8], label: [u8], term: Term, exercise: Exercise) -> Bool {
  front = in_margin(label)
  front.is_prefix_of(row) and reads_as(row[front.size..], exercise.function.parameters(), term)
}

// Whether the row is a function's name, and then text that reads as the string that it stands for.
pub spec fn is_where_row(row: [u8], use: Use, exercise: Exercise) -> Bool {
  front = in_margin("where") + use.name + " = "
  front.is_prefix_of(row)
    and reads_as(row[front.size..], exercise.function.parameters(), use.string)
}

// The last step's row goes on with the names, and no other does.
pub spec fn is_step_row(row: [u8], at: Int, exercise: Exercise, names: [Text]) -> Bool {
  steps = exercise.answer.steps
  back = if at == steps.size - 1 { printed_names(names) } else { [] }
  steps.get(at) is some(step)
    and row.strip_suffix(back) is some(front)
    and is_row(front, step_label(at + 1, step.letter.symbol), step.term, exercise)
}

pub spec fn in_margin(label: [u8]) -> [u8] {
  claim result.size >= label_columns + "  ".size

  label.pad_start(label_columns, ' ') + "  "
}

pub spec fn step_label(number: Int, letter: [u8]) -> [u8] {
  signed_decimal(number) + " by " + letter
}

pub spec fn printed_names(names: [Text]) -> [u8] {
  claim result.size == width_of_names(names)

  last = names.last() else return []
  printed_names(names[..names.size - 1]) + " = " + last
}

// Whether the answer fits a page. Its number only adds to the width of its heading, and the names
// to that of its last row.
pub spec fn answer_fits(number: Int, exercise: Exercise, names: [Text], paper: Paper) -> Bool {
  heading_width(number, exercise.function.definition.text()) <= paper.width
    and opening_height(exercise) + exercise.answer.steps.size <= most_rows(paper)
    and opening_fits(exercise, paper)
    and every at in 0..exercise.answer.steps.size {
      step_row_width(at, exercise, names) <= paper.width
    }
}

pub spec fn heading_width(number: Int, function: [u8]) -> Int {
  signed_decimal(number).size + ". ".size + function.size
}

// Above a block's rows are the page's two header lines, a blank line and the block's heading.
pub spec fn most_rows(paper: Paper) -> Int { paper.height - 4 }

pub spec fn opening_fits(exercise: Exercise, paper: Paper) -> Bool {
  (every use in exercise.function.uses { where_row_width(use) <= paper.width })
    and row_width("string", exercise.string) <= paper.width
    and row_width("start", exercise.answer.start) <= paper.width
}

pub spec fn row_width(label: [u8], term: Term) -> Int { in_margin(label).size + printed(term).size }

pub spec fn where_row_width(use: Use) -> Int {
  row_width("where", use.string) + use.name.size + " = ".size
}

pub spec fn step_row_width(at: Int, exercise: Exercise, names: [Text]) -> Int {
  steps = exercise.answer.steps
  step = steps.get(at) else return 0
  row_width(step_label(at + 1, step.letter.symbol), step.term)
    + if at == steps.size - 1 { width_of_names(names) } else { 0 }
}
