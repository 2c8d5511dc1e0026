// Lays out one exercise as a question and as an answer.
import ./endings { width_of_names }
import ./exercises { Exercise }
import ./functions { Use }
import ./notation { is_legible, printed_line_reads_back, reads_as }
import ./pages { Block, Paper, header_height }
import ./terms { Term, printed }

// The columns that a label and the gap after it take.
const margin = 11

// Whether the row is the label, and then text that reads as `term`.
pub spec fn is_row(row: [u8], label: [u8], term: Term, exercise: Exercise) -> Bool {
  front = in_margin(label)
  front.is_prefix_of(row) and reads_as(row[front.size..], exercise.function.parameters(), term)
}

spec fn in_margin(label: [u8]) -> [u8] {
  claim result.size >= margin

  label.pad_start(margin - 2, ' ') + "  "
}

// Whether the row is a function's name, and then text that reads as the string that it stands for.
spec fn is_where_row(row: [u8], use: Use, exercise: Exercise) -> Bool {
  front = in_margin("where") + use.name + " = "
  front.is_prefix_of(row)
    and reads_as(row[front.size..], exercise.function.parameters(), use.string)
}

// The number of lines above the first step.
spec fn opening_height(exercise: Exercise) -> Int { 3 + exercise.function.uses.size }

// Whether a heading is followed by a row for each function that's used, the string and the start
// line.
pub spec fn opens(lines: [Text], exercise: Exercise) -> Bool {
  uses = exercise.function.uses
  lines.size >= opening_height(exercise)
    and (every at, use in uses { is_where_row(lines[1 + at], use, exercise) })
    and is_row(lines[1 + uses.size], "string", exercise.string, exercise)
    and is_row(lines[2 + uses.size], "start", exercise.answer.start, exercise)
}

// Whether the block opens the exercise, and then has just its steps, with their numbers and
// letters. The last row goes on with the names, and no other does.
pub spec fn shows_answer(block: Block, exercise: Exercise, names: [Text]) -> Bool {
  top = opening_height(exercise)
  steps = exercise.answer.steps
  opens(block.lines, exercise)
    and block.lines.size == top + steps.size
    and every at, step in steps {
      back = if at == steps.size - 1 { printed_names(names) } else { [] }
      block.lines[top + at].bytes.strip_suffix(back) is some(front)
        and is_row(front, step_label(at + 1, step.letter.symbol), step.term, exercise)
    }
}

spec fn printed_names(names: [Text]) -> [u8] {
  claim result.size == width_of_names(names)

  last = names.last() else return []
  printed_names(names[..names.size - 1]) + " = " + last
}

// Whether the block opens the exercise, and ends with the answer's last line.
pub spec fn shows_question(block: Block, exercise: Exercise) -> Bool {
  label = step_label(exercise.answer.steps.size, "_")
  opens(block.lines, exercise)
    and is_row(block.lines[block.lines.size - 1], label, exercise.answer.last_line(), exercise)
}

spec fn step_label(number: Int, letter: [u8]) -> [u8] { signed_decimal(number) + " by " + letter }

// Whether the answer fits a page. Its number only adds to the width of its heading, and the names
// to that of its last row.
pub spec fn answer_fits(number: Int, exercise: Exercise, names: [Text], paper: Paper) -> Bool {
  heading_width(number, exercise) <= paper.width and rows_fit(exercise, names, paper)
}

spec fn heading_width(number: Int, exercise: Exercise) -> Int {
  signed_decimal(number).size + 2 + exercise.function.definition.text().size
}

spec fn rows_fit(exercise: Exercise, names: [Text], paper: Paper) -> Bool {
  opening_height(exercise) + exercise.answer.steps.size <= paper.height - 3
    and (every use in exercise.function.uses { where_row_width(use) <= paper.width })
    and row_width("string", exercise.string) <= paper.width
    and row_width("start", exercise.answer.start) <= paper.width
    and last_row_width(exercise) + width_of_names(names) <= paper.width
    and every at, step in exercise.answer.steps {
      row_width(step_label(at + 1, step.letter.symbol), step.term) <= paper.width
    }
}

spec fn fits_below_heading(block: Block, paper: Paper) -> Bool {
  block.lines.size <= paper.height - 3
    and every at in 1..block.lines.size { block.lines[at].size <= paper.width }
}

spec fn last_row_width(exercise: Exercise) -> Int {
  steps = exercise.answer.steps
  last = steps[steps.size - 1]
  row_width(step_label(steps.size, last.letter.symbol), last.term)
}

spec fn row_width(label: [u8], term: Term) -> Int { in_margin(label).size + printed(term).size }
spec fn where_row_width(use: Use) -> Int { row_width("where", use.string) + use.name.size + 3 }

// The room that an answer takes, whatever its number. `height` counts the page's header.
pub data Extent { heading_width: Size, rows_width: Size, height: Size }

pub spec fn has_room(extent: Extent?, number: Int, paper: Paper) -> Bool {
  extent is some(needed)
    and signed_decimal(number).size + needed.heading_width <= paper.width
    and needed.rows_width <= paper.width
    and needed.height <= paper.height
}

// Whether it's the room for this answer, under any number and on any page.
pub spec fn Extent.measures(self, exercise: Exercise, names: [Text]) -> Bool {
  every paper: Paper {
    every number: Int {
      has_room(self, number, paper) == answer_fits(number, exercise, names, paper)
    }
  }
}

// `answer` is laid out under `number`, which `heading_width` leaves out.
pub fn Extent.new(answer: Block, number: Int) -> Extent {
  Extent {
    heading_width: answer.lines[0].size - digit_count(number),
    rows_width: answer.lines[1..].map(line => line.size).max() else 0,
    height: header_height + answer.height(),
  }
}

pub fn Extent.width_under(self, number: Int) -> Int {
  max(digit_count(number) + @heading_width, @rows_width)
}

pub fn Extent.fits(self, number: Int, paper: Paper) -> Bool {
  claim result == has_room(self, number, paper)

  @height <= paper.height and @width_under(number) <= paper.width
}

fn digit_count(number: Int) -> Int {
  require number >= 0
  claim result == decimal(number).size

  if number < 10 { 1 } else { 1 + digit_count(number / 10) }
}

// There's a line to fill in for each step but the last, which is given so that students can check
// their work. The lines are spaced out for handwriting, if the page has room.
pub fn question_block(number: Int, exercise: Exercise, paper: Paper) -> Block {
  claim shows_question(result, exercise)

  // A question can always be set in the room that its answer takes.
  claim if paper.fits(bare_answer(number, exercise)) { paper.fits(result) }

  steps = exercise.answer.steps
  spec top = opening_height(exercise)
  var spaced = opening_lines(number, exercise), packed = opening_lines(number, exercise)
  for at, step in steps {
    invariant packed.size == top + at and packed[..top] == opening_lines(number, exercise)

    invariant if at == steps.size {
      shows_question(Block { lines: spaced }, exercise)
        and shows_question(Block { lines: packed }, exercise)
    }

    label = "{at + 1} by _"
    proof label_fits_margin(at + 1, "_")
    line = if at == steps.size - 1 {
      row(label, step.term, exercise)
    } else {
      labeled(label, "_".repeat(paper.width - margin))
    }

    spaced.extend(["", line])
    packed.push(line)
  }

  roomy = Block { lines: spaced }
  if paper.fits(roomy) { roomy } else { Block { lines: packed } }
}

// `names` are those of the functions that it ends on.
pub fn answer_block(number: Int, exercise: Exercise, names: [Text]) -> Block {
  claim shows_answer(result, exercise, names)
  claim every paper: Paper {
    paper.fits(result) == answer_fits(number, exercise, names, paper)
  }

  claim every paper: Paper {
    if paper.fits(result) { paper.fits(bare_answer(number, exercise)) }
  }

  claim result.lines[0].size == heading_width(number, exercise)
  claim every paper: Paper {
    fits_below_heading(result, paper) == rows_fit(exercise, names, paper)
  }

  var lines = bare_answer(number, exercise).lines
  lines[lines.size - 1].add(names_text(names))
  Block { lines }
}

fn bare_answer(number: Int, exercise: Exercise) -> Block {
  claim shows_answer(result, exercise, [])
  claim result.lines[0].size == heading_width(number, exercise)
  claim result.lines[..opening_height(exercise)] == opening_lines(number, exercise)
  claim every paper: Paper {
    paper.fits(result) == answer_fits(number, exercise, [], paper)
  }

  claim every paper: Paper {
    fits_below_heading(result, paper) == rows_fit(exercise, [], paper)
  }

  claim result.lines[result.lines.size - 1].size == last_row_width(exercise)
  claim result.lines[result.lines.size - 1].size
    >= margin + printed(exercise.answer.last_line()).size

  spec top = opening_height(exercise)
  var lines = opening_lines(number, exercise)
  for at, step in exercise.answer.steps {
    invariant opens(lines, exercise) and lines.size == top + at

    // Each step so far has its row.
    invariant every done, earlier in exercise.answer.steps[..at] {
      is_row(lines[top + done], step_label(done + 1, earlier.letter.symbol), earlier.term, exercise)
    }

    invariant every done, earlier in exercise.answer.steps[..at] {
      lines[top + done].size == row_width(step_label(done + 1, earlier.letter.symbol), earlier.term)
    }

    lines.push(row("{at + 1} by {step.letter.symbol}", step.term, exercise))
  }

  // Naming these two rows keeps the proof that it fits from being slow.
  prove lines[top - 2].size == row_width("string", exercise.string)
  prove lines[top - 1].size == row_width("start", exercise.answer.start)
  Block { lines }
}

fn names_text(names: [Text]) -> Text {
  claim result == printed_names(names)

  var text = ""
  for name in names { text.add(" = {name}") }
  text
}

fn opening_lines(number: Int, exercise: Exercise) -> List<Text> {
  claim result.size == opening_height(exercise) and opens(result, exercise)
  claim result[0].size == heading_width(number, exercise)
  claim every at, use in exercise.function.uses { result[1 + at].size == where_row_width(use) }

  var lines: List<Text> = ["{number}. {exercise.function.definition}"]
  for use in exercise.function.uses { lines.push(where_row(use, exercise)) }
  lines.push(row("string", exercise.string, exercise))
  lines.push(row("start", exercise.answer.start, exercise))
  lines
}

fn where_row(use: Use, exercise: Exercise) -> Text {
  proved require is_legible(use.string, exercise.function.parameters())
  claim is_where_row(result, use, exercise)
  claim result.size == where_row_width(use)

  proof printed_line_reads_back(use.string, exercise.function.parameters())
  labeled("where", "{use.name} = {use.string.text()}")
}

fn row(label: Str, term: Term, exercise: Exercise) -> Text {
  proved require is_legible(term, exercise.function.parameters())
  claim is_row(result, label, term, exercise)
  claim result.size == row_width(label, term)

  proof printed_line_reads_back(term, exercise.function.parameters())
  labeled(label, term.text())
}

fn labeled(label: Str, rest: Str) -> Text { "{label.pad_start(margin - 2)}  {rest}" }

proof fn label_fits_margin(number: Int, letter: [u8]) {
  require letter == "_"
  claim if 0 < number < 1000 { in_margin(step_label(number, letter)).size == margin }
}

pub proof fn lower_numbers_are_no_longer(highest: Int) {
  require highest >= 0
  claim every number in 0..=highest { 1 <= decimal(number).size <= decimal(highest).size }
  decreases highest

  if highest >= 10 { lower_numbers_are_no_longer(highest / 10) }
}
