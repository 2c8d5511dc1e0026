// The command: reads the options and the tutor's file, and prints the sheet.
import cli
import io
import system
import ./alphabet { Alphabet }
import ./comparison { comparison }
import ./lines { decode }
import ./pages { Height, Paper, Width }
import ./reader { read_functions }
import ./reasons { Omission }
import ./settings { Settings }
import ./sheet { make_sheet }
import ./terms { Letter }

// The letters that the tutor allows, in the tutor's order.
data Letters { list: List<Letter> }

Letters is Shown {
  fn text(self) -> Text { @list.map(letter => letter.symbol).join("") }
}

Letters is FromText {
  misfit = "must be one or more of the capitals B, C, I, K, M, S, T and W"

  fn read(text: Str) -> Letters? {
    var list = List<Letter>()
    for symbol in text.chars {
      if symbol is not ' ' | ',' { list.push_unique(try Letter.from_symbol("{symbol}")) }
    }

    if list.is_empty() { none } else { Letters { list } }
  }
}

// An answer with more steps wouldn't fit on the highest page.
type StepLimit = Int where 1 <= it <= 500

// Turns the functions in FILE, or on standard input, into a sheet of exercises with answers.
data Options {
  file: cli.FileOrDash?,  // one function on each line, such as: twice f x = f (f x)
  letters: Letters = Letters { list: [:s, :k, :i] },  // the allowed letters, from BCIKMSTW
  steps: StepLimit = 20,  // leave off an exercise that needs more rewrites
  width: Width = 72,  // the columns on a page
  height: Height = 60,  // the lines on a page
  title: Text = "Functions without variables",  // the top line of each page
  compare: Bool,  // print each method's length, and no sheet
}

Options is cli.Cli {
  file as "FILE", letters as "-l --letters LETTERS", steps as "-s --steps"
}

// Prints a line on standard error, and returns the exit code.
fn report(exit_code: u8, message: Str) -> u8 {
  io.report(exit_code, "combinators: {system.unquoted_line(message)}")
}

fn print(text: Str) -> u8 {
  io.with_stdout(add => add(text)) catch e { return report(3, "the output is incomplete: {e}") }
  0
}

// Returns false if a line was lost, which `report` wouldn't notice.
fn list_left_off(omissions: [Omission]) -> Bool {
  for omission in omissions {
    line = "combinators: left off {omission.name}: {omission.explanation()}\n"
    if Stderr.write(line) is not :done { return false }
  }

  true
}

fn main() -> u8 {
  options = cli.read<Options>("combinators") catch e { return cli.report(e) }
  paper = Paper { width: options.width, height: options.height }
  if not paper.fits_title(options.title) {
    return cli.report(cli.invalid("combinators", "--title must be one line that fits the page"))
  }

  input = io.reader_or_stdin(options.file?.path()).read_all() catch e { return report(2, "{e}") }
  functions = read_functions(decode(input), options.letters.list) catch e {
    return report(1, "line {e.line}, column {e.column}: {e.message}")
  }

  if functions.is_empty() { return report(1, "the input has no functions") }

  alphabet = Alphabet(options.letters.list)
  if options.compare { return print(comparison(functions, alphabet)) }

  settings = Settings { title: options.title, paper, step_limit: options.steps }
  sheet = make_sheet(functions, alphabet, settings)
  is_list_whole = list_left_off(sheet.left_off)
  exit_code = print(sheet.text else return report(1, "no exercise is left, so there's no sheet"))
  if is_list_whole { exit_code } else { 3 }
}
