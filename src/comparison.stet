// The table that shows the tutor how each method did.
import unicode
import ./alphabet { Alphabet }
import ./functions { Function }
import ./methods { Attempt, Method, attempt, shortest }
import ./terms { longest_line }

pub fn comparison(functions: [Function], alphabet: Alphabet) -> Text {
  var rows: List<List<Text>> = [row("function", Method.all.map(method => "{method.name}"), "kept")]
  for function in functions {
    cells = Method.all.map(method => cell(attempt(function, alphabet, method)))
    rows.push(row(function.name, cells, shortest(function, alphabet)?.text() else "-"))
  }

  var alignments: List<unicode.Align> = [:left]
  alignments.grow_by(Method.all.size, :right)
  alignments.push(:left)
  unicode.format_table(rows, alignments)
}

fn row(first: Str, middle: [Text], last: Str) -> List<Text> {
  var cells: List<Text> = [first]
  cells.extend(middle)
  cells.push(last)
  cells
}

fn cell(outcome: Attempt) -> Text {
  match outcome {
    :string(string) => "{string.length()}"
    :too_long => ">{longest_line}"
    :needs_other_letters => "-"
  }
}
