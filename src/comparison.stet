// The table that shows the tutor how each method did.
import unicode
import ./alphabet { Alphabet }
import ./definitions { Definition, hide_no_constants }
import ./expansions { expand }
import ./methods { Attempt, Method, attempt }
import ./terms { longest_line }

pub fn comparison(definitions: [Definition], alphabet: Alphabet) -> Text {
  proved require hide_no_constants(definitions)

  var rows: List<List<Text>> = [row("function", Method.all.map(method => "{method.name}"), "kept")]
  for expansion in expand(definitions, alphabet) {
    cells = Method.all.map(method => match expansion {
      :whole(function) => cell(attempt(function, alphabet, method))
      :lacking(_, _) => "-"
    })

    kept = expansion.kept_string(alphabet)?.text() else "-"
    rows.push(row(expansion.definition().name, cells, kept))
  }

  var alignments: List<unicode.Align> = [:left]
  alignments.grow_by(Method.all.size, :right)
  alignments.push(:left)
  unicode.format_table(rows, alignments)
}

fn row(first: Str, middle: [Text], last: Str) -> List<Text> {
  var cells: List<Text> = [first]
  cells.extend(middle)
  cells.push(last)
  cells
}

fn cell(outcome: Attempt) -> Text {
  match outcome {
    :string(string) => "{string.length()}"
    :too_long => ">{longest_line}"
    :needs_other_letters => "-"
  }
}
