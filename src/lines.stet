// Turns the bytes of the tutor's file into lines with no comments and only plain spaces.
import scan
import unicode

// What's wrong with the file. Lines and columns count from 1.
pub data Mistake { line: Int, column: Int, message: Text }

// Fails with the place of the first byte that isn't UTF-8.
pub fn decode(input: [u8]) -> Str {
  claim succeeds == is_utf8(input)
  claim if succeeds { result.bytes == input }

  size = input.find_invalid_utf8() else input.size
  text = input[..size].utf8() else panic("the bytes before the first bad one are UTF-8")
  if size == input.size { return text }

  lines = split_lines(text)
  column = lines[lines.size - 1].char_count() + 1
  fail Mistake { line: lines.size, column, message: "the input isn't UTF-8 text" }
}

// The lines, without their comments and with plain spaces.
pub fn lines_of(text: Str) -> List<Text> {
  split_lines(text).map(line => with_plain_spaces(line.cut('#').0))
}

// Besides LF, all that an editor may show as the end of a line. CR LF has to come before CR.
const other_line_ends: List<Text> = [
  "\r\n",
  "\r",
  "\u{b}",
  "\u{c}",
  "\u{85}",
  "\u{2028}",
  "\u{2029}",
]

// The lines, each without a byte order mark in front. The last is what follows the last line end,
// even if that's nothing.
fn split_lines(text: Str) -> List<Text> {
  var plain: Text = text
  for ending in other_line_ends { plain = plain.replace(ending, "\n") }
  plain.split('\n').map(line => "{line.trim_prefix("\u{feff}")}")
}

fn with_plain_spaces(code: Str) -> Text {
  var plain = ""
  for char in code.chars {
    plain.push_char(if char.is_space() { ' ' } else { char })
  }

  plain
}

// Besides white space, `is_blank` passes over the characters of no width: U+200B to U+200D, U+2060
// and U+FEFF. So a line that only looks empty is skipped, though `refuse_stray_char` would refuse
// those characters. Ask this first.
pub fn looks_empty(code: Str) -> Bool { code.is_blank() }

// Fails at the first character that no function or constant could have. It's named by its code,
// since it may be one that can't be seen.
pub fn refuse_stray_char(code: Str) {
  for (offset, char) in unicode.char_indices(code) {
    if char is ' '..='~' | 'λ' { continue }
    fail scan.new(code).error_at(offset, "U+{Int(char).hex(4).upper_ascii()} can't be used here")
  }
}
