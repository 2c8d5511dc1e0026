// Input that isn't UTF-8.
import server/scenarios { run_command }
import ../helpers { Ending }
import ../main { refusal, with_tool }

test "bad UTF-8 is reported with its place, even in a comment" with scenarios {
  with_tool(() => {
    expect run_command("", input: concat(["f x = x\n# caf", [u8(0xe9)], "\n"]))
      == refusal(1, "line 2, column 6: the input isn't UTF-8 text")
  })
}

// Each of these takes one column.
table Glyph   | text: Str {
  letter      | "x"
  hash        | "#"
  tab         | "\t"
  lambda      | "λ"
  no_width    | "\u{200b}"
  replacement | "\u{fffd}"
  emoji       | "\u{1f600}"
}

data Row { has_mark: Bool, glyphs: List<Glyph> }

fn Row.text(self) -> Text {
  "{if @has_mark { "\u{feff}" } else { "" }}{@glyphs.map(glyph => glyph.text).join("")}"
}

type Damage = latin_1 | stray | overlong | surrogate | cut_short | half_a_mark

table bytes_of(damage: Damage) -> List<u8> {
  :latin_1     => [0xe9]
  :stray       => [0x80]
  :overlong    => [0xc0, 0x8a]
  :surrogate   => [0xed, 0xa0, 0x80]
  :cut_short   => [0xf0, 0x9f, 0x98]
  :half_a_mark => [0xef, 0xbb]
}

test "the first bad byte's place is reported, ahead of any other mistake" (
  above: List<(Row, Ending)>,
  front: Row,
  damage: Damage,
  below: List<u8>?,
) with scenarios {
  lines = above.map(((row, ending)) => "{row.text()} {ending.text}")
  var input = concat([lines.join(""), front.text(), bytes_of(damage)])
  if below is some(bytes) { input.extend(concat(["\n", bytes])) }

  place = "line {above.size + 1}, column {front.glyphs.size + 1}"
  with_tool(() => {
    expect run_command("", input: input) == refusal(1, "{place}: the input isn't UTF-8 text")
  })
}
