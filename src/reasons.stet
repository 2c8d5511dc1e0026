// Why a function is left off the sheet, and the words that the tutor is told.
import ./pages { Height, Width }
import ./terms { Letter, longest_line }

pub data Omission { name: Text, reason: Reason }

pub type Reason =
  | no_exercise(LeftOff, would_help: List<Letter>)
  | needs_page(width: Width?, height: Height?)  // Each is none if the page's own will do.
  | fits_no_page

// Why a function makes no exercise, on any page.
pub type LeftOff =
  | no_string
  | uses_stringless(name: Text)
  | too_long
  | nothing_to_rewrite
  | unfinished(step_limit: Int)

Reason is Shown {
  fn text(self) -> Text {
    match self {
      :no_exercise(left_off, []) => left_off.text()
      :no_exercise(left_off, would_help) =>
        "{left_off} (allowing {would_help.map(letter => letter.symbol).join(" or ")} would do)"
      :needs_page(width, height) => {
        var needs = List<Text>()
        if width is some(columns) { needs.push("{columns} columns wide") }
        if height is some(lines) { needs.push("{lines} lines high") }

        "it needs a page that's {needs.join(" and ")}"
      }
      :fits_no_page => "it's too large for any page"
    }
  }
}

LeftOff is Shown {
  fn text(self) -> Text {
    match self {
      :no_string => "no method can write it with these letters"
      :uses_stringless(name) => "it uses {name}, which has no string"
      :too_long => "it needs a line of more than {longest_line} symbols"
      :nothing_to_rewrite => "there's nothing to rewrite"
      :unfinished(step_limit) => "it doesn't finish within {step_limit.with_noun("step", "steps")}"
    }
  }
}
