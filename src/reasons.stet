// Why a function is left off the sheet, and the words that the tutor is told.
import ./pages { Height, Width }
import ./terms { Letter, longest_line }

// What the tutor is told of one function. Any one of the letters would put it on the sheet.
pub data Omission { name: Text, reason: Reason, helpful_letters: List<Letter> = [] }

pub type Reason =
  | no_exercise(Obstacle)
  | needs_page(width: Width?, height: Height?)  // Each is none if the page's own will do.
  | fits_no_page

// Why a function makes no exercise, on any page.
pub type Obstacle =
  | no_string
  | uses_stringless(name: Text)
  | too_long
  | nothing_to_rewrite
  | unfinished(step_limit: Int)

pub fn Omission.explanation(self) -> Text {
  if @helpful_letters.is_empty() { return @reason.text() }

  symbols = @helpful_letters.map(letter => letter.symbol)
  "{@reason} (allowing {symbols.join(" or ")} would do)"
}

Reason is Shown {
  fn text(self) -> Text {
    match self {
      :no_exercise(obstacle) => obstacle.text()
      :needs_page(width, height) => {
        var needs = List<Text>()
        if width is some(columns) { needs.push("{columns} columns wide") }
        if height is some(lines) { needs.push("{lines} lines high") }

        "it needs a page that's {needs.join(" and ")}"
      }
      :fits_no_page => "it's too large for any page"
    }
  }
}

Obstacle is Shown {
  fn text(self) -> Text {
    match self {
      :no_string => "no method can write it with these letters"
      :uses_stringless(name) => "it uses {name}, which has no string"
      :too_long => "it needs a line of more than {longest_line} symbols"
      :nothing_to_rewrite => "there's nothing to rewrite"
      :unfinished(step_limit) => "it doesn't finish within {step_limit.with_noun("step", "steps")}"
    }
  }
}
