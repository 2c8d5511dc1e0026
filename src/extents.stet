// Measures the room that an answer takes, so that it can be tried on any page and under any number.
import ./blocks { Layout }
import ./pages { Paper, header_height }

// The room that an answer takes, whatever its number. `height` counts the page's header.
pub data Extent { width_after_number: Size, rows_width: Size, height: Size }

pub spec fn has_room(extent: Extent?, number: Int, paper: Paper) -> Bool {
  extent is some(needed)
    and signed_decimal(number).size + needed.width_after_number <= paper.width
    and needed.rows_width <= paper.width
    and needed.height <= paper.height
}

pub fn Extent.new(layout: Layout) -> Extent {
  claim every paper: Paper {
    every number: Int {
      has_room(result, number, paper) == layout.fits(number, paper)
    }
  }

  Extent {
    width_after_number: ". ".size + layout.function.size,
    rows_width: layout.rows.map(row => row.size).max() else 0,
    height: header_height + layout.rows.size + 2,  // With the blank line and the heading.
  }
}

pub fn Extent.width_under(self, number: Int) -> Int {
  max(digit_count(number) + @width_after_number, @rows_width)
}

pub fn Extent.fits(self, number: Int, paper: Paper) -> Bool {
  claim result == has_room(self, number, paper)

  @height <= paper.height and @width_under(number) <= paper.width
}

fn digit_count(number: Int) -> Int {
  require number >= 0
  claim result == decimal(number).size

  if number < 10 { 1 } else { 1 + digit_count(number / 10) }
}

pub proof fn lower_numbers_are_no_longer(highest: Int) {
  require highest >= 0
  claim every number in 0..=highest { 1 <= decimal(number).size <= decimal(highest).size }
  decreases highest

  if highest >= 10 { lower_numbers_are_no_longer(highest / 10) }
}
