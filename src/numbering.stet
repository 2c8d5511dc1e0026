// Finds the page to suggest for an answer that doesn't fit. A larger page can let earlier functions
// in, and then this one has a higher number, which can make its heading wider.
import ./blocks { Extent, has_room, lower_numbers_are_no_longer }
import ./pages { Height, Paper }
import ./terms { longest_line }

pub type Numbering {
  pub readonly extents: List<Extent?>,  // One for each function so far, or none if it's never set.
  tallies: Map<Paper, Tally>,  // A long file may ask about the same page thousands of times.
}
  claim every paper, tally in @tallies {
    tally.counted <= @extents.size and tally.number == number_on(paper, @extents[..tally.counted])
  }

// The number that follows the first `counted` functions.
data Tally { counted: Size, number: Int }

// The number that the next exercise would have on this page.
pub spec fn number_on(paper: Paper, extents: [Extent?]) -> Int {
  claim 1 <= result <= extents.size + 1

  if extents.is_empty() { return 1 }
  number = number_on(paper, extents[..extents.size - 1])
  if has_room(extents[extents.size - 1], number, paper) { number + 1 } else { number }
}

pub fn Numbering.new() -> Numbering { Numbering { extents: [], tallies: Map() } }

pub fn Numbering.add(edit self, extent: Extent?) { @extents.push(extent) }

// The smallest page, no narrower or lower than `least`, that would hold the next function.
pub fn Numbering.smallest_page(edit self, extent: Extent, least: Paper) -> Paper? {
  claim @extents == old @extents
  claim if result is some(paper) {
    paper.covers(least) and has_room(extent, number_on(paper, @extents), paper)
  }

  claim every other: Paper {
    if other.covers(least) and has_room(extent, number_on(other, @extents), other) {
      result is some(paper) and other.covers(paper)
    }
  }

  // A larger page can only raise the number, so extra lines never save a column.
  proof larger_pages_only_raise_numbers(@extents)
  (lowest, highest) = (@next_number(least), @extents.size + 1)
  height = try Height.of(max(extent.height, least.height))
  for width in max(extent.width_under(lowest), least.width)..longest_line + 1 {
    invariant @extents == old @extents
    invariant every other: Paper {
      if other.covers(least) and has_room(extent, number_on(other, @extents), other) {
        other.width >= width
      }
    }

    // Counting is slow in a long file, so it's only done if the number matters.
    paper = Paper { width, height }
    proof lower_numbers_are_no_longer(highest)
    if extent.fits(highest, paper) or extent.fits(@next_number(paper), paper) { return paper }
  }

  none
}

fn Numbering.next_number(edit self, paper: Paper) -> Int {
  claim @extents == old @extents and result == number_on(paper, @extents)

  var tally = @tallies.get(paper) else Tally { counted: 0, number: 1 }
  while tally.counted < @extents.size {
    invariant tally.counted <= @extents.size
    invariant tally.number == number_on(paper, @extents[..tally.counted])

    if @extents[tally.counted] is some(extent) and extent.fits(tally.number, paper) {
      tally.number += 1
    }

    tally.counted += 1
  }

  @tallies[paper] = tally
  tally.number
}

proof fn larger_pages_only_raise_numbers(extents: [Extent?]) {
  claim every small: Paper {
    every large: Paper {
      if large.covers(small) {
        number_on(small, extents) <= number_on(large, extents)
          and decimal(number_on(small, extents)).size <= decimal(number_on(large, extents)).size
      }
    }
  }

  decreases extents.size

  if not extents.is_empty() { larger_pages_only_raise_numbers(extents[..extents.size - 1]) }
  prove every large: Paper {
    every number in 0..=number_on(large, extents) {
      decimal(number).size <= decimal(number_on(large, extents)).size
    }
  } by {
    lower_numbers_are_no_longer(number_on(large, extents))
  }
}
