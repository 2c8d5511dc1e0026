// Says whether a function fits a page, under the number that it would have there.
//
// A larger page or another letter can let earlier functions in. Then this one has a higher number,
// which can make its heading wider. So the sheet, a suggested page and a suggested letter all ask
// `Numbering.fits`.
import ./alphabet { Alphabet }
import ./criteria { is_on_sheet, number_on }
import ./drafts { Draft, is_draft_of, is_extent_of }
import ./endings { Catalog }
import ./expansions { Expansion }
import ./extents { Extent, has_room, lower_numbers_are_no_longer }
import ./pages { Paper }
import ./settings { Settings }

// A file's functions, with one choice of letters. Each is only worked out when it's needed.
pub type Numbering {
  pub readonly expansions: List<Expansion>,
  pub readonly alphabet: Alphabet,
  pub readonly settings: Settings,
  catalog: Catalog,
  extents: List<Extent?>,      // Those of the first few functions. One that's never set has none.
  tallies: Map<Paper, Tally>,  // A long file may ask about the same page thousands of times.
}
  claim every expansion in @expansions { expansion.keeps_to(@alphabet) }
  claim @catalog.agrees_with(@expansions, @alphabet)
  claim @extents.size <= @expansions.size and every at, extent in @extents {
    is_extent_of(extent, @expansions[at], @expansions[..at], @alphabet, @settings)
  }

  claim every paper, tally in @tallies {
    tally.counted <= @expansions.size
      and tally.number == number_on(paper, @expansions[..tally.counted], @alphabet, @settings)
  }

// The number that follows the first `counted` functions.
data Tally { counted: Size = 0, number: Int = 1 }

pub fn Numbering.new(
  take expansions: List<Expansion>,
  alphabet: Alphabet,
  settings: Settings,
) -> Numbering {
  proved require every expansion in expansions { expansion.keeps_to(alphabet) }

  Numbering { expansions, alphabet, settings, catalog: Catalog(), extents: [], tallies: Map() }
}

pub spec fn Numbering.has_extent(self, at: Int, extent: Extent?) -> Bool {
  0 <= at < @expansions.size
    and is_extent_of(extent, @expansions[at], @expansions[..at], @alphabet, @settings)
}

// Works out the function at this place in the file, and keeps its extent if it's the next one.
pub fn Numbering.draft(edit self, at: Size) -> Draft {
  proved require at < @expansions.size
  claim is_draft_of(result, @expansions[at], @expansions[..at], @alphabet, @settings)
  claim @has_extent(at, result.extent())

  draft = Draft(@expansions, at, edit @catalog, @alphabet, @settings)
  if at == @extents.size { @extents.push(draft.extent()) }
  draft
}

// Whether the page has room for this extent, under the number for this place in the file.
pub spec fn Numbering.holds(self, at: Int, extent: Extent, paper: Paper) -> Bool {
  0 <= at < @expansions.size
    and has_room(extent, number_on(paper, @expansions[..at], @alphabet, @settings), paper)
}

pub fn Numbering.fits(edit self, at: Size, extent: Extent, paper: Paper) -> Bool {
  proved require at < @expansions.size
  claim result == @holds(at, extent, paper)

  // The number is from 1 to at + 1. Finding it is slow, so that's only done if it matters.
  proof lower_numbers_are_no_longer(at + 1)
  extent.fits(at + 1, paper) or (extent.fits(1, paper) and extent.fits(@number(at, paper), paper))
}

// Whether the function at this place is on the sheet, with the tutor's own page.
pub fn Numbering.is_on_sheet(edit self, at: Size) -> Bool {
  proved require at < @expansions.size
  claim result == is_on_sheet(@expansions, at, @alphabet, @settings)

  @draft(at).extent() is some(extent) and @fits(at, extent, @settings.paper)
}

// The number that the function at this place would have on this page. It needs the extents of all
// the functions above.
pub fn Numbering.number(edit self, at: Size, paper: Paper) -> Int {
  proved require at < @expansions.size
  claim result == number_on(paper, @expansions[..at], @alphabet, @settings)

  while @extents.size < at { _ = @draft(@extents.size) }

  var tally = @tallies.get(paper) else Tally {}
  if tally.counted > at { tally = Tally {} }
  while tally.counted < at {
    invariant tally.counted <= at
    invariant tally.number == number_on(paper, @expansions[..tally.counted], @alphabet, @settings)

    if @extents[tally.counted] is some(extent) and extent.fits(tally.number, paper) {
      tally.number += 1
    }

    tally.counted += 1
  }

  @tallies[paper] = tally
  tally.number
}
