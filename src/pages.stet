// Sets blocks of lines on pages, without splitting any.
part typesetting

import unicode
import unicode/wrapping
import ./terms { longest_line }

// The smallest page is one that holds the card for all of the letters.
pub type Width = Int where 40 <= it <= longest_line
pub type Height = Int where 30 <= it <= 500
pub data Paper { width: Width, height: Height }

// Lines that stay together. They're ASCII, so a line's size is its width.
pub data Block { lines: List<Text> }

// The title, and the line with the page's number.
pub const header_height = 2

// This counts the blank line above the block.
pub fn Block.height(self) -> Int { @lines.size + 1 }

pub fn Paper.room(self) -> Int { @height - header_height }

pub fn Paper.fits(self, block: Block) -> Bool {
  // A block may use every column, and every line below the header and the blank line after that.
  claim result
    == (block.lines.size <= @height - 3 and every line in block.lines { line.size <= @width })

  block.height() <= @room() and block.lines.all(line => line.size <= @width)
}

// Whether it's no narrower and no lower than the other.
pub spec fn Paper.covers(self, other: Paper) -> Bool {
  @width >= other.width and @height >= other.height
}

pub fn Paper.fits_title(self, title: Str) -> Bool {
  claim if result { not title.has('\n') and not title.has(form_feed) }

  unicode.display_width(title) <= @width and not title.chars.any(char => char.is_unsafe_to_print())
}

pub fn Paper.wrap(self, prose: Str) -> List<Text> {
  wrapping.at_spaces(prose, F64(@width), word => F64(word.size))
}

pub data Page { blocks: List<Block> }

spec fn height_of(page: Page) -> Int { page.blocks.sum(block => block.lines.size + 1) }

// Starts a new page whenever the next block doesn't fit on this one.
pub fn Paper.fill_pages(self, blocks: [Block]) -> List<Page> {
  require blocks.all(block => @fits(block))

  // No page is too long, and every block is set whole, once and in order.
  claim every page in result { header_height + height_of(page) <= @height }
  claim result.flat_map(page => page.blocks) == blocks

  var pages = List<Page>(), current = Page { blocks: [] }, used = 0
  for at, block in blocks {
    invariant used == height_of(current) and used <= @room()
    invariant pages.flat_map(page => page.blocks) + current.blocks == blocks[..at]

    if used + block.height() > @room() {
      pages.push(replace(edit current, Page { blocks: [] }))
      used = 0
    }

    current.blocks.push(block)
    used += block.height()
  }

  if not current.blocks.is_empty() { pages.push(current) }
  pages
}
