// Turns pages into text. A form feed begins each page after the first, which makes a printer start
// a new one.
part of pages

const form_feed: u8 = 12

// A run of pages that starts on a fresh one, and has its own numbers.
pub data Section { name: Text, blocks: List<Block> }

// Whether the text's pages are no higher than the paper, and no wider apart from the title, which
// needn't be ASCII.
pub spec fn stays_on_paper(text: [u8], paper: Paper) -> Bool {
  every page in text.parts(form_feed) { page_stays_on_paper(page, paper) }
}

spec fn page_stays_on_paper(page: [u8], paper: Paper) -> Bool {
  lines = page.parts('\n')
  lines.size - 1 <= paper.height
    and lines[lines.size - 1].is_empty()
    and every at in 1..lines.size { lines[at].size <= paper.width and is_plain(lines[at]) }
}

// Whether the text has just these blocks below its headers, in order, each whole on one page.
pub spec fn shows_blocks(text: [u8], title: Str, blocks: [Block]) -> Bool {
  any pages: List<Page> {
    pages.flat_map(page => page.blocks) == blocks
      and shows_pages(text.parts(form_feed), title, pages)
  }
}

spec fn shows_pages(printed: [[u8]], title: Str, pages: [Page]) -> Bool {
  printed.size == pages.size and every at, page in pages { shows_page(printed[at], title, page) }
}

spec fn shows_page(text: [u8], title: Str, page: Page) -> Bool {
  lines = text.parts('\n')
  lines.size > header_height
    and lines[0] == title.bytes
    and lines[header_height..] == lines_of(page.blocks) + [""]
}

// There's a blank line above each block.
spec fn lines_of(blocks: [Block]) -> [Text] {
  claim result.size == blocks.sum(block => block.lines.size + 1)

  last = blocks.last() else return []
  lines_of(blocks[..blocks.size - 1]) + [""] + last.lines
}

spec fn is_plain(line: [u8]) -> Bool {
  every byte in line { byte is ' '..='~' }
}

pub fn Paper.typeset(self, title: Str, sections: [Section]) -> Text {
  require @fits_title(title)
  claim stays_on_paper(result, self)
  claim if sections.any(section => not section.blocks.is_empty()) {
    shows_blocks(result, title, sections.flat_map(section => section.blocks))
  }

  var printed = List<Text>()
  spec var so_far = List<Page>()
  for done, section in sections {
    invariant so_far.flat_map(page => page.blocks) == sections[..done].flat_map(each => each.blocks)
    invariant shows_pages(printed, title, so_far)
    invariant every text in printed { page_stays_on_paper(text, self) and not text.has(form_feed) }

    pages = @fill_pages(section.blocks)
    for at, page in pages {
      heading = "{section.name}, page {at + 1} of {pages.size}"
      printed.push(@print_page(title, heading, page))
      spec so_far = so_far + [page]
    }
  }

  proof joined_pages_come_apart(printed)
  printed.join("\u{c}")
}

fn Paper.print_page(self, title: Str, heading: Str, page: Page) -> Text {
  proved require not title.has('\n') and not title.has(form_feed)
  proved require header_height + height_of(page) <= @height
  claim not result.has(form_feed)
  claim page_stays_on_paper(result, self) and shows_page(result, title, page)

  var lines: List<Text> = [heading]
  for at, block in page.blocks {
    invariant lines == [heading] + lines_of(page.blocks[..at])

    lines.push("")
    lines.extend(block.lines)
  }

  @print_lines(title, lines)
}

fn Paper.print_lines(self, title: Str, lines: [Text]) -> Text {
  proved require not title.has('\n') and not title.has(form_feed)
  require lines.all(line => line.size <= @width and line.bytes.all(byte => byte is ' '..='~'))
  claim not result.has(form_feed) and result.parts('\n') == [title] + lines + [""]

  var text: Text = title
  for line in lines {
    text.push('\n')
    text.add(line)
  }

  text.push('\n')
  text
}

proof fn joined_pages_come_apart(printed: [Text]) {
  require every text in printed { not text.has(form_feed) }
  claim printed.join("\u{c}").parts(form_feed) == if printed.is_empty() { [""] } else { printed }
  decreases printed.size

  last = printed.last() else return
  front = printed[..printed.size - 1]
  joined_pages_come_apart(front)
  parts_join(front.join("\u{c}"), form_feed, last)
}
