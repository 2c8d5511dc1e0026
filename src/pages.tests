const smallest = Paper { width: 40, height: 30 }

fn block_of(count: Size) -> Block { Block { lines: List.filled(count, "line") } }

test "a block fits up to the last column and the last row" {
  expect smallest.fits(Block { lines: ["x".repeat(40)] })
  expect not smallest.fits(Block { lines: ["", "x".repeat(41)] })
  expect smallest.fits(block_of(27)) and not smallest.fits(block_of(28))
}

test "a page is filled to its last row before the next is begun" {
  pages = smallest.fill_pages([block_of(13), block_of(13), block_of(13), block_of(14)])
  expect pages.map(page => page.blocks.size) == [2, 1, 1]
}

test "each section starts a page, and each page has a header" {
  first = Section { name: "One", blocks: [block_of(1), block_of(2)] }
  second = Section { name: "Two", blocks: [block_of(1)] }
  expect smallest.typeset("Title", [first, second])
    == "Title\nOne, page 1 of 1\n\nline\n\nline\nline\n\u{c}Title\nTwo, page 1 of 1\n\nline\n"
}

test "a title has to be one line, and is measured in columns" {
  expect smallest.fits_title("λ".repeat(40)) and not smallest.fits_title("x".repeat(41))
  expect not smallest.fits_title(each("a\nb", "a\tb", "a\u{c}b", "a\u{2028}b"))
}

test "a page that's full to its last line is printed as high as the paper" {
  text = smallest.typeset("Title", [Section { name: "One", blocks: [block_of(27), block_of(0)] }])
  expect text.split('\u{c}').map(page => page.count("\n")) == [30, 3]
}
