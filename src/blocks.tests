import ./helpers { sheet_of, taking }

test "the lines to fill in are spaced out only if the page has room" {
  roomy = sheet_of(taking(12), "I", height: 30, steps: 500)
  packed = sheet_of(taking(13), "I", height: 30, steps: 500)
  expect roomy.text is some(text) and text.contains("_\n\n   2 by _")
  expect packed.text is some(text) and text.contains("_\n   2 by _")
}
