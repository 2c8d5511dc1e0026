// Which functions fit the page, and the reasons for the others.
import ./helpers { no_method, reasons, sheet_of, taking }
import ./sheet { Sheet }

test "an exercise may reach the page's last column, and is left off if it needs one more" {
  expect sheet_of(taking(15), "I", width: 42, height: 30, steps: 500).left_off == []
  expect sheet_of(taking(15), "I", width: 41, height: 30, steps: 500)
    == Sheet { text: none, left_off: [Omission { name: "f", reason: :needs_page(42, none) }] }
}

test "an exercise may reach the page's last line, and is left off if it needs one more" {
  expect sheet_of(taking(24), "I", height: 30, steps: 500).left_off == []
  expect reasons(taking(25), "I", height: 30, steps: 500).get("f")
    == "it needs a page that's 31 lines high"
  expect reasons(taking(25), "I", width: 40, height: 30, steps: 500).get("f")
    == "it needs a page that's 62 columns wide and 31 lines high"
}

test "a `where` row counts toward the page's width and height" {
  name = "n".repeat(20)
  wide = "given: {name} = K (K K K)\nf = {name} K"
  expect sheet_of(wide, "K", width: 43, height: 30, steps: 500).left_off == []
  expect reasons(wide, "K", width: 42, height: 30).get("f")
    == "it needs a page that's 43 columns wide"

  high = "given: i = I\ngiven: j = I\nf x = i j {"i ".repeat(20)}x"
  expect sheet_of(high, "I", height: 30, steps: 500).left_off == []
  expect reasons(high.replace("i j", "i j j"), "I", height: 30, steps: 30).get("f")
    == "it needs a page that's 31 lines high"
}

test "the names at the end of an answer count toward the page's width" {
  above = "given: {"a".repeat(12)} = K\ngiven: {"b".repeat(12)} = K\n"
  expect sheet_of("{above}f = I K", "IK", width: 42, height: 30, steps: 500).text is some(text)
    and text.ends_with("\n   1 by I  K = aaaaaaaaaaaa = bbbbbbbbbbbb\n")
  expect reasons("{above}f = I K", "IK", width: 41, height: 30).get("f")
    == "it needs a page that's 42 columns wide"

  expect reasons("given: {"n".repeat(485)} = K\nf = I K", "IK").get("f")
    == "it needs a page that's 500 columns wide"
  expect reasons("given: {"n".repeat(each(486, 497, 498))} = K\nf = I K", "IK").get("f")
    == "it's too large for any page"
}

test "the reason names the first function in the body that has no string" {
  above = "given: same x = x\ngiven: a x y = x x\nb x y = y y\n"
  told = reasons("{above}f a = same a b\ng = same b a b\nh = (\\b. b) a b\nj = same f", "I")
  expect told.values()
    == [no_method] + ["b", "b", "a", "f"].map(name => "it uses {name}, which has no string")
}
