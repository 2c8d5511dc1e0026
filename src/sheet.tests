import ./helpers { sheet_of }

test "the whole card and its notes fit on the smallest page" {
  sheet = sheet_of(`f x = x (\y. y)`, "BCIKMSTW", width: 40, height: 30, steps: 500)
  expect sheet.text is some(text) and text.contains("has no name")
}

table Sample     | rest: Str               | is_on_sheet: Bool | shows_backslash: Bool {
  plain          | "x = x"                 | true              | false
  front_lambda   | `= \x. x`               | true              | false
  inner_lambda   | `f = f (\y. y)`         | true              | true
  greek_lambda   | "f = f (λy. y)"         | true              | true
  used_up_lambda | `x = (\y. y) x`         | true              | true
  repeated_name  | `x = \x. x`             | true              | true
  endless        | `= (\x. x x) (\x. x x)` | false             | false
}

test "a sheet explains the backslash just if one of its exercises shows one" {
  samples = [each(Sample.all), each(Sample.all), each(Sample.all)]
  input = List.filled_by(3, at => "f{at} {samples[at].rest}\n").join("")
  sheet = sheet_of(input, "SKI", title: `A title with a \`)
  expect sheet.left_off.size == samples.count(sample => not sample.is_on_sheet)

  text = sheet.text else return
  is_shown = samples.any(sample => sample.shows_backslash)
  expect text.lines().any(line => line.contains(" = ") and line.has('\\')) == is_shown
  expect text.count(`A function such as \y. y y has no name.`) == if is_shown { 1 } else { 0 }
}

test "a backslash in a function that's only used isn't explained" {
  sheet = sheet_of("given: g f = f (\\y. y)\nh x = g x", "SKI", steps: 500)
  expect sheet.text is some(text) and text.contains("where  g = S I (K I)") and not text.has('\\')
}
