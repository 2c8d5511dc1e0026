test "a string is refused if it has a lambda or a stray bracket" {
  expect term(each(`(I \x. x) K`, "K x) y", "(K x", "")) fails scan.ParseError { .. }
}
