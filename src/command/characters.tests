// Line ends, spaces and characters that can't be seen.
import server/scenarios { run_command }
import ../main { refusal, with_tool }

test "a vertical tab or a form feed ends a line, and its comment" with scenarios {
  with_tool(() => {
    result = run_command("", input: "# Week 1\u{b}twice f x = f (f x)\n# Page 2\u{c}same x = x\n")
    expect result.stdout.contains("1. twice f x") and result.stdout.contains("2. same x")
    expect result == run_command("", input: "twice f x = f (f x)\nsame x = x\n")

    message = "y isn't a variable here, a function above, or on a 'constants:' line above"
    expect run_command("", input: "same x = x\u{b}constants: c\u{c}bad x = y\n")
      == refusal(1, "line 3, column 9: {message}")
  })
}

test "pasted spaces and joined files are read, and an unseen character is named" with scenarios {
  with_tool(() => {
    pasted = "\u{feff}# Ann\u{2019}s week 1\nfirst\u{a0}x\u{a0}_ =\u{2009}x\n"
      + "\u{feff}hide x = λx.\u{a0}x\u{a0}\n\u{200b}\n"
    result = run_command("", input: pasted)
    expect result.stderr == ""
    expect result.stdout.contains("1. first x _ = x")
      and result.stdout.contains(`2. hide x = \x. x`)
    expect result == run_command("", input: "first x _ = x\nhide x = \\x. x\n")

    expect run_command("", input: "same x = x\n\u{feff}f\u{a0}xy = x\u{200b}y\n")
      == refusal(1, "line 2, column 9: U+200B can't be used here")
  })
}
