// The names that a function or a variable can't have.
import server/scenarios { run_command }
import ../main { refusal, with_tool }

test "a name can't come twice in one list of variables" with scenarios {
  with_tool(() => {
    expect run_command("", input: "given: false x y = y\nthird _ _ z = z\n")
      == refusal(1, "line 2, column 9: _ is already in this list of variables")
    expect run_command("--compare", input: "hide x = \\x. x\nsecond = \\a b a. b\n")
      == refusal(1, "line 2, column 15: a is already in this list of variables")
  })
}

test "a name can't be used twice, even if its first function would be left off" with scenarios {
  with_tool(() => {
    input = "f = (\\x. x x) (\\x. x x)\ng x = x\nf x y = x\n"
    for options in ["", "--compare"] {
      expect run_command(options, input: input)
        == refusal(1, "line 3, column 1: f is already the function on line 1")
    }
  })
}

test "a given function can't have a constant's name" with scenarios {
  with_tool(() => {
    input = "constants: true false\ngiven: true x y = x\nnot p = p false true\n"
    expect run_command("", input: input)
      == refusal(1, "line 2, column 8: true is already a constant")
  })
}

test "a name that would be taken for the card's letters is a mistake" with scenarios {
  with_tool(() => {
    for options in ["", "--compare"] {
      expect run_command("--letters SKIT {options}", input: "T x y = x\nor p q = p T q\n")
        == refusal(1, "line 1, column 1: T is an allowed letter, with another rule")
      expect run_command(options, input: "I x = S K K x")
        == refusal(1, "line 1, column 1: I is an allowed letter, with another rule")
      expect run_command(options, input: "# Birds\nkestrel x y = x\n  KI x y = y\n")
        == refusal(1, "line 3, column 3: KI would be read as allowed letters")
    }
  })
}

test "a letter's own rule goes on the sheet, as do other names with capitals" with scenarios {
  with_tool(() => {
    result = run_command("", input: "K a b = a\nI = \\u. u\nT x y = x\nIf p = p\n")
    expect result.exit_code == 0 and result.stderr == ""
    expect result.stdout.cut('\u{c}').1 == """
      Functions without variables
      Answers, page 1 of 1

      1. K a b = a
         string  K
          start  K a b
         1 by K  a

      2. I u = u
         string  I
          start  I u
         1 by I  u

      3. T x y = x
         string  K
          start  K x y
         1 by K  x

      4. If p = p
         string  I
          start  I p
         1 by I  p

      """
  })
}
