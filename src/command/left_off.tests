// What the tutor is told of a function that's left off, and the page or the letters that would do.
import server/scenarios { CommandResult, run_command }
import ../main { with_tool }

test "what's left off is named on standard error, and takes no number" with scenarios {
  with_tool(() => {
    result = run_command("", input: "loop = (\\x. x x) (\\x. x x)\nfirst x y = x")
    expect result.exit_code == 0
    expect result.stderr == "combinators: left off loop: it doesn't finish within 20 steps\n"
    expect result.stdout.contains("1. first x y = x") and not result.stdout.contains("loop")
  })
}

test "the tutor is told if a line or an answer is too large for any page" with scenarios {
  with_tool(() => {
    input = "same x = x\nrev a b c d e f g h i j k l = l k j i h g f e d c b a\n"
      + "slow x = {"I ".repeat(245)}x\n"
    expect run_command("--steps 500", input: input) == CommandResult {
      exit_code: 0,
      stdout: run_command("", input: "same x = x\n").stdout,
      stderr: """
        combinators: left off rev: it needs a line of more than 500 symbols
        combinators: left off slow: it's too large for any page

        """,
    }
  })
}

test "a suggested page has room for the number that the function would then have" with scenarios {
  with_tool(() => {
    eight = List.filled_by(8, at => "f{at} x = x\n").join("")
    wide =
      eight + "keep_the_first_one first second = first\nkeep_the_last_one first second = second\n"
    expect run_command("--width 40", input: wide) == CommandResult {
      exit_code: 0,
      stdout: run_command("--width 40", input: eight).stdout,
      stderr: """
        combinators: left off keep_the_first_one: it needs a page that's 42 columns wide
        combinators: left off keep_the_last_one: it needs a page that's 43 columns wide

        """,
    }

    expect run_command("--width 43", input: wide).stdout.contains("\n10. keep_the_last_one")

    body = "{"I ".repeat(25)}x"
    high = "{eight}long x = {body}\njust_too_long x = {body}\n"
    expect run_command("--steps 30 --height 30", input: high) == CommandResult {
      exit_code: 0,
      stdout: run_command("--steps 30 --height 30", input: eight).stdout,
      stderr: "combinators: left off long: it needs a page that's 31 lines high\n"
        + "combinators: left off just_too_long: "
        + "it needs a page that's 73 columns wide and 31 lines high\n",
    }

    expect run_command("--steps 30 --width 73 --height 31", input: high).stderr == ""
  })
}

test "a letter is suggested if it would give a string to a function that's used" with scenarios {
  with_tool(() => {
    input = "given: swap x y = y x\ngiven: true x y = x\nfirst a = swap a true\nback a b = swap b a"
    result = run_command("--letters BCI", input: input)
    expect result.exit_code == 0
    expect result.stderr
      == "combinators: left off first: it uses true, which has no string (allowing K would do)\n"
    expect result.stdout.ends_with("""
      Answers, page 1 of 1

      1. back a b = swap b a
          where  swap = C I
         string  C (C I)
          start  C (C I) a b
         1 by C  C I b a
         2 by C  I a b
         3 by I  a b

      """)
  })
}

test "a letter that names another function isn't suggested" with scenarios {
  with_tool(() => {
    result = run_command("--letters IK", input: "T x y = x\nswap x y = y x\n")
    expect result.exit_code == 0
    expect result.stdout.ends_with("1. T x y = x\n   string  K\n    start  K x y\n   1 by K  x\n")
    expect result.stderr
      == "combinators: left off swap: no method can write it with these letters "
        + "(allowing C or S would do)\n"
  })
}

test "a letter is suggested for the ninth exercise, but not for a tenth that's as wide"
    with scenarios {
  with_tool(() => {
    names = List.filled_by(7, at => "k{at + 2}")
    input = "same x = x\ngiven: unseen x = x\n{names.map(name => "{name} x y = x\n").join("")}"
      + "keep = I\nthe_ninth_has_just_room_for_9 x y = x\nthe_tenth_has_no_room_for_ten x y = x\n"
    no_method = "no method can write it with these letters"
    told = names.map(name => "{name}: {no_method} (allowing K would do)") + [
      "keep: there's nothing to rewrite",
      "the_ninth_has_just_room_for_9: {no_method} (allowing K would do)",
      "the_tenth_has_no_room_for_ten: {no_method}",
    ]

    expect run_command("--letters I --width 40", input: input) == CommandResult {
      exit_code: 0,
      stdout: run_command("--letters I --width 40", input: "same x = x\n").stdout,
      stderr: told.map(line => "combinators: left off {line}\n").join(""),
    }
  })
}
