// The card, the notes, the exercises and the answers, as they're printed.
import server/scenarios { run_command, write_file }
import ../main { with_tool }

test "a sheet has the card, the exercise, and the answer on a page of its own" with scenarios {
  with_tool(() => {
    result = run_command("twice --letters BW --width 50 --title Doubling")
    expect result.exit_code == 0 and result.stderr == ""
    expect result.stdout == """
      Doubling
      Exercises, page 1 of 1

      The rules
        B x y z -> x (y z)    groups y with z
        W x y   -> x y y      copies y

      Here x, y and z each stand for one symbol, or for
      anything in brackets. A rule fits if its letter is
      first in the line or first in its brackets, and
      enough follows it there. The rest of the line
      stays as it is. Leave out brackets around one
      symbol, and those that come first in the line or
      first in other brackets.
      So (x y) z is written x y z.

      Each string does the work of its function, with no
      variables. To show that, rewrite the start line,
      with one rule for each line, until no rule fits.
      Always use the leftmost letter whose rule fits,
      and write that letter after "by".

      1. twice f x = f (f x)
         string  W B
          start  W B f x

         1 by _  _______________________________________

         2 by _  f (f x)
      \u{c}Doubling
      Answers, page 1 of 1

      1. twice f x = f (f x)
         string  W B
          start  W B f x
         1 by W  B f f x
         2 by B  f (f x)

      """
  })
}

test "the card, the notes and the blanks follow the tutor's letters and width" with scenarios {
  with_tool(() => {
    write_file("week1.txt", "twice f x = f (f x)\nconstants: times\nsquare x = times x x\n")
    result = run_command(`week1.txt --letters W,BW --title "Week 1" --width 40`)
    expect result.exit_code == 0 and result.stderr == ""
    expect result.stdout == """
      Week 1
      Exercises, page 1 of 1

      The rules
        W x y   -> x y y      copies y
        B x y z -> x (y z)    groups y with z

      Here x, y and z each stand for one
      symbol, or for anything in brackets. A
      rule fits if its letter is first in the
      line or first in its brackets, and
      enough follows it there. The rest of the
      line stays as it is. Leave out brackets
      around one symbol, and those that come
      first in the line or first in other
      brackets.
      So (x y) z is written x y z.

      Each string does the work of its
      function, with no variables. To show
      that, rewrite the start line, with one
      rule for each line, until no rule fits.
      Always use the leftmost letter whose
      rule fits, and write that letter after
      "by".

      1. twice f x = f (f x)
         string  W B
          start  W B f x

         1 by _  _____________________________

         2 by _  f (f x)

      2. square x = times x x
         string  W times
          start  W times x

         1 by _  times x x
      \u{c}Week 1
      Answers, page 1 of 1

      1. twice f x = f (f x)
         string  W B
          start  W B f x
         1 by W  B f f x
         2 by B  f (f x)

      2. square x = times x x
         string  W times
          start  W times x
         1 by W  times x x

      """
  })
}

test "the card lists each chosen letter once, in the tutor's order" with scenarios {
  with_tool(() => {
    expect run_command("twice --letters W,BW").stdout
      .contains("  W x y   -> x y y      copies y\n  B x y z -> x (y z)    groups y with z\n\n")
    expect run_command("twice --letters SKX").exit_code == 2
  })
}

test "a letter that isn't allowed is spelled with those that are" with scenarios {
  with_tool(() => {
    result = run_command("--letters CK", input: "false x y = y\n")
    expect result.exit_code == 0 and result.stderr == ""
    expect result.stdout.ends_with("""
      1. false x y = y
         string  K (C K K)
          start  K (C K K) x y
         1 by K  C K K y
         2 by C  K y K
         3 by K  y

      """)
  })
}

test "the note on the backslash comes before the exercises, if any needs it" with scenarios {
  with_tool(() => {
    result = run_command("", input: "same x = x\napply f = f (\\y. y)\n")
    expect result.exit_code == 0 and result.stderr == ""
    expect result.stdout.contains("""
      letter after "by".

      A function such as \\y. y y has no name. It takes y, and gives y y. If
      one is left at the end of an exercise, it's in letters.

      1. same x = x
      """)
    expect result.stdout.contains("2. apply f = f (\\y. y)\n   string  S I (K I)\n")
  })
}

test "an exercise that's too high for spaced lines is packed, and none is split" with scenarios {
  with_tool(() => {
    (twelve, thirteen) = ("I ".repeat(12), "I ".repeat(13))
    input = "roomy x = {twelve}x\npacked x = {thirteen}x\n"
    result = run_command("--letters I --width 48 --height 30", input: input)
    expect result.exit_code == 0 and result.stderr == ""

    pages = result.stdout.split('\u{c}').list()
    expect pages.map(page => "{page.lines()[1]}") == [
      "Exercises, page 1 of 3",
      "Exercises, page 2 of 3",
      "Exercises, page 3 of 3",
      "Answers, page 1 of 2",
      "Answers, page 2 of 2",
    ]

    blanks = List.filled_by(12, at => "{"{at + 1}".pad_start(4)} by _  {"_".repeat(37)}\n")
    expect pages[1].ends_with("start  {twelve}x\n\n{blanks[..11].join("\n")}\n  12 by _  x\n")
    expect pages[2].ends_with("start  {thirteen}x\n{blanks.join("")}  13 by _  x\n")
  })
}
