// These tests run the real main on a simulated machine. Those here are about its options and exit
// codes, and command/ has a file for each other subject.
import server/scenarios { CommandResult, run_command, write_file }

pub fn with_tool(scene: fn()) {
  scenarios.run(main, autostart: false, files: [("twice", "twice f x = f (f x)\n")], scene)
}

pub fn refusal(exit_code: u8, message: Str) -> CommandResult {
  CommandResult { exit_code, stderr: "combinators: {message}\n" }
}

test "input that can't be used prints no sheet" with scenarios {
  with_tool(() => {
    write_file("binary", [u8(255)])
    expect run_command("missing") == refusal(2, "\"missing\": no such file or folder")
    expect run_command("binary") == refusal(1, "line 1, column 1: the input isn't UTF-8 text")
    expect run_command("-", input: "# empty\n") == refusal(1, "the input has no functions")
    expect run_command("", input: "f x = x\ng x = (x")
      == refusal(1, "line 2, column 9: expected ')'")
  })
}

test "an answer names the function that it ends on, and its exercise doesn't" with scenarios {
  with_tool(() => {
    input = """
      given: true x y = x
      given: false x y = y
      given: not p = p false true
      given: and p q = p q false
      not_false = not false
      and_tf = and true false
      """
    result = run_command("--letters SKIBC", input: input)
    expect result.exit_code == 0
    expect result.stderr == ""
    expect result.stdout.ends_with("""
      1. not_false = not false
          where  not = C (C I (K I)) K
          where  false = K I
         string  C (C I (K I)) K (K I)
          start  C (C I (K I)) K (K I)

         1 by _  _____________________________________________________________

         2 by _  _____________________________________________________________

         3 by _  _____________________________________________________________

         4 by _  _____________________________________________________________

         5 by _  K

      2. and_tf = and true false
          where  and = C C (K I)
          where  true = K
          where  false = K I
         string  C C (K I) K (K I)
          start  C C (K I) K (K I)

         1 by _  _____________________________________________________________

         2 by _  _____________________________________________________________

         3 by _  K I
      \u{c}Functions without variables
      Answers, page 1 of 1

      1. not_false = not false
          where  not = C (C I (K I)) K
          where  false = K I
         string  C (C I (K I)) K (K I)
          start  C (C I (K I)) K (K I)
         1 by C  C I (K I) (K I) K
         2 by C  I (K I) (K I) K
         3 by I  K I (K I) K
         4 by K  I K
         5 by I  K = true

      2. and_tf = and true false
          where  and = C C (K I)
          where  true = K
          where  false = K I
         string  C C (K I) K (K I)
          start  C C (K I) K (K I)
         1 by C  C K (K I) (K I)
         2 by C  K (K I) (K I)
         3 by K  K I = false

      """)
  })
}

test "an answer names each function that it ends on, in the order of their lines" with scenarios {
  with_tool(() => {
    input = """
      given: zero f x = x
      given: true x y = x
      false x y = y
      given: iszero n = n (true false) true
      given: one f x = f x
      is_one = iszero one
      """
    result = run_command("--letters SKIBC", input: input)
    expect result.exit_code == 0
    expect result.stderr == ""
    expect result.stdout.ends_with("""
      Answers, page 1 of 1

      1. false x y = y
         string  K I
          start  K I x y
         1 by K  I y
         2 by I  y

      2. is_one = iszero one
          where  iszero = C (C I (K (K I))) K
          where  one = I
         string  C (C I (K (K I))) K I
          start  C (C I (K (K I))) K I
         1 by C  C I (K (K I)) I K
         2 by C  I I (K (K I)) K
         3 by I  I (K (K I)) K
         4 by I  K (K I) K
         5 by K  K I = zero = false

      """)
  })
}

test "an answer with parameters may end on a function, in the letters that are allowed"
    with scenarios {
  with_tool(() => {
    input = """
      given: true x y = x
      false x y = y
      always_no p = false
      no_twice p q = true false p
      """
    result = run_command("--letters BCKW", input: input)
    expect result.exit_code == 0
    expect result.stderr == ""
    expect result.stdout.ends_with("""
      Answers, page 1 of 1

      1. false x y = y
         string  K (W K)
          start  K (W K) x y
         1 by K  W K y
         2 by W  K y y
         3 by K  y

      2. always_no p = false
          where  false = K (W K)
         string  K (K (W K))
          start  K (K (W K)) p
         1 by K  K (W K) = false

      3. no_twice p q = true false p
          where  true = K
          where  false = K (W K)
         string  B K (K (K (W K)))
          start  B K (K (K (W K))) p q
         1 by B  K (K (K (W K)) p) q
         2 by K  K (K (W K)) p
         3 by K  K (W K) = false

      """)
  })
}

test "a function that's left off is named, but not a later one or one with a capital"
    with scenarios {
  with_tool(() => {
    input = """
      K x y = x
      given: True x y = x
      early = I K
      yes = K
      late = I K
      """
    result = run_command("", input: input)
    expect result.exit_code == 0
    expect result.stderr == "combinators: left off yes: there's nothing to rewrite\n"
    expect result.stdout.ends_with("""
      Answers, page 1 of 1

      1. K x y = x
         string  K
          start  K x y
         1 by K  x

      2. early = I K
         string  I K
          start  I K
         1 by I  K

      3. late = I K
         string  I K
          start  I K
         1 by I  K = yes

      """)
  })
}

test "no name goes after part of a line, another string for the same work, or an earlier row"
    with scenarios {
  with_tool(() => {
    input = """
      given: true x y = x
      given: false x y = y
      same_work = I (S K)
      within f = f (I true)
      on_the_way = I same_work
      """
    result = run_command("", input: input)
    expect result.exit_code == 0
    expect result.stderr == ""
    expect result.stdout.ends_with("""
      Answers, page 1 of 1

      1. same_work = I (S K)
         string  I (S K)
          start  I (S K)
         1 by I  S K

      2. within f = f (I true)
          where  true = K
         string  S I (K (I K))
          start  S I (K (I K)) f
         1 by S  I f (K (I K) f)
         2 by I  f (K (I K) f)
         3 by K  f (I K)
         4 by I  f K

      3. on_the_way = I same_work
          where  same_work = I (S K)
         string  I (I (S K))
          start  I (I (S K))
         1 by I  I (S K)
         2 by I  S K

      """)
  })
}

test "an answer doesn't seem to end on its own parameter" with scenarios {
  with_tool(() => {
    result = run_command("", input: "given: a x y = x\nf a = K\ng b = K\n")
    expect result.exit_code == 0 and result.stderr == ""
    expect result.stdout.ends_with("""
      1. f a = K
         string  K K
          start  K K a
         1 by K  K

      2. g b = K
         string  K K
          start  K K b
         1 by K  K = a

      """)
  })
}

test "there's no sheet if everything is left off" with scenarios {
  with_tool(() => {
    result = run_command("twice --letters BW --steps 1")
    expect result.exit_code == 1 and result.stdout == ""
    expect result.stderr == """
      combinators: left off twice: it doesn't finish within 1 step
      combinators: no exercise is left, so there's no sheet

      """
  })
}

test "a page or a limit that makes no sense is refused" with scenarios {
  with_tool(() => {
    for options in ["--steps 0", "--width 39", "--height 501", "--title {"x".repeat(73)}"] {
      result = run_command("twice {options}")
      expect result.exit_code == 2 and result.stdout == ""
    }

    expect run_command("twice --width 39").stderr.contains("--width must be 40 to 500")
  })
}

test "a page is 60 lines high, unless the tutor says otherwise" with scenarios {
  with_tool(() => {
    input = "same x = x\njust_fits x = {"I ".repeat(54)}x\none_more x = {"I ".repeat(55)}x\n"
    expect run_command("--steps 55", input: input) == CommandResult {
      exit_code: 0,
      stdout: run_command("", input: "same x = x\n").stdout,
      stderr: "combinators: left off just_fits: it needs a page that's 126 columns wide\n"
        + "combinators: left off one_more: "
        + "it needs a page that's 127 columns wide and 61 lines high\n",
    }
  })
}
