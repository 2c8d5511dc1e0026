// Functions that use those above them, and functions that are given.
import server/scenarios { run_command }
import ../main { refusal, with_tool }

test "an exercise and its answer say what each function's name stands for" with scenarios {
  with_tool(() => {
    input = """
      true x y = x
      false x y = y
      not p = p false true
      not_true = not true
      """
    result = run_command("--letters SKIBC", input: input)
    expect result.exit_code == 0
    expect result.stderr == ""
    expect result.stdout.ends_with("""
      1. true x y = x
         string  K
          start  K x y

         1 by _  x

      2. false x y = y
         string  K I
          start  K I x y

         1 by _  _____________________________________________________________

         2 by _  y

      3. not p = p false true
          where  false = K I
          where  true = K
         string  C (C I (K I)) K
          start  C (C I (K I)) K p

         1 by _  _____________________________________________________________

         2 by _  _____________________________________________________________

         3 by _  p (K I) K
      \u{c}Functions without variables
      Exercises, page 2 of 2

      4. not_true = not true
          where  not = C (C I (K I)) K
          where  true = K
         string  C (C I (K I)) K K
          start  C (C I (K I)) K K

         1 by _  _____________________________________________________________

         2 by _  _____________________________________________________________

         3 by _  _____________________________________________________________

         4 by _  K I
      \u{c}Functions without variables
      Answers, page 1 of 1

      1. true x y = x
         string  K
          start  K x y
         1 by K  x

      2. false x y = y
         string  K I
          start  K I x y
         1 by K  I y
         2 by I  y

      3. not p = p false true
          where  false = K I
          where  true = K
         string  C (C I (K I)) K
          start  C (C I (K I)) K p
         1 by C  C I (K I) p K
         2 by C  I p (K I) K
         3 by I  p (K I) K

      4. not_true = not true
          where  not = C (C I (K I)) K
          where  true = K
         string  C (C I (K I)) K K
          start  C (C I (K I)) K K
         1 by C  C I (K I) K K
         2 by C  I K (K I) K
         3 by I  K (K I) K
         4 by K  K I = false

      """)
  })
}

test "a function that's left off can be used, and a variable can have its name" with scenarios {
  with_tool(() => {
    input = """
      constants: c
      f = K c
      twice f x = f (f x)
      both x = f (\\f. f) x
      """
    result = run_command("", input: input)
    expect result.exit_code == 0
    expect result.stderr == "combinators: left off f: there's nothing to rewrite\n"
    expect result.stdout.ends_with("""
      Answers, page 1 of 1

      1. twice f x = f (f x)
         string  S (S (K S) K) I
          start  S (S (K S) K) I f x
         1 by S  S (K S) K f (I f) x
         2 by S  K S f (K f) (I f) x
         3 by K  S (K f) (I f) x
         4 by S  K f x (I f x)
         5 by K  f (I f x)
         6 by I  f (f x)

      2. both x = f (\\f. f) x
          where  f = K c
         string  K c I
          start  K c I x
         1 by K  c x

      """)
  })
}

test "a function can't use a later one" with scenarios {
  with_tool(() => {
    message = "odd isn't a variable here, a function above, or on a 'constants:' line above"
    expect run_command("", input: "same x = x\neven n = same (odd n)\nodd n = n\n")
      == refusal(1, "line 2, column 16: {message}")
  })
}

test "a string that doubles on each line is given up, and `where` rows take room" with scenarios {
  with_tool(() => {
    var input = "given: d0 f x = f (f x)\n"
    for at in 0..40 { input.add("given: d{at + 1} = d{at} d{at}\n") }
    input.add("huge = d40\ngiven: i x = x\nlong x = {"i ".repeat(24)}x\nshort x = i x\n")

    result = run_command("--steps 30 --height 30", input: input)
    expect result.exit_code == 0
    expect result.stderr == """
      combinators: left off huge: it uses d40, which has no string
      combinators: left off long: it needs a page that's 31 lines high

      """
    expect result.stdout.ends_with("""
      Answers, page 1 of 1

      1. short x = i x
          where  i = I
         string  I
          start  I x
         1 by I  x

      """)
  })
}

test "a given function takes no number, and is never reported as left off" with scenarios {
  with_tool(() => {
    given = "given: loop = (\\x. x x) (\\x. x x)\ngiven: same x = x\ngiven: keep = K\n"
    expect run_command("", input: "{given}first x y = x") == run_command("", input: "first x y = x")
    expect run_command("", input: given) == refusal(1, "no exercise is left, so there's no sheet")
    expect run_command("--compare", input: given)
      == run_command("--compare", input: given.replace("given: ", ""))
  })
}

test "a given function shows only in `where` rows, once for each exercise that names it"
    with scenarios {
  with_tool(() => {
    input = """
      given: 2 f x = f (f x)
      given: plus m n f x = m f (n f x)
      given: pair a b f = f a b
      given: fst p = p (\\a b. a)
      four f x = plus 2 2 f x
      first a b = fst (pair a b)
      """
    result = run_command("--letters BCKW", input: input)
    expect result.exit_code == 0
    expect result.stderr == ""
    expect result.stdout.ends_with("""
      Answers, page 1 of 1

      1. four f x = plus 2 2 f x
          where  plus = B (B (B W) (B B C)) (B B)
          where  2 = W B
         string  B (B (B W) (B B C)) (B B) (W B) (W B)
          start  B (B (B W) (B B C)) (B B) (W B) (W B) f x
         1 by B  B (B W) (B B C) (B B (W B)) (W B) f x
         2 by B  B W (B B C (B B (W B))) (W B) f x
         3 by B  W (B B C (B B (W B)) (W B)) f x
         4 by W  B B C (B B (W B)) (W B) f f x
         5 by B  B (C (B B (W B))) (W B) f f x
         6 by B  C (B B (W B)) (W B f) f x
         7 by C  B B (W B) f (W B f) x
         8 by B  B (W B f) (W B f) x
         9 by B  W B f (W B f x)
        10 by W  B f f (W B f x)
        11 by B  f (f (W B f x))
        12 by W  f (f (B f f x))
        13 by B  f (f (f (f x)))

      2. first a b = fst (pair a b)
          where  fst = C (W K) K
          where  pair = B C (C (W K))
         string  B (B (C (W K) K)) (B C (C (W K)))
          start  B (B (C (W K) K)) (B C (C (W K))) a b
         1 by B  B (C (W K) K) (B C (C (W K)) a) b
         2 by B  C (W K) K (B C (C (W K)) a b)
         3 by C  W K (B C (C (W K)) a b) K
         4 by W  K (B C (C (W K)) a b) (B C (C (W K)) a b) K
         5 by K  B C (C (W K)) a b K
         6 by B  C (C (W K) a) b K
         7 by C  C (W K) a K b
         8 by C  W K K a b
         9 by W  K K K a b
        10 by K  K a b
        11 by K  a

      """)
  })
}
