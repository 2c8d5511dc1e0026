// The names at the end of an answer.
import server/scenarios { run_command }
import ../main { with_tool }

test "an answer names the function that it ends on, and its exercise doesn't" with scenarios {
  with_tool(() => {
    input = """
      given: true x y = x
      given: false x y = y
      given: not p = p false true
      given: and p q = p q false
      not_false = not false
      and_tf = and true false
      """
    result = run_command("--letters SKIBC", input: input)
    expect result.exit_code == 0
    expect result.stderr == ""
    expect result.stdout.ends_with("""
      1. not_false = not false
          where  not = C (C I (K I)) K
          where  false = K I
         string  C (C I (K I)) K (K I)
          start  C (C I (K I)) K (K I)

         1 by _  _____________________________________________________________

         2 by _  _____________________________________________________________

         3 by _  _____________________________________________________________

         4 by _  _____________________________________________________________

         5 by _  K

      2. and_tf = and true false
          where  and = C C (K I)
          where  true = K
          where  false = K I
         string  C C (K I) K (K I)
          start  C C (K I) K (K I)

         1 by _  _____________________________________________________________

         2 by _  _____________________________________________________________

         3 by _  K I
      \u{c}Functions without variables
      Answers, page 1 of 1

      1. not_false = not false
          where  not = C (C I (K I)) K
          where  false = K I
         string  C (C I (K I)) K (K I)
          start  C (C I (K I)) K (K I)
         1 by C  C I (K I) (K I) K
         2 by C  I (K I) (K I) K
         3 by I  K I (K I) K
         4 by K  I K
         5 by I  K = true

      2. and_tf = and true false
          where  and = C C (K I)
          where  true = K
          where  false = K I
         string  C C (K I) K (K I)
          start  C C (K I) K (K I)
         1 by C  C K (K I) (K I)
         2 by C  K (K I) (K I)
         3 by K  K I = false

      """)
  })
}

test "an answer names each function that it ends on, in the order of their lines" with scenarios {
  with_tool(() => {
    input = """
      given: zero f x = x
      given: true x y = x
      false x y = y
      given: iszero n = n (true false) true
      given: one f x = f x
      is_one = iszero one
      """
    result = run_command("--letters SKIBC", input: input)
    expect result.exit_code == 0
    expect result.stderr == ""
    expect result.stdout.ends_with("""
      Answers, page 1 of 1

      1. false x y = y
         string  K I
          start  K I x y
         1 by K  I y
         2 by I  y

      2. is_one = iszero one
          where  iszero = C (C I (K (K I))) K
          where  one = I
         string  C (C I (K (K I))) K I
          start  C (C I (K (K I))) K I
         1 by C  C I (K (K I)) I K
         2 by C  I I (K (K I)) K
         3 by I  I (K (K I)) K
         4 by I  K (K I) K
         5 by K  K I = zero = false

      """)
  })
}

test "an answer with parameters may end on a function, in the letters that are allowed"
    with scenarios {
  with_tool(() => {
    input = """
      given: true x y = x
      false x y = y
      always_no p = false
      no_twice p q = true false p
      """
    result = run_command("--letters BCKW", input: input)
    expect result.exit_code == 0
    expect result.stderr == ""
    expect result.stdout.ends_with("""
      Answers, page 1 of 1

      1. false x y = y
         string  K (W K)
          start  K (W K) x y
         1 by K  W K y
         2 by W  K y y
         3 by K  y

      2. always_no p = false
          where  false = K (W K)
         string  K (K (W K))
          start  K (K (W K)) p
         1 by K  K (W K) = false

      3. no_twice p q = true false p
          where  true = K
          where  false = K (W K)
         string  B K (K (K (W K)))
          start  B K (K (K (W K))) p q
         1 by B  K (K (K (W K)) p) q
         2 by K  K (K (W K)) p
         3 by K  K (W K) = false

      """)
  })
}

test "a function that's left off is named, but not a later one or one with a capital"
    with scenarios {
  with_tool(() => {
    input = """
      K x y = x
      given: True x y = x
      early = I K
      yes = K
      late = I K
      """
    result = run_command("", input: input)
    expect result.exit_code == 0
    expect result.stderr == "combinators: left off yes: there's nothing to rewrite\n"
    expect result.stdout.ends_with("""
      Answers, page 1 of 1

      1. K x y = x
         string  K
          start  K x y
         1 by K  x

      2. early = I K
         string  I K
          start  I K
         1 by I  K

      3. late = I K
         string  I K
          start  I K
         1 by I  K = yes

      """)
  })
}

test "no name goes after part of a line, another string for the same work, or an earlier row"
    with scenarios {
  with_tool(() => {
    input = """
      given: true x y = x
      given: false x y = y
      same_work = I (S K)
      within f = f (I true)
      on_the_way = I same_work
      """
    result = run_command("", input: input)
    expect result.exit_code == 0
    expect result.stderr == ""
    expect result.stdout.ends_with("""
      Answers, page 1 of 1

      1. same_work = I (S K)
         string  I (S K)
          start  I (S K)
         1 by I  S K

      2. within f = f (I true)
          where  true = K
         string  S I (K (I K))
          start  S I (K (I K)) f
         1 by S  I f (K (I K) f)
         2 by I  f (K (I K) f)
         3 by K  f (I K)
         4 by I  f K

      3. on_the_way = I same_work
          where  same_work = I (S K)
         string  I (I (S K))
          start  I (I (S K))
         1 by I  I (S K)
         2 by I  S K

      """)
  })
}

test "an answer doesn't seem to end on its own parameter" with scenarios {
  with_tool(() => {
    result = run_command("", input: "given: a x y = x\nf a = K\ng b = K\n")
    expect result.exit_code == 0 and result.stderr == ""
    expect result.stdout.ends_with("""
      1. f a = K
         string  K K
          start  K K a
         1 by K  K

      2. g b = K
         string  K K
          start  K K b
         1 by K  K = a

      """)
  })
}
