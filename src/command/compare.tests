// The table that --compare prints.
import server/scenarios { run_command }
import ../main { with_tool }

test "--compare shows each method's length, and the string that's kept" with scenarios {
  with_tool(() => {
    expect run_command("--compare -l BCW", input: "twice f x = f (f x)\nfirst x y = x").stdout
      == """
        function  basic  skip  trim  steer  bckw  full  fitted  kept
        twice         -     -     -      -     2     2       2  W B
        first         -     -     -      -     -     -       -  -

        """
  })
}

test "--compare shows what a shortcut saves" with scenarios {
  with_tool(() => {
    expect run_command("--letters KMS --compare", input: "or p q = p p q\n").stdout == """
      function  basic  skip  trim  steer  bckw  full  fitted  kept
      or           24    18     7      7     7     1       1  M

      """
  })
}

test "--compare counts spelled letters, and marks a string of over 500 symbols" with scenarios {
  with_tool(() => {
    input = "swap f x y = f y x\nself x = x x\ncopy f x = f x x\nrev a b c d e f = f e d c b a\n"
    rev = "B (S (B S (B (B S) (B (B (B S)) (B (B (B (B S))) (B (S (B S (B (B S) (B (B (B S)) "
      + "(B (S (B S (B (B S) (B (S (B S T)) (B K K))))) (B K (B K K))))))) "
      + "(B K (B K (B K K))))))))) (B K (B K (B K (B K K))))"
    expect run_command("--letters BKST --compare", input: input).stdout == """
      function  basic  skip  trim  steer  bckw  full  fitted  kept
      swap         61    31    10      6     6     6       6  S (B B S) (K K)
      self          7     7     7      7     5     3       7  S T T
      copy         22    22     6     10     2     2       6  S T
      rev        >500   128   103    113   113   105      63  {rev}

      """
  })
}

test "--compare shows no length for a function that uses one with no string" with scenarios {
  with_tool(() => {
    input = "given: true x y = x\ngiven: swap x y = y x\nfst p = p true\nback a b = swap b a\n"
    expect run_command("--letters BCI --compare", input: input).stdout == """
      function  basic  skip  trim  steer  bckw  full  fitted  kept
      true          -     -     -      -     -     -       -  -
      swap          -     -     -      2     2     2       2  C I
      fst           -     -     -      -     -     -       -  -
      back          -     -     -      3     3     3       3  C (C I)

      """
  })
}

test "--compare names no function after a string" with scenarios {
  with_tool(() => {
    input = """
      given: true x y = x
      given: false x y = y
      not p = p false true
      not_true = not true
      """
    expect run_command("--letters SKIBC --compare", input: input).stdout == """
      function  basic  skip  trim  steer  bckw  full  fitted  kept
      true          4     4     1      1     1     1       1  K
      false         2     2     2      2     2     2       2  K I
      not          10     8     8      6     6     6       6  C (C I (K I)) K
      not_true      7     7     7      7     7     7       7  C (C I (K I)) K K

      """
  })
}
