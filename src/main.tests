// These tests run the real main on a simulated machine.
import server/scenarios { CommandResult, run_command, write_file }

fn with_tool(scene: fn()) {
  scenarios.run(main, autostart: false, files: [("twice", "twice f x = f (f x)\n")], scene)
}

fn refusal(exit_code: u8, message: Str) -> CommandResult {
  CommandResult { exit_code, stderr: "combinators: {message}\n" }
}

test "the card lists each chosen letter once, in the tutor's order" with scenarios {
  with_tool(() => {
    expect run_command("twice --letters W,BW").stdout
      .contains("  W x y   -> x y y      copies y\n  B x y z -> x (y z)    groups y with z\ntwice")
    expect run_command("twice --letters SKX").exit_code == 2
  })
}

test "input that can't be used prints no sheet" with scenarios {
  with_tool(() => {
    write_file("binary", [u8(255)])
    expect run_command("missing") == refusal(2, "\"missing\": no such file or folder")
    expect run_command("binary") == refusal(1, "the input isn't UTF-8 text")
    expect run_command("-", input: "# empty\n") == refusal(1, "the input has no functions")
    expect run_command("", input: "f x = x\ng x = (x")
      == refusal(1, "line 2, column 9: expected ')'")
  })
}

test "--compare shows each method's length, and the string that's kept" with scenarios {
  with_tool(() => {
    expect run_command("--compare -l BCW", input: "twice f x = f (f x)\nfirst x y = x").stdout
      == """
        function  basic  skip  trim  steer  bckw  full  fitted  kept
        twice         -     -     -      -     2     2       2  W B
        first         -     -     -      -     -     -       -  -

        """
  })
}
