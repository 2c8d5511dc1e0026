// These tests run the real main on a simulated machine. Those here are about its options and exit
// codes, and command/ has a file for each other subject.
import server/scenarios { CommandResult, run_command, write_file }

pub fn with_tool(scene: fn()) {
  scenarios.run(main, autostart: false, files: [("twice", "twice f x = f (f x)\n")], scene)
}

pub fn refusal(exit_code: u8, message: Str) -> CommandResult {
  CommandResult { exit_code, stderr: "combinators: {message}\n" }
}

test "input that can't be used prints no sheet" with scenarios {
  with_tool(() => {
    write_file("binary", [u8(255)])
    expect run_command("missing") == refusal(2, "\"missing\": no such file or folder")
    expect run_command("binary") == refusal(1, "line 1, column 1: the input isn't UTF-8 text")
    expect run_command("-", input: "# empty\n") == refusal(1, "the input has no functions")
    expect run_command("", input: "f x = x\ng x = (x")
      == refusal(1, "line 2, column 9: expected ')'")
  })
}

test "there's no sheet if everything is left off" with scenarios {
  with_tool(() => {
    result = run_command("twice --letters BW --steps 1")
    expect result.exit_code == 1 and result.stdout == ""
    expect result.stderr == """
      combinators: left off twice: it doesn't finish within 1 step
      combinators: no exercise is left, so there's no sheet

      """
  })
}

test "a page or a limit that makes no sense is refused" with scenarios {
  with_tool(() => {
    for options in ["--steps 0", "--width 39", "--height 501", "--title {"x".repeat(73)}"] {
      result = run_command("twice {options}")
      expect result.exit_code == 2 and result.stdout == ""
    }

    expect run_command("twice --width 39").stderr.contains("--width must be 40 to 500")
  })
}

test "a page is 60 lines high, unless the tutor says otherwise" with scenarios {
  with_tool(() => {
    input = "same x = x\njust_fits x = {"I ".repeat(54)}x\none_more x = {"I ".repeat(55)}x\n"
    expect run_command("--steps 55", input: input) == CommandResult {
      exit_code: 0,
      stdout: run_command("", input: "same x = x\n").stdout,
      stderr: "combinators: left off just_fits: it needs a page that's 126 columns wide\n"
        + "combinators: left off one_more: "
        + "it needs a page that's 127 columns wide and 61 lines high\n",
    }
  })
}
