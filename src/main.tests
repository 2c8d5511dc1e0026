// These tests run the real main on a simulated machine.
import server/scenarios { CommandResult, run_command }

fn with_tool(scene: fn()) { scenarios.run(main, autostart: false, scene) }

test "the card lists each chosen letter once, in the tutor's order" with scenarios {
  with_tool(() => {
    expect run_command("--letters W,KW") == CommandResult {
      stdout: "  W x y   -> x y y      copies y\n  K x y   -> x          drops y\n",
    }

    expect run_command("--letters SKX").exit_code == 2
  })
}
