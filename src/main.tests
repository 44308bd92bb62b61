// These tests run the real main on a simulated machine.
import server/scenarios { CommandResult, run_command }

fn with_tool(scene: fn()) { scenarios.run(main, autostart: false, scene) }

fn refusal(message: Str) -> CommandResult {
  CommandResult { exit_code: 2, stderr: "argyle: {message}\n" }
}

test "it describes the yarn" with scenarios {
  with_tool(() => {
    expect run_command("red:6 blue:4")
      == CommandResult { stdout: "Yarn: 6 red, 4 blue (10 stitches)\n" }
  })
}

test "a mistake in the yarn is explained" with scenarios {
  with_tool(() => {
    expect run_command("red:6 blue") == refusal("blue: write a color and its stitches, as in red:6")
    expect run_command("red:6") == refusal("the yarn needs at least two different colors")
  })
}
