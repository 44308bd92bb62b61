// These tests run the real main on a simulated machine.
import server/scenarios { CommandResult, run_command }

fn with_tool(scene: fn()) { scenarios.run(main, autostart: false, scene) }

fn refusal(message: Str) -> CommandResult {
  CommandResult { exit_code: 2, stderr: "argyle: {message}\n" }
}

const sample_report: [u8] = embed "../test/golden/report.txt"

test "it ranks the widths" with scenarios {
  with_tool(() => {
    result = run_command("navy:12 wheat:6 firebrick:12 --widths 26-32")
    expect (result.exit_code, result.stdout.bytes, result.stderr) == (0, sample_report, "")
  })
}

test "it says so if there are no diamonds" with scenarios {
  with_tool(() => {
    expect run_command("red:6 blue:6 -w 8").stdout
      .ends_with("None of these widths makes diamonds.\n")
  })
}

test "a mistake in the yarn is explained" with scenarios {
  with_tool(() => {
    expect run_command("-w 9 red:6 blue")
      == refusal("blue: write a color and its stitches, as in red:6")
    expect run_command("-w 9 red:6") == refusal("the yarn needs at least two different colors")
  })
}
