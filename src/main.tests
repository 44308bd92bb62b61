// These tests run the real main on a simulated machine.
import server/scenarios { CommandResult, read_file_bytes, run_command, write_file }
import ./helpers { Sample, SmallTurn, Width, crochet, plain_repeat, read_swatch, read_table }

fn with_tool(scene: fn()) { scenarios.run(main, autostart: false, scene) }

fn refusal(message: Str) -> CommandResult {
  CommandResult { exit_code: 2, stderr: "argyle: {message}\n" }
}

const sample_report: [u8] = embed "../test/golden/report.txt"

test "it ranks the widths" with scenarios {
  with_tool(() => {
    result = run_command("navy:12 wheat:6 firebrick:12 --widths 26-32")
    expect (result.exit_code, result.stdout.bytes, result.stderr) == (0, sample_report, "")
  })
}

// Runs the command, and returns the cells that it prints for each width.
fn printed_findings(command: Str) -> List<List<Text>> {
  (_, some(rest)) = run_command(command).stdout.cut_text("intact\n") else panic("no table")
  read_table(rest.cut_text("\n\n").0)
}

test "the printed repeat is that of the scarf, with the turn that was asked for" (
  sample: Sample,
  width: Width,
  turn: SmallTurn,
) with scenarios {
  with_tool(() => {
    cells = printed_findings("{sample.typed()} -w {width} --turn {turn}")[0]
    expect (cells[0], cells[3]) == ("{width}", "{plain_repeat(sample, width, turn)}")
  })
}

test "each turn gives its own repeat" with scenarios {
  with_tool(() => {
    repeats = [0, 1, 2, 3].map(turn => {
      printed_findings("red:6 white:5 blue:7 -w 15 --turn {turn}")[0][3]
    })

    expect repeats == ["6", "18", "18", "2"]
  })
}

test "it says so if there are no diamonds" with scenarios {
  with_tool(() => {
    expect run_command("red:6 blue:6 -w 8").stdout
      .ends_with("None of these widths makes diamonds.\n")
  })
}

fn saved(path: Str) -> List<u8> { read_file_bytes(path) else panic("{path} wasn't saved") }

test "it saves swatches of the best widths" with scenarios {
  strand = Sample { before: [], red: 6, white: 5, after: [(:blue, 7)] }.unwound(200)
  with_tool(() => {
    result = run_command("red:6 white:5 blue:7 -w 13-19 --turn 2 --rows 9 --best 2 --out a/b")
    expect result.stdout.ends_with("Saved the best 2 in a/b.\n")
    for width in 13..=19 {
      path = "a/b/width-{width}.ppm"
      if width is 15 | 17 {
        expect read_swatch(saved(path), width, 9) == crochet(strand, width, 2, 9)
      } else {
        expect read_file_bytes(path) is none
      }
    }
  })
}

test "the uneven swatch follows --uneven, and the planned one doesn't" with scenarios {
  with_tool(() => {
    expect run_command("red:6 blue:6 -w 12 --rows 9 --uneven 0 --out even").exit_code == 0
    expect saved("even/width-12-uneven.ppm") == saved("even/width-12.ppm")

    expect run_command("red:6 blue:6 -w 12 --rows 9 --uneven 100 --out rough").exit_code == 0
    expect saved("rough/width-12.ppm") == saved("even/width-12.ppm")
    rough = read_swatch(saved("rough/width-12-uneven.ppm"), 12, 9)
    expect rough != read_swatch(saved("even/width-12.ppm"), 12, 9)
  })
}

const sample_checkpoints: [u8] = embed "../test/golden/checkpoints.txt"

test "it saves checkpoints" with scenarios {
  with_tool(() => {
    expect run_command("navy:8 cream=#f5ecd7:4 red:8 cream:4 -w 22 --rows 14 --out a").exit_code
      == 0
    expect saved("a/width-22-checkpoints.txt") == sample_checkpoints
  })
}

test "it fails if it can't save" with scenarios {
  with_tool(() => {
    write_file("taken", "")
    result = run_command("red:6 blue:6 -w 8 --out taken")
    expect result.exit_code == 1 and result.stderr.starts_with("argyle: \"taken\": ")
  })
}

test "a bad option is explained" with scenarios {
  with_tool(() => {
    expect run_command("red:6 blue:6") == refusal("--widths is needed (see --help)")
    expect run_command("red:6 blue:6 -w 9 --turn -1")
      == refusal("--turn must be 0 to 1000000 (see --help)")
  })
}

test "a mistake in the yarn is explained" with scenarios {
  with_tool(() => {
    expect run_command("-w 9 red:6 blue")
      == refusal("blue: write a color and its stitches, as in red:6")
    expect run_command("-w 9 red:6") == refusal("the yarn needs at least two different colors")
  })
}
