// The table of widths, with its repeats and its trials.
import server/scenarios { run_command }
import ../main { printed_findings, with_tool }
import ../model { plain_repeat, plain_tolerance }
import ../samples { Sample, SmallTurns, Width }
import ../scarf { Stitch }
import ../turns { Turns }

const sample_report: [u8] = embed "../../test/golden/report.txt"

test "the command ranks the widths" with scenarios {
  with_tool(() => {
    result = run_command("navy:12 wheat:6 firebrick:12 --widths 26-32")
    expect (result.exit_code, result.stdout.bytes, result.stderr) == (0, sample_report, "")
  })
}

const two_turns_report: [u8] = embed "../../test/golden/two_turns.txt"

test "the command ranks the widths with a turn for each edge" with scenarios {
  with_tool(() => {
    result = run_command("navy:12 wheat:6 firebrick:12 -w 26-31 --turn 2,1")
    expect (result.exit_code, result.stdout.bytes, result.stderr) == (0, two_turns_report, "")
    expect run_command("navy:12 wheat:6 firebrick:12 -w 26-32 --turn 1,1").stdout.bytes
      == sample_report
  })
}

test "the printed repeat is that of the scarf, with the turns and stitch that were asked for" (
  sample: Sample,
  width: Width,
  turns: SmallTurns,
  stitch: Stitch,
) with scenarios {
  with_tool(() => {
    cells = printed_findings("{sample.typed()} -w {width} --turn {turns} --stitch {stitch.name}")[0]
    expect (cells[0], cells[3]) == ("{width}", "{plain_repeat(sample, width, turns, stitch)}")
  })
}

test "each turn gives its own repeat" with scenarios {
  with_tool(() => {
    repeats = [0, 1, 2, 3].map(turn => {
      printed_findings("red:6 white:5 blue:7 -w 15 --turn {turn}")[0][3]
    })

    expect repeats == ["6", "18", "18", "2"]
  })
}

test "rows that are all alike repeat after one in plain, and two in moss" with scenarios {
  (stitch, repeat) = each(("plain", "1"), ("moss", "2"))
  with_tool(() => {
    expect printed_findings("red:1 blue:1 red:3 -w 6 --turn 1,2 --stitch {stitch}")
      == [["6", "stripes, upright", "0", repeat, "1%", "52.3%"]]
  })
}

test "every width is measured with the trials of --seed" with scenarios {
  sample = Sample { before: [], red: 6, white: 5, after: [(:blue, 3)] }
  (option, seed) = each(("", 1), ("--seed 7", 7))
  with_tool(() => {
    findings = printed_findings("{sample.typed()} -w 11-13 --turn 2 {option}")
    expect findings.map(cells => cells[0]).sorted() == ["11", "12", "13"]
    for cells in findings {
      width = cells[0].to_int() else panic("not a width")
      (survives, intact_rows) = plain_tolerance(sample, width, Turns.both(2), seed)
      expect cells[4..] == ["{survives}%", "{(F64(intact_rows) / 650.0).to_fixed(1)}%"]
    }
  })
}
