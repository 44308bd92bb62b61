// The text that the command prints.
import unicode
import ./scarf { Turn }
import ./survey { Finding }
import ./yarn { Yarn }

pub fn report(yarn: Yarn, turn: Turn, findings: [Finding]) -> Text {
  "{describe_yarn(yarn, turn)}\n{findings_table(findings)}\n{legend}\n"
}

fn describe_yarn(yarn: Yarn, turn: Turn) -> Text {
  runs = yarn.runs.map(run => "{run.stitches} {run.name}").join(", ")
  "Yarn: {runs} ({stitches(yarn.sequence.size)})\nEach turn uses {stitches(turn)} of it.\n"
}

fn stitches(count: Int) -> Text { count.with_noun("stitch", "stitches") }

const legend = """
  shift      stitches that the colors move sideways every two rows
  repeat     rows until the scarf repeats exactly
  """

fn findings_table(findings: [Finding]) -> Text {
  var lines: List<List<Text>> = [["width", "pattern", "shift", "repeat"]]
  for finding in findings {
    lines.push([
      "{finding.width}",
      finding.pattern.label,
      signed(finding.shift),
      "{finding.repeat}",
    ])
  }

  unicode.format_table(lines, [:right, :left, :right, :right])
}

fn signed(number: Int) -> Text {
  if number > 0 { "+{number}" } else { "{number}" }
}
