// The text that the command prints.
import unicode
import ./scarf { Stitch }
import ./survey { Finding }
import ./turns { Turns }
import ./yarn { Yarn }

pub fn report(yarn: Yarn, turns: Turns, stitch: Stitch, ranked: [Finding]) -> Text {
  require not ranked.is_empty()

  opening = describe_yarn(yarn, turns, stitch)
  "{opening}\n{findings_table(ranked)}\n{legend}\n\n{verdict(ranked[0])}\n"
}

pub fn describe_yarn(yarn: Yarn, turns: Turns, stitch: Stitch) -> Text {
  runs = yarn.runs.map(run => "{run.stitches} {run.name}").join(", ")
  worked = if stitch is :moss { "Worked in moss stitch.\n" } else { "" }
  "Yarn: {runs} ({stitches(yarn.sequence.size)})\n{describe_turns(turns)}\n{worked}"
}

fn describe_turns(turns: Turns) -> Text {
  (odd, even) = (stitches(turns.first), stitches(turns.second))
  if turns.first == turns.second {
    "Each turn uses {odd} of it."
  } else {
    "A turn uses {odd} of it after an odd row, and {even} after an even row."
  }
}

fn stitches(count: Int) -> Text { count.with_noun("stitch", "stitches") }

const legend = """
  shift     stitches that the colors move sideways every two rows
  repeat    rows until the scarf repeats exactly
  survives  share of colors that can come out a stitch off, with 9 rows in 10 still in pattern
  intact    share of rows that stayed in pattern, over all the trials
  """

fn findings_table(findings: [Finding]) -> Text {
  var lines: List<List<Text>> = [["width", "pattern", "shift", "repeat", "survives", "intact"]]
  for finding in findings { lines.push(cells(finding)) }
  unicode.format_table(lines, [:right, :left, :right, :right, :right, :right])
}

fn cells(finding: Finding) -> List<Text> {
  [
    "{finding.width}",
    finding.pattern.label,
    if finding.shift > 0 { "+{finding.shift}" } else { "{finding.shift}" },
    "{finding.repeat}",
    finding.tolerance.map(tolerance => "{tolerance.survives}%") else "-",
    finding.tolerance.map(tolerance => "{tolerance.intact_percent().to_fixed(1)}%") else "-",
  ]
}

fn verdict(best: Finding) -> Text {
  if best.pattern is :diamonds {
    "The most forgiving diamonds are at a width of {stitches(best.width)}."
  } else {
    "None of these widths makes diamonds."
  }
}
