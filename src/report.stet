// The text that the command prints.
import ./yarn { Yarn }

pub fn describe_yarn(yarn: Yarn) -> Text {
  runs = yarn.runs.map(run => "{run.stitches} {run.name}").join(", ")
  "Yarn: {runs} ({yarn.sequence.size} stitches)\n"
}
