// The page of checkpoints that the crocheter keeps beside her work.
import colors { Color }
import unicode
import ./bands { repeating_bands }
import ./checkpoints { Reading, checkpoint }
import ./report { describe_yarn }
import ./scarf { Scarf }
import ./yarn { Count, Yarn }

const instructions = """
  Start row 1 on the first stitch of the colors above. Before each turn, count how many stitches
  you've had from the color on your hook, including any that went into a turn.

  If you're short of the count, you're working tight and using too little yarn: loosen up.
  If you're past it, you're working loose and using too much: tighten up.
  """

pub fn checkpoint_sheet(scarf: Scarf, rows: Count) -> Text {
  labels = Labels(scarf.yarn)
  var lines: List<List<Text>> = [["row", "on track", "a stitch tight", "a stitch loose"]]
  for row in 0..rows {
    found = checkpoint(scarf, row)
    lines.push([
      "{row + 1}",
      labels.describe(found.on_track),
      found.tight.map(tight => labels.describe(tight)) else "-",
      labels.describe(found.loose),
    ])
  }

  heading = "Checkpoints for a width of {scarf.width}\n{describe_yarn(scarf.yarn, scarf.turn)}"
  "{heading}\n{instructions}\n\n{unicode.format_table(lines, [:right])}"
}

// Each color's name and number of bands, by its code.
type Labels { names: Map<u32, Text>, band_counts: Map<u32, Int> }

fn Labels.new(yarn: Yarn) -> Labels {
  var names = Map<u32, Text>(), band_counts = Map<u32, Int>()
  for run in yarn.runs { _ = names.get_or_insert(run.color.rgba, run.name) }
  for band in repeating_bands(yarn) { band_counts.increment(band.color.rgba) }
  Labels { names, band_counts }
}

fn Labels.name(self, color: Color) -> Text { @names[color.rgba] }

// A color that comes up more than once in the sequence is told apart by the one before it.
fn Labels.describe(self, reading: Reading) -> Text {
  count = "{@name(reading.color)} {reading.number} of {reading.band_length}"
  if @band_counts[reading.color.rgba] > 1 and reading.follows is some(previous) {
    "{count} after {@name(previous)}"
  } else {
    count
  }
}
