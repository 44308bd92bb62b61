// The page of checkpoints that the crocheter keeps beside her work.
import unicode
import ./bands { Band, repeating_bands }
import ./checkpoints { Checkpoint, Clue, Reading, checkpoint }
import ./color_names { ColorNames }
import ./listing { Extent, Listing }
import ./report { describe_yarn }
import ./scarf { Scarf }
import ./shortening { listing_for_checkpoints }
import ./yarn { Count, Yarn }

const instructions = """
  Start row 1 on the first stitch of the colors above. Before each turn, count how many stitches
  you've had from the color on your hook, including any that went into a turn.

  If you're short of the count, or still on the color before it, you're working tight and using
  too little yarn: loosen up. If you're past the count, or already on the next color, you're
  working loose and using too much: tighten up.
  """

const clue_note = """
  Where tight and loose give the same count, look further. "With red 2 back" means that the stitch
  two before your last one is red, again counting any that went into a turn.
  """

const alternating_note = """
  These two colors swap at every stitch, so a stitch tight looks just like a stitch loose. Using
  a stitch more of yarn or a stitch less will both put you back on track.
  """

const lone_stitch_note = """
  A color that lasts one stitch is easy to lose. If one is missing from your work, you've used a
  stitch too much yarn, whatever the columns say: tighten up.
  """

pub fn checkpoint_sheet(scarf: Scarf, extent: Extent) -> Text {
  bands = repeating_bands(scarf.yarn)
  columns = read_checkpoints(scarf, extent.rows, Labels(scarf.yarn, bands))
  notes = choose_notes(columns, bands)
  listing = listing_for_checkpoints(scarf, extent, columns.readings)
  lay_out(scarf, notes, take columns.readings, listing)
}

// Each row's readings in words, and what there is to explain in any of them.
data Columns { readings: List<List<Text>>, has_far_clue: Bool, is_alternating: Bool }

fn read_checkpoints(scarf: Scarf, rows: Count, labels: Labels) -> Columns {
  var columns = Columns { readings: [], has_far_clue: false, is_alternating: false }
  for row in 0..rows {
    found = checkpoint(scarf, row)
    if found.has_far_clue() { columns.has_far_clue = true }
    if found.shows_alternating_colors() { columns.is_alternating = true }
    columns.readings.push([
      labels.describe(found.on_track),
      labels.describe_tight(found),
      labels.describe(found.loose),
    ])
  }

  columns
}

fn choose_notes(columns: Columns, bands: [Band]) -> List<Text> {
  var notes = List<Text>()
  if columns.has_far_clue { notes.push(clue_note) }
  if columns.is_alternating { notes.push(alternating_note) }
  if bands.any(band => band.length() == 1) { notes.push(lone_stitch_note) }
  notes
}

fn lay_out(scarf: Scarf, notes: [Text], take readings: List<List<Text>>, listing: Listing) -> Text {
  readings.truncate(listing.listed)
  var lines: List<List<Text>> = [["row", "on track", "a stitch tight", "a stitch loose"]]
  for row, cells in take readings { lines.push(["{row + 1}"] + cells) }

  opening = describe_yarn(scarf.yarn, scarf.turns, scarf.stitch)
  heading = "Checkpoints for a width of {scarf.width}\n{opening}"
  advice = "{instructions}\n" + notes.map(note => "\n{note}\n").join("")
  "{heading}\n{advice}\n{unicode.format_table(lines, [:right])}{listing.closing_line() else ""}"
}

// Each color's name, and its number of bands by its code.
type Labels { names: ColorNames, band_counts: Map<u32, Int> }

fn Labels.new(yarn: Yarn, bands: [Band]) -> Labels {
  var band_counts = Map<u32, Int>()
  for band in bands { band_counts.increment(band.color.rgba) }
  Labels { names: ColorNames(yarn), band_counts }
}

// A color that comes up more than once in the sequence is told apart by the one before it.
fn Labels.describe(self, reading: Reading) -> Text {
  count = "{@names.name(reading.color)} {reading.number} of {reading.band_length}"
  if reading.clue is some(clue) {
    "{count} {@describe_clue(clue)}"
  } else if @band_counts[reading.color.rgba] > 1 and reading.follows is some(previous) {
    "{count} after {@names.name(previous)}"
  } else {
    count
  }
}

// If the row should end on a new color, the one before may still be lasting, a stitch too long.
fn Labels.describe_tight(self, found: Checkpoint) -> Text {
  tight = found.tight else return "-"
  if found.on_track.number > 1 { return @describe(tight) }
  "{@describe(tight)}, or {@names.name(tight.color)} {tight.number + 1}"
}

fn Labels.describe_clue(self, clue: Clue) -> Text {
  name = clue.color.map(color => @names.name(color)) else "no stitch"
  if clue.stitches_back == 1 { "after {name}" } else { "with {name} {clue.stitches_back} back" }
}
