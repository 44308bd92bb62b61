// The rows in words, for the crocheter to work from.
import ./color_names { ColorNames }
import ./listing { Extent }
import ./scarf { Scarf }
import ./shortening { listing_for_rows }
import ./written_rows { Stretch, written_row }

// This passes on a line at a time, since all of them together may not fit in memory.
pub fn write_rows<E>(scarf: Scarf, extent: Extent, add: fn([u8]) fails E) {
  // Each of this scarf's rows is taken once, in order, up to where a shortened list stops.
  claim before written_row(worked, row) { worked == scarf and row == written_row.calls.size }
  claim if succeeds {
    written_row.calls.size == listing_for_rows(scarf, extent).listed
  }

  listing = listing_for_rows(scarf, extent)
  names = ColorNames(scarf.yarn)
  add("Rows for a width of {scarf.width}\n")
  for row in 0..listing.listed {
    written = written_row(scarf, row)
    ending = if row == extent.rows - 1 { "" } else { "; {describe_turn(written.turn, names)}" }
    add("Row {row + 1}: {describe(written.worked, names)}{ending}\n")
  }

  if listing.closing_line() is some(line) { add(line) }
}

fn describe_turn(turn: [Stretch], names: ColorNames) -> Text {
  if turn.is_empty() { "turn" } else { "turn with {describe(turn, names)}" }
}

fn describe(stretches: [Stretch], names: ColorNames) -> Text {
  var text = ""
  for stretch in stretches {
    if not text.is_empty() { text.add(", ") }
    text.add("{stretch.stitches} {names.name(stretch.color)}")
  }

  text
}
