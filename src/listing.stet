// How much of a scarf a sheet lists, and which rows the crocheter goes round to make the rest.
import ./yarn { Count }

// After the first `listed` of the scarf's rows, she goes back to row `back_to`, counting from 0.
pub data Listing { rows: Count, listed: Count, back_to: Int = 0 }
  where 0 <= back_to < listed <= rows

pub fn Listing.whole(rows: Count) -> Listing { Listing { rows, listed: rows } }

// Returns the shortest listing that gives all of the lines by going round `round` of them.
pub fn Listing.of_lines(lines: [List<Text>], round: Int) -> Listing {
  require round >= 1

  var listed = lines.size
  while listed > round and lines[listed - 1] == lines[listed - 1 - round] { listed -= 1 }
  Listing { rows: lines.size, listed, back_to: max(listed - round, 0) }
}

pub fn Listing.closing_line(self) -> Text? {
  if @listed == @rows { return none }
  first = @back_to + 1
  repeated = if first == @listed { "row {first}" } else { "rows {first} to {@listed}" }
  "Repeat {repeated} until you have {@rows} rows.\n"
}
