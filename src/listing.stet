// How much of a scarf a sheet lists, and which rows the crocheter goes round to make the rest.
import ./yarn { Count }

// What she asks of a sheet: the scarf's rows, and whether to stop listing them after one repeat.
pub data Extent { rows: Count, one_repeat: Bool }

// After the first `listed` of the scarf's rows, she goes back to row `back_to`, counting from 0.
pub data Listing { rows: Count, listed: Count, back_to: Int = 0 }
  where 0 <= back_to < listed <= rows

// The listed row that she reads for a row of the scarf.
pub spec fn Listing.read_for(self, row: Int) -> Int {
  if row < @listed { row } else { @back_to + (row - @back_to) % (@listed - @back_to) }
}

pub fn Listing.whole(rows: Count) -> Listing { Listing { rows, listed: rows } }

// Returns the shortest listing that gives all of the lines by going round `round` of them.
pub fn Listing.of_lines(lines: [List<Text>], round: Int) -> Listing {
  require round >= 1
  claim result.gives(lines)
  claim (result.back_to == 0) == every row in round..lines.size { lines[row] == lines[row - round] }
  claim result.listed == min(result.back_to + round, lines.size)

  var listed = lines.size
  while listed > round and lines[listed - 1] == lines[listed - 1 - round] {
    invariant min(round, lines.size) <= listed <= lines.size
    invariant every row in listed..lines.size { lines[row] == lines[row - round] }

    listed -= 1
  }

  listing = Listing { rows: lines.size, listed, back_to: max(listed - round, 0) }
  prove every row in 0..lines.size { lines[listing.read_for(row)] == lines[row] } by {
    going_round_reads_same_line(listing, lines, row)
  }

  listing
}

// Whether she reads the right line for every row.
pub spec fn Listing.gives(self, lines: [List<Text>]) -> Bool {
  @rows == lines.size and every row in 0..lines.size { lines[@read_for(row)] == lines[row] }
}

pub fn Listing.closing_line(self) -> Text? {
  if @listed == @rows { return none }
  first = @back_to + 1
  repeated = if first == @listed { "row {first}" } else { "rows {first} to {@listed}" }
  "Repeat {repeated} until you have {@rows} rows.\n"
}

proof fn going_round_reads_same_line(listing: Listing, lines: [List<Text>], row: Int) {
  spec round = listing.listed - listing.back_to

  require listing.rows == lines.size, 0 <= row < lines.size
  require every later in listing.listed..lines.size { lines[later] == lines[later - round] }

  claim lines[listing.read_for(row)] == lines[row]

  decreases row

  if row >= listing.listed { going_round_reads_same_line(listing, lines, row - round) }
}
