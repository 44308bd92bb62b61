// A yarn laid back and forth at an even tension. Rows count from 0, and columns count from the
// edge where the first row begins.
import colors { Color }
import ./turns { Turns }
import ./yarn { Count, Yarn }

// In moss, a single crochet and its chain count as one stitch, and each row sits half a stitch over
// from the one below.
pub type Stitch = plain | moss

pub data Scarf { yarn: read Yarn, width: Count, turns: Turns, stitch: Stitch = :plain }

// Returns the yarn that a row uses, along with its turn.
pub fn Scarf.stride(self, row: Int) -> Int { @width + @turns.after(row) }

// Returns the yarn that a row and the next use, along with their turns.
pub fn Scarf.round_trip(self) -> Int { @stride(0) + @stride(1) }

// Returns how far along the yarn a row starts.
pub fn Scarf.start(self, row: Int) -> Int {
  require row >= 0
  claim result == used_before(self, row)

  row / 2 * @round_trip() + if row % 2 == 0 { 0 } else { @stride(0) }
}

// Returns the column that a row ends in.
pub fn Scarf.last_column(self, row: Int) -> Int {
  if row % 2 == 0 { @width - 1 } else { 0 }
}

// Returns how far along the yarn a stitch is.
pub fn Scarf.position(self, row: Int, column: Int) -> Int {
  require row >= 0, 0 <= column < @width

  @start(row) + if row % 2 == 0 { column } else { @width - 1 - column }
}

pub proof fn starts_with_the_yarn(scarf: Scarf) { claim scarf.position(0, 0) == 0 }

// Along a row, each stitch takes the next piece of yarn.
pub proof fn follows_the_yarn(scarf: Scarf, row: Int, column: Int) {
  require row >= 0, 1 <= column < scarf.width
  claim scarf.position(row, column) - scarf.position(row, column - 1)
    == if row % 2 == 0 { 1 } else { -1 }
}

// Each row begins above the end of the last one, and only the turn's yarn comes between them.
pub proof fn turns_at_the_edge(scarf: Scarf, row: Int) {
  require 0 <= row < Int.max_value()

  spec edge = if row % 2 == 0 { scarf.width - 1 } else { 0 }
  spec turn = if row % 2 == 0 { scarf.turns.first } else { scarf.turns.second }
  claim scarf.position(row + 1, edge) == scarf.position(row, edge) + turn + 1
}

pub spec fn used_by_two_rows(scarf: Scarf) -> Int {
  2 * scarf.width + scarf.turns.first + scarf.turns.second
}

// The yarn that has gone into the earlier rows and their turns.
pub spec fn used_before(scarf: Scarf, row: Int) -> Int {
  row.floor_div(2) * used_by_two_rows(scarf)
    + if row % 2 == 0 { 0 } else { scarf.width + scarf.turns.first }
}

// The color of a stitch in an endless scarf.
pub spec fn shown(scarf: Scarf, row: Int, column: Int) -> Color {
  worked = if row % 2 == 0 { column } else { scarf.width - 1 - column }
  position = used_before(scarf, row) + worked
  scarf.yarn.sequence[position.floor_mod(scarf.yarn.sequence.size)]
}

pub fn Scarf.color_at(self, row: Int, column: Int) -> Color {
  require row >= 0, 0 <= column < @width
  claim result == @yarn.sequence[@position(row, column) % @yarn.sequence.size]
  claim result == shown(self, row, column)

  @yarn.color_at(@position(row, column))
}

// Returns the color of every stitch, by row and then by column.
pub fn Scarf.chart(self, rows: Count) -> List<List<Color>> {
  claim result.size == rows
  claim every row, stitches in result {
    stitches.size == @width and every column, color in stitches { color == @color_at(row, column) }
  }

  List.filled_by(rows, row => List.filled_by(@width, column => @color_at(row, column)))
}
