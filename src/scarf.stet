// A yarn laid back and forth at an even tension. Rows count from 0, and columns count from the
// edge where the first row begins.
import colors { Color }
import ./yarn { Count, Yarn, max_count }

// The stitches' worth of yarn that's spent between two rows, and doesn't show.
pub type Turn = Int where 0 <= it <= max_count

pub data Scarf { yarn: read Yarn, width: Count, turn: Turn }

// Returns the yarn that a row uses, along with its turn.
pub fn Scarf.stride(self) -> Int { @width + @turn }

// Returns the column that a row ends in.
pub fn Scarf.last_column(self, row: Int) -> Int {
  if row % 2 == 0 { @width - 1 } else { 0 }
}

// Returns how far along the yarn a stitch is.
pub fn Scarf.position(self, row: Int, column: Int) -> Int {
  require row >= 0, 0 <= column < @width

  row * @stride() + if row % 2 == 0 { column } else { @width - 1 - column }
}

pub proof fn starts_with_the_yarn(scarf: Scarf) { claim scarf.position(0, 0) == 0 }

// Along a row, each stitch takes the next piece of yarn.
pub proof fn follows_the_yarn(scarf: Scarf, row: Int, column: Int) {
  require row >= 0, 1 <= column < scarf.width
  claim scarf.position(row, column) - scarf.position(row, column - 1)
    == if row % 2 == 0 { 1 } else { -1 }
}

// Each row begins above the end of the last one, and only the turn's yarn comes between them.
pub proof fn turns_at_the_edge(scarf: Scarf, row: Int) {
  require 0 <= row < Int.max_value()

  spec edge = if row % 2 == 0 { scarf.width - 1 } else { 0 }
  claim scarf.position(row + 1, edge) == scarf.position(row, edge) + scarf.turn + 1
}

// The color of a stitch in an endless scarf.
pub spec fn shown(scarf: Scarf, row: Int, column: Int) -> Color {
  worked = if row % 2 == 0 { column } else { scarf.width - 1 - column }
  position = row * (scarf.width + scarf.turn) + worked
  scarf.yarn.sequence[position.floor_mod(scarf.yarn.sequence.size)]
}

pub fn Scarf.color_at(self, row: Int, column: Int) -> Color {
  require row >= 0, 0 <= column < @width
  claim result == @yarn.sequence[@position(row, column) % @yarn.sequence.size]
  claim result == shown(self, row, column)

  @yarn.color_at(@position(row, column))
}

// Returns the color of every stitch, by row and then by column.
pub fn Scarf.chart(self, rows: Count) -> List<List<Color>> {
  claim result.size == rows
  claim every row, stitches in result {
    stitches.size == @width and every column, color in stitches { color == @color_at(row, column) }
  }

  List.filled_by(rows, row => List.filled_by(@width, column => @color_at(row, column)))
}
