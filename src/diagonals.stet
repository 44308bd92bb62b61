// What it means for a scarf's colors to move sideways, in terms of the stitches that show. This is
// only for claims.
import ./scarf { Scarf, shown }
import ./yarn { whole_repeats_apart }

// Whether two rows use a whole number of the yarn's repeats, and then `shift` stitches more.
pub spec fn is_shift(scarf: Scarf, period: Int, shift: Int) -> Bool {
  scarf.yarn.repeats_every(period) and (2 * (scarf.width + scarf.turn) - shift) % period == 0
}

// Whether each row is the row two below it, moved sideways by `shift`. The odd rows move one way,
// and the even rows the other.
pub spec fn slides_by(scarf: Scarf, shift: Int) -> Bool {
  every row: Int {
    every column in 0..scarf.width {
      from = column + if row % 2 == 0 { shift } else { -shift }
      if row >= 0 and 0 <= from < scarf.width {
        shown(scarf, row + 2, column) == shown(scarf, row, from)
      }
    }
  }
}

pub proof fn colors_slide(scarf: Scarf, period: Int, shift: Int) {
  require is_shift(scarf, period, shift)
  claim slides_by(scarf, shift)

  prove every row: Int {
    every column in 0..scarf.width {
      from = column + if row % 2 == 0 { shift } else { -shift }
      if row >= 0 and 0 <= from < scarf.width {
        shown(scarf, row + 2, column) == shown(scarf, row, from)
      }
    }
  } by {
    stitch_slides(scarf, period, shift, row, column)
  }
}

proof fn stitch_slides(scarf: Scarf, period: Int, shift: Int, row: Int, column: Int) {
  require is_shift(scarf, period, shift)

  spec from = column + if row % 2 == 0 { shift } else { -shift }
  claim if row >= 0 { shown(scarf, row + 2, column) == shown(scarf, row, from) }

  stride = scarf.width + scarf.turn
  worked = if row % 2 == 0 { from } else { scarf.width - 1 - from }
  whole_repeats_apart(scarf.yarn, period, row * stride + worked, (2 * stride - shift) / period)
}
