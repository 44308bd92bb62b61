// What it means for a scarf's colors to move sideways, in terms of the stitches that show. This is
// only for claims.
import colors { Color }
import ./bands { Band }
import ./scarf { Scarf, shown, used_before, used_by_two_rows }
import ./yarn { Yarn, whole_repeats_apart }

// Whether two rows use a whole number of the yarn's repeats, and then `shift` stitches more.
pub spec fn is_shift(scarf: Scarf, period: Int, shift: Int) -> Bool {
  scarf.yarn.repeats_every(period) and (used_by_two_rows(scarf) - shift) % period == 0
}

// Whether each row is the row two below it, moved sideways by `shift`. The odd rows move one way,
// and the even rows the other.
pub spec fn slides_by(scarf: Scarf, shift: Int) -> Bool {
  every row: Int {
    every column in 0..scarf.width {
      from = column + if row % 2 == 0 { shift } else { -shift }
      if row >= 0 and 0 <= from < scarf.width {
        shown(scarf, row + 2, column) == shown(scarf, row, from)
      }
    }
  }
}

// Whether the colors really move, and whichever is taken for the background, another one draws an
// unbroken diagonal. A stretch of a row that's longer than the shift overlaps itself each time that
// it slides.
pub spec fn has_diagonals(scarf: Scarf, shift: Int) -> Bool {
  slides_by(scarf, shift)
    and 0 < shift.abs() < scarf.width
    and changes(scarf)
    and every background: Color { shows_stretch(scarf, background, shift.abs() + 1) }
}

// Whether some stitch differs from the one two rows below it.
spec fn changes(scarf: Scarf) -> Bool {
  any row in 0..=2 * scarf.yarn.sequence.size {
    any column in 0..scarf.width { shown(scarf, row + 2, column) != shown(scarf, row, column) }
  }
}

// Whether some row has this many stitches of one color side by side, and not of the background.
spec fn shows_stretch(scarf: Scarf, background: Color, length: Int) -> Bool {
  any row in 0..=2 * scarf.yarn.sequence.size {
    any first in 0..=scarf.width - length {
      shown(scarf, row, first) != background and every column in first..first + length {
        shown(scarf, row, column) == shown(scarf, row, first)
      }
    }
  }
}

// Whether the first two rows have a change of color that's still in the scarf six rows later, if
// it slides by `shift` every two.
pub spec fn has_lasting_edge(scarf: Scarf, shift: Int) -> Bool {
  any row in 0..2 {
    any column in 1..scarf.width {
      later = column - 3 * if row == 0 { shift } else { -shift }
      shown(scarf, row, column - 1) != shown(scarf, row, column) and 1 <= later < scarf.width
    }
  }
}

// Whether, whichever color is taken for the background, another has a band longer than `length`.
pub spec fn has_long_bands(yarn: Yarn, length: Int) -> Bool {
  every background: Color {
    any band: Band {
      band.is_in(yarn) and band.color != background and band.end - band.start > length
    }
  }
}

pub proof fn colors_slide(scarf: Scarf, period: Int, shift: Int) {
  require is_shift(scarf, period, shift)
  claim slides_by(scarf, shift)

  prove every row: Int {
    every column in 0..scarf.width {
      from = column + if row % 2 == 0 { shift } else { -shift }
      if row >= 0 and 0 <= from < scarf.width {
        shown(scarf, row + 2, column) == shown(scarf, row, from)
      }
    }
  } by {
    stitch_slides(scarf, period, shift, row, column)
  }
}

proof fn stitch_slides(scarf: Scarf, period: Int, shift: Int, row: Int, column: Int) {
  require is_shift(scarf, period, shift)

  spec from = column + if row % 2 == 0 { shift } else { -shift }
  claim if row >= 0 { shown(scarf, row + 2, column) == shown(scarf, row, from) }

  worked = if row % 2 == 0 { from } else { scarf.width - 1 - from }
  per_pair = (used_by_two_rows(scarf) - shift) / period
  whole_repeats_apart(scarf.yarn, period, used_before(scarf, row) + worked, per_pair)
}

pub proof fn long_bands_draw_diagonals(scarf: Scarf, period: Int, shift: Int) {
  require is_shift(scarf, period, shift), 0 < 2 * shift.abs() <= scarf.width
  require has_long_bands(scarf.yarn, shift.abs())
  claim has_diagonals(scarf, shift)

  colors_slide(scarf, period, shift)
  prove every band: Band {
    if band.is_in(scarf.yarn) and band.end - band.start > shift.abs() { changes(scarf) }
  } by {
    band_edge_moves(scarf, period, shift, band)
  }

  prove every background: Color { shows_stretch(scarf, background, shift.abs() + 1) } by {
    prove every band: Band {
      if band.is_in(scarf.yarn)
          and band.color != background
          and band.end - band.start > shift.abs() {
        shows_stretch(scarf, background, shift.abs() + 1)
      }
    } by {
      band_shows(scarf, period, shift, band, background)
    }
  }
}

spec data Place { row: Int, column: Int }

// Returns an even row that has this part of the sequence near its start. No part stays hidden in
// the turns, since the rows' starts creep along the sequence by less than their width.
spec fn place_of(period: Int, shift: Int, position: Int) -> Place {
  require period >= 1, shift != 0

  ahead = position.floor_mod(period) - if shift > 0 { 0 } else { period }
  column = ahead.floor_mod(shift.abs())
  Place { row: 2 * ((ahead - column) / shift), column }
}

proof fn comes_into_view(scarf: Scarf, period: Int, shift: Int, position: Int, offset: Int) {
  require is_shift(scarf, period, shift), shift != 0

  spec place = place_of(period, shift, position)
  claim 0 <= place.row <= 2 * period and place.row % 2 == 0 and 0 <= place.column < shift.abs()
  claim shown(scarf, place.row, place.column + offset) == scarf.yarn.endless(position + offset)

  pairs = place.row / 2
  per_pair = (used_by_two_rows(scarf) - shift) / period
  laps = position.floor_div(period) + if shift > 0 { 0 } else { 1 }
  prove pairs * shift + place.column == position - laps * period
  prove used_by_two_rows(scarf) == shift + per_pair * period
  whole_repeats_apart(scarf.yarn, period, position + offset, pairs * per_pair - laps)
}

proof fn band_shows(scarf: Scarf, period: Int, shift: Int, band: Band, background: Color) {
  require is_shift(scarf, period, shift), 0 < 2 * shift.abs() <= scarf.width
  require band.is_in(scarf.yarn), band.color != background, band.end - band.start > shift.abs()
  claim shows_stretch(scarf, background, shift.abs() + 1)

  place = place_of(period, shift, band.start)
  comes_into_view(scarf, period, shift, band.start, 0)
  prove every column in place.column..place.column + shift.abs() + 1 {
    shown(scarf, place.row, column) == band.color
  } by {
    comes_into_view(scarf, period, shift, band.start, column - place.column)
  }
}

// In some column, the next color takes the band's place two rows up, or the band takes its place.
proof fn band_edge_moves(scarf: Scarf, period: Int, shift: Int, band: Band) {
  require is_shift(scarf, period, shift), 0 < shift.abs() <= scarf.width
  require band.is_in(scarf.yarn), band.end - band.start > shift.abs()
  claim changes(scarf)

  position = band.end - max(shift, 0)
  place = place_of(period, shift, position)
  comes_into_view(scarf, period, shift, position, 0)
  comes_into_view(scarf, period, shift, position, shift)
  stitch_slides(scarf, period, shift, place.row, place.column)

  // Of these two stitches, one is in the band and the other is just past its end.
  prove shown(scarf, place.row + 2, place.column) != shown(scarf, place.row, place.column)
}
