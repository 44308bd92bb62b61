// Decides what a scarf looks like.
//
// Every second row is worked in the same direction. If two rows use a whole number of the yarn's
// repeats, its colors stack in columns. If they use a little more or less, the colors shift
// sideways, one way in the odd rows and the other way in the even ones, and the two sets of
// diagonals cross in diamonds. If they shift too far, the diagonals break up.
import colors { Color }
import ./bands { Band, repeating_bands }
import ./diagonals {
  has_diagonals, has_lasting_edge, has_long_bands, is_shift, long_bands_draw_diagonals,
}
import ./scarf { Scarf }
import ./yarn { Yarn }

// A diamond that's any flatter than this reads as speckle.
const min_diamond_rows = 12

// A change of color that takes any longer to cross the scarf reads as a diagonal.
const max_crossing_rows = 6

// These are in the order that they're ranked.
pub type Kind = diamonds | stripes | speckle

pub table Pattern | kind: Kind | label: Str {
  diamonds        | :diamonds  | "diamonds"
  zigzag          | :stripes   | "stripes, zigzag"
  upright         | :stripes   | "stripes, upright"
  across          | :stripes   | "stripes, across"
  speckle         | :speckle   | "speckle"
}

// What a yarn's bands allow, whatever the width.
pub type Classifier {
  pub readonly period: Int,
  max_shift: Int,       // The furthest that the colors can shift and still draw diagonals.
  max_filled_row: Int,  // The widest row that the bands are long enough to fill.
}

pub spec fn Classifier.is_for(self, yarn: Yarn) -> Bool {
  yarn.repeats_every(@period)
    and 3 * @max_shift <= @period
    and (@max_shift == 0 or has_long_bands(yarn, @max_shift))
}

pub fn Classifier.new(yarn: Yarn) -> Classifier {
  claim result.is_for(yarn)

  bands = repeating_bands(yarn)
  period = bands.sum(band => band.length())

  // A diamond is `2 * period / shift` rows tall. For diagonals to show, a third of the stitches
  // have to lie over their own band in the row two below.
  max_shift = largest(2 * period / min_diamond_rows, shift => {
    stands_out(bands, 3, length => max(length - shift, 0))
  })

  max_filled_row = largest(period, width => {
    stands_out(bands, 2, length => if length >= width { length } else { 0 })
  })

  prove if max_shift > 0 {
    every background: Color {
      any band in bands {
        band.color != background and band.end - band.start > max_shift
      }
    }
  }

  Classifier { period, max_shift, max_filled_row }
}

// Returns how many stitches further into the sequence a row starts than the row two below it. It's
// negative if the row starts earlier.
pub fn Classifier.shift(self, scarf: Scarf) -> Int {
  claim if @is_for(scarf.yarn) { is_shift(scarf, @period, result) }

  ahead = scarf.round_trip() % @period
  if 2 * ahead > @period { ahead - @period } else { ahead }
}

pub fn Classifier.pattern_of(self, scarf: Scarf) -> Pattern {
  pattern = @classify(scarf.width, @shift(scarf))

  // Rows that stack only make upright stripes if the color changes somewhere other than in a turn.
  if pattern is :upright and starts_with_solid_rows(scarf) { :across } else { pattern }
}

fn starts_with_solid_rows(scarf: Scarf) -> Bool {
  claim result == not has_lasting_edge(scarf, 0)

  for row in 0..2 {
    for column in 1..scarf.width {
      if scarf.color_at(row, column - 1) != scarf.color_at(row, column) { return false }
    }
  }

  true
}

// Returns the pattern that a width and a shift make, without knowing where in the yarn a row
// starts.
pub fn Classifier.classify(self, width: Int, shift: Int) -> Pattern {
  crosses_quickly = 2 * (width - 1) <= max_crossing_rows * shift.abs()
  if width <= @max_filled_row and crosses_quickly { return :across }
  if shift == 0 { return :upright }
  if shift.abs() > @max_shift { return :speckle }

  // A diamond is one repeat wide. With room for only half of one, a color goes from edge to edge
  // and back without crossing itself.
  if 3 * width > 2 * @period { :diamonds } else { :zigzag }
}

// A width is only called diamonds if its colors really move sideways in unbroken diagonals.
pub proof fn diamonds_are_real(classifier: Classifier, scarf: Scarf, shift: Int) {
  require classifier.is_for(scarf.yarn), is_shift(scarf, classifier.period, shift)
  require Int.min_value() < shift <= Int.max_value()
  claim if classifier.classify(scarf.width, shift) is :diamonds { has_diagonals(scarf, shift) }

  if classifier.classify(scarf.width, shift) is :diamonds {
    long_bands_draw_diagonals(scarf, classifier.period, shift)
  }
}

// Returns whether at least one stitch in `one_in` counts, whichever color is taken for the
// background and left out. Otherwise one long color would hide that the rest are only flecks.
fn stands_out(bands: [Band], one_in: Int, counted_stitches: fn(Int) -> Int) -> Bool {
  claim if result {
    every background in bands {
      if any band in bands { band.color != background.color } {
        any band in bands {
          band.color != background.color
            and one_in * counted_stitches(band.length()) >= band.length()
        }
      }
    }
  }

  var surplus_by_color = Map<u32, Int>(), surplus = 0
  for done, band in bands {
    invariant every earlier in bands[..done] { surplus_by_color.has(earlier.color.rgba) }
    invariant every background: Color {
      if every earlier in bands[..done] {
        earlier.color == background
          or one_in * counted_stitches(earlier.length()) < earlier.length()
      } {
        surplus - (surplus_by_color.get(background.rgba) else 0)
          <= if any earlier in bands[..done] { earlier.color != background } { -1 } else { 0 }
      }
    }

    extra = one_in * counted_stitches(band.length()) - band.length()
    surplus_by_color.get_or_insert(band.color.rgba, 0) += extra
    surplus += extra
  }

  surplus_by_color.all((_, background) => surplus - background >= 0)
}

// Returns the largest number from 1 up that's accepted, or 0. Every smaller one has to be too.
fn largest(limit: Int, accepts: fn(Int) -> Bool) -> Int {
  claim result == 0 or (1 <= result <= limit and accepts(result))

  limit.partition_point(below => accepts(below + 1))
}
