// What the last stitch of each row should be, and what it is if the work has drifted.
import colors { Color }
import ./bands { band_at }
import ./scarf { Scarf }
import ./yarn { Yarn }

// A stitch as the crocheter can count it, such as the third of six reds that follow blue.
pub data Reading {
  color: Color,
  number: Int,
  band_length: Int,
  follows: Color?,
  clue: Clue? = none,  // Only where the count can't tell tight from loose.
}

// The color of an earlier stitch, which is none if that would come before the yarn's first.
pub data Clue { stitches_back: Int, color: Color? }

pub data Checkpoint {
  on_track: Reading,
  tight: Reading?,  // She has used one stitch less of yarn, which can't happen in the very first.
  loose: Reading,   // She has used one stitch more.
}

pub fn checkpoint(scarf: Scarf, row: Int) -> Checkpoint {
  require row >= 0
  claim result.on_track.color == scarf.color_at(row, scarf.last_column(row))

  // Drift never looks like being on track, and the two kinds only look alike around a lone stitch.
  claim not counts_alike(result.loose, result.on_track)
  claim if result.tight is some(tight) {
    not counts_alike(tight, result.on_track)
      and (result.on_track.band_length == 1 or not counts_alike(tight, result.loose))
  }

  position = scarf.position(row, scarf.last_column(row))
  on_track = reading(scarf.yarn, position)
  var loose = reading(scarf.yarn, position + 1)
  if position == 0 { return Checkpoint { on_track, tight: none, loose } }

  var tight = reading(scarf.yarn, position - 1)
  if tight.color == loose.color
      and tight.number == loose.number
      and nearest_difference(scarf.yarn, position - 1, position + 1) is some(stitches_back) {
    tight.clue = clue(scarf.yarn, position - 1, stitches_back)
    loose.clue = clue(scarf.yarn, position + 1, stitches_back)
  }

  Checkpoint { on_track, tight, loose }
}

spec fn counts_alike(a: Reading, b: Reading) -> Bool { a.color == b.color and a.number == b.number }

fn reading(yarn: Yarn, position: Int) -> Reading {
  require position >= 0

  band = band_at(yarn, position)
  Reading {
    color: band.color,
    number: position - band.start + 1,
    band_length: band.length(),
    follows: if band.start > 0 { yarn.color_at(band.start - 1) } else { none },
  }
}

// Returns how far back from two stitches the work first looks different. If it doesn't within a
// whole sequence, the two are at the same place in the colors' repeat.
fn nearest_difference(yarn: Yarn, first: Int, second: Int) -> Int? {
  for stitches_back in 0..yarn.sequence.size {
    if clue(yarn, first, stitches_back) != clue(yarn, second, stitches_back) {
      return stitches_back
    }
  }

  none
}

fn clue(yarn: Yarn, position: Int, stitches_back: Int) -> Clue {
  earlier = position - stitches_back
  Clue { stitches_back, color: if earlier >= 0 { yarn.color_at(earlier) } else { none } }
}
