// What the last stitch of each row should be, and what it is if the work has drifted.
import colors { Color }
import ./bands { band_at }
import ./scarf { Scarf }
import ./yarn { Yarn }

// A stitch as the crocheter can count it, such as the third of six reds that follow blue.
pub data Reading { color: Color, number: Int, band_length: Int, follows: Color? }

pub data Checkpoint {
  on_track: Reading,
  tight: Reading?,  // She has used one stitch less of yarn, which can't happen in the very first.
  loose: Reading,   // She has used one stitch more.
}

pub fn checkpoint(scarf: Scarf, row: Int) -> Checkpoint {
  require row >= 0
  claim result.on_track.color == scarf.color_at(row, scarf.last_column(row))

  // Drift never looks like being on track, and the two kinds only look alike around a lone stitch.
  claim not counts_alike(result.loose, result.on_track)
  claim if result.tight is some(tight) {
    not counts_alike(tight, result.on_track)
      and (result.on_track.band_length == 1 or not counts_alike(tight, result.loose))
  }

  position = scarf.position(row, scarf.last_column(row))
  Checkpoint {
    on_track: reading(scarf.yarn, position),
    tight: if position > 0 { reading(scarf.yarn, position - 1) } else { none },
    loose: reading(scarf.yarn, position + 1),
  }
}

spec fn counts_alike(a: Reading, b: Reading) -> Bool { a.color == b.color and a.number == b.number }

fn reading(yarn: Yarn, position: Int) -> Reading {
  require position >= 0

  band = band_at(yarn, position)
  Reading {
    color: band.color,
    number: position - band.start + 1,
    band_length: band.length(),
    follows: if band.start > 0 { yarn.color_at(band.start - 1) } else { none },
  }
}
