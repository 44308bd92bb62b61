// What the last stitch of each row should be, and what it is if the work has drifted.
import colors { Color }
import ./bands { band_at }
import ./scarf { Scarf, used_before }
import ./yarn { Yarn }

// A stitch as the crocheter can count it, such as the third of six reds that follow blue.
pub data Reading {
  color: Color,
  number: Int,
  band_length: Int,
  follows: Color?,
  clue: Clue? = none,  // Only where the count can't tell tight from loose.
}

// The color of an earlier stitch, which is none if that would come before the yarn's first.
pub data Clue { stitches_back: Int, color: Color? }

pub data Checkpoint {
  on_track: Reading,
  tight: Reading?,  // She has used one stitch less of yarn, which can't happen in the very first.
  loose: Reading,   // She has used one stitch more.
}

// Whether she has to look further back than the stitch before her last. Tight and loose always look
// back equally far.
pub fn Checkpoint.has_far_clue(self) -> Bool {
  @loose.clue is some(clue) and clue.stitches_back > 1
}

// Tight and loose are two stitches apart, and get a clue if any earlier stitch tells them apart. So
// they only read the same if the yarn repeats every two stitches, and its two colors swap at each.
pub fn Checkpoint.shows_alternating_colors(self) -> Bool { @tight == @loose }

pub fn checkpoint(scarf: Scarf, row: Int) -> Checkpoint {
  require row >= 0

  // Where the row's last stitch should be in the yarn, after the earlier rows and their turns.
  spec planned = used_before(scarf, row) + scarf.width - 1
  claim result.on_track.color == scarf.color_at(row, scarf.last_column(row))
  claim describes(result.on_track, scarf.yarn, planned)
  claim describes(result.loose, scarf.yarn, planned + 1)
  claim if result.tight is some(tight) {
    describes(tight, scarf.yarn, planned - 1)
  } else {
    planned == 0
  }

  // Drift never looks like being on track, and the two kinds only count alike around a lone stitch.
  claim not counts_alike(result.loose, result.on_track)
  claim if result.tight is some(tight) {
    not counts_alike(tight, result.on_track)
      and (result.on_track.band_length == 1 or not counts_alike(tight, result.loose))
  }

  // She's never told that she's on track if she isn't, or that she isn't if she is.
  claim not fits(result.on_track, scarf.yarn, planned - 1)
    and not fits(result.on_track, scarf.yarn, planned + 1)
  claim not fits(result.loose, scarf.yarn, planned)
  claim if result.tight is some(tight) { not fits(tight, scarf.yarn, planned) }

  // She's never told to correct the wrong way, unless both ways come to the same thing.
  claim if result.tight is some(tight) and not alternates(scarf.yarn) {
    not fits(tight, scarf.yarn, planned + 1) and not fits(result.loose, scarf.yarn, planned - 1)
  }

  claim if result.shows_alternating_colors() { alternates(scarf.yarn) }

  position = scarf.position(row, scarf.last_column(row))
  on_track = reading(scarf.yarn, position)
  var loose = reading(scarf.yarn, position + 1)
  if position == 0 { return Checkpoint { on_track, tight: none, loose } }

  var tight = reading(scarf.yarn, position - 1)
  if tight.color == loose.color and tight.number == loose.number {
    prove on_track.band_length == 1
    if nearest_difference(scarf.yarn, position - 1, position + 1) is some(stitches_back) {
      tight.clue = clue(scarf.yarn, position - 1, stitches_back)
      loose.clue = clue(scarf.yarn, position + 1, stitches_back)

      // Each clue is false of the other's stitches.
      prove not fits(tight, scarf.yarn, planned + 1) and not fits(loose, scarf.yarn, planned - 1)
    } else {
      proof alternates_throughout(scarf.yarn, position - 1)
    }
  } else {
    // The counts alone tell them apart.
    proof has_one_count(tight, loose, scarf.yarn, planned + 1)
    proof has_one_count(tight, loose, scarf.yarn, planned - 1)
  }

  Checkpoint { on_track, tight, loose }
}

spec fn counts_alike(a: Reading, b: Reading) -> Bool { a.color == b.color and a.number == b.number }

// The color of a stitch in the endless yarn, or none if that would come before its first.
spec fn made(yarn: Yarn, position: Int) -> Color? {
  if position >= 0 { yarn.sequence[position % yarn.sequence.size] } else { none }
}

// Whether the reading agrees with what she can see, if her last stitch is at this position.
spec fn fits(reading: Reading, yarn: Yarn, last: Int) -> Bool {
  first = last + 1 - reading.number
  reading.number >= 1
    and (every position in first..=last { made(yarn, position) == reading.color })
    and made(yarn, first - 1) != reading.color
    and if reading.clue is some(clue) {
      clue.stitches_back >= 0 and made(yarn, last - clue.stitches_back) == clue.color
    } else {
      true
    }
}

// Whether it's also right about the color before, and about how long this one lasts.
spec fn describes(reading: Reading, yarn: Yarn, last: Int) -> Bool {
  first = last + 1 - reading.number
  end = first + reading.band_length
  fits(reading, yarn, last)
    and reading.follows == made(yarn, first - 1)
    and last < end
    and (every position in last..end { made(yarn, position) == reading.color })
    and made(yarn, end) != reading.color
}

// Whether the yarn is two colors that swap at every stitch.
spec fn alternates(yarn: Yarn) -> Bool {
  every position in 0..yarn.sequence.size { made(yarn, position) == made(yarn, position + 2) }
}

fn reading(yarn: Yarn, position: Int) -> Reading {
  require position >= 0
  claim describes(result, yarn, position) and result.clue is none

  band = band_at(yarn, position)
  Reading {
    color: band.color,
    number: position - band.start + 1,
    band_length: band.length(),
    follows: if band.start > 0 { yarn.color_at(band.start - 1) } else { none },
  }
}

// Returns how far back from two stitches the work first looks different. If it doesn't within a
// whole sequence, the two are at the same place in the colors' repeat.
fn nearest_difference(yarn: Yarn, first: Int, second: Int) -> Int? {
  claim if result is some(back) {
    back >= 0 and made(yarn, first - back) != made(yarn, second - back)
  } else {
    every back in 0..yarn.sequence.size { made(yarn, first - back) == made(yarn, second - back) }
  }

  for stitches_back in 0..yarn.sequence.size {
    if clue(yarn, first, stitches_back) != clue(yarn, second, stitches_back) {
      return stitches_back
    }
  }

  none
}

fn clue(yarn: Yarn, position: Int, stitches_back: Int) -> Clue {
  earlier = position - stitches_back
  Clue { stitches_back, color: if earlier >= 0 { yarn.color_at(earlier) } else { none } }
}

proof fn has_one_count(a: Reading, b: Reading, yarn: Yarn, last: Int) {
  claim if fits(a, yarn, last) and fits(b, yarn, last) { counts_alike(a, b) }
}

// Colors that alternate for a whole sequence do so in every other one too.
proof fn alternates_throughout(yarn: Yarn, last: Int) {
  require last >= 0
  require every back in 0..yarn.sequence.size {
    made(yarn, last - back) == made(yarn, last + 2 - back)
  }

  claim alternates(yarn)

  size = yarn.sequence.size
  prove last >= size - 1 by {
    if last < size - 1 {
      prove made(yarn, last - (last + 1)) == made(yarn, last + 2 - (last + 1))
    }
  }

  prove every position in 0..size { made(yarn, position) == made(yarn, position + 2) } by {
    back = (last - position) % size
    prove made(yarn, last - back) == made(yarn, last + 2 - back)
  }
}
