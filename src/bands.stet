// A band is an unbroken length of one color. It differs from a run when neighboring runs share a
// color, as the last and the first may.
import colors { Color }
import ./yarn { Yarn }

pub data Band { color: Color, start: Int, end: Int }

pub fn Band.length(self) -> Int { @end - @start }

// Returns the band that has this stitch in it. The first band begins where the yarn does.
pub fn band_at(yarn: Yarn, position: Int) -> Band {
  require position >= 0
  claim 0 <= result.start <= position < result.end
  claim every inside in result.start..result.end { yarn.color_at(inside) == result.color }
  claim result.start == 0 or yarn.color_at(result.start - 1) != result.color
  claim yarn.color_at(result.end) != result.color

  color = yarn.color_at(position)
  var start = position, end = position + 1
  while start > 0 and yarn.color_at(start - 1) == color { start -= 1 }

  // This ends because a yarn has at least two colors.
  while yarn.color_at(end) == color { end += 1 }

  Band { color, start, end }
}

// Returns the bands that come round again and again, from the first change of color.
pub fn repeating_bands(yarn: Yarn) -> List<Band> {
  first_change = band_at(yarn, 0).end
  stop = first_change + period(yarn)
  var bands = List<Band>(), position = first_change
  while position < stop {
    band = band_at(yarn, position)
    bands.push(band)
    position = band.end
  }

  bands
}

// Returns the fewest stitches after which the colors repeat, which is less than the sequence's size
// if it was entered more than once.
fn period(yarn: Yarn) -> Int {
  size = yarn.sequence.size
  for stitches in 1..size {
    if size % stitches == 0 and yarn.sequence[stitches..] == yarn.sequence[..size - stitches] {
      return stitches
    }
  }

  size
}
