// A band is an unbroken length of one color. It differs from a run when neighboring runs share a
// color, as the last and the first may.
import colors { Color }
import ./yarn { Yarn, whole_repeats_apart }

pub data Band { color: Color, start: Int, end: Int }

pub fn Band.length(self) -> Int { @end - @start }

// Whether the yarn is the band's color from its start to its end, and changes color there.
pub spec fn Band.is_in(self, yarn: Yarn) -> Bool {
  0 <= @start < @end
    and (every inside in @start..@end { yarn.endless(inside) == @color })
    and yarn.endless(@end) != @color
}

// Returns the band that has this stitch in it. The first band begins where the yarn does.
pub fn band_at(yarn: Yarn, position: Int) -> Band {
  require position >= 0
  claim 0 <= result.start <= position < result.end
  claim every inside in result.start..result.end { yarn.color_at(inside) == result.color }
  claim result.start == 0 or yarn.color_at(result.start - 1) != result.color
  claim yarn.color_at(result.end) != result.color

  color = yarn.color_at(position)
  var start = position, end = position + 1
  while start > 0 and yarn.color_at(start - 1) == color { start = yarn.run_around(start - 1).0 }

  // This ends because a yarn has at least two colors.
  while yarn.color_at(end) == color { end = yarn.run_around(end).1 }

  Band { color, start, end }
}

// Returns the bands that come round again and again, from the first change of color.
pub fn repeating_bands(yarn: Yarn) -> List<Band> {
  claim every band in result { band.is_in(yarn) }
  claim result.size >= 2 and result[0].color != result[1].color
  claim yarn.repeats_every(result.sum(band => band.end - band.start))

  first_change = band_at(yarn, 0).end
  stop = first_change + period(yarn)

  // The color changes at `stop` too, so the last band ends just there.
  prove yarn.endless(stop) == yarn.endless(first_change)
      and yarn.endless(stop - 1) == yarn.endless(first_change - 1) by {
    whole_repeats_apart(yarn, stop - first_change, first_change, 1)
    whole_repeats_apart(yarn, stop - first_change, first_change - 1, 1)
  }

  var bands = List<Band>(), position = first_change
  while position < stop {
    invariant first_change <= position <= stop
      and yarn.endless(position - 1) != yarn.endless(position)
    invariant bands.sum(band => band.end - band.start) == position - first_change
    invariant every band in bands { band.is_in(yarn) }
    invariant if bands.size == 1 { bands[0].start == first_change and bands[0].end == position }
    invariant if bands.size >= 2 { bands[0].color != bands[1].color }

    band = band_at(yarn, position)
    bands.push(band)
    position = band.end
  }

  bands
}

// Returns the fewest stitches after which the colors repeat, which is less than the sequence's size
// if it was entered more than once.
pub fn period(yarn: Yarn) -> Int {
  claim yarn.repeats_every(result)

  size = yarn.sequence.size
  for stitches in 1..size {
    if size % stitches == 0 and yarn.sequence[stitches..] == yarn.sequence[..size - stitches] {
      prove every position in 0..size {
        yarn.sequence[position] == yarn.sequence[position % stitches]
      } by {
        matches_first_repeat(yarn.sequence, stitches, position)
      }

      return stitches
    }
  }

  size
}

proof fn matches_first_repeat(sequence: [Color], stitches: Int, position: Int) {
  require 1 <= stitches <= sequence.size, 0 <= position < sequence.size
  require sequence[stitches..] == sequence[..sequence.size - stitches]
  claim sequence[position] == sequence[position % stitches]
  decreases position

  if position >= stitches {
    matches_first_repeat(sequence, stitches, position - stitches)
  }
}
