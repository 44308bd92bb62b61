// A plain model of the rules in NOTES.md, which counts stitches one at a time. It calls none of the
// code that it checks.
import ./helpers { Dye, Sample }
import ./pattern { Pattern }

// A stitch, with the length of its band and how many stitches of that band come before it.
data Stitch { dye: Dye, band_length: Int, offset: Int }

// The stitches of the yarn's shortest repeat.
pub type PlainYarn { stitches: List<Stitch> }

pub fn PlainYarn.new(sample: Sample) -> PlainYarn {
  strand = sample.unwound(3 * sample.size())
  var period = 1
  while strand[period..] != strand[..strand.size - period] { period += 1 }

  var stitches = List<Stitch>()
  for band in strand.chunks_by(dye => dye) {
    for offset, dye in band {
      stitches.push(Stitch { dye, band_length: band.size, offset })
    }
  }

  // The bands at either end may have been cut short.
  PlainYarn { stitches: copy stitches[sample.size()..sample.size() + period] }
}

// Returns the shortest move that accounts for two rows, going forward if there's a tie.
pub fn PlainYarn.shift(self, width: Int, turn: Int) -> Int {
  var shift = 2 * (width + turn)
  while (shift - @stitches.size).abs() < shift.abs() { shift -= @stitches.size }
  shift
}

pub fn PlainYarn.pattern(self, width: Int, shift: Int) -> Pattern {
  period = @stitches.size
  if @has_share(2, stitch => stitch.band_length >= width) { return :across }
  if shift == 0 { return :upright }
  if 2 * period / shift.abs() < 12 { return :speckle }
  if not @has_share(3, stitch => 0 <= stitch.offset + shift < stitch.band_length) {
    return :speckle
  }

  if 3 * width <= 2 * period { :zigzag } else { :diamonds }
}

fn PlainYarn.has_share(self, one_in: Int, counts: fn(Stitch) -> Bool) -> Bool {
  Dye.all.all(background => {
    rest = @stitches.filter(stitch => stitch.dye != background)
    one_in * rest.count(stitch => counts(stitch)) >= rest.size
  })
}
