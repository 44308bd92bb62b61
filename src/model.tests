// Plain models of the yarn, the scarf and the rules in NOTES.md, which count stitches one at a
// time. They call none of the code that they check.
import colors { Color }
import random
import ./pattern { Pattern }
import ./samples { Dye, Sample }
import ./scarf { Stitch }
import ./turns { Turns }

// Returns at least `size` stitches, pulled off the ball one at a time.
pub fn unwind(sample: Sample, size: Int) -> List<Dye> {
  var strand = List<Dye>()
  while strand.size < size {
    for (dye, stitches) in sample.runs() {
      for _ in 0..stitches { strand.push(dye) }
    }
  }

  strand
}

// Returns the yarn that some rows use, each with the turn after it.
pub fn yarn_for(width: Int, turns: Turns, rows: Int) -> Int {
  rows * width + rows.ceil_div(2) * turns.first + rows / 2 * turns.second
}

// Makes a scarf with a hook that moves one stitch at a time, and turns at each edge.
pub fn crochet(strand: [Dye], width: Int, turns: Turns, rows: Int) -> List<List<Color>> {
  var chart = List<List<Color>>(), used = 0, is_returning = false
  for _ in 0..rows {
    var row = List<Color>()
    for _ in 0..width {
      row.insert(if is_returning { 0 } else { row.size }, strand[used].color)
      used += 1
    }

    chart.push(row)
    used += if is_returning { turns.second } else { turns.first }
    is_returning = not is_returning
  }

  chart
}

// Returns the first shift at which a long scarf matches itself.
pub fn plain_repeat(sample: Sample, width: Int, turns: Turns, stitch: Stitch) -> Int {
  height = 4 * sample.size()
  chart = crochet(unwind(sample, yarn_for(width, turns, height)), width, turns, height)
  step = if stitch is :moss { 2 } else { 1 }
  var shift = step
  while chart[shift..] != chart[..height - shift] { shift += step }
  shift
}

// A stitch, with the length of its band and how many stitches of that band come before it.
data BandStitch { dye: Dye, band_length: Int, offset: Int }

// The stitches of the yarn's shortest repeat.
pub type PlainYarn { stitches: List<BandStitch> }

pub fn PlainYarn.new(sample: Sample) -> PlainYarn {
  strand = unwind(sample, 3 * sample.size())
  var period = 1
  while strand[period..] != strand[..strand.size - period] { period += 1 }

  var stitches = List<BandStitch>()
  for band in strand.chunks_by(dye => dye) {
    for offset, dye in band {
      stitches.push(BandStitch { dye, band_length: band.size, offset })
    }
  }

  // The bands at either end may have been cut short.
  PlainYarn { stitches: copy stitches[sample.size()..sample.size() + period] }
}

// Returns the shortest move that accounts for two rows, going forward if there's a tie.
pub fn PlainYarn.shift(self, width: Int, turns: Turns) -> Int {
  var shift = yarn_for(width, turns, 2)
  while (shift - @stitches.size).abs() < shift.abs() { shift -= @stitches.size }
  shift
}

pub fn PlainYarn.pattern(self, width: Int, shift: Int) -> Pattern {
  period = @stitches.size
  if @has_share(2, stitch => stitch.band_length >= width) and 1 + 3 * shift.abs() >= width {
    return :across
  }

  if shift == 0 { return :upright }
  if 2 * period / shift.abs() < 12 { return :speckle }
  if not @has_share(3, stitch => 0 <= stitch.offset + shift < stitch.band_length) {
    return :speckle
  }

  if 3 * width <= 2 * period { :zigzag } else { :diamonds }
}

fn PlainYarn.has_share(self, one_in: Int, counts: fn(BandStitch) -> Bool) -> Bool {
  Dye.all.all(background => {
    rest = @stitches.filter(stitch => stitch.dye != background)
    one_in * rest.count(stitch => counts(stitch)) >= rest.size
  })
}

// A stitch of a trial yarn. Its place is where it would be in the even yarn, counting back from the
// next change of color.
pub data TrialStitch { dye: Dye, place: Int }

// Returns the first stitches of a trial yarn, in which any band but the first may be a stitch off.
pub fn plain_trial(
  sample: Sample,
  seed: Int,
  trial: Int,
  unevenness: Int,
  size: Int,
) -> List<TrialStitch> {
  even = unwind(sample, 1)
  var errors = random.stream(seed, trial / 2), strand = List<TrialStitch>(), start = 0
  while strand.size < size {
    dye = even[start % even.size]
    var end = start
    while even[end % even.size] == dye { end += 1 }

    var length = end - start
    if start > 0 {
      draw = errors.below(200)
      way = if trial % 2 == 0 { 1 } else { -1 }
      if draw < unevenness { length -= way }
      if 199 - draw < unevenness { length += way }
    }

    for place in end - length..end { strand.push(TrialStitch { dye, place }) }
    start = end
  }

  strand
}

// Returns the level that a width survives, and how many of its 65,000 rows stay in pattern.
pub fn plain_tolerance(sample: Sample, width: Int, turns: Turns, seed: Int) -> (Int, Int) {
  dyed = PlainYarn(sample)
  starts = List.filled_by(53, row => yarn_for(width, turns, row))
  planned = dyed.shift(width, turns)
  pattern = dyed.pattern(width, planned)
  safe_shifts = List.filled_by(201, index => index - 100).filter(shift => {
    dyed.pattern(width, shift) == pattern and (pattern is :across or shift.sign() == planned.sign())
  })

  var survives = 0, has_failed = false, total = 0
  for level in [1, 2, 3, 5, 7, 10, 15, 20, 30, 40, 50, 70, 100] {
    var intact = 0
    for trial in 0..100 {
      strand = plain_trial(sample, seed, trial, level, starts[52])
      for row in 2..52 {
        advance = strand[starts[row]].place - strand[starts[row - 2]].place
        if safe_shifts.has(planned + advance - starts[2]) { intact += 1 }
      }
    }

    if intact < 4500 { has_failed = true }
    if not has_failed { survives = level }
    total += intact
  }

  (survives, total)
}
