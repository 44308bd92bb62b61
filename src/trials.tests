import ./model { unwind }
import ./samples { Sample, Width, yarn_of }

fn colors_of(take strand: Strand, stitches: Int) -> List<Color> {
  var seen = List<Color>()
  for _ in 0..stitches {
    seen.push(strand.color)
    strand.work(1)
  }

  seen
}

// Counts the stitches in 2,000 bands that should each last five.
fn errors_seen(seed: Int, trial: Int, unevenness: Percent) -> List<Int> {
  trials = Trials(yarn_of("red:5 blue:5"), seed)
  seen = colors_of(trials.strand(trial, unevenness), 12_100)
  seen.chunks_by(color => color.rgba).map(band => band.size - 5)[1..2001]
}

test "an even tension follows the yarn exactly" (sample: Sample, seed: Int) {
  trials = Trials(sample.yarn(), seed)
  expected = unwind(sample, 200).map(dye => dye.color)
  expect colors_of(trials.strand(0, 0), expected.size) == expected
}

test "the stated share of bands are a stitch off, half of them each way" {
  errors = errors_seen(1, 0, 20)
  expect errors.all(error => error.abs() <= 1)
  for way in [1, -1] { expect 160 <= errors.count(error => error == way) <= 240 }
  expect not errors_seen(1, 0, 100).has(0)
}

test "more unevenness keeps the errors of less" (seed: Int) {
  more = errors_seen(seed, 3, 30)
  for band, error in errors_seen(seed, 3, 10) { expect error == 0 or error == more[band] }
}

test "trials come in opposite pairs, and each pair and each seed has its own errors" {
  expect errors_seen(1, 0, 20) == errors_seen(1, 1, 20).map(error => -error)
  expect errors_seen(1, 0, 20) != errors_seen(1, 2, 20)
  expect errors_seen(1, 0, 20) != errors_seen(2, 0, 20)
}

test "rows of any width meet the same errors" (sample: Sample, width: Width, unevenness: Percent) {
  trials = Trials(sample.yarn(), 1)
  var by_rows = trials.strand(0, unevenness), by_stitches = trials.strand(0, unevenness)
  for _ in 0..20 {
    by_rows.work(width)
    for _ in 0..width { by_stitches.work(1) }
    expect (by_rows.color, by_rows.gained) == (by_stitches.color, by_stitches.gained)
  }
}
