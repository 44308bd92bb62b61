import ./model { crochet, plain_tolerance, plain_trial, unwind, yarn_for }
import ./samples { Sample, SmallTurns, Width, turns_of, yarn_of }
import ./turns { Turns }

fn tolerance_of(colors: Str, width: Count) -> Tolerance {
  dyed = yarn_of(colors)
  tolerance(Scarf { yarn: dyed, width, turns: Turns.both(1) }, Classifier(dyed), Trials(dyed, 1))
}

// Two rows of upright stripes have six bands here. They all come out right in 94% of rows at an
// unevenness of 1, and in 89% at 2.
expect tolerance_of("red:6 white:6 blue:6", 17).survives == 1

test "stripes across the scarf survive anything" {
  found = tolerance_of("red:20 blue:20", 10)
  expect (found.survives, found.intact_percent()) == (100, 100.0)
}

test "diamonds survive more if they're far from both stripes and speckle, and if they're narrow" {
  // The shifts are 2, 4 and 6, where 6 is the most for diamonds, and then 4 at twice the width.
  found = [36, 37, 38, 73].map(width => tolerance_of("red:12 white:12 blue:12", width).survives)
  expect found[1] > max(found[0], found[2]) and found[1] > found[3]
}

test "a level only counts if every lower one was survived" {
  expect summarize([4499] + List.filled(12, 5000)).survives == 0
  expect summarize([5000, 4500, 4499] + List.filled(10, 5000)).survives == 2
  expect summarize(List.filled(13, 4500)) == Tolerance { survives: 100, intact_rows: 58_500 }
}

// This works the yarn stitch by stitch, and reads the shift from where the colors change. Bands of
// ten or more allow diamonds up to a shift of 6.
test "intact rows match a count from the stitches" (trial: u8, unevenness: Percent) {
  dyed = yarn_of("red:12 white:10 blue:14")
  (width, lowest, highest) = each((33, -6, -1), (35, 0, 0), (36, 1, 6), (38, 1, 6))
  trials = Trials(dyed, 1)
  var strand = trials.strand(trial, unevenness), seen = List<u32>()
  for _ in 0..54 * (width + 1) {
    seen.push(strand.color.rgba)
    strand.work(1)
  }

  // Where each stitch is in the sequence, counting back from the next change of color.
  var places = List<Int>(), band_end = 0
  for index, band in seen.chunks_by(color => color) {
    band_end += [12, 10, 14][index % 3]
    for left in reverse 1..=band.size { places.push(band_end - left) }
  }

  var expected = 0
  for row in 2..52 {
    shift = places[row * (width + 1)] - places[(row - 2) * (width + 1)] - 72
    if lowest <= shift <= highest { expected += 1 }
  }

  scarf = Scarf { yarn: dyed, width, turns: Turns.both(1) }
  expect count_intact_rows(scarf, Classifier(dyed), trials.strand(trial, unevenness)) == expected
}

test "with no errors, the trial scarf is the planned one" (
  sample: Sample,
  width: Width,
  turns: SmallTurns,
) {
  dyed = sample.yarn()
  expect uneven_chart(Scarf { yarn: dyed, width, turns }, 12, Trials(dyed, 1), 0)
    == crochet(unwind(sample, yarn_for(width, turns, 12)), width, turns, 12)
}

test "with errors, the trial scarf follows its trial yarn stitch for stitch, turns included" (
  sample: Sample,
  width: Width,
  turns: SmallTurns,
  seed: Int,
  unevenness: Percent,
) {
  dyed = sample.yarn()
  strand =
    plain_trial(sample, seed, 0, unevenness, yarn_for(width, turns, 12)).map(stitch => stitch.dye)
  expect uneven_chart(Scarf { yarn: dyed, width, turns }, 12, Trials(dyed, seed), unevenness)
    == crochet(strand, width, turns, 12)
}

test "a tolerance is what the plain trials give, to the row" {
  // These are diamonds each way, upright stripes, a zigzag and a wide scarf, and then three with
  // a turn for each edge. A lone blue can vanish altogether.
  sample = Sample { before: [(:blue, 1)], red: 7, white: 6, after: [(:red, 4)] }
  (width, typed, seed) = each(
    (15, "2", 1),
    (19, "0", -5),
    (8, "1", 2),
    (7, "3", 99),
    (54, "1", 1),
    (17, "0,1", 1),
    (14, "0,9", 3),
    (14, "9,0", 3),
  )
  (dyed, turns) = (sample.yarn(), turns_of(typed))
  found = tolerance(Scarf { yarn: dyed, width, turns }, Classifier(dyed), Trials(dyed, seed))
  expect (found.survives, found.intact_rows) == plain_tolerance(sample, width, turns, seed)
}
