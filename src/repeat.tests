import ./model { plain_repeat }
import ./samples { Sample, SmallTurns, Width, with_scarf }
import ./scarf { Stitch }
import ./turns { Turns }
import ./yarn { Count }

fn repeat_of(colors: Str, width: Count, turns: Str) -> Int {
  with_scarf(colors, width, turns, vertical_repeat)
}

test repeat_of {
  "red:6 white:6 blue:6", 16, "1"     => 18
  "red:6 white:6 blue:6", 17, "1"     => 2
  "red:3 blue:2 red:3 blue:2", 6, "0" => 10  // The sequence was entered twice.
  "red:2 blue:3 red:2", 7, "0"        => 1   // Each row reads the same both ways.
  "red:4 blue:1", 4, "1"              => 1   // The blue is always spent on the turn.
  "red:2 blue:1", 1, "0"              => 3   // A row of one stitch has no direction.
  "red:499991 blue:499992", 1000, "1" => 1_999_966
}

test "the repeat is the first shift at which a long scarf matches itself" (
  sample: Sample,
  width: Width,
  turns: SmallTurns,
  stitch: Stitch,
) {
  dyed = sample.yarn()
  expect vertical_repeat(Scarf { yarn: dyed, width, turns, stitch })
    == plain_repeat(sample, width, turns, stitch)
}

// Generated scarves seldom have an odd repeat, which is where moss differs.
test "the repeat is exact for every small scarf, in either stitch and with any two turns" {
  sample = Sample { before: [], red: each(1..=3), white: each(1..=3), after: [] }
  dyed = sample.yarn()
  for width in 1..=7 {
    for first in 0..sample.size() {
      for second in 0..sample.size() {
        turns = Turns { first, second }
        for stitch in Stitch.all {
          expect vertical_repeat(Scarf { yarn: dyed, width, turns, stitch })
            == plain_repeat(sample, width, turns, stitch)
        }
      }
    }
  }
}
