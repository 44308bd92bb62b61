import ./helpers { Sample, SmallTurns, Width, plain_repeat, yarn_of }
import ./turns { Turn, Turns }
import ./yarn { Count }

fn repeat_of(colors: Str, width: Count, turn: Turn) -> Int {
  dyed = yarn_of(colors)
  vertical_repeat(Scarf { yarn: dyed, width, turns: Turns.both(turn) })
}

test repeat_of {
  "red:6 white:6 blue:6", 16, 1     => 18
  "red:6 white:6 blue:6", 17, 1     => 2
  "red:3 blue:2 red:3 blue:2", 6, 0 => 10  // The sequence was entered twice.
  "red:2 blue:3 red:2", 7, 0        => 1   // Each row reads the same both ways.
  "red:4 blue:1", 4, 1              => 1   // The blue is always spent on the turn.
  "red:2 blue:1", 1, 0              => 3   // A row of one stitch has no direction.
  "red:499991 blue:499992", 1000, 1 => 1_999_966
}

test "it's the first shift at which a long scarf matches itself" (
  sample: Sample,
  width: Width,
  turns: SmallTurns,
) {
  dyed = sample.yarn()
  expect vertical_repeat(Scarf { yarn: dyed, width, turns }) == plain_repeat(sample, width, turns)
}
