import ./helpers { Sample, SmallTurn, Width, crochet, yarn_of }
import ./yarn { Count }

fn look(colors: Str, width: Count) -> (Pattern, Int) {
  dyed = yarn_of(colors)
  classifier = Classifier(dyed)
  shift = classifier.shift(Scarf { yarn: dyed, width, turn: 1 })
  (classifier.classify(width, shift), shift)
}

// These were judged by eye, from pictures.
test look {
  "red:6 white:6 blue:6", 6          => (:across, -4)
  "red:6 white:6 blue:6", 7          => (:zigzag, -2)
  "red:6 white:6 blue:6", 8          => (:upright, 0)
  "red:6 white:6 blue:6", 12         => (:speckle, 8)
  "red:6 white:6 blue:6", 15         => (:speckle, -4)
  "red:6 white:6 blue:6", 16         => (:diamonds, -2)
  "red:6 white:6 blue:6", 17         => (:upright, 0)
  "red:6 white:6 blue:6", 18         => (:diamonds, 2)
  "red:6 white:6 blue:6", 25         => (:diamonds, -2)
  "red:12 white:10 blue:14", 32      => (:diamonds, -6)
  "red:12 white:10 blue:14", 31      => (:speckle, -8)
  "red:3 white:3 blue:3 green:3", 12 => (:diamonds, 2)
}

test "flecks on a background are only diamonds if they join up" {
  expect look("white:30 red:3", 33) == (:diamonds, 2)
  expect look("white:30 red:3", 34) == (:speckle, 4)
  expect look("white:30 red:3", 10) == (:speckle, -11)
}

test "how the yarn is entered makes no difference" (width: Width) {
  expect look(each("red:6 blue:7 red:6 blue:7", "red:2 blue:7 red:4", "blue:3 blue:4 red:6"), width)
    == look("red:6 blue:7", width)
}

test "the charts of small yarns show what they're said to" (sample: Sample, turn: SmallTurn) {
  dyed = sample.yarn()
  classifier = Classifier(dyed)
  for width in 1..=40 {
    shift = classifier.shift(Scarf { yarn: dyed, width, turn })
    chart = crochet(sample.unwound(8 * (width + turn)), width, turn, 8)

    // The two sets of rows slide in opposite directions, by just the shift.
    for row in 0..6 {
      for column in 0..width {
        from = column + if row % 2 == 0 { shift } else { -shift }
        if 0 <= from < width { expect chart[row + 2][column] == chart[row][from] }
      }
    }

    pattern = classifier.classify(width, shift)
    if pattern is :upright { expect chart[2..] == chart[..6] }
    if pattern is :diamonds {
      expect chart[2..] != chart[..6]

      // At least two colors last longer than the shift, so their diagonals have no gaps.
      strand = sample.unwound(2 * dyed.sequence.size)
      joined = strand.chunks_by(dye => dye).filter(band => band.size > shift.abs())
      expect Set.of(joined.map(band => band[0])).size >= 2
    }
  }
}
