import ./model { PlainYarn, crochet, unwind, yarn_for }
import ./samples { Sample, SmallTurns, Width, yarn_of }
import ./turns { Turns }
import ./yarn { Count }

fn look(colors: Str, width: Count) -> (Pattern, Int) {
  dyed = yarn_of(colors)
  classifier = Classifier(dyed)
  scarf = Scarf { yarn: dyed, width, turns: Turns.both(1) }
  (classifier.pattern_of(scarf), classifier.shift(scarf))
}

// These were judged by eye, from pictures.
test look {
  "red:6 white:6 blue:6", 6          => (:across, -4)
  "red:6 white:6 blue:6", 7          => (:zigzag, -2)
  "red:6 white:6 blue:6", 8          => (:upright, 0)
  "red:6 white:6 blue:6", 12         => (:speckle, 8)
  "red:6 white:6 blue:6", 15         => (:speckle, -4)
  "red:6 white:6 blue:6", 16         => (:diamonds, -2)
  "red:6 white:6 blue:6", 17         => (:upright, 0)
  "red:6 white:6 blue:6", 18         => (:diamonds, 2)
  "red:6 white:6 blue:6", 25         => (:diamonds, -2)
  "red:12 white:10 blue:14", 32      => (:diamonds, -6)
  "red:12 white:10 blue:14", 31      => (:speckle, -8)
  "red:3 white:3 blue:3 green:3", 12 => (:diamonds, 2)
}

fn pattern_at(colors: Str, width: Int, shift: Int) -> Pattern {
  Classifier(yarn_of(colors)).classify(width, shift)
}

// Each limit in NOTES.md is tried exactly on it, and just past it.
test pattern_at {
  // The bands are just a row long, and then a stitch shorter.
  "red:10 blue:10", 10, 8                     => :across
  "red:10 blue:10", 11, 8                     => :speckle

  // Leaving out red, 100 of 200 stitches are in bands that fill a row, and then 100 of 201.
  "red:100 white:100 blue:50 tan:50", 100, 99 => :across
  "red:100 white:100 blue:50 tan:51", 100, 99 => :speckle

  // In six rows, a color just gets from one edge to the other, and then falls a stitch short.
  "red:99 blue:99", 31, 10                    => :across
  "red:99 blue:99", 31, -10                   => :across
  "red:99 blue:99", 32, 10                    => :zigzag
  "red:99 blue:99", 32, -10                   => :zigzag
  "red:10 blue:10", 10, 0                     => :upright
  "red:10 blue:10", 11, 0                     => :upright

  // The smallest shift isn't upright.
  "red:6 blue:7", 13, 1                       => :diamonds
  "red:6 blue:7", 13, -1                      => :diamonds

  // A diamond is 12 rows tall, and then 11.98.
  "red:300 blue:300", 600, 100                => :diamonds
  "red:300 blue:300", 600, -100               => :diamonds
  "red:300 blue:299", 600, 100                => :speckle
  "red:300 blue:299", 600, -100               => :speckle

  // 33 of 99 red stitches lie over their own band, and then 33 of 100.
  "white:900 red:99", 999, 66                 => :diamonds
  "white:900 red:99", 999, -66                => :diamonds
  "white:900 red:100", 999, 67                => :speckle
  "white:900 red:100", 999, -67               => :speckle

  // The width is 200 of a repeat's 300 stitches, and then of 299.
  "red:150 blue:150", 200, 2                  => :zigzag
  "red:150 blue:149", 200, 2                  => :diamonds
}

test "every width and shift gets the pattern that the rules give" (sample: Sample) {
  (classifier, model) = (Classifier(sample.yarn()), PlainYarn(sample))
  for width in 1..=40 {
    for shift in -10..=10 {
      expect classifier.classify(width, shift) == model.pattern(width, shift)
    }
  }
}

test "the shift is the shortest move" (sample: Sample, width: Width, turns: SmallTurns) {
  dyed = sample.yarn()
  expect Classifier(dyed).shift(Scarf { yarn: dyed, width, turns })
    == PlainYarn(sample).shift(width, turns)
}

test "flecks on a background are only diamonds if they join up" {
  expect look("white:30 red:3", 33) == (:diamonds, 2)
  expect look("white:30 red:3", 34) == (:speckle, 4)
  expect look("white:30 red:3", 10) == (:speckle, -11)
}

test "how the yarn is entered makes no difference" (width: Width) {
  expect look(each("red:6 blue:7 red:6 blue:7", "red:2 blue:7 red:4", "blue:3 blue:4 red:6"), width)
    == look("red:6 blue:7", width)
}

test "the charts of small yarns show what they're said to" (sample: Sample, turns: SmallTurns) {
  dyed = sample.yarn()
  classifier = Classifier(dyed)
  for width in 1..=40 {
    shift = classifier.shift(Scarf { yarn: dyed, width, turns })
    chart = crochet(unwind(sample, yarn_for(width, turns, 8)), width, turns, 8)

    // The two sets of rows slide in opposite directions, by just the shift.
    for row in 0..6 {
      for column in 0..width {
        from = column + if row % 2 == 0 { shift } else { -shift }
        if 0 <= from < width { expect chart[row + 2][column] == chart[row][from] }
      }
    }

    pattern = classifier.classify(width, shift)
    if pattern is :upright { expect chart[2..] == chart[..6] }
    if pattern is :diamonds {
      expect chart[2..] != chart[..6]

      // At least two colors last longer than the shift, so their diagonals have no gaps.
      strand = unwind(sample, 2 * dyed.sequence.size)
      joined = strand.chunks_by(dye => dye).filter(band => band.size > shift.abs())
      expect Set.of(joined.map(band => band[0])).size >= 2
    }
  }
}
