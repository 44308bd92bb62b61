import ./samples { Sample, SmallTurns, Width, yarn_of }

fn findings_of(colors: Str, narrowest: Count, widest: Count) -> List<Finding> {
  dyed = yarn_of(colors)
  survey(dyed, Widths { narrowest, widest }, Turns.both(1), :plain, Trials(dyed, 1))
}

test "diamonds come first, then stripes, and then speckle from the narrowest" {
  widths = findings_of("red:6 white:6 blue:6", 14, 19).map(finding => finding.width)
  expect widths[..2].sorted() == [16, 18]
  expect widths[2..] == [17, 14, 15, 19]
}

test "a width's result doesn't depend on the others in the range" {
  for finding in findings_of("red:12 white:10 blue:14", 33, 37) {
    expect findings_of("red:12 white:10 blue:14", finding.width, finding.width) == [finding]
  }
}

test "moss changes nothing but the repeat" (sample: Sample, narrowest: Width, turns: SmallTurns) {
  (dyed, widths) = (sample.yarn(), Widths { narrowest, widest: narrowest + 2 })
  trials = Trials(dyed, 1)
  expected = survey(dyed, widths, turns, :plain, trials).map(plain => {
    Finding { ..plain, repeat: if plain.repeat % 2 == 0 { plain.repeat } else { 2 * plain.repeat } }
  })

  expect survey(dyed, widths, turns, :moss, trials) == expected
}
