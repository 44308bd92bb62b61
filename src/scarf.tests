import ./helpers { Dye, Sample, SmallTurn, Width, crochet, yarn_of }

fn letters(scarf: Scarf, rows: Count) -> List<Text> {
  scarf.chart(rows)
    .map(row => row.map(color => if color == Dye.red.color { "r" } else { "." }).join(""))
}

test "rows go back and forth, and a turn uses up yarn" {
  dyed = yarn_of("red:2 white:3")
  expect letters(Scarf { yarn: dyed, width: 4, turn: 0 }, 3) == ["rr..", ".rr.", "..rr"]
  expect letters(Scarf { yarn: dyed, width: 4, turn: 1 }, 3) == ["rr..", "..rr", "rr.."]
  expect letters(Scarf { yarn: dyed, width: 4, turn: 2 }, 3) == ["rr..", "...r", "...r"]
}

test "the chart is what a hook would make" (sample: Sample, width: Width, turn: SmallTurn) {
  dyed = sample.yarn()
  expect Scarf { yarn: dyed, width, turn }.chart(12)
    == crochet(sample.unwound(12 * (width + turn)), width, turn, 12)
}
