import ./model { crochet, unwind, yarn_for }
import ./samples { Dye, Sample, SmallTurns, Width, turns_of, yarn_of }

fn letters(scarf: Scarf, rows: Count) -> List<Text> {
  scarf.chart(rows)
    .map(row => row.map(color => if color == Dye.red.color { "r" } else { "." }).join(""))
}

test "rows go back and forth, and a turn uses up yarn" {
  dyed = yarn_of("red:2 white:3")
  expect letters(Scarf { yarn: dyed, width: 4, turns: Turns.both(0) }, 3)
    == ["rr..", ".rr.", "..rr"]
  expect letters(Scarf { yarn: dyed, width: 4, turns: Turns.both(1) }, 3)
    == ["rr..", "..rr", "rr.."]
  expect letters(Scarf { yarn: dyed, width: 4, turns: Turns.both(2) }, 3)
    == ["rr..", "...r", "...r"]
}

test "each edge has its own turn" {
  dyed = yarn_of("red:2 white:3")
  expect letters(Scarf { yarn: dyed, width: 4, turns: turns_of("0,1") }, 4)
    == ["rr..", ".rr.", ".rr.", "rr.."]
  expect letters(Scarf { yarn: dyed, width: 4, turns: turns_of("1,0") }, 4)
    == ["rr..", "..rr", ".rr.", ".rr."]
}

test "the chart is what a hook would make" (sample: Sample, width: Width, turns: SmallTurns) {
  dyed = sample.yarn()
  expect Scarf { yarn: dyed, width, turns }.chart(12)
    == crochet(unwind(sample, yarn_for(width, turns, 12)), width, turns, 12)
}
