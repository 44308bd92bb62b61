import ./checkpoints { checkpoint }
import ./model { unwind, yarn_for }
import ./samples { Dye, Sample, SmallTurns, Width }

fn count_off(strand: [Dye]) -> List<Stretch> {
  strand.chunks_by(dye => dye).map(same => Stretch { color: same[0].color, stitches: same.size })
}

test "the rows and turns count off the yarn, and each row ends on its checkpoint" (
  sample: Sample,
  width: Width,
  turns: SmallTurns,
) {
  dyed = sample.yarn()
  scarf = Scarf { yarn: dyed, width, turns }
  strand = unwind(sample, yarn_for(width, turns, 10))
  for row in 0..10 {
    piece = strand[yarn_for(width, turns, row)..yarn_for(width, turns, row + 1)]
    written = written_row(scarf, row)
    expect (written.worked, written.turn) == (count_off(piece[..width]), count_off(piece[width..]))

    // A checkpoint also counts any of the color that came before the row.
    reading = checkpoint(scarf, row).on_track
    expect written.worked.last()
      == Stretch { color: reading.color, stitches: min(reading.number, width) }
  }
}
