import ./model { unwind, yarn_for }
import ./samples { Dye, Sample, SmallTurns, Width }

// Looks back over the stitches that were made, as the crocheter would.
fn count_back(made: [Dye]) -> (Color, Int, Color?) {
  bands = made.chunks_by(dye => dye)
  current = bands[bands.size - 1]
  (current[0].color, current.size, bands.get(bands.size - 2).map(band => band[0].color))
}

fn seen(reading: Reading) -> (Color, Int, Color?) {
  (reading.color, reading.number, reading.follows)
}

test "a checkpoint matches the work, whether it's right or a stitch off" (
  sample: Sample,
  width: Width,
  turns: SmallTurns,
) {
  dyed = sample.yarn()
  strand = unwind(sample, yarn_for(width, turns, 10) + 1)
  for row in 0..10 {
    used = yarn_for(width, turns, row) + width
    found = checkpoint(Scarf { yarn: dyed, width, turns }, row)
    expect seen(found.on_track) == count_back(strand[..used])
    expect seen(found.loose) == count_back(strand[..used + 1])
    expect found.tight.map(tight => seen(tight))
      == if used > 1 { count_back(strand[..used - 1]) } else { none }
  }
}
