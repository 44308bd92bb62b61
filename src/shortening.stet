// Chooses how much of a scarf each sheet lists, which is all of it unless she asks for one repeat.
//
// The vertical repeat is usually enough, but it only counts what shows. Rows that look alike may be
// worked in opposite directions, or be followed by different turns. So each list is checked, and
// goes on until the yarn comes round if one repeat won't do.
//
// Written rows are compared by their yarn. They say all that's in it and nothing else, and their
// text may not fit in memory. Checkpoints are compared by their text, which is short. It leaves out
// most of a row's yarn and may look back before the row, so that yarn can't settle whether two
// checkpoints read alike.
import ./bands { period }
import ./listing { Extent, Listing }
import ./repeat { vertical_repeat }
import ./scarf { Scarf, used_before }
import ./yarn { Count, max_count, whole_repeats_apart }

pub fn listing_for_rows(scarf: Scarf, extent: Extent) -> Listing {
  // Going round uses the yarn just as the full list does, and takes one repeat wherever that will
  // do.
  spec reported = vertical_repeat(scarf)
  claim result.rows == extent.rows and result.back_to == 0
  claim goes_round(scarf, result.listed, extent.rows)
  claim if not extent.one_repeat { result.listed == extent.rows }
  claim if extent.one_repeat and goes_round(scarf, reported, extent.rows) {
    result.listed == min(reported, extent.rows)
  }

  rows = extent.rows
  if not extent.one_repeat { return Listing.whole(rows) }

  repeat = vertical_repeat(scarf)
  if rows <= repeat { return Listing.whole(rows) }

  round = yarn_repeat(scarf, repeat)
  is_enough = round == repeat or can_go_round(scarf, repeat, rows)
  Listing { rows, listed: if is_enough { repeat } else { min(round, rows) } }
}

// The first few rows may be left out of the round. They can end in the yarn's first band, which
// follows no color and may be shorter than it is later.
pub fn listing_for_checkpoints(scarf: Scarf, extent: Extent, readings: [List<Text>]) -> Listing {
  require readings.size == extent.rows

  // Going round gives each row its own checkpoint, and takes one repeat wherever that will do.
  spec reported = vertical_repeat(scarf)
  claim result.gives(readings)
  claim if not extent.one_repeat { result.listed == extent.rows }
  claim if extent.one_repeat
      and (every row in reported..readings.size { readings[row] == readings[row - reported] }) {
    result.back_to == 0 and result.listed == min(reported, readings.size)
  }

  if not extent.one_repeat { return Listing.whole(extent.rows) }

  repeat = vertical_repeat(scarf)
  usual = Listing.of_lines(readings, repeat)
  if usual.back_to == 0 { usual } else { Listing.of_lines(readings, yarn_repeat(scarf, repeat)) }
}

// Returns the rows in the fewest repeats that bring the yarn and the turns back to where they
// began.
fn yarn_repeat(scarf: Scarf, repeat: Int) -> Int {
  require repeat >= 1
  claim result >= repeat
  claim every row in 0..max_count { uses_same_yarn(scarf, row, row % result, true) }

  stitches = period(scarf.yarn)
  var rows = repeat
  while scarf.start(rows) % stitches != 0 or scarf.turns.after(rows) != scarf.turns.first {
    rows += repeat
  }

  prove every row in 0..max_count { uses_same_yarn(scarf, row, row % rows, true) } by {
    going_round_uses_same_yarn(scarf, stitches, rows, row)
  }

  rows
}

// Even if the yarn or the turns haven't come round, the scarf may end before that matters. If it
// does matter, this finds out within one sequence of the yarn.
fn can_go_round(scarf: Scarf, listed: Count, rows: Count) -> Bool {
  claim result == goes_round(scarf, listed, rows)

  for row in listed..rows {
    if not is_worked_like(scarf, row, row % listed, row < rows - 1) { return false }
  }

  true
}

fn is_worked_like(scarf: Scarf, row: Size, earlier: Size, has_turn: Bool) -> Bool {
  claim result == uses_same_yarn(scarf, row, earlier, has_turn)

  if has_turn and scarf.stride(row) != scarf.stride(earlier) { return false }
  (start, earlier_start) = (scarf.start(row), scarf.start(earlier))
  stitches = if has_turn { scarf.stride(row) } else { scarf.width }
  for done in 0..stitches {
    if scarf.yarn.color_at(start + done) != scarf.yarn.color_at(earlier_start + done) {
      prove scarf.yarn.endless(start + done) != scarf.yarn.endless(earlier_start + done)
      return false
    }
  }

  true
}

// Whether the listed rows, over and over, make the rest of the scarf, which ends without a turn.
spec fn goes_round(scarf: Scarf, listed: Int, rows: Int) -> Bool {
  listed >= 1
    and every row in listed..rows { uses_same_yarn(scarf, row, row % listed, row < rows - 1) }
}

// Whether two rows take as much yarn as each other, with the same colors in the same order.
spec fn uses_same_yarn(scarf: Scarf, row: Int, other: Int, has_turn: Bool) -> Bool {
  (start, other_start) = (used_before(scarf, row), used_before(scarf, other))
  stitches = if has_turn { used_before(scarf, row + 1) - start } else { scarf.width }
  (not has_turn or other_start + stitches == used_before(scarf, other + 1))
    and every done in 0..stitches {
      scarf.yarn.endless(start + done) == scarf.yarn.endless(other_start + done)
    }
}

proof fn going_round_uses_same_yarn(scarf: Scarf, stitches: Int, round: Int, row: Int) {
  require scarf.yarn.repeats_every(stitches), round >= 1, row >= 0
  require used_before(scarf, round) % stitches == 0
  require round % 2 == 0 or scarf.turns.first == scarf.turns.second
  claim uses_same_yarn(scarf, row, row % round, true)
  decreases row

  if row >= round {
    // A round earlier, the yarn was a whole number of its repeats further back.
    going_round_uses_same_yarn(scarf, stitches, round, row - round)
    (earlier, gap) = (used_before(scarf, row - round), used_before(scarf, round))
    prove (row - round) % round == row % round
    prove used_before(scarf, row) == earlier + gap
    prove used_before(scarf, row + 1) == used_before(scarf, row - round + 1) + gap
    prove every done: Int {
      scarf.yarn.endless(earlier + gap + done) == scarf.yarn.endless(earlier + done)
    } by {
      whole_repeats_apart(scarf.yarn, stitches, earlier + done, gap / stitches)
    }
  }
}
