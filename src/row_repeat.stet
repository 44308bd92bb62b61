// How many written rows it takes before the crocheter can go round them again.
//
// The vertical repeat is usually enough, but it only counts what shows. Rows that look alike may be
// worked in opposite directions, or be followed by different turns.
import ./bands { period }
import ./listing { Listing }
import ./repeat { vertical_repeat }
import ./scarf { Scarf }
import ./yarn { Count }

pub fn shorten_rows(scarf: Scarf, rows: Count) -> Listing {
  repeat = vertical_repeat(scarf)
  if rows <= repeat { return Listing.whole(rows) }

  round = yarn_repeat(scarf, repeat)
  is_enough = round == repeat or can_go_round(scarf, repeat, rows)
  Listing { rows, listed: if is_enough { repeat } else { min(round, rows) } }
}

// Returns the rows in the fewest repeats that bring the yarn and the turns back to where they
// began.
pub fn yarn_repeat(scarf: Scarf, repeat: Int) -> Int {
  require repeat >= 1

  stitches = period(scarf.yarn)
  var rows = repeat
  while scarf.start(rows) % stitches != 0 or scarf.turns.after(rows) != scarf.turns.first {
    rows += repeat
  }

  rows
}

// Even if the yarn or the turns haven't come round, the scarf may end before that matters. If it
// does matter, this finds out within one sequence of the yarn.
fn can_go_round(scarf: Scarf, listed: Count, rows: Count) -> Bool {
  for row in listed..rows {
    if not is_worked_like(scarf, row, row % listed, row < rows - 1) { return false }
  }

  true
}

fn is_worked_like(scarf: Scarf, row: Size, earlier: Size, has_turn: Bool) -> Bool {
  if has_turn and scarf.stride(row) != scarf.stride(earlier) { return false }
  (start, earlier_start) = (scarf.start(row), scarf.start(earlier))
  stitches = if has_turn { scarf.stride(row) } else { scarf.width }
  for done in 0..stitches {
    if scarf.yarn.color_at(start + done) != scarf.yarn.color_at(earlier_start + done) {
      return false
    }
  }

  true
}
