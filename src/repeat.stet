// The vertical repeat: the fewest rows after which a scarf looks the same again.
//
// It can be shorter than the time that the yarn takes to come round. A sequence may repeat within
// itself or read the same both ways, and the stitches that differ may all be hidden in turns.
part repeat_columns

import ./scarf { Scarf, shown, used_before, used_by_two_rows }

// Whether the scarf repeats after this many rows, however long it gets, and after no fewer.
pub spec fn is_exact_repeat(scarf: Scarf, rows: Int) -> Bool {
  rows >= 1
    and (every row: Int {
      if row >= 0 { look_alike(scarf, row, row + rows) }
    })
    and every fewer in 1..rows {
      any row in 0..2 * scarf.yarn.sequence.size { not look_alike(scarf, row, row + fewer) }
    }
}

pub fn vertical_repeat(scarf: Scarf) -> Int {
  claim is_exact_repeat(scarf, result)

  cycle = full_cycle(scarf)
  var rows = 1
  while rows < cycle and not (cycle % rows == 0 and repeats(scarf, rows, cycle)) {
    invariant every fewer in 1..rows { not repeats_within(scarf, fewer, cycle) }

    // Only the cycle's divisors need trying, since any other repeat would leave a shorter one.
    prove not repeats_within(scarf, rows, cycle) by {
      if repeats_within(scarf, rows, cycle) {
        cycle_repeats(scarf, cycle)
        remainder_repeats(scarf, cycle, rows, cycle)
      }
    }

    rows += 1
  }

  prove every row: Int {
    if row >= 0 { look_alike(scarf, row, row + rows) }
  } by {
    repeats_forever(scarf, cycle, rows, row)
  }

  rows
}

// Returns the rows that it takes to start from the same edge, at the same place in the sequence.
fn full_cycle(scarf: Scarf) -> Int {
  claim is_cycle(scarf, result) and result <= 2 * scarf.yarn.sequence.size

  2 * (scarf.yarn.sequence.size / spacing(scarf))
}

// The rows that go one way start at places in the sequence that are this many stitches apart.
fn spacing(scarf: Scarf) -> Int { scarf.yarn.sequence.size.gcd(scarf.round_trip()) }

fn repeats(scarf: Scarf, rows: Int, cycle: Int) -> Bool {
  require rows >= 0
  proved require is_cycle(scarf, cycle)
  claim result == repeats_within(scarf, rows, cycle)

  if scarf.stitch is :moss and rows % 2 == 1 { return false }

  // Any further columns only show what these do, in other rows.
  columns = min(scarf.width, 2 * spacing(scarf))
  for row in 0..cycle {
    if not rows_match(scarf, row, row + rows, columns) { return false }
  }

  proof first_columns_settle_it(scarf, cycle, rows, columns)

  true
}

fn rows_match(scarf: Scarf, first: Int, second: Int, columns: Int) -> Bool {
  require first >= 0, second >= 0, columns <= scarf.width
  claim result == begin_alike(scarf, first, second, columns)

  for column in 0..columns {
    (below, above) = (scarf.color_at(first, column), scarf.color_at(second, column))
    if below != above { return false }
  }

  true
}

// Whether two rows line up, and have the same colors.
spec fn look_alike(scarf: Scarf, first: Int, second: Int) -> Bool {
  if scarf.stitch is :moss and (first % 2 == 0) != (second % 2 == 0) { return false }
  every column in 0..scarf.width { shown(scarf, first, column) == shown(scarf, second, column) }
}

spec fn repeats_within(scarf: Scarf, rows: Int, height: Int) -> Bool {
  every row in 0..height { look_alike(scarf, row, row + rows) }
}

spec fn is_cycle(scarf: Scarf, rows: Int) -> Bool {
  rows > 0 and rows % 2 == 0 and used_before(scarf, rows) % scarf.yarn.sequence.size == 0
}

proof fn comes_round(scarf: Scarf, cycle: Int, row: Int) {
  require is_cycle(scarf, cycle), row >= 0
  claim look_alike(scarf, row, row + cycle)
}

proof fn cycle_repeats(scarf: Scarf, cycle: Int) {
  require is_cycle(scarf, cycle)
  claim repeats_within(scarf, cycle, cycle)
}

// What repeats throughout one cycle repeats in every later one.
proof fn repeats_forever(scarf: Scarf, cycle: Int, rows: Int, row: Int) {
  require is_cycle(scarf, cycle), rows >= 0, repeats_within(scarf, rows, cycle), row >= 0
  claim look_alike(scarf, row, row + rows)
  decreases row

  if row >= cycle {
    repeats_forever(scarf, cycle, rows, row - cycle)
    comes_round(scarf, cycle, row - cycle)
    comes_round(scarf, cycle, row - cycle + rows)
  }
}

// The difference of two repeats is a repeat, and so their remainder is too.
proof fn remainder_repeats(scarf: Scarf, cycle: Int, short: Int, long: Int) {
  require is_cycle(scarf, cycle), short > 0, long >= 0
  require repeats_within(scarf, short, cycle), repeats_within(scarf, long, cycle)
  claim repeats_within(scarf, long % short, cycle)
  decreases long

  if long >= short {
    prove every row in 0..cycle { look_alike(scarf, row, row + (long - short)) } by {
      repeats_forever(scarf, cycle, short, row + (long - short))
    }

    remainder_repeats(scarf, cycle, short, long - short)
  }
}
