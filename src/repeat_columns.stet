// Proves that a wide scarf repeats if its first few columns do.
part of repeat

spec fn begin_alike(scarf: Scarf, first: Int, second: Int, columns: Int) -> Bool {
  every column in 0..columns { shown(scarf, first, column) == shown(scarf, second, column) }
}

// Whether going up `jump` rows keeps the direction, and goes `step` stitches along the sequence.
spec fn is_jump(scarf: Scarf, jump: Int, step: Int) -> Bool {
  jump % 2 == 0 and (used_before(scarf, jump) - step) % scarf.yarn.sequence.size == 0
}

proof fn first_columns_settle_it(scarf: Scarf, cycle: Int, rows: Int, columns: Int) {
  require is_cycle(scarf, cycle), columns == min(scarf.width, 2 * spacing(scarf))
  require scarf.stitch is :plain or rows % 2 == 0
  require every row in 0..cycle { begin_alike(scarf, row, row + rows, columns) }
  claim repeats_within(scarf, rows, cycle)

  if columns < scarf.width {
    // Some jump goes no further along the sequence than the spacing.
    (size, pair) = (scarf.yarn.sequence.size, used_by_two_rows(scarf))
    found = bezout(size, pair)
    prove found.divisor <= spacing(scarf)
    prove every row in 0..cycle {
      every column in 0..scarf.width {
        shown(scarf, row, column) == shown(scarf, row + rows, column)
      }
    } by {
      stitch_repeats(scarf, cycle, rows, 2 * found.times_b, found.divisor, row, column)
    }
  }
}

proof fn stitch_repeats(
  scarf: Scarf,
  cycle: Int,
  rows: Int,
  jump: Int,
  step: Int,
  row: Int,
  column: Int,
) {
  require is_cycle(scarf, cycle), is_jump(scarf, jump, step), step > 0, column >= 0
  require every early in 0..cycle { begin_alike(scarf, early, early + rows, 2 * step) }
  claim shown(scarf, row, column) == shown(scarf, row + rows, column)
  decreases column

  if column < 2 * step {
    early = row.floor_mod(cycle)
    jump_moves(scarf, row - early, 0, early, column)
    jump_moves(scarf, row - early, 0, early + rows, column)
  } else {
    // Both stitches also show one step nearer the edge. If their rows go opposite ways, one is a
    // jump up and the other a jump down, and the column two steps back links the two.
    stitch_repeats(scarf, cycle, rows, jump, step, row + jump, column - step)
    stitch_repeats(scarf, cycle, rows, jump, step, row - jump, column - step)
    stitch_repeats(scarf, cycle, rows, jump, step, row, column - 2 * step)
    jump_moves(scarf, jump, step, row, column - step)
    jump_moves(scarf, jump, step, row + rows, column - step)
    jump_moves(scarf, -jump, -step, row, column - step)
    jump_moves(scarf, -jump, -step, row + rows, column - step)
  }
}

proof fn jump_moves(scarf: Scarf, jump: Int, step: Int, row: Int, column: Int) {
  require is_jump(scarf, jump, step)
  claim shown(scarf, row + jump, column)
    == shown(scarf, row, column + if row % 2 == 0 { step } else { -step })
}

spec data Bezout { divisor: Int, times_a: Int, times_b: Int }

// Writes a common divisor of two numbers as a sum of their multiples, by Euclid's algorithm.
spec fn bezout(a: Int, b: Int) -> Bezout {
  require a > 0, b >= 0
  claim result.divisor > 0 and a % result.divisor == 0 and b % result.divisor == 0
  claim result.divisor == result.times_a * a + result.times_b * b
  decreases b

  if b == 0 { return Bezout { divisor: a, times_a: 1, times_b: 0 } }
  rest = bezout(b, a % b)
  Bezout { ..rest, times_a: rest.times_b, times_b: rest.times_a - a / b * rest.times_b }
}
