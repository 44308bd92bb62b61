// Measures how much uneven tension a pattern survives.
//
// An old error only moves the whole pattern, so a row is judged by the errors between it and the
// row two below, which change its shift.
import colors { Color }
import ./pattern { Classifier }
import ./scarf { Scarf, used_before }
import ./trials { Percent, Strand, TrialYarn, Trials, shows_its_yarn }
import ./yarn { Count }

const levels: List<Percent> = [1, 2, 3, 5, 7, 10, 15, 20, 30, 40, 50, 70, 100]
const trials_per_level = 100
const rows_per_trial = 50
const rows_per_level = trials_per_level * rows_per_trial

pub data Tolerance {
  survives: Percent,  // Nine rows in ten were intact at this level, and at every lower one.
  intact_rows: Int,   // At all of the levels together.
}

pub fn Tolerance.intact_percent(self) -> F64 {
  100.0 * F64(@intact_rows) / F64(levels.size * rows_per_level)
}

pub fn tolerance(scarf: Scarf, classifier: Classifier, trials: Trials) -> Tolerance {
  // Whatever the width, it takes each trial's yarn at each level in turn, and works it from the
  // start.
  claim count_intact_rows.calls.size == levels.size * trials_per_level
  claim before count_intact_rows(worked, _, strand) {
    done = count_intact_rows.calls.size
    worked == scarf
      and done < levels.size * trials_per_level
      and strand.is_at(
        TrialYarn {
          trials,
          trial: done % trials_per_level,
          unevenness: levels[done / trials_per_level],
        },
        0,
      )
  }

  summarize(levels.map(level => {
    var intact = 0
    for trial in 0..trials_per_level {
      intact += count_intact_rows(scarf, classifier, trials.strand(trial, level))
    }

    intact
  }))
}

fn summarize(intact_by_level: [Int]) -> Tolerance {
  passed = intact_by_level.find_where(intact => 10 * intact < 9 * rows_per_level) else levels.size
  Tolerance {
    survives: if passed == 0 { 0 } else { levels[passed - 1] },
    intact_rows: intact_by_level.sum(),
  }
}

fn count_intact_rows(scarf: Scarf, classifier: Classifier, take strand: Strand) -> Int {
  planned = classifier.shift(scarf)
  var gained_two_below = strand.gained, intact = 0
  strand.work(scarf.stride(0))
  var gained_below = strand.gained
  for row in 1..=rows_per_trial {
    strand.work(scarf.stride(row))

    // An extra stitch in a band leaves the work one stitch less far along the sequence.
    actual = planned - (strand.gained - gained_two_below)
    if keeps_pattern(classifier, scarf.width, planned, actual) { intact += 1 }
    gained_two_below = gained_below
    gained_below = strand.gained
  }

  intact
}

// Diagonals that turn back spoil a pattern as much as ones that stall or break up. Stripes across
// the scarf have no direction to lose.
fn keeps_pattern(classifier: Classifier, width: Int, planned: Int, actual: Int) -> Bool {
  pattern = classifier.classify(width, planned)
  classifier.classify(width, actual) == pattern
    and (pattern is :across or actual.sign() == planned.sign())
}

// Returns the colors of the first trial scarf, laid out like `Scarf.chart`.
pub fn uneven_chart(
  scarf: Scarf,
  rows: Count,
  trials: Trials,
  unevenness: Percent,
) -> List<List<Color>> {
  spec yarn = TrialYarn { trials, trial: 0, unevenness }
  claim result.size == rows
  claim every row, stitches in result { is_row_of(stitches, yarn, scarf, row) }

  var strand = trials.strand(0, unevenness), chart = List<List<Color>>()
  for row in 0..rows {
    // Each earlier row has used its width and its turn.
    invariant strand.is_at(yarn, used_before(scarf, row))

    spec start = used_before(scarf, row)
    var stitches = List<Color>()
    for worked in 0..scarf.width {
      invariant stitches.size == worked
        and every at, color in stitches { yarn.has_color(start + at, color) }

      proof shows_its_yarn(strand, yarn, start + worked)
      stitches.push(strand.color)
      strand.work(1)
    }

    if row % 2 == 1 { stitches.reverse() }
    chart.push(stitches)
    strand.work(scarf.turns.after(row))
  }

  chart
}

// Whether the stitches are the ones that this row takes from the yarn, after the earlier rows and
// their turns.
spec fn is_row_of(stitches: [Color], yarn: TrialYarn, scarf: Scarf, row: Int) -> Bool {
  stitches.size == scarf.width and every column, color in stitches {
    worked = if row % 2 == 0 { column } else { scarf.width - 1 - column }
    yarn.has_color(used_before(scarf, row) + worked, color)
  }
}
