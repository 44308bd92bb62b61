// Tries a yarn at each width, and ranks the results.
import ./diagonals { colors_slide, has_diagonals, has_lasting_edge, slides_by }
import ./pattern { Classifier, Pattern, diamonds_are_real }
import ./repeat { is_exact_repeat, vertical_repeat }
import ./scarf { Scarf, Stitch }
import ./tension { Tolerance, tolerance }
import ./trials { Trials }
import ./turns { Turns }
import ./widths { Widths }
import ./yarn { Count, Yarn }

pub data Finding {
  width: Count,
  pattern: Pattern,
  shift: Int,
  repeat: Int,
  tolerance: Tolerance?,  // Speckle has no pattern to lose, so it isn't tried.
}

// Returns a finding for each width, with the best first.
pub fn survey(
  yarn: Yarn,
  widths: Widths,
  turns: Turns,
  stitch: Stitch,
  trials: Trials,
) -> List<Finding> {
  claim result.size == widths.widest - widths.narrowest + 1
  claim every width in widths.narrowest..=widths.widest {
    any finding in result { finding.width == width }
  }

  claim every finding in result {
    finding
      == examine(Scarf { yarn, width: finding.width, turns, stitch }, Classifier(yarn), trials)
  }

  claim every finding in result {
    is_true_of(finding, Scarf { yarn, width: finding.width, turns, stitch })
  }

  claim every lower in 0..result.size {
    every higher in 0..lower { not is_better(result[lower], result[higher]) }
  }

  classifier = Classifier(yarn)
  findings = List.filled_by(widths.widest - widths.narrowest + 1, index => {
    examine(Scarf { yarn, width: widths.narrowest + index, turns, stitch }, classifier, trials)
  })

  findings.sorted_by(finding => rank_key(finding))
}

spec fn is_true_of(finding: Finding, scarf: Scarf) -> Bool {
  is_exact_repeat(scarf, finding.repeat)
    and slides_by(scarf, finding.shift)
    and (finding.pattern is not :diamonds or has_diagonals(scarf, finding.shift))
    and (finding.pattern is not :across or not has_lasting_edge(scarf, finding.shift))
    and (finding.pattern is :upright) == (finding.shift == 0 and has_lasting_edge(scarf, 0))
}

fn examine(scarf: Scarf, classifier: Classifier, trials: Trials) -> Finding {
  proved require classifier.is_for(scarf.yarn)
  claim result.width == scarf.width and is_true_of(result, scarf)
  claim if result.tolerance is some(measured) {
    result.pattern is not :speckle and measured == tolerance(scarf, classifier, trials)
  } else {
    result.pattern is :speckle
  }

  shift = classifier.shift(scarf)
  proof colors_slide(scarf, classifier.period, shift)
  proof diamonds_are_real(classifier, scarf, shift)
  pattern = classifier.pattern_of(scarf)
  Finding {
    width: scarf.width,
    pattern,
    shift,
    repeat: vertical_repeat(scarf),
    tolerance: if pattern is :speckle { none } else { tolerance(scarf, classifier, trials) },
  }
}

fn rank_key(finding: Finding) -> (Int, Int, Int, Int) {
  (survives, intact_rows) = match finding.tolerance {
    some(tolerance) => (tolerance.survives, tolerance.intact_rows)
    none => (0, 0)
  }

  (Int(finding.pattern.kind), -survives, -intact_rows, finding.width)
}

spec fn is_better(a: Finding, b: Finding) -> Bool {
  // This doesn't use `kind`, so that a slip in that table can't change the claim too.
  if (a.pattern is :diamonds) != (b.pattern is :diamonds) { return a.pattern is :diamonds }
  if (a.pattern is :speckle) != (b.pattern is :speckle) { return b.pattern is :speckle }

  if a.tolerance == b.tolerance { return a.width < b.width }
  ours = a.tolerance else return false
  theirs = b.tolerance else return false
  ours.survives > theirs.survives
    or (ours.survives == theirs.survives and ours.intact_rows > theirs.intact_rows)
}
