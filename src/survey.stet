// Tries a yarn at each width.
import ./pattern { Classifier, Pattern }
import ./repeat { vertical_repeat }
import ./scarf { Scarf, Turn }
import ./widths { Widths }
import ./yarn { Count, Yarn }

pub data Finding { width: Count, pattern: Pattern, shift: Int, repeat: Int }

pub fn survey(yarn: Yarn, widths: Widths, turn: Turn) -> List<Finding> {
  classifier = Classifier(yarn)
  var findings = List<Finding>()
  for width in widths.narrowest..widths.widest + 1 {
    findings.push(examine(Scarf { yarn, width, turn }, classifier))
  }

  findings
}

fn examine(scarf: Scarf, classifier: Classifier) -> Finding {
  shift = classifier.shift(scarf)
  pattern = classifier.classify(scarf.width, shift)
  Finding { width: scarf.width, pattern, shift, repeat: vertical_repeat(scarf) }
}
