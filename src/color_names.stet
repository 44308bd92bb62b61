// What the sheets call each color. One that has several names goes by its first.
import colors { Color }
import ./yarn { Yarn }

pub type ColorNames { by_code: Map<u32, Text> }

pub fn ColorNames.new(yarn: Yarn) -> ColorNames {
  var by_code = Map<u32, Text>()
  for run in yarn.runs { _ = by_code.get_or_insert(run.color.rgba, run.name) }
  ColorNames { by_code }
}

// The color has to be one of the yarn's.
pub fn ColorNames.name(self, color: Color) -> Str { @by_code[color.rgba] }
