// Draws a chart as a binary PPM. The first row is at the bottom and runs from right to left, as a
// right-handed crocheter would see it.
import colors { Color }

// The shadows that make a stitch look like a V of yarn.
const stitch: List<Text> = [
  ".  .::.  .",
  ".   ::   .",
  ".   ::   .",
  ".   ..   .",
  ":   ..   :",
  ":.      .:",
  ":.      .:",
  "::      ::",
  "::.    .::",
  ".::.  .::.",
]

table brightness_percent(shadow: u8) -> Int {
  ':'  => 76
  '.'  => 89
  else => 100
}

pub fn write_ppm<E>(chart: [List<Color>], add: fn([u8]) fails E) {
  require not chart.is_empty(), every row in chart { row.size == chart[0].size }

  add("P6\n{chart[0].size * stitch[0].size} {chart.size * stitch.size}\n255\n")
  for row in reverse chart {
    for shadows in stitch { add(scan_line(row, shadows)) }
  }
}

fn scan_line(row: [Color], shadows: Str) -> List<u8> {
  var pixels = List<u8>()
  for color in reverse row {
    for shadow in shadows.bytes {
      for channel in [color.red(), color.green(), color.blue()] {
        pixels.push(u8(Int(channel) * brightness_percent(shadow) / 100))
      }
    }
  }

  pixels
}
