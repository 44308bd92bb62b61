// Draws a chart as a binary PPM. The first row is at the bottom and runs from right to left, as a
// right-handed crocheter would see it.
import colors { Color }
import ./scarf { Stitch }

// The shadows that make a stitch look like a V of yarn.
const plain_tile: List<Text> = [
  ".  .::.  .",
  ".   ::   .",
  ".   ::   .",
  ".   ..   .",
  ":   ..   :",
  ":.      .:",
  ":.      .:",
  "::      ::",
  "::.    .::",
  ".::.  .::.",
]

// A single crochet and its chain make one wider V.
const moss_tile: List<Text> = [
  ":.     ..::..     .:",
  ":.      .::.      .:",
  ":.       ..       .:",
  ":.                .:",
  ":.                .:",
  ":.                .:",
  "::.              .::",
  "::..            ..::",
  ":::..          ..:::",
  ":::::..........:::::",
]

// How much of a pixel is the yarn's own color. The rest is shade.
table color_percent(shadow: u8) -> Int {
  ':'  => 76
  '.'  => 89
  else => 100
}

pub fn write_ppm<E>(chart: [List<Color>], stitch: Stitch, add: fn([u8]) fails E) {
  require not chart.is_empty(), every row in chart { row.size == chart[0].size }

  (tile, spare_pixels) = match stitch {
    :plain => (plain_tile, 0)
    :moss => (moss_tile, moss_tile[0].size / 2)
  }

  margin = List.filled(3 * spare_pixels, u8(255))
  add("P6\n{chart[0].size * tile[0].size + spare_pixels} {chart.size * tile.size}\n255\n")
  for index, row in reverse chart {
    for shadows in tile {
      if index % 2 == 0 { add(margin) }
      add(scan_line(row, shadows))
      if index % 2 == 1 { add(margin) }
    }
  }
}

fn scan_line(row: [Color], shadows: Str) -> List<u8> {
  var pixels = List<u8>()
  for color in reverse row {
    if hides_shadows(color) {
      draw_stitch(edit pixels, color, shadows, shade: 255)
    } else {
      draw_stitch(edit pixels, color, shadows, shade: 0)
    }
  }

  pixels
}

// This is inline so that a black shade costs nothing to mix in.
inline fn draw_stitch(edit pixels: List<u8>, color: Color, shadows: Str, shade: u8) {
  for shadow in shadows.bytes {
    percent = color_percent(shadow)
    for channel in [color.red(), color.green(), color.blue()] {
      pixels.push(u8((Int(channel) * percent + Int(shade) * (100 - percent)) / 100))
    }
  }
}

// Stitches that look as dark as navy or black are shaded with white, so that they can be counted.
// The eye is most sensitive to green, and least to blue.
fn hides_shadows(color: Color) -> Bool {
  (3 * Int(color.red()) + 6 * Int(color.green()) + Int(color.blue())) / 10 < 64
}
