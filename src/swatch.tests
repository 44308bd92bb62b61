import ./model { crochet, unwind }
import ./readers { Picture, read_ppm, read_swatch, read_tiles }
import ./samples { Sample, Width }
import ./turns { Turns }

fn ppm_of(chart: [List<Color>], stitch: Stitch) -> List<u8> {
  var ppm = List<u8>()
  write_ppm(chart, stitch, piece => ppm.extend(piece))
  ppm
}

test "a swatch shows every stitch, in its place and its color" (sample: Sample, width: Width) {
  chart = crochet(unwind(sample, 5 * (width + 1)), width, Turns.both(1), 5)
  expect read_swatch(ppm_of(chart, :plain), :plain, width, 5) == chart
}

test "every pixel is its own stitch's color, at most a quarter darker, or lighter if it's dark" {
  (light, dark) = each(
    (colors.rgb(200, 100, 0), colors.rgb(0, 40, 240)),
    (colors.rgb(64, 64, 64), colors.rgb(63, 63, 63)),
  )
  for y, line in read_ppm(ppm_of([[light, dark], [dark, dark]], :plain), 20, 20) {
    for x, pixel in line {
      color = if x >= 10 and y >= 10 { light } else { dark }
      levels = [pixel.red(), pixel.green(), pixel.blue()]
      for channel, full in [color.red(), color.green(), color.blue()] {
        level = levels[channel]
        if color == light {
          expect 3 * Int(full) / 4 <= level <= full
        } else {
          expect full <= level <= (3 * Int(full) + 255) / 4
        }
      }
    }
  }
}

test "a moss swatch sets each row half a stitch over" (sample: Sample, width: Width) {
  rows = each(1, 4)
  chart = crochet(unwind(sample, rows * (width + 1)), width, Turns.both(1), rows)
  expect read_swatch(ppm_of(chart, :moss), :moss, width, rows) == chart
}

fn picture_of_one(color: Color, stitch: Stitch) -> Picture {
  read_tiles(ppm_of([[color]], stitch), stitch, 1, 1)[0][0]
}

// Expects a stitch to be mostly its exact color, and to have a clear edge along at least half of
// each side. In Oklab's lightness, the eye can just see a step of 0.02.
fn expect_countable(color: Color, stitch: Stitch) {
  lines = picture_of_one(color, stitch)
  expect 2 * lines.sum(line => line.count(pixel => pixel == color)) > lines.sum(line => line.size)
  for side in [0, lines[0].size - 1] {
    steps = lines.map(line => (line[side].to_oklab().0 - color.to_oklab().0).abs())
    expect 2 * steps.count(step => step >= 0.05) >= steps.size
  }
}

test "a stitch of any color can be counted" (red: u8, green: u8, blue: u8, stitch: Stitch) {
  expect_countable(colors.rgb(red, green, blue), stitch)
}

test "a stitch can be counted in every color that has a code of three digits" {
  stitch = each(Stitch.all)
  for red in 0..=255 by 17 {
    for green in 0..=255 by 17 {
      for blue in 0..=255 by 17 {
        expect_countable(colors.rgb(u8(red), u8(green), u8(blue)), stitch)
      }
    }
  }
}

test "in navy and every gray, a moss stitch is shaded by 16 to 64 levels all along its sides" {
  grays = List.filled_by(256, level => colors.rgb(u8(level), u8(level), u8(level)))
  for color in grays + [colors.rgb(0, 0, 128)] {
    expect_countable(color, :moss)
    for line in picture_of_one(color, :moss) {
      for edge in [line[0], line[19]] {
        expect 16 <= (Int(edge.green()) - color.green()).abs() <= 64
      }
    }
  }
}
