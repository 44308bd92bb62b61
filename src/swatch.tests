import ./model { crochet, unwind }
import ./readers { read_moss_swatch, read_moss_tiles, read_swatch }
import ./samples { Sample, Width }
import ./turns { Turns }

test "a swatch shows every stitch, in its place and its color" (sample: Sample, width: Width) {
  chart = crochet(unwind(sample, 5 * (width + 1)), width, Turns.both(1), 5)
  var ppm = List<u8>()
  write_ppm(chart, :plain, piece => ppm.extend(piece))
  expect read_swatch(ppm, width, 5) == chart
}

test "every pixel is its own stitch's color, at most a quarter darker, or lighter if it's dark" {
  (light, dark) = each(
    (colors.rgb(200, 100, 0), colors.rgb(0, 40, 240)),
    (colors.rgb(64, 64, 64), colors.rgb(63, 63, 63)),
  )
  var ppm = List<u8>()
  write_ppm([[light, dark], [dark, dark]], :plain, piece => ppm.extend(piece))
  pixels = ppm.strip_prefix("P6\n20 20\n255\n") else panic("the wrong header")
  for y in 0..20 {
    for x in 0..20 {
      color = if x >= 10 and y >= 10 { light } else { dark }
      for channel, full in [color.red(), color.green(), color.blue()] {
        level = pixels[3 * (20 * y + x) + channel]
        if color == light {
          expect 3 * Int(full) / 4 <= level <= full
        } else {
          expect full <= level <= (3 * Int(full) + 255) / 4
        }
      }
    }
  }
}

test "a moss swatch sets each row half a stitch over" (sample: Sample, width: Width) {
  rows = each(1, 4)
  chart = crochet(unwind(sample, rows * (width + 1)), width, Turns.both(1), rows)
  var ppm = List<u8>()
  write_ppm(chart, :moss, piece => ppm.extend(piece))
  expect read_moss_swatch(ppm, width, rows) == chart
}

test "moss stitches can be counted, in navy and in every gray from black to white" {
  grays = List.filled_by(256, level => colors.rgb(u8(level), u8(level), u8(level)))
  for color in grays + [colors.rgb(0, 0, 128)] {
    var ppm = List<u8>()
    write_ppm([[color]], :moss, piece => ppm.extend(piece))
    tile = read_moss_tiles(ppm, 1, 1)[0][0]
    expect 2 * tile.count(pixel => pixel == color) > tile.size
    for line in tile.chunks(20) {
      for edge in [line[0], line[19]] {
        expect 16 <= (Int(edge.green()) - color.green()).abs() <= 64
      }
    }
  }
}

// Draws one stitch, and returns its lines of pixels.
fn drawn(color: Color, stitch: Stitch) -> List<List<Color>> {
  var ppm = List<u8>()
  write_ppm([[color]], stitch, piece => ppm.extend(piece))
  pixels = match stitch {
    :plain => ppm.last_items(300).chunks(3).map(pixel => colors.rgb(pixel[0], pixel[1], pixel[2]))
    :moss => read_moss_tiles(ppm, 1, 1)[0][0]
  }

  pixels.chunks(pixels.size / 10).map(line => copy line)
}

// Expects a stitch to be mostly its exact color, and to have a clear edge along at least half of
// each side. In Oklab's lightness, the eye can just see a step of 0.02.
fn expect_countable(color: Color, stitch: Stitch) {
  lines = drawn(color, stitch)
  expect 2 * lines.sum(line => line.count(pixel => pixel == color)) > lines.sum(line => line.size)
  for side in [0, lines[0].size - 1] {
    steps = lines.map(line => (line[side].to_oklab().0 - color.to_oklab().0).abs())
    expect 2 * steps.count(step => step >= 0.05) >= steps.size
  }
}

test "a stitch of any color can be counted" (red: u8, green: u8, blue: u8, stitch: Stitch) {
  expect_countable(colors.rgb(red, green, blue), stitch)
}

test "that holds for every code of three digits" {
  stitch = each(Stitch.all)
  for red in 0..=255 by 17 {
    for green in 0..=255 by 17 {
      for blue in 0..=255 by 17 {
        expect_countable(colors.rgb(u8(red), u8(green), u8(blue)), stitch)
      }
    }
  }
}
