import ./helpers { Sample, Width, crochet, read_swatch }
import ./turns { Turns }

test "a swatch shows every stitch, in its place and its color" (sample: Sample, width: Width) {
  chart = crochet(sample.unwound(5 * (width + 1)), width, Turns.both(1), 5)
  var ppm = List<u8>()
  write_ppm(chart, piece => ppm.extend(piece))
  expect read_swatch(ppm, width, 5) == chart
}

test "every pixel is its own stitch's color, at most a quarter darker" {
  (first, second) = (colors.rgb(200, 100, 0), colors.rgb(0, 40, 240))
  var ppm = List<u8>()
  write_ppm([[first, second], [second, second]], piece => ppm.extend(piece))
  pixels = ppm.strip_prefix("P6\n20 20\n255\n") else panic("the wrong header")
  for y in 0..20 {
    for x in 0..20 {
      color = if x >= 10 and y >= 10 { first } else { second }
      for channel, full in [color.red(), color.green(), color.blue()] {
        expect 3 * Int(full) / 4 <= pixels[3 * (20 * y + x) + channel] <= full
      }
    }
  }
}
