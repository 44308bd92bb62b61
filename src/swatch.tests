import ./helpers { Sample, Width, crochet, read_swatch }

test "a swatch shows every stitch, in its place and its color" (sample: Sample, width: Width) {
  chart = crochet(sample.unwound(5 * (width + 1)), width, 1, 5)
  var ppm = List<u8>()
  write_ppm(chart, piece => ppm.extend(piece))
  expect read_swatch(ppm, width, 5) == chart
}
