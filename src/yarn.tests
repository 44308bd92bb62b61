import ./model { unwind }
import ./samples { Sample, yarn_of }

test "a yarn gives its colors in order, again and again" (sample: Sample) {
  dyed = sample.yarn()
  for position, dye in unwind(sample, 150) { expect dyed.color_at(position) == dye.color }
}

test "a yarn needs two colors, however they're spelled" {
  expect yarn_of(each("", "red:3", "red:3 #f00:4")) fails Problem.one_color
}

test "a sequence can have a million stitches, and no more" {
  expect yarn_of("red:999999 blue:1").sequence.size == 1_000_000
  expect yarn_of("red:999999 blue:2") fails Problem.too_long
}
