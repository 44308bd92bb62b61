import ./model { unwind }
import ./samples { Sample, yarn_of }

fn lengths(colors: Str) -> List<Int> { repeating_bands(yarn_of(colors)).map(band => band.length()) }

test lengths {
  "red:1 white:2 blue:3"      => [2, 3, 1]
  "red:1 red:4 blue:3"        => [3, 5]
  "red:2 blue:3 red:4"        => [3, 6]
  "red:2 blue:3 red:2 blue:3" => [3, 2]
  "red:2 blue:3 red:2 blue:4" => [3, 2, 4, 2]
}

test "the bands, over and over, spell out the yarn" (sample: Sample) {
  bands = repeating_bands(sample.yarn())
  strand = unwind(sample, 300)
  var position = bands[0].start
  for _ in 0..4 {
    for band in bands {
      expect strand[position - 1].color != band.color
      expect strand[position..position + band.length()].all(dye => dye.color == band.color)
      position += band.length()
    }
  }
}
