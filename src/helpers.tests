// Yarns for the tests of every module.
import colors { Color }
import ./entry
import ./scarf { Stitch }
import ./turns { Turns }
import ./yarn { Run, Yarn }

pub fn yarn_of(text: Str) -> Yarn { Yarn(entry.read_runs(text.words().map(word => "{word}"))) }

// With only three colors, generated yarns often repeat one, or begin and end with the same one.
pub table Dye | color: Color {
  red         | colors.rgb(255, 0, 0)
  white       | colors.rgb(255, 255, 255)
  blue        | colors.rgb(0, 0, 255)
}

pub type Length = Int where 1 <= it <= 9
pub type Extra = List<(Dye, Length)> where it.size <= 2

// A yarn that's easy to generate. It always has a red run and a white one.
pub data Sample { before: Extra, red: Length, white: Length, after: Extra }

pub fn Sample.runs(self) -> List<(Dye, Length)> {
  @before + [(:red, @red), (:white, @white)] + @after
}

pub fn Sample.size(self) -> Int { @runs().sum(((_, stitches)) => stitches) }

// Returns the yarn as it's typed on the command line.
pub fn Sample.typed(self) -> Text {
  @runs().map(((dye, stitches)) => "{dye.name}:{stitches}").join(" ")
}

pub fn Sample.yarn(self) -> Yarn {
  Yarn(@runs().map(((dye, stitches)) => Run { name: dye.name, color: dye.color, stitches }))
}

// The plain model of a yarn: at least `size` stitches, pulled off the ball one at a time.
pub fn Sample.unwound(self, size: Int) -> List<Dye> {
  var strand = List<Dye>()
  while strand.size < size {
    for (dye, stitches) in @runs() {
      for _ in 0..stitches { strand.push(dye) }
    }
  }

  strand
}

pub type Width = Int where 1 <= it <= 40
pub type Rows = Int where 1 <= it <= 150
pub type SmallTurns = Turns where it.first <= 4 and it.second <= 4

pub fn turns_of(text: Str) -> Turns { Turns.read(text) else panic("not turns: {text}") }

// The plain model of the yarn that some rows use, each with the turn after it.
pub fn yarn_for(width: Int, turns: Turns, rows: Int) -> Int {
  rows * width + rows.ceil_div(2) * turns.first + rows / 2 * turns.second
}

// The plain model of a scarf: a hook that moves one stitch at a time, and turns at each edge.
pub fn crochet(strand: [Dye], width: Int, turns: Turns, rows: Int) -> List<List<Color>> {
  var chart = List<List<Color>>(), used = 0, is_returning = false
  for _ in 0..rows {
    var row = List<Color>()
    for _ in 0..width {
      row.insert(if is_returning { 0 } else { row.size }, strand[used].color)
      used += 1
    }

    chart.push(row)
    used += if is_returning { turns.second } else { turns.first }
    is_returning = not is_returning
  }

  chart
}

// Returns the first shift at which a long scarf matches itself.
pub fn plain_repeat(sample: Sample, width: Int, turns: Turns, stitch: Stitch) -> Int {
  height = 4 * sample.size()
  chart = crochet(sample.unwound(yarn_for(width, turns, height)), width, turns, height)
  step = if stitch is :moss { 2 } else { 1 }
  var shift = step
  while chart[shift..] != chart[..height - shift] { shift += step }
  shift
}

// Splits a printed table into cells, which have at least two spaces between them.
pub fn read_table(table: Str) -> List<List<Text>> {
  table.lines().map(line => {
    line.split_text("  ").filter(cell => not cell.is_blank()).map(cell => "{cell.trim()}")
  })
}

// Reads a swatch back into a chart, from a fully lit pixel in each stitch of 10 by 10.
pub fn read_swatch(ppm: [u8], width: Int, rows: Int) -> List<List<Color>> {
  pixels = ppm.strip_prefix("P6\n{10 * width} {10 * rows}\n255\n") else panic("the wrong header")
  expect pixels.size == 3 * 100 * width * rows
  List.filled_by(rows, row => List.filled_by(width, column => {
    (x, y) = (10 * (width - 1 - column) + 5, 10 * (rows - 1 - row) + 5)
    at = 3 * (y * 10 * width + x)
    colors.rgb(pixels[at], pixels[at + 1], pixels[at + 2])
  }))
}

// Cuts a moss swatch into each stitch's 20 by 10 pixels, by row and then by column. The rest of the
// picture has to be pure white.
pub fn read_moss_tiles(ppm: [u8], width: Int, rows: Int) -> List<List<List<Color>>> {
  across = 20 * width + 10
  bytes = ppm.strip_prefix("P6\n{across} {10 * rows}\n255\n") else panic("the wrong header")
  expect bytes.size == 3 * across * 10 * rows
  pixels = bytes.chunks(3).map(pixel => colors.rgb(pixel[0], pixel[1], pixel[2]))
  var tiles = List.filled(rows, List.filled(width, List<Color>()))
  for at, pixel in pixels {
    row = rows - 1 - at / across / 10
    from_right = across - 1 - at % across - if row % 2 == 0 { 0 } else { 10 }
    if 0 <= from_right < 20 * width {
      tiles[row][from_right / 20].push(pixel)
    } else {
      expect pixel == colors.rgb(255, 255, 255)
    }
  }

  tiles
}

// Reads a moss swatch back into a chart, from the middle pixel of each stitch.
pub fn read_moss_swatch(ppm: [u8], width: Int, rows: Int) -> List<List<Color>> {
  read_moss_tiles(ppm, width, rows).map(row => row.map(tile => tile[5 * 20 + 10]))
}

// Follows a list as the crocheter would, and returns the line that she reads for each of her rows.
pub fn go_round(lines: [Text]) -> List<Text> {
  listed = lines[..lines.size - 1]
  numbers = match lines[listed.size].words().list() {
    ["Repeat", "row", only, "until", "you", "have", rows, "rows."] => [only, only, rows]
    ["Repeat", "rows", first, "to", last, "until", "you", "have", rows, "rows."] => [
      first,
      last,
      rows,
    ]
    else => return lines
  }

  [first, last, rows] = numbers.filter_map(word => word.to_int()) else panic("not three numbers")
  expect 1 <= first <= last and last == listed.size and last < rows
  var followed = copy listed
  while followed.size < rows { followed.extend(listed[first - 1..]) }
  followed.truncate(rows)
  followed
}
