// Reads the program's tables, lists and pictures back, for the tests to look at.
import colors { Color }

// Splits a printed table into cells, which have at least two spaces between them.
pub fn read_table(table: Str) -> List<List<Text>> {
  table.lines().map(line => {
    line.split_text("  ").filter(cell => not cell.is_blank()).map(cell => "{cell.trim()}")
  })
}

// Reads a swatch back into a chart, from a fully lit pixel in each stitch of 10 by 10.
pub fn read_swatch(ppm: [u8], width: Int, rows: Int) -> List<List<Color>> {
  pixels = ppm.strip_prefix("P6\n{10 * width} {10 * rows}\n255\n") else panic("the wrong header")
  expect pixels.size == 3 * 100 * width * rows
  List.filled_by(rows, row => List.filled_by(width, column => {
    (x, y) = (10 * (width - 1 - column) + 5, 10 * (rows - 1 - row) + 5)
    at = 3 * (y * 10 * width + x)
    colors.rgb(pixels[at], pixels[at + 1], pixels[at + 2])
  }))
}

// Cuts a moss swatch into each stitch's 20 by 10 pixels, by row and then by column. The rest of the
// picture has to be pure white.
pub fn read_moss_tiles(ppm: [u8], width: Int, rows: Int) -> List<List<List<Color>>> {
  across = 20 * width + 10
  bytes = ppm.strip_prefix("P6\n{across} {10 * rows}\n255\n") else panic("the wrong header")
  expect bytes.size == 3 * across * 10 * rows
  pixels = bytes.chunks(3).map(pixel => colors.rgb(pixel[0], pixel[1], pixel[2]))
  var tiles = List.filled(rows, List.filled(width, List<Color>()))
  for at, pixel in pixels {
    row = rows - 1 - at / across / 10
    from_right = across - 1 - at % across - if row % 2 == 0 { 0 } else { 10 }
    if 0 <= from_right < 20 * width {
      tiles[row][from_right / 20].push(pixel)
    } else {
      expect pixel == colors.rgb(255, 255, 255)
    }
  }

  tiles
}

// Reads a moss swatch back into a chart, from the middle pixel of each stitch.
pub fn read_moss_swatch(ppm: [u8], width: Int, rows: Int) -> List<List<Color>> {
  read_moss_tiles(ppm, width, rows).map(row => row.map(tile => tile[5 * 20 + 10]))
}

// Follows a list as the crocheter would, and returns the line that she reads for each of her rows.
pub fn go_round(lines: [Text]) -> List<Text> {
  listed = lines[..lines.size - 1]
  numbers = match lines[listed.size].words().list() {
    ["Repeat", "row", only, "until", "you", "have", rows, "rows."] => [only, only, rows]
    ["Repeat", "rows", first, "to", last, "until", "you", "have", rows, "rows."] => [
      first,
      last,
      rows,
    ]
    else => return lines
  }

  [first, last, rows] = numbers.filter_map(word => word.to_int()) else panic("not three numbers")
  expect 1 <= first <= last and last == listed.size and last < rows
  var followed = copy listed
  while followed.size < rows { followed.extend(listed[first - 1..]) }
  followed.truncate(rows)
  followed
}
