// Reads the program's tables, lists and pictures back, for the tests to look at.
import colors { Color }
import ./scarf { Stitch }

// Splits a printed table into cells, which have at least two spaces between them.
pub fn read_table(table: Str) -> List<List<Text>> {
  table.lines().map(line => {
    line.split_text("  ").filter(cell => not cell.is_blank()).map(cell => "{cell.trim()}")
  })
}

// Lines of pixels from the top down, each from left to right.
pub type Picture = List<List<Color>>

// Decodes a PPM, which has to be just this many pixels across and down.
pub fn read_ppm(ppm: [u8], across: Int, down: Int) -> Picture {
  bytes = ppm.strip_prefix("P6\n{across} {down}\n255\n") else panic("the wrong header")
  expect bytes.size == 3 * across * down
  bytes.chunks(3 * across).map(line => {
    line.chunks(3).map(pixel => colors.rgb(pixel[0], pixel[1], pixel[2]))
  })
}

// Cuts a swatch into a picture of each stitch, by row and then by column. The spare half stitch
// beside each row of moss has to be pure white.
pub fn read_tiles(ppm: [u8], stitch: Stitch, width: Int, rows: Int) -> List<List<Picture>> {
  (across, spare) = match stitch {
    :plain => (10, 0)
    :moss => (20, 10)
  }

  picture = read_ppm(ppm, across * width + spare, 10 * rows)
  List.filled_by(rows, row => {
    top = 10 * (rows - 1 - row)
    lines = picture[top..top + 10]
    (left, margin) = if row % 2 == 0 { (spare, 0) } else { (0, across * width) }
    for line in lines {
      expect line[margin..margin + spare].all(pixel => pixel == colors.rgb(255, 255, 255))
    }

    List.filled_by(width, column => {
      start = left + across * (width - 1 - column)
      lines.map(line => copy line[start..start + across])
    })
  })
}

// Reads a swatch back into a chart, from the middle pixel of each stitch, which has no shade.
pub fn read_swatch(ppm: [u8], stitch: Stitch, width: Int, rows: Int) -> List<List<Color>> {
  read_tiles(ppm, stitch, width, rows).map(row => row.map(tile => tile[5][tile[5].size / 2]))
}

// Follows a list as the crocheter would, and returns the line that she reads for each of her rows.
pub fn go_round(lines: [Text]) -> List<Text> {
  listed = lines[..lines.size - 1]
  numbers = match lines[listed.size].words().list() {
    ["Repeat", "row", only, "until", "you", "have", rows, "rows."] => [only, only, rows]
    ["Repeat", "rows", first, "to", last, "until", "you", "have", rows, "rows."] => [
      first,
      last,
      rows,
    ]
    else => return lines
  }

  [first, last, rows] = numbers.filter_map(word => word.to_int()) else panic("not three numbers")
  expect 1 <= first <= last and last == listed.size and last < rows
  var followed = copy listed
  while followed.size < rows { followed.extend(listed[first - 1..]) }
  followed.truncate(rows)
  followed
}
