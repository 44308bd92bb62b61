import ./model { plain_repeat }
import ./readers { go_round }
import ./samples { Rows, Sample, SmallTurns, Width, for_each_tiny_scarf, with_scarf }
import ./scarf { Stitch }
import ./turns { Turns }
import ./yarn { Count }

// Returns the lines below the heading.
fn lines_of(scarf: Scarf, rows: Count, one_repeat: Bool) -> List<Text> {
  var sheet = List<u8>()
  write_rows(scarf, Extent { rows, one_repeat }, line => sheet.extend(line))
  sheet.utf8_lossy().lines()[1..].map(line => "{line}")
}

fn rows_of(
  colors: Str,
  width: Count,
  turns: Str,
  rows: Count,
  one_repeat: Bool = false,
) -> List<Text> {
  with_scarf(colors, width, turns, scarf => lines_of(scarf, rows, one_repeat))
}

test "a color that goes on across the end of the sequence is one entry" {
  expect rows_of("red:1 blue:1 red:3", 6, "1,2", 1) == ["Row 1: 1 red, 1 blue, 4 red"]
  expect rows_of("red:2 white:3 blue:4 red:2", 7, "3,3", 5) == [
    "Row 1: 2 red, 3 white, 2 blue; turn with 2 blue, 1 red",
    "Row 2: 3 red, 3 white, 1 blue; turn with 3 blue",
    "Row 3: 4 red, 3 white; turn with 3 blue",
    "Row 4: 1 blue, 4 red, 2 white; turn with 1 white, 2 blue",
    "Row 5: 2 blue, 4 red, 1 white",
  ]
}

test "a turn that uses no yarn lists none, and the last row has no turn" {
  expect rows_of("red:6 blue:5", 5, "1,0", 3)
    == ["Row 1: 5 red; turn with 1 red", "Row 2: 5 blue; turn", "Row 3: 5 red"]
}

test "a color that has two names is one entry, by its first" {
  expect rows_of("cyan:1 aqua:2 blue:1 #0ff:1", 5, "4", 2)
    == ["Row 1: 3 cyan, 1 blue, 1 cyan; turn with 3 cyan, 1 blue", "Row 2: 4 cyan, 1 blue"]
}

test "a shortened list keeps its last turn, and says how to go on" {
  expect rows_of("red:6 blue:6", 12, "1", 13, one_repeat: true)[11..] == [
    "Row 12: 1 blue, 6 red, 5 blue; turn with 1 blue",
    "Repeat rows 1 to 12 until you have 13 rows.",
  ]
  expect rows_of("red:2 blue:3 red:2", 7, "0", 300, one_repeat: true)
    == ["Row 1: 2 red, 3 blue, 2 red; turn", "Repeat row 1 until you have 300 rows."]
}

test "a scarf of no more than one repeat is listed in full" {
  rows = each(1, 3, 12)
  expect rows_of("red:6 blue:6", 12, "1", rows, one_repeat: true)
    == rows_of("red:6 blue:6", 12, "1", rows)
}

// Each of these scarves looks the same in every row.
test "rows that look alike are all listed if they're worked differently" {
  closing = "Repeat rows 1 to 2 until you have 9 rows."
  expect rows_of("red:4 blue:1 red:4 gold:1", 4, "1", 9, one_repeat: true)
    == ["Row 1: 4 red; turn with 1 blue", "Row 2: 4 red; turn with 1 gold", closing]
  expect rows_of("red:1 blue:2 red:1", 2, "0", 9, one_repeat: true)
    == ["Row 1: 1 red, 1 blue; turn", "Row 2: 1 blue, 1 red; turn", closing]
  expect rows_of("red:1 blue:1", 1, "1,3", 9, one_repeat: true)
    == ["Row 1: 1 red; turn with 1 blue", "Row 2: 1 red; turn with 1 blue, 1 red, 1 blue", closing]
}

test "one repeat is enough if the scarf ends before a turn differs" {
  expect rows_of("red:9 blue:1", 1, "1", 5, one_repeat: true)
    == ["Row 1: 1 red; turn with 1 red", "Repeat row 1 until you have 5 rows."]
  expect rows_of("red:9 blue:1", 1, "1", 6, one_repeat: true)[4..]
    == ["Row 5: 1 red; turn with 1 blue", "Repeat rows 1 to 5 until you have 6 rows."]
}

// Returns what she does in each row, whatever its number. She doesn't turn after the last.
fn work_of(lines: [Text]) -> List<Text> {
  var work = lines.map(line => "{line.cut(':').1 else panic("{line}")}")
  work[work.size - 1] = "{work[work.size - 1].cut(';').0}"
  work
}

fn expect_same_work(sample: Sample, width: Count, turns: Turns, stitch: Stitch, rows: Count) {
  dyed = sample.yarn()
  scarf = Scarf { yarn: dyed, width, turns, stitch }
  (full, short) = (lines_of(scarf, rows, false), lines_of(scarf, rows, true))
  expect work_of(go_round(short)) == work_of(full)

  repeat = plain_repeat(sample, width, turns, stitch)
  if rows <= repeat {
    expect short == full
  } else if work_of(List.filled_by(rows, row => full[row % repeat])) == work_of(full) {
    expect short[..short.size - 1] == full[..repeat] and short[repeat].starts_with("Repeat")
  }
}

test "going round is the same work as the full list, and takes one repeat wherever that will do" (
  sample: Sample,
  width: Width,
  turns: SmallTurns,
  stitch: Stitch,
  rows: Rows,
) {
  expect_same_work(sample, width, turns, stitch, rows)
}

test "going round is the same work as the full list, for every tiny scarf" {
  for_each_tiny_scarf((sample, width, turns) => {
    for rows in [2, 3, 15] { expect_same_work(sample, width, turns, :plain, rows) }
  })
}
