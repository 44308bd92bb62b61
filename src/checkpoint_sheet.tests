import ./model { plain_repeat, unwind, yarn_for }
import ./readers { go_round, read_table }
import ./samples { Dye, Rows, Sample, SmallTurns, Width, for_each_tiny_scarf, with_scarf }
import ./scarf { Stitch }
import ./turns { Turns }
import ./yarn { Count }

// Returns the table's lines, each as its row number and its readings: on track, tight and loose.
fn table_of(sheet: Str) -> List<List<Text>> {
  (_, some(table)) = sheet.cut_text("a stitch loose\n") else panic("the sheet has no table")
  read_table(table)
}

fn sheet_of(colors: Str, width: Count, turns: Str, rows: Count, one_repeat: Bool = false) -> Text {
  with_scarf(colors, width, turns, scarf => checkpoint_sheet(scarf, Extent { rows, one_repeat }))
}

fn first_tight_and_loose(colors: Str, width: Count) -> (Text, Text) {
  line = table_of(sheet_of(colors, width, "1", 1))[0]
  (line[2], line[3])
}

test first_tight_and_loose {
  "white:4 red:1 blue:1 red:1 blue:1", 7 =>
    ("blue 1 of 1 with white 2 back, or blue 2", "blue 1 of 1 with blue 2 back")
  "white:4 red:1 blue:1 red:1 blue:1", 6 => ("red 1 of 1 after white, or red 2", "red 1 of 1 after blue")
  "red:1 blue:1 red:1 blue:1 white:4", 3 =>
    ("blue 1 of 1 with no stitch 2 back, or blue 2", "blue 1 of 1 with blue 2 back")
  "blue:1 red:1 blue:2", 2               => ("blue 1 of 1 after no stitch, or blue 2", "blue 1 of 3 after red")
  "red:1 blue:2", 1                      => ("-", "blue 1 of 2")
}

test "a color that has two names goes by its first" {
  expect table_of(sheet_of("red:2 blue:3 #f00:1", 1, "0", 6))[5][1] == "red 1 of 3"
}

test "a note is only there if the table needs it" {
  (colors, has_clue_note, has_alternating_note) = each(
    ("white:4 red:1 blue:1 red:1 blue:1", true, false),
    ("white:5 red:1 blue:1 red:1", false, false),
    ("red:1 blue:1", false, true),
  )
  sheet = sheet_of(colors, 7, "1", 4)
  expect sheet.contains(clue_note) == has_clue_note
  expect sheet.contains(alternating_note) == has_alternating_note
}

// Whether the warning is the last paragraph before the columns. It mustn't be anywhere else.
fn warns_of_lost_stitch(sheet: Str) -> Bool {
  warning = """
    A color that lasts one stitch is easy to lose. If one is missing from your work, you've used a
    stitch too much yarn, whatever the columns say: tighten up.
    """
  is_last = sheet.split_text("\n\n").list().last_items(2)[0] == warning
  expect sheet.count("easy to lose") == if is_last { 1 } else { 0 }
  is_last
}

test "she's told to tighten up if she loses a lone stitch, though the columns say tight" {
  sheet = sheet_of("navy:6 white:1 navy:6 red:6", 19, "1", 80)
  expect table_of(sheet)[7][1..3] == ["white 1 of 1", "navy 6 of 6 after red, or navy 7"]
  expect warns_of_lost_stitch(sheet)
}

fn has_warning(colors: Str) -> Bool { warns_of_lost_stitch(sheet_of(colors, 7, "1", 4)) }

test has_warning {
  "red:1 blue:3"                      => true
  "blue:99 red:1"                     => true  // These rows never reach the red.
  "red:1 red:1 blue:3"                => false
  "red:1 blue:3 red:1"                => false

  // These have another note too.
  "white:4 red:1 blue:1 red:1 blue:1" => true
  "red:1 blue:1"                      => true
}

test "a sheet warns of a lost stitch just when a color lasts one stitch" (
  sample: Sample,
  width: Width,
  turns: SmallTurns,
  stitch: Stitch,
  rows: Rows,
  one_repeat: Bool,
) {
  dyed = sample.yarn()
  sheet = checkpoint_sheet(Scarf { yarn: dyed, width, turns, stitch }, Extent { rows, one_repeat })
  strand = unwind(sample, 3 * sample.size())
  lengths = strand.chunks_by(dye => dye).map(band => band.size)

  // The bands at either end may have been cut short.
  expect warns_of_lost_stitch(sheet) == lengths[1..lengths.size - 1].has(1)
}

fn name_back(made: [Dye], stitches: Int) -> Str {
  made.get(made.size - 1 - stitches)?.name else "none"
}

// Reads a cell as the crocheter would. She can only see the stitches that she has made, so how long
// the color will last is no help to her.
fn is_what_she_sees(cell: Str, made: [Dye]) -> Bool {
  bands = made.chunks_by(dye => dye)
  count = bands[bands.size - 1].size
  (usual, other) = cell.cut_text(", or ")
  if other is some(overrun) and overrun == "{name_back(made, 0)} {count}" { return true }

  plain = usual.replace("no stitch", "none")
  words = plain.words().list()
  [name, number, "of", _, ..] = words else return false
  name == name_back(made, 0) and number == "{count}" and match words[4..] {
    [] => true
    ["after", earlier] => earlier == name_back(made, count)
    ["with", earlier, back, "back"] =>
      earlier == name_back(made, back.to_int() else panic("{cell}"))
    else => panic("{cell}")
  }
}

fn expect_only_the_right_column_fits(sample: Sample, width: Count, turns: Turns) {
  sheet = sheet_of(sample.typed(), width, "{turns}", 10)
  strand = unwind(sample, yarn_for(width, turns, 10) + 40)
  is_alternating = strand[2..] == strand[..strand.size - 2]
  table = table_of(sheet)
  expect table.map(line => line[0]) == List.filled_by(10, row => "{row + 1}")
  for row, line in table {
    for (column, drift) in [(1, 0), (2, -1), (3, 1)] {
      used = yarn_for(width, turns, row) + width + drift
      if used == 0 { continue }
      fitting = [1, 2, 3].filter(other => is_what_she_sees(line[other], strand[..used]))
      if is_alternating and fitting == [2, 3] and drift != 0 {
        expect sheet.contains(alternating_note)
      } else {
        expect fitting == [column]
      }
    }
  }
}

test "the sheet tells her whether she's on track, tight or loose" (
  sample: Sample,
  width: Width,
  turns: SmallTurns,
) {
  expect_only_the_right_column_fits(sample, width, turns)
}

// Generated yarns seldom have several lone stitches in a row.
test "the sheet tells on track, tight and loose apart for every short yarn of lone stitches" {
  ends: List<List<Dye>> = [[]]
    + Dye.all.map(dye => [dye])
    + Dye.all.flat_map(first => Dye.all.map(second => [first, second]))
  for before in ends {
    for after in ends {
      sample = Sample {
        before: before.map(dye => (dye, 1)),
        red: 1,
        white: 1,
        after: after.map(dye => (dye, 1)),
      }

      expect_only_the_right_column_fits(sample, 1, Turns.both(0))
      expect_each_error_is_read_rightly(sample)
    }
  }
}

test "a color that lasts a stitch too long at the end of a row reads as tight" {
  line = table_of(sheet_of("red:4 white:6 blue:6", 5, "1", 1))[0]
  made = List.filled(5, Dye.red)
  expect [1, 2, 3].filter(column => is_what_she_sees(line[column], made)) == [2]
}

// Makes each of the first bands in turn a stitch long or short, as the trials do, and reads the
// sheet wherever a row could end after that.
fn expect_each_error_is_read_rightly(sample: Sample) {
  rows = 2 * sample.size() + 4
  sheet = sheet_of(sample.typed(), 1, "0", rows)
  table = table_of(sheet)
  even = unwind(sample, 2 * rows)
  is_alternating = even[2..] == even[..even.size - 2]
  var end = 0
  for band in even[..rows].chunks_by(dye => dye) {
    end += band.size
    if end > sample.size() + 2 { break }
    for (column, strand) in [
      (2, even[..end] + even[end - 1..]),
      (3, even[..end - 1] + even[end..]),
    ] {
      // Losing a lone stitch can leave the very same stitches as a neighbor that lasts too long, so
      // the sheet has to warn her. She can't lose the yarn's first stitch, since she starts on it.
      if column == 3 and band.size == 1 {
        expect end == 1 or warns_of_lost_stitch(sheet)
        continue
      }

      for row, line in table {
        made = strand[..row + 1]
        if made == even[..row + 1] { continue }
        fitting = [1, 2, 3].filter(other => is_what_she_sees(line[other], made))
        if is_alternating and fitting == [2, 3] { continue }

        // For the same reason, a clue may settle nothing if it looks past a doubled lone stitch.
        may_be_unclear = band.size == 1 and row > end and line[2].contains("back")
        expect fitting == [column] or (may_be_unclear and fitting.is_empty())
      }
    }
  }
}

test "a color that lasts a stitch more reads as tight, and a stitch less as loose" (
  sample: Sample,
) {
  expect_each_error_is_read_rightly(sample)
}

fn closing_line_of(colors: Str, width: Count, turns: Str) -> Text {
  sheet_of(colors, width, turns, 300, one_repeat: true).lines().last_items(1).join("")
}

test closing_line_of {
  "red:6 blue:6", 12, "1"      => "Repeat rows 1 to 12 until you have 300 rows."
  "red:6 blue:6", 5, "1"       => "Repeat rows 1 to 2 until you have 300 rows."
  "red:2 blue:3 red:2", 7, "0" => "Repeat row 1 until you have 300 rows."

  // Every row looks the same, but they end on different colors.
  "red:2 blue:4 red:2", 4, "0" => "Repeat rows 1 to 2 until you have 300 rows."

  // Row 1 can't be tight, though row 4 can.
  "red:1 blue:2", 1, "1"       => "Repeat rows 2 to 4 until you have 300 rows."

  // Row 1 ends on red 3, and the others on red 4.
  "red:3 blue:1 red:1", 3, "2" => "Repeat row 2 until you have 300 rows."
}

test "she doesn't go back to rows that count a color which she started partway through" {
  expect table_of(sheet_of("red:6 blue:6 red:4", 3, "1", 7, one_repeat: true)) == [
    ["1", "red 3 of 6", "red 2 of 6", "red 4 of 6"],
    ["2", "blue 1 of 6", "red 6 of 6, or red 7", "blue 2 of 6"],
    ["3", "blue 5 of 6", "blue 4 of 6", "blue 6 of 6"],
    ["4", "red 3 of 10", "red 2 of 10", "red 4 of 10"],
    ["5", "red 7 of 10", "red 6 of 10", "red 8 of 10"],
    ["6", "blue 1 of 6", "red 10 of 10, or red 11", "blue 2 of 6"],
    ["Repeat rows 3 to 6 until you have 7 rows."],
  ]
}

test "a sheet that can't be shortened is left as it is" {
  rows = each(1..=6)
  expect sheet_of("red:6 blue:6 red:4", 3, "1", rows, one_repeat: true)
    == sheet_of("red:6 blue:6 red:4", 3, "1", rows)
}

// Returns the table's lines without their row numbers, and then any closing line.
fn unnumbered(sheet: Str) -> List<Text> {
  table_of(sheet).map(cells => cells.last_items(3).join("; "))
}

fn expect_same_checkpoints(
  sample: Sample,
  width: Count,
  turns: Turns,
  stitch: Stitch,
  rows: Count,
) {
  dyed = sample.yarn()
  scarf = Scarf { yarn: dyed, width, turns, stitch }
  full = unnumbered(checkpoint_sheet(scarf, Extent { rows, one_repeat: false }))
  short = unnumbered(checkpoint_sheet(scarf, Extent { rows, one_repeat: true }))
  expect go_round(short) == full

  // The yarn's start is out of sight within a sequence, and it comes round within two rows a
  // stitch.
  expect short.size <= 3 * sample.size() + 2

  repeat = plain_repeat(sample, width, turns, stitch)
  if rows <= repeat {
    expect short == full
  } else if List.filled_by(rows, row => full[row % repeat]) == full {
    expect short.size == repeat + 1 and short[repeat].starts_with("Repeat")
  }
}

test "going round gives every row its own checkpoint, and takes one repeat wherever that will do" (
  sample: Sample,
  width: Width,
  turns: SmallTurns,
  stitch: Stitch,
  rows: Rows,
) {
  expect_same_checkpoints(sample, width, turns, stitch, rows)
}

test "going round gives every row of every tiny scarf its own checkpoint" {
  for_each_tiny_scarf((sample, width, turns) => {
    expect_same_checkpoints(sample, width, turns, :plain, 25)
  })
}
