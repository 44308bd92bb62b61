// These tests run the real main on a simulated machine.
import server/scenarios { CommandResult, read_file_bytes, run_command, write_file }
import ./model { crochet, plain_trial, unwind, yarn_for }
import ./readers { read_swatch, read_table, read_tiles }
import ./samples { Sample, SmallTurns, turns_of }

pub fn with_tool(scene: fn()) { scenarios.run(main, autostart: false, scene) }

const written_moss_report: [u8] = embed "../test/golden/written_moss.txt"

test "it finds diamonds for short colors in moss, and writes out the best width's rows"
    with scenarios {
  with_tool(() => {
    colors = "navy:3 wheat:2 firebrick:4 gold:2 teal:3"
    result = run_command("{colors} -w 12-15 --stitch moss --turn 0,1 --written --rows 4")
    expect (result.exit_code, result.stdout.bytes, result.stderr) == (0, written_moss_report, "")
  })
}

test "it writes out the rows whatever the pattern, before saying what it saved" with scenarios {
  with_tool(() => {
    command = "red:6 blue:5 -w 5 --turn 1,0 --written --rows 3 -o a"
    expect printed_findings(command) == [["5", "stripes, across", "0", "2", "3%", "69.1%"]]
    expect run_command(command).stdout.lines().last_items(7) == [
      "None of these widths makes diamonds.",
      "",
      "Rows for a width of 5",
      "Row 1: 5 red; turn with 1 red",
      "Row 2: 5 blue; turn",
      "Row 3: 5 red",
      "Saved the best 1 in a.",
    ]
  })
}

// Runs the command, and returns the cells that it prints for each width.
pub fn printed_findings(command: Str) -> List<List<Text>> {
  findings_in(run_command(command).stdout)
}

pub fn findings_in(printed: Str) -> List<List<Text>> {
  (_, some(rest)) = printed.cut_text("intact\n") else panic("no table")
  read_table(rest.cut_text("\n\n").0)
}

pub fn saved(path: Str) -> List<u8> { read_file_bytes(path) else panic("{path} wasn't saved") }

test "it saves swatches of the best widths" with scenarios {
  strand = unwind(Sample { before: [], red: 6, white: 5, after: [(:blue, 7)] }, 200)
  with_tool(() => {
    result = run_command("red:6 white:5 blue:7 -w 13-19 --turn 2 --rows 9 --best 2 --out a/b")
    expect result.stdout.ends_with("Saved the best 2 in a/b.\n")
    for width in 13..=19 {
      path = "a/b/width-{width}.ppm"
      if width is 15 | 17 {
        expect read_swatch(saved(path), :plain, width, 9)
          == crochet(strand, width, Turns.both(2), 9)
      } else {
        expect read_file_bytes(path) is none
      }
    }
  })
}

test "the uneven swatch follows --uneven, and the planned one doesn't" with scenarios {
  with_tool(() => {
    expect run_command("red:6 blue:6 -w 12 --rows 9 --uneven 0 --out even").exit_code == 0
    expect saved("even/width-12-uneven.ppm") == saved("even/width-12.ppm")

    expect run_command("red:6 blue:6 -w 12 --rows 9 --uneven 100 --out rough").exit_code == 0
    expect saved("rough/width-12.ppm") == saved("even/width-12.ppm")
    rough = read_swatch(saved("rough/width-12-uneven.ppm"), :plain, 12, 9)
    expect rough != read_swatch(saved("even/width-12.ppm"), :plain, 12, 9)
  })
}

// Expects the uneven swatch to be crocheted from the first trial yarn.
fn expect_uneven(
  path: Str,
  sample: Sample,
  width: Int,
  turns: Turns,
  rows: Int,
  seed: Int,
  unevenness: Int,
) {
  strand = plain_trial(sample, seed, 0, unevenness, yarn_for(width, turns, rows))
  expect read_swatch(saved(path), :plain, width, rows)
    == crochet(strand.map(stitch => stitch.dye), width, turns, rows)
}

test "each uneven swatch is made from the one trial yarn of --seed and --uneven" with scenarios {
  sample = Sample { before: [(:blue, 1)], red: 3, white: 2, after: [] }
  (seed, unevenness, typed) = each((7, 50, "2"), (-3, 100, "0"), (2, 9, "3"), (7, 50, "0,3"))
  turns = turns_of(typed)
  with_tool(() => {
    options = "--turn {typed} --seed {seed} --uneven {unevenness}"
    expect run_command("{sample.typed()} -w 9-10 --rows 30 {options} -o a").exit_code == 0
    for width in [9, 10] {
      expect_uneven("a/width-{width}-uneven.ppm", sample, width, turns, 30, seed, unevenness)
    }
  })
}

test "both swatches are drawn in moss" with scenarios {
  (sample, turns) = (Sample { before: [(:blue, 2)], red: 3, white: 4, after: [] }, turns_of("0,1"))
  uneven = plain_trial(sample, 1, 0, 20, 90).map(stitch => stitch.dye)
  with_tool(() => {
    expect run_command("{sample.typed()} -w 8 --stitch moss --turn 0,1 --rows 9 -o a").exit_code
      == 0
    expect read_swatch(saved("a/width-8.ppm"), :moss, 8, 9)
      == crochet(unwind(sample, 90), 8, turns, 9)
    expect read_swatch(saved("a/width-8-uneven.ppm"), :moss, 8, 9) == crochet(uneven, 8, turns, 9)
  })
}

test "black stitches are shaded with white in both plain swatches" with scenarios {
  with_tool(() => {
    expect run_command("black:6 white:6 -w 12 -o a").exit_code == 0

    // A light shadow mixes in 11% of white, and a deep one 24%. Of 255 levels, those are 28 and 61.
    (bare, light, deep) = (colors.rgb(0, 0, 0), colors.rgb(28, 28, 28), colors.rgb(61, 61, 61))
    ppm = saved("a/{each("width-12.ppm", "width-12-uneven.ppm")}")
    first_stitch = read_tiles(ppm, :plain, 12, 80)[0][0]
    expect first_stitch.last() == [light, deep, deep, light, bare, bare, light, deep, deep, light]
  })
}

test "by default, it has 80 rows and errors in a fifth of the colors" with scenarios {
  sample = Sample { before: [], red: 1, white: 2, after: [] }
  with_tool(() => {
    expect run_command("{sample.typed()} -w 9 -o a").exit_code == 0
    expect_uneven("a/width-9-uneven.ppm", sample, 9, Turns.both(1), 80, 1, 20)
  })
}

const sample_checkpoints: [u8] = embed "../test/golden/checkpoints.txt"

test "it saves checkpoints" with scenarios {
  with_tool(() => {
    expect run_command("navy:8 cream=#f5ecd7:4 red:8 cream:4 -w 22 --rows 14 --out a").exit_code
      == 0
    expect saved("a/width-22-checkpoints.txt") == sample_checkpoints
  })
}

test "the checkpoints allow for --turn, and cover --rows" with scenarios {
  with_tool(() => {
    expect run_command("red:6 blue:7 -w 5 --turn 3 --rows 3 --out a").exit_code == 0
    sheet = saved("a/width-5-checkpoints.txt").utf8_lossy()
    expect sheet.contains("Each turn uses 3 stitches of it.")
    expect read_table(sheet).last_items(4) == [
      ["row", "on track", "a stitch tight", "a stitch loose"],
      ["1", "red 5 of 6", "red 4 of 6", "red 6 of 6"],
      ["2", "blue 7 of 7", "blue 6 of 7", "red 1 of 6"],
      ["3", "blue 2 of 7", "blue 1 of 7", "blue 3 of 7"],
    ]
  })
}

test "the checkpoints and the planned swatch allow for a turn at each edge" with scenarios {
  strand = unwind(Sample { before: [], red: 6, white: 7, after: [] }, 30)
  with_tool(() => {
    expect run_command("red:6 white:7 -w 5 --turn 0,1 --rows 4 --out a").exit_code == 0
    sheet = saved("a/width-5-checkpoints.txt").utf8_lossy()
    expect sheet.lines()[2]
      == "A turn uses 0 stitches of it after an odd row, and 1 stitch after an even row."
    expect read_table(sheet).last_items(4).map(line => line[1])
      == ["red 5 of 6", "white 4 of 7", "red 3 of 6", "white 2 of 7"]
    expect read_swatch(saved("a/width-5.ppm"), :plain, 5, 4)
      == crochet(strand, 5, turns_of("0,1"), 4)
  })
}

test "the report and the checkpoints say that it's moss, after the turn" with scenarios {
  with_tool(() => {
    lines = "\nEach turn uses 1 stitch of it.\nWorked in moss stitch.\n\n"
    expect run_command("red:3 blue:3 -w 5 --stitch moss --rows 2 -o a").stdout.contains(lines)
    expect saved("a/width-5-checkpoints.txt").contains(lines)
  })
}

test "with --written, each saved width gets its own rows" with scenarios {
  opening = """
    Yarn: 3 red, 4 blue (7 stitches)
    A turn uses 0 stitches of it after an odd row, and 1 stitch after an even row.
    Worked in moss stitch.
    """
  with_tool(() => {
    command = "red:3 blue:4 -w 5-7 --stitch moss --turn 0,1 --rows 2 --best 2 -o a"
    expect run_command(command).exit_code == 0
    expect read_file_bytes("a/width-6-rows.txt") is none

    expect run_command("{command} --written").exit_code == 0
    expect saved("a/width-6-rows.txt").utf8_lossy()
      == "{opening}\n\nRows for a width of 6\n"
        + "Row 1: 3 red, 3 blue; turn\nRow 2: 1 blue, 3 red, 2 blue\n"
    expect saved("a/width-7-rows.txt").utf8_lossy()
      == "{opening}\n\nRows for a width of 7\n"
        + "Row 1: 3 red, 4 blue; turn\nRow 2: 3 red, 4 blue\n"
    expect read_file_bytes("a/width-5-rows.txt") is none
  })
}

const one_repeat_report: [u8] = embed "../test/golden/one_repeat.txt"

const moss_scarf = "navy:3 wheat:2 firebrick:4 gold:2 teal:3 --stitch moss --turn 0,1 --rows 300"

test "--one-repeat stops the printed rows after the table's repeat" with scenarios {
  with_tool(() => {
    result = run_command("{moss_scarf} -w 13 --written --one-repeat")
    expect (result.exit_code, result.stdout.bytes, result.stderr) == (0, one_repeat_report, "")

    // Row 16 reads like row 1, but is worked the other way.
    plain = run_command("navy:12 wheat:6 firebrick:12 -w 26-32 --written --one-repeat")
    expect plain.stdout.lines().last_items(2) == [
      "Row 30: 10 navy, 6 wheat, 11 firebrick; turn with 1 firebrick",
      "Repeat rows 1 to 30 until you have 80 rows.",
    ]

    entered_twice = "red:3 gold:2 teal:2 red:3 gold:2 teal:2 -w 7 --stitch moss --turn 1,0"
    moss = run_command("{entered_twice} --written --rows 100 --one-repeat")
    expect moss.stdout.lines().last_items(2)
      == ["Row 14: 3 red, 2 gold, 2 teal; turn", "Repeat rows 1 to 14 until you have 100 rows."]
  })
}

test "--one-repeat changes nothing without --written or --out" with scenarios {
  with_tool(() => {
    result = run_command("{moss_scarf} -w 12-15 --one-repeat")
    expect result.exit_code == 0 and result == run_command("{moss_scarf} -w 12-15")
  })
}

test "each saved width goes by its own repeat, and its swatches keep every row" with scenarios {
  with_tool(() => {
    command = "red:6 blue:6 -w 10-13 --best 4 --rows 20 --written"
    expect run_command("{command} -o full").exit_code == 0
    expect run_command("{command} -o short --one-repeat").stdout
      .ends_with("until you have 20 rows.\nSaved the best 4 in short.\n")
    for (width, repeat) in [(10, 12), (11, 2), (12, 12), (13, 6)] {
      closing = "Repeat rows 1 to {repeat} until you have 20 rows.\n"
      rows = saved("full/width-{width}-rows.txt").utf8_lossy()
      expect saved("short/width-{width}-rows.txt").utf8_lossy()
        == rows.cut_text("Row {repeat + 1}:").0 + closing
      sheet = read_table(saved("full/width-{width}-checkpoints.txt").utf8_lossy())
      expect read_table(saved("short/width-{width}-checkpoints.txt").utf8_lossy())
        == sheet[..sheet.size - 20 + repeat] + read_table(closing)
      for swatch in ["width-{width}.ppm", "width-{width}-uneven.ppm"] {
        expect saved("short/{swatch}") == saved("full/{swatch}")
      }
    }
  })
}

test "saving replaces its own files, and leaves others alone" with scenarios {
  with_tool(() => {
    expect run_command("red:6 blue:6 -w 8 --rows 5 --out a").stdout.ends_with("the best 1 in a.\n")
    write_file("a/notes.txt", "mine")
    expect run_command("red:6 blue:6 -w 8 --rows 2 --out a").exit_code == 0
    expect read_swatch(saved("a/width-8.ppm"), :plain, 8, 2).size == 2
    expect saved("a/notes.txt") == "mine".bytes
  })
}

fn old_rows_line(width: Int) -> Text {
  "width-{width}-rows.txt is from an earlier save, and may not match. "
    + "Add --written to replace it.\n"
}

test "saving without --written says which rows are old, in the table's order" with scenarios {
  with_tool(() => {
    command = "navy:12 wheat:6 firebrick:12 --rows 2 -o scarf"
    expect run_command("{command} -w 26-32 --written").stdout.ends_with("best 3 in scarf.\n")

    // Width 30 has no rows, and width 31 isn't saved this time.
    expect run_command("{command} -w 25-31 --turn 1,2").stdout
      .ends_with("Saved the best 3 in scarf.\n{old_rows_line(27)}{old_rows_line(28)}")
    expect run_command("{command} -w 28 --turn 3").stdout
      .ends_with("Saved the best 1 in scarf.\n{old_rows_line(28)}")
    expect run_command("{command} -w 28 --turn 3 --written").stdout.ends_with("best 1 in scarf.\n")
    expect run_command("{command} -w 30 --written").exit_code == 0
    expect run_command("{command} -w 30-31").stdout
      .ends_with("Saved the best 2 in scarf.\n{old_rows_line(31)}{old_rows_line(30)}")
  })
}

type Few = Int where 1 <= it <= 3
data Save { narrowest: Few, best: Few, turns: SmallTurns, written: Bool }

test "after any saves, each saved width's rows are new, absent or reported as old" (
  saves: [Save; 3],
) with scenarios {
  with_tool(() => {
    for index, save in saves {
      // Each save has its own number of rows, which shows whether a file is new.
      rows = index + 1
      options =
        "--best {save.best} --turn {save.turns} {if save.written { "--written" } else { "" }}"
      earlier = Map.of([1, 2, 3], width => (width, read_file_bytes("a/width-{width}-rows.txt")))
      result = run_command("red:4 blue:3 -w {save.narrowest}-3 --rows {rows} -o a {options}")

      best =
        findings_in(result.stdout).first_items(save.best).filter_map(cells => cells[0].to_int())
      var ending = "Saved the best {best.size} in a.\n"
      for width in best {
        if not save.written and earlier[width] is not none { ending += old_rows_line(width) }
      }

      expect result.exit_code == 0 and result.stdout.ends_with(ending)
      for width, old_rows in earlier {
        path = "a/width-{width}-rows.txt"
        if save.written and best.has(width) {
          expect saved(path).contains("Row {rows}:")
        } else {
          expect read_file_bytes(path) == old_rows
        }
      }
    }
  })
}

test "it fails if it can't save" with scenarios {
  with_tool(() => {
    write_file("taken", "")
    result = run_command("red:6 blue:6 -w 8 --out taken")
    expect result.exit_code == 1 and result.stderr.starts_with("argyle: \"taken\": ")
  })
}
