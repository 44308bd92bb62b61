// The checkpoints and the written rows, in full and stopped after one repeat.
import server/scenarios { read_file_bytes, run_command }
import ../main { printed_findings, saved, with_tool }
import ../model { crochet, unwind }
import ../readers { read_swatch, read_table }
import ../samples { Sample, turns_of }

const sample_checkpoints: [u8] = embed "../../test/golden/checkpoints.txt"

test "--out saves checkpoints" with scenarios {
  with_tool(() => {
    expect run_command("navy:8 cream=#f5ecd7:4 red:8 cream:4 -w 22 --rows 14 --out a").exit_code
      == 0
    expect saved("a/width-22-checkpoints.txt") == sample_checkpoints
  })
}

test "the checkpoints allow for --turn, and cover --rows" with scenarios {
  with_tool(() => {
    expect run_command("red:6 blue:7 -w 5 --turn 3 --rows 3 --out a").exit_code == 0
    sheet = saved("a/width-5-checkpoints.txt").utf8_lossy()
    expect sheet.contains("Each turn uses 3 stitches of it.")
    expect read_table(sheet).last_items(4) == [
      ["row", "on track", "a stitch tight", "a stitch loose"],
      ["1", "red 5 of 6", "red 4 of 6", "red 6 of 6"],
      ["2", "blue 7 of 7", "blue 6 of 7", "red 1 of 6"],
      ["3", "blue 2 of 7", "blue 1 of 7", "blue 3 of 7"],
    ]
  })
}

test "the checkpoints and the planned swatch allow for a turn at each edge" with scenarios {
  strand = unwind(Sample { before: [], red: 6, white: 7, after: [] }, 30)
  with_tool(() => {
    expect run_command("red:6 white:7 -w 5 --turn 0,1 --rows 4 --out a").exit_code == 0
    sheet = saved("a/width-5-checkpoints.txt").utf8_lossy()
    expect sheet.lines()[2]
      == "A turn uses 0 stitches of it after an odd row, and 1 stitch after an even row."
    expect read_table(sheet).last_items(4).map(line => line[1])
      == ["red 5 of 6", "white 4 of 7", "red 3 of 6", "white 2 of 7"]
    expect read_swatch(saved("a/width-5.ppm"), :plain, 5, 4)
      == crochet(strand, 5, turns_of("0,1"), 4)
  })
}

test "the report and the checkpoints say that it's moss, after the turn" with scenarios {
  with_tool(() => {
    lines = "\nEach turn uses 1 stitch of it.\nWorked in moss stitch.\n\n"
    expect run_command("red:3 blue:3 -w 5 --stitch moss --rows 2 -o a").stdout.contains(lines)
    expect saved("a/width-5-checkpoints.txt").contains(lines)
  })
}

const written_moss_report: [u8] = embed "../../test/golden/written_moss.txt"

test "short colors make diamonds in moss, and --written lists the best width's rows"
    with scenarios {
  with_tool(() => {
    colors = "navy:3 wheat:2 firebrick:4 gold:2 teal:3"
    result = run_command("{colors} -w 12-15 --stitch moss --turn 0,1 --written --rows 4")
    expect (result.exit_code, result.stdout.bytes, result.stderr) == (0, written_moss_report, "")
  })
}

test "--written lists the rows whatever the pattern, before the line on what was saved"
    with scenarios {
  with_tool(() => {
    command = "red:6 blue:5 -w 5 --turn 1,0 --written --rows 3 -o a"
    expect printed_findings(command) == [["5", "stripes, across", "0", "2", "3%", "69.1%"]]
    expect run_command(command).stdout.lines().last_items(7) == [
      "None of these widths makes diamonds.",
      "",
      "Rows for a width of 5",
      "Row 1: 5 red; turn with 1 red",
      "Row 2: 5 blue; turn",
      "Row 3: 5 red",
      "Saved the best 1 in a.",
    ]
  })
}

test "with --written, each saved width gets its own rows" with scenarios {
  opening = """
    Yarn: 3 red, 4 blue (7 stitches)
    A turn uses 0 stitches of it after an odd row, and 1 stitch after an even row.
    Worked in moss stitch.
    """
  with_tool(() => {
    command = "red:3 blue:4 -w 5-7 --stitch moss --turn 0,1 --rows 2 --best 2 -o a"
    expect run_command(command).exit_code == 0
    expect read_file_bytes("a/width-6-rows.txt") is none

    expect run_command("{command} --written").exit_code == 0
    expect saved("a/width-6-rows.txt").utf8_lossy()
      == "{opening}\n\nRows for a width of 6\n"
        + "Row 1: 3 red, 3 blue; turn\nRow 2: 1 blue, 3 red, 2 blue\n"
    expect saved("a/width-7-rows.txt").utf8_lossy()
      == "{opening}\n\nRows for a width of 7\n"
        + "Row 1: 3 red, 4 blue; turn\nRow 2: 3 red, 4 blue\n"
    expect read_file_bytes("a/width-5-rows.txt") is none
  })
}

const one_repeat_report: [u8] = embed "../../test/golden/one_repeat.txt"

const moss_scarf = "navy:3 wheat:2 firebrick:4 gold:2 teal:3 --stitch moss --turn 0,1 --rows 300"

test "--one-repeat stops the printed rows after the table's repeat" with scenarios {
  with_tool(() => {
    result = run_command("{moss_scarf} -w 13 --written --one-repeat")
    expect (result.exit_code, result.stdout.bytes, result.stderr) == (0, one_repeat_report, "")

    // Row 16 reads like row 1, but is worked the other way.
    plain = run_command("navy:12 wheat:6 firebrick:12 -w 26-32 --written --one-repeat")
    expect plain.stdout.lines().last_items(2) == [
      "Row 30: 10 navy, 6 wheat, 11 firebrick; turn with 1 firebrick",
      "Repeat rows 1 to 30 until you have 80 rows.",
    ]

    entered_twice = "red:3 gold:2 teal:2 red:3 gold:2 teal:2 -w 7 --stitch moss --turn 1,0"
    moss = run_command("{entered_twice} --written --rows 100 --one-repeat")
    expect moss.stdout.lines().last_items(2)
      == ["Row 14: 3 red, 2 gold, 2 teal; turn", "Repeat rows 1 to 14 until you have 100 rows."]
  })
}

test "--one-repeat changes nothing without --written or --out" with scenarios {
  with_tool(() => {
    result = run_command("{moss_scarf} -w 12-15 --one-repeat")
    expect result.exit_code == 0 and result == run_command("{moss_scarf} -w 12-15")
  })
}

test "each saved width goes by its own repeat, and its swatches keep every row" with scenarios {
  with_tool(() => {
    command = "red:6 blue:6 -w 10-13 --best 4 --rows 20 --written"
    expect run_command("{command} -o full").exit_code == 0
    expect run_command("{command} -o short --one-repeat").stdout
      .ends_with("until you have 20 rows.\nSaved the best 4 in short.\n")
    for (width, repeat) in [(10, 12), (11, 2), (12, 12), (13, 6)] {
      closing = "Repeat rows 1 to {repeat} until you have 20 rows.\n"
      rows = saved("full/width-{width}-rows.txt").utf8_lossy()
      expect saved("short/width-{width}-rows.txt").utf8_lossy()
        == rows.cut_text("Row {repeat + 1}:").0 + closing
      sheet = read_table(saved("full/width-{width}-checkpoints.txt").utf8_lossy())
      expect read_table(saved("short/width-{width}-checkpoints.txt").utf8_lossy())
        == sheet[..sheet.size - 20 + repeat] + read_table(closing)
      for swatch in ["width-{width}.ppm", "width-{width}-uneven.ppm"] {
        expect saved("short/{swatch}") == saved("full/{swatch}")
      }
    }
  })
}
