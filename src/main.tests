// These tests run the real main on a simulated machine.
import server/scenarios { CommandResult, read_file_bytes, run_command, write_file }
import ./model { PlainYarn, crochet, plain_repeat, plain_tolerance, plain_trial, unwind, yarn_for }
import ./readers { read_swatch, read_table, read_tiles }
import ./samples { Sample, SmallTurns, Width, turns_of }

fn with_tool(scene: fn()) { scenarios.run(main, autostart: false, scene) }

fn refusal(message: Str) -> CommandResult {
  CommandResult { exit_code: 2, stderr: "argyle: {message}\n" }
}

const sample_report: [u8] = embed "../test/golden/report.txt"

test "it ranks the widths" with scenarios {
  with_tool(() => {
    result = run_command("navy:12 wheat:6 firebrick:12 --widths 26-32")
    expect (result.exit_code, result.stdout.bytes, result.stderr) == (0, sample_report, "")
  })
}

const two_turns_report: [u8] = embed "../test/golden/two_turns.txt"

test "it ranks them with a turn for each edge" with scenarios {
  with_tool(() => {
    result = run_command("navy:12 wheat:6 firebrick:12 -w 26-31 --turn 2,1")
    expect (result.exit_code, result.stdout.bytes, result.stderr) == (0, two_turns_report, "")
    expect run_command("navy:12 wheat:6 firebrick:12 -w 26-32 --turn 1,1").stdout.bytes
      == sample_report
  })
}

const written_moss_report: [u8] = embed "../test/golden/written_moss.txt"

test "it finds diamonds for short colors in moss, and writes out the best width's rows"
    with scenarios {
  with_tool(() => {
    colors = "navy:3 wheat:2 firebrick:4 gold:2 teal:3"
    result = run_command("{colors} -w 12-15 --stitch moss --turn 0,1 --written --rows 4")
    expect (result.exit_code, result.stdout.bytes, result.stderr) == (0, written_moss_report, "")
  })
}

test "it writes out the rows whatever the pattern, before saying what it saved" with scenarios {
  with_tool(() => {
    command = "red:6 blue:5 -w 5 --turn 1,0 --written --rows 3 -o a"
    expect printed_findings(command) == [["5", "stripes, across", "0", "2", "3%", "69.1%"]]
    expect run_command(command).stdout.lines().last_items(7) == [
      "None of these widths makes diamonds.",
      "",
      "Rows for a width of 5",
      "Row 1: 5 red; turn with 1 red",
      "Row 2: 5 blue; turn",
      "Row 3: 5 red",
      "Saved the best 1 in a.",
    ]
  })
}

// Runs the command, and returns the cells that it prints for each width.
fn printed_findings(command: Str) -> List<List<Text>> { findings_in(run_command(command).stdout) }

fn findings_in(printed: Str) -> List<List<Text>> {
  (_, some(rest)) = printed.cut_text("intact\n") else panic("no table")
  read_table(rest.cut_text("\n\n").0)
}

test "the printed repeat is that of the scarf, with the turns and stitch that were asked for" (
  sample: Sample,
  width: Width,
  turns: SmallTurns,
  stitch: Stitch,
) with scenarios {
  with_tool(() => {
    cells = printed_findings("{sample.typed()} -w {width} --turn {turns} --stitch {stitch.name}")[0]
    expect (cells[0], cells[3]) == ("{width}", "{plain_repeat(sample, width, turns, stitch)}")
  })
}

test "each turn gives its own repeat" with scenarios {
  with_tool(() => {
    repeats = [0, 1, 2, 3].map(turn => {
      printed_findings("red:6 white:5 blue:7 -w 15 --turn {turn}")[0][3]
    })

    expect repeats == ["6", "18", "18", "2"]
  })
}

test "rows that are all alike repeat after one in plain, and two in moss" with scenarios {
  (stitch, repeat) = each(("plain", "1"), ("moss", "2"))
  with_tool(() => {
    expect printed_findings("red:1 blue:1 red:3 -w 6 --turn 1,2 --stitch {stitch}")
      == [["6", "stripes, upright", "0", repeat, "1%", "52.3%"]]
  })
}

test "every width is measured with the trials of --seed" with scenarios {
  sample = Sample { before: [], red: 6, white: 5, after: [(:blue, 3)] }
  (option, seed) = each(("", 1), ("--seed 7", 7))
  with_tool(() => {
    findings = printed_findings("{sample.typed()} -w 11-13 --turn 2 {option}")
    expect findings.map(cells => cells[0]).sorted() == ["11", "12", "13"]
    for cells in findings {
      width = cells[0].to_int() else panic("not a width")
      (survives, intact_rows) = plain_tolerance(sample, width, Turns.both(2), seed)
      expect cells[4..] == ["{survives}%", "{(F64(intact_rows) / 650.0).to_fixed(1)}%"]
    }
  })
}

test "each pattern is named, with diamonds first, then stripes and then speckle" with scenarios {
  model = PlainYarn(Sample { before: [], red: 6, white: 6, after: [(:blue, 6)] })
  with_tool(() => {
    var kinds = List<Text>(), names = Set<Text>()
    for cells in printed_findings("red:6 white:6 blue:6 -w 5-19") {
      width = cells[0].to_int() else panic("not a width")
      shift = model.shift(width, Turns.both(1))
      name = match model.pattern(width, shift) {
        :diamonds => "diamonds"
        :zigzag => "stripes, zigzag"
        :upright => "stripes, upright"
        :across => "stripes, across"
        :speckle => "speckle"
      }

      expect (cells[1], cells[2].to_int()) == (name, shift)
      kinds.push(name.cut(',').0)
      names.add(name)
    }

    expect names.size == 5
    expect kinds.chunks_by(kind => kind).map(group => "{group.size} {group[0]}")
      == ["2 diamonds", "6 stripes", "7 speckle"]

    // Stripes across survive anything, so they're the best of the stripes.
    expect names.keys()[1] == "stripes, across"
  })
}

test "it says so if there are no diamonds" with scenarios {
  with_tool(() => {
    // These are stripes across, a zigzag, upright stripes and speckle.
    expect run_command("red:6 white:6 blue:6 -w {each(5, 7, 8, 12)}").stdout
      .ends_with("None of these widths makes diamonds.\n")
    expect run_command("red:6 blue:6 -w 8").stdout
      .ends_with("None of these widths makes diamonds.\n")
  })
}

test "README.md's zigzag keeps that name, though its swatch shows diamonds" with scenarios {
  with_tool(() => {
    expect printed_findings("teal:5 gold:10 teal:9 gold:12 -w 15 --turn 2")
      == [["15", "stripes, zigzag", "-2", "36", "30%", "91.5%"]]
  })
}

fn saved(path: Str) -> List<u8> { read_file_bytes(path) else panic("{path} wasn't saved") }

test "it saves swatches of the best widths" with scenarios {
  strand = unwind(Sample { before: [], red: 6, white: 5, after: [(:blue, 7)] }, 200)
  with_tool(() => {
    result = run_command("red:6 white:5 blue:7 -w 13-19 --turn 2 --rows 9 --best 2 --out a/b")
    expect result.stdout.ends_with("Saved the best 2 in a/b.\n")
    for width in 13..=19 {
      path = "a/b/width-{width}.ppm"
      if width is 15 | 17 {
        expect read_swatch(saved(path), :plain, width, 9)
          == crochet(strand, width, Turns.both(2), 9)
      } else {
        expect read_file_bytes(path) is none
      }
    }
  })
}

test "the uneven swatch follows --uneven, and the planned one doesn't" with scenarios {
  with_tool(() => {
    expect run_command("red:6 blue:6 -w 12 --rows 9 --uneven 0 --out even").exit_code == 0
    expect saved("even/width-12-uneven.ppm") == saved("even/width-12.ppm")

    expect run_command("red:6 blue:6 -w 12 --rows 9 --uneven 100 --out rough").exit_code == 0
    expect saved("rough/width-12.ppm") == saved("even/width-12.ppm")
    rough = read_swatch(saved("rough/width-12-uneven.ppm"), :plain, 12, 9)
    expect rough != read_swatch(saved("even/width-12.ppm"), :plain, 12, 9)
  })
}

// Expects the uneven swatch to be crocheted from the first trial yarn.
fn expect_uneven(
  path: Str,
  sample: Sample,
  width: Int,
  turns: Turns,
  rows: Int,
  seed: Int,
  unevenness: Int,
) {
  strand = plain_trial(sample, seed, 0, unevenness, yarn_for(width, turns, rows))
  expect read_swatch(saved(path), :plain, width, rows)
    == crochet(strand.map(stitch => stitch.dye), width, turns, rows)
}

test "each uneven swatch is made from the one trial yarn of --seed and --uneven" with scenarios {
  sample = Sample { before: [(:blue, 1)], red: 3, white: 2, after: [] }
  (seed, unevenness, typed) = each((7, 50, "2"), (-3, 100, "0"), (2, 9, "3"), (7, 50, "0,3"))
  turns = turns_of(typed)
  with_tool(() => {
    options = "--turn {typed} --seed {seed} --uneven {unevenness}"
    expect run_command("{sample.typed()} -w 9-10 --rows 30 {options} -o a").exit_code == 0
    for width in [9, 10] {
      expect_uneven("a/width-{width}-uneven.ppm", sample, width, turns, 30, seed, unevenness)
    }
  })
}

test "both swatches are drawn in moss" with scenarios {
  (sample, turns) = (Sample { before: [(:blue, 2)], red: 3, white: 4, after: [] }, turns_of("0,1"))
  uneven = plain_trial(sample, 1, 0, 20, 90).map(stitch => stitch.dye)
  with_tool(() => {
    expect run_command("{sample.typed()} -w 8 --stitch moss --turn 0,1 --rows 9 -o a").exit_code
      == 0
    expect read_swatch(saved("a/width-8.ppm"), :moss, 8, 9)
      == crochet(unwind(sample, 90), 8, turns, 9)
    expect read_swatch(saved("a/width-8-uneven.ppm"), :moss, 8, 9) == crochet(uneven, 8, turns, 9)
  })
}

test "black stitches are shaded with white in both plain swatches" with scenarios {
  with_tool(() => {
    expect run_command("black:6 white:6 -w 12 -o a").exit_code == 0

    // A light shadow mixes in 11% of white, and a deep one 24%. Of 255 levels, those are 28 and 61.
    (bare, light, deep) = (colors.rgb(0, 0, 0), colors.rgb(28, 28, 28), colors.rgb(61, 61, 61))
    ppm = saved("a/{each("width-12.ppm", "width-12-uneven.ppm")}")
    first_stitch = read_tiles(ppm, :plain, 12, 80)[0][0]
    expect first_stitch.last() == [light, deep, deep, light, bare, bare, light, deep, deep, light]
  })
}

test "by default, it has 80 rows and errors in a fifth of the colors" with scenarios {
  sample = Sample { before: [], red: 1, white: 2, after: [] }
  with_tool(() => {
    expect run_command("{sample.typed()} -w 9 -o a").exit_code == 0
    expect_uneven("a/width-9-uneven.ppm", sample, 9, Turns.both(1), 80, 1, 20)
  })
}

const sample_checkpoints: [u8] = embed "../test/golden/checkpoints.txt"

test "it saves checkpoints" with scenarios {
  with_tool(() => {
    expect run_command("navy:8 cream=#f5ecd7:4 red:8 cream:4 -w 22 --rows 14 --out a").exit_code
      == 0
    expect saved("a/width-22-checkpoints.txt") == sample_checkpoints
  })
}

test "the checkpoints allow for --turn, and cover --rows" with scenarios {
  with_tool(() => {
    expect run_command("red:6 blue:7 -w 5 --turn 3 --rows 3 --out a").exit_code == 0
    sheet = saved("a/width-5-checkpoints.txt").utf8_lossy()
    expect sheet.contains("Each turn uses 3 stitches of it.")
    expect read_table(sheet).last_items(4) == [
      ["row", "on track", "a stitch tight", "a stitch loose"],
      ["1", "red 5 of 6", "red 4 of 6", "red 6 of 6"],
      ["2", "blue 7 of 7", "blue 6 of 7", "red 1 of 6"],
      ["3", "blue 2 of 7", "blue 1 of 7", "blue 3 of 7"],
    ]
  })
}

test "the checkpoints and the planned swatch allow for a turn at each edge" with scenarios {
  strand = unwind(Sample { before: [], red: 6, white: 7, after: [] }, 30)
  with_tool(() => {
    expect run_command("red:6 white:7 -w 5 --turn 0,1 --rows 4 --out a").exit_code == 0
    sheet = saved("a/width-5-checkpoints.txt").utf8_lossy()
    expect sheet.lines()[2]
      == "A turn uses 0 stitches of it after an odd row, and 1 stitch after an even row."
    expect read_table(sheet).last_items(4).map(line => line[1])
      == ["red 5 of 6", "white 4 of 7", "red 3 of 6", "white 2 of 7"]
    expect read_swatch(saved("a/width-5.ppm"), :plain, 5, 4)
      == crochet(strand, 5, turns_of("0,1"), 4)
  })
}

test "the report and the checkpoints say that it's moss, after the turn" with scenarios {
  with_tool(() => {
    lines = "\nEach turn uses 1 stitch of it.\nWorked in moss stitch.\n\n"
    expect run_command("red:3 blue:3 -w 5 --stitch moss --rows 2 -o a").stdout.contains(lines)
    expect saved("a/width-5-checkpoints.txt").contains(lines)
  })
}

test "with --written, each saved width gets its own rows" with scenarios {
  opening = """
    Yarn: 3 red, 4 blue (7 stitches)
    A turn uses 0 stitches of it after an odd row, and 1 stitch after an even row.
    Worked in moss stitch.
    """
  with_tool(() => {
    command = "red:3 blue:4 -w 5-7 --stitch moss --turn 0,1 --rows 2 --best 2 -o a"
    expect run_command(command).exit_code == 0
    expect read_file_bytes("a/width-6-rows.txt") is none

    expect run_command("{command} --written").exit_code == 0
    expect saved("a/width-6-rows.txt").utf8_lossy()
      == "{opening}\n\nRows for a width of 6\n"
        + "Row 1: 3 red, 3 blue; turn\nRow 2: 1 blue, 3 red, 2 blue\n"
    expect saved("a/width-7-rows.txt").utf8_lossy()
      == "{opening}\n\nRows for a width of 7\n"
        + "Row 1: 3 red, 4 blue; turn\nRow 2: 3 red, 4 blue\n"
    expect read_file_bytes("a/width-5-rows.txt") is none
  })
}

const one_repeat_report: [u8] = embed "../test/golden/one_repeat.txt"

const moss_scarf = "navy:3 wheat:2 firebrick:4 gold:2 teal:3 --stitch moss --turn 0,1 --rows 300"

test "--one-repeat stops the printed rows after the table's repeat" with scenarios {
  with_tool(() => {
    result = run_command("{moss_scarf} -w 13 --written --one-repeat")
    expect (result.exit_code, result.stdout.bytes, result.stderr) == (0, one_repeat_report, "")

    // Row 16 reads like row 1, but is worked the other way.
    plain = run_command("navy:12 wheat:6 firebrick:12 -w 26-32 --written --one-repeat")
    expect plain.stdout.lines().last_items(2) == [
      "Row 30: 10 navy, 6 wheat, 11 firebrick; turn with 1 firebrick",
      "Repeat rows 1 to 30 until you have 80 rows.",
    ]

    entered_twice = "red:3 gold:2 teal:2 red:3 gold:2 teal:2 -w 7 --stitch moss --turn 1,0"
    moss = run_command("{entered_twice} --written --rows 100 --one-repeat")
    expect moss.stdout.lines().last_items(2)
      == ["Row 14: 3 red, 2 gold, 2 teal; turn", "Repeat rows 1 to 14 until you have 100 rows."]
  })
}

test "--one-repeat changes nothing without --written or --out" with scenarios {
  with_tool(() => {
    result = run_command("{moss_scarf} -w 12-15 --one-repeat")
    expect result.exit_code == 0 and result == run_command("{moss_scarf} -w 12-15")
  })
}

test "each saved width goes by its own repeat, and its swatches keep every row" with scenarios {
  with_tool(() => {
    command = "red:6 blue:6 -w 10-13 --best 4 --rows 20 --written"
    expect run_command("{command} -o full").exit_code == 0
    expect run_command("{command} -o short --one-repeat").stdout
      .ends_with("until you have 20 rows.\nSaved the best 4 in short.\n")
    for (width, repeat) in [(10, 12), (11, 2), (12, 12), (13, 6)] {
      closing = "Repeat rows 1 to {repeat} until you have 20 rows.\n"
      rows = saved("full/width-{width}-rows.txt").utf8_lossy()
      expect saved("short/width-{width}-rows.txt").utf8_lossy()
        == rows.cut_text("Row {repeat + 1}:").0 + closing
      sheet = read_table(saved("full/width-{width}-checkpoints.txt").utf8_lossy())
      expect read_table(saved("short/width-{width}-checkpoints.txt").utf8_lossy())
        == sheet[..sheet.size - 20 + repeat] + read_table(closing)
      for swatch in ["width-{width}.ppm", "width-{width}-uneven.ppm"] {
        expect saved("short/{swatch}") == saved("full/{swatch}")
      }
    }
  })
}

test "saving replaces its own files, and leaves others alone" with scenarios {
  with_tool(() => {
    expect run_command("red:6 blue:6 -w 8 --rows 5 --out a").stdout.ends_with("the best 1 in a.\n")
    write_file("a/notes.txt", "mine")
    expect run_command("red:6 blue:6 -w 8 --rows 2 --out a").exit_code == 0
    expect read_swatch(saved("a/width-8.ppm"), :plain, 8, 2).size == 2
    expect saved("a/notes.txt") == "mine".bytes
  })
}

fn old_rows_line(width: Int) -> Text {
  "width-{width}-rows.txt is from an earlier save, and may not match. "
    + "Add --written to replace it.\n"
}

test "saving without --written says which rows are old, in the table's order" with scenarios {
  with_tool(() => {
    command = "navy:12 wheat:6 firebrick:12 --rows 2 -o scarf"
    expect run_command("{command} -w 26-32 --written").stdout.ends_with("best 3 in scarf.\n")

    // Width 30 has no rows, and width 31 isn't saved this time.
    expect run_command("{command} -w 25-31 --turn 1,2").stdout
      .ends_with("Saved the best 3 in scarf.\n{old_rows_line(27)}{old_rows_line(28)}")
    expect run_command("{command} -w 28 --turn 3").stdout
      .ends_with("Saved the best 1 in scarf.\n{old_rows_line(28)}")
    expect run_command("{command} -w 28 --turn 3 --written").stdout.ends_with("best 1 in scarf.\n")
    expect run_command("{command} -w 30 --written").exit_code == 0
    expect run_command("{command} -w 30-31").stdout
      .ends_with("Saved the best 2 in scarf.\n{old_rows_line(31)}{old_rows_line(30)}")
  })
}

type Few = Int where 1 <= it <= 3
data Save { narrowest: Few, best: Few, turns: SmallTurns, written: Bool }

test "after any saves, each saved width's rows are new, absent or reported as old" (
  saves: [Save; 3],
) with scenarios {
  with_tool(() => {
    for index, save in saves {
      // Each save has its own number of rows, which shows whether a file is new.
      rows = index + 1
      options =
        "--best {save.best} --turn {save.turns} {if save.written { "--written" } else { "" }}"
      earlier = Map.of([1, 2, 3], width => (width, read_file_bytes("a/width-{width}-rows.txt")))
      result = run_command("red:4 blue:3 -w {save.narrowest}-3 --rows {rows} -o a {options}")

      best =
        findings_in(result.stdout).first_items(save.best).filter_map(cells => cells[0].to_int())
      var ending = "Saved the best {best.size} in a.\n"
      for width in best {
        if not save.written and earlier[width] is not none { ending += old_rows_line(width) }
      }

      expect result.exit_code == 0 and result.stdout.ends_with(ending)
      for width, old_rows in earlier {
        path = "a/width-{width}-rows.txt"
        if save.written and best.has(width) {
          expect saved(path).contains("Row {rows}:")
        } else {
          expect read_file_bytes(path) == old_rows
        }
      }
    }
  })
}

test "it fails if it can't save" with scenarios {
  with_tool(() => {
    write_file("taken", "")
    result = run_command("red:6 blue:6 -w 8 --out taken")
    expect result.exit_code == 1 and result.stderr.starts_with("argyle: \"taken\": ")
  })
}

test "a bad option is explained" with scenarios {
  with_tool(() => {
    expect run_command("red:6 blue:6") == refusal("--widths is needed (see --help)")
    expect run_command("red:3 blue:3 -w 5 -o a --turn {each("-1", "0,1,2", "1,", "0,1000001")}")
      == refusal("--turn must be 0 to 1000000, or two such whole numbers, as in 0,1 (see --help)")
    expect run_command("red:3 blue:3 -w 5 -o a --stitch granny")
      == refusal("--stitch has to be one of plain, moss (see --help)")
    expect read_file_bytes("a/width-5.ppm") is none
  })
}

test "a mistake in the yarn is explained" with scenarios {
  with_tool(() => {
    expect run_command("-w 9 red:6 blue")
      == refusal("blue: write a color and its stitches, as in red:6")
    expect run_command("-w 9 red:6") == refusal("the yarn needs at least two different colors")
  })
}

test "a name of her own can't share its code with another name" with scenarios {
  with_tool(() => {
    expect run_command("-w 12 --written sky=blue:6 white:6 denim=blue:6 white:6")
      == refusal("sky and denim have the same code. Use one name, or different codes")
    expect run_command("-w 10 denim=#00F:3 white:2 blue:3 gold:2")
      == refusal("denim and blue have the same code. Use one name, or different codes")
  })
}

test "one name twice, two CSS names, or a name and its bare code are one color" with scenarios {
  with_tool(() => {
    colors = "sky=blue:6 gray:6 Sky=#00f:6 grey:6 #0000ff:6 gray:6"
    expect run_command("-w 12 --written --rows 3 {colors}").stdout.lines().last_items(3) == [
      "Row 1: 6 sky, 6 gray; turn with 1 sky",
      "Row 2: 5 sky, 6 gray, 1 sky; turn with 1 sky",
      "Row 3: 4 sky, 6 gray, 2 sky",
    ]
  })
}

test "long colors that stack or creep sideways aren't stripes across" with scenarios {
  with_tool(() => {
    // One side of this scarf is red and the other blue, until the first error.
    halves = printed_findings("red:5 blue:10 red:5 -w 9")[0]
    expect halves[1] == "stripes, upright" and halves[4] != "100%"
    expect printed_findings("red:30 blue:31 -w 30")[0][1] == "stripes, zigzag"

    // These rows are each one color, but that too only lasts until the first error.
    bars = printed_findings("red:10 blue:10 -w 9")[0]
    expect bars[1] == "stripes, across" and bars[4] != "100%"
  })
}
