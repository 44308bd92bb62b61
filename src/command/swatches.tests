// The two swatches that are saved for a width.
import colors
import server/scenarios { read_file_bytes, run_command }
import ../main { saved, with_tool }
import ../model { crochet, plain_trial, unwind, yarn_for }
import ../readers { read_swatch, read_tiles }
import ../samples { Sample, turns_of }
import ../turns { Turns }

test "--out saves swatches of the best widths" with scenarios {
  strand = unwind(Sample { before: [], red: 6, white: 5, after: [(:blue, 7)] }, 200)
  with_tool(() => {
    result = run_command("red:6 white:5 blue:7 -w 13-19 --turn 2 --rows 9 --best 2 --out a/b")
    expect result.stdout.ends_with("Saved the best 2 in a/b.\n")
    for width in 13..=19 {
      path = "a/b/width-{width}.ppm"
      if width is 15 | 17 {
        expect read_swatch(saved(path), :plain, width, 9)
          == crochet(strand, width, Turns.both(2), 9)
      } else {
        expect read_file_bytes(path) is none
      }
    }
  })
}

test "the uneven swatch follows --uneven, and the planned one doesn't" with scenarios {
  with_tool(() => {
    expect run_command("red:6 blue:6 -w 12 --rows 9 --uneven 0 --out even").exit_code == 0
    expect saved("even/width-12-uneven.ppm") == saved("even/width-12.ppm")

    expect run_command("red:6 blue:6 -w 12 --rows 9 --uneven 100 --out rough").exit_code == 0
    expect saved("rough/width-12.ppm") == saved("even/width-12.ppm")
    rough = read_swatch(saved("rough/width-12-uneven.ppm"), :plain, 12, 9)
    expect rough != read_swatch(saved("even/width-12.ppm"), :plain, 12, 9)
  })
}

// Expects the uneven swatch to be crocheted from the first trial yarn.
fn expect_uneven(
  path: Str,
  sample: Sample,
  width: Int,
  turns: Turns,
  rows: Int,
  seed: Int,
  unevenness: Int,
) {
  strand = plain_trial(sample, seed, 0, unevenness, yarn_for(width, turns, rows))
  expect read_swatch(saved(path), :plain, width, rows)
    == crochet(strand.map(stitch => stitch.dye), width, turns, rows)
}

test "each uneven swatch is made from the one trial yarn of --seed and --uneven" with scenarios {
  sample = Sample { before: [(:blue, 1)], red: 3, white: 2, after: [] }
  (seed, unevenness, typed) = each((7, 50, "2"), (-3, 100, "0"), (2, 9, "3"), (7, 50, "0,3"))
  turns = turns_of(typed)
  with_tool(() => {
    options = "--turn {typed} --seed {seed} --uneven {unevenness}"
    expect run_command("{sample.typed()} -w 9-10 --rows 30 {options} -o a").exit_code == 0
    for width in [9, 10] {
      expect_uneven("a/width-{width}-uneven.ppm", sample, width, turns, 30, seed, unevenness)
    }
  })
}

test "by default, the uneven swatch has 80 rows and errors in a fifth of the colors"
    with scenarios {
  sample = Sample { before: [], red: 1, white: 2, after: [] }
  with_tool(() => {
    expect run_command("{sample.typed()} -w 9 -o a").exit_code == 0
    expect_uneven("a/width-9-uneven.ppm", sample, 9, Turns.both(1), 80, 1, 20)
  })
}

test "both swatches are drawn in moss" with scenarios {
  (sample, turns) = (Sample { before: [(:blue, 2)], red: 3, white: 4, after: [] }, turns_of("0,1"))
  uneven = plain_trial(sample, 1, 0, 20, 90).map(stitch => stitch.dye)
  with_tool(() => {
    expect run_command("{sample.typed()} -w 8 --stitch moss --turn 0,1 --rows 9 -o a").exit_code
      == 0
    expect read_swatch(saved("a/width-8.ppm"), :moss, 8, 9)
      == crochet(unwind(sample, 90), 8, turns, 9)
    expect read_swatch(saved("a/width-8-uneven.ppm"), :moss, 8, 9) == crochet(uneven, 8, turns, 9)
  })
}

test "black stitches are shaded with white in both plain swatches" with scenarios {
  with_tool(() => {
    expect run_command("black:6 white:6 -w 12 -o a").exit_code == 0

    // A light shadow mixes in 11% of white, and a deep one 24%. Of 255 levels, those are 28 and 61.
    (bare, light, deep) = (colors.rgb(0, 0, 0), colors.rgb(28, 28, 28), colors.rgb(61, 61, 61))
    ppm = saved("a/{each("width-12.ppm", "width-12-uneven.ppm")}")
    first_stitch = read_tiles(ppm, :plain, 12, 80)[0][0]
    expect first_stitch.last() == [light, deep, deep, light, bare, bare, light, deep, deep, light]
  })
}
