// What a save does to a folder that has files in it already, and what it reports.
import server/scenarios { read_file_bytes, run_command, write_file }
import ../main { findings_in, saved, with_tool }
import ../readers { read_swatch }
import ../samples { SmallTurns }

test "saving replaces its own files, and leaves others alone" with scenarios {
  with_tool(() => {
    expect run_command("red:6 blue:6 -w 8 --rows 5 --out a").stdout.ends_with("the best 1 in a.\n")
    write_file("a/notes.txt", "mine")
    expect run_command("red:6 blue:6 -w 8 --rows 2 --out a").exit_code == 0
    expect read_swatch(saved("a/width-8.ppm"), :plain, 8, 2).size == 2
    expect saved("a/notes.txt") == "mine".bytes
  })
}

fn old_rows_line(width: Int) -> Text {
  "width-{width}-rows.txt is from an earlier save, and may not match. "
    + "Add --written to replace it.\n"
}

test "saving without --written says which rows are old, in the table's order" with scenarios {
  with_tool(() => {
    command = "navy:12 wheat:6 firebrick:12 --rows 2 -o scarf"
    expect run_command("{command} -w 26-32 --written").stdout.ends_with("best 3 in scarf.\n")

    // Width 30 has no rows, and width 31 isn't saved this time.
    expect run_command("{command} -w 25-31 --turn 1,2").stdout
      .ends_with("Saved the best 3 in scarf.\n{old_rows_line(27)}{old_rows_line(28)}")
    expect run_command("{command} -w 28 --turn 3").stdout
      .ends_with("Saved the best 1 in scarf.\n{old_rows_line(28)}")
    expect run_command("{command} -w 28 --turn 3 --written").stdout.ends_with("best 1 in scarf.\n")
    expect run_command("{command} -w 30 --written").exit_code == 0
    expect run_command("{command} -w 30-31").stdout
      .ends_with("Saved the best 2 in scarf.\n{old_rows_line(31)}{old_rows_line(30)}")
  })
}

type Few = Int where 1 <= it <= 3
data Save { narrowest: Few, best: Few, turns: SmallTurns, written: Bool }

test "after any saves, each saved width's rows are new, absent or reported as old" (
  saves: [Save; 3],
) with scenarios {
  with_tool(() => {
    for index, save in saves {
      // Each save has its own number of rows, which shows whether a file is new.
      rows = index + 1
      options =
        "--best {save.best} --turn {save.turns} {if save.written { "--written" } else { "" }}"
      earlier = Map.of([1, 2, 3], width => (width, read_file_bytes("a/width-{width}-rows.txt")))
      result = run_command("red:4 blue:3 -w {save.narrowest}-3 --rows {rows} -o a {options}")

      best =
        findings_in(result.stdout).first_items(save.best).filter_map(cells => cells[0].to_int())
      var ending = "Saved the best {best.size} in a.\n"
      for width in best {
        if not save.written and earlier[width] is not none { ending += old_rows_line(width) }
      }

      expect result.exit_code == 0 and result.stdout.ends_with(ending)
      for width, old_rows in earlier {
        path = "a/width-{width}-rows.txt"
        if save.written and best.has(width) {
          expect saved(path).contains("Row {rows}:")
        } else {
          expect read_file_bytes(path) == old_rows
        }
      }
    }
  })
}

test "the command fails if it can't make the folder" with scenarios {
  with_tool(() => {
    write_file("taken", "")
    result = run_command("red:6 blue:6 -w 8 --out taken")
    expect result.exit_code == 1 and result.stderr.starts_with("argyle: \"taken\": ")
  })
}
