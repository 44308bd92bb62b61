import cli
import colors { Color }
import io
import system
import ./checkpoint_sheet { checkpoint_sheet }
import ./entry
import ./listing { Extent }
import ./report { describe_yarn, report }
import ./row_sheet { write_rows }
import ./scarf { Scarf, Stitch }
import ./survey { Finding, survey }
import ./swatch { write_ppm }
import ./tension { uneven_chart }
import ./trials { Percent, Trials }
import ./turns { Turns }
import ./widths { Widths }
import ./yarn { Count, Yarn }

// Finds the row widths at which a multicolored yarn falls into diamonds. Give each color in order,
// with the number of stitches that it lasts, as in: navy:12 cream=#f5ecd7:6 firebrick:12
data Options {
  colors: List<Text>,
  widths: Widths,  // the stitches in a row to try, as in 20-40
  turns: Turns = Turns.both(1),  // the stitches of yarn in a turn, or after odd and even rows
  stitch: Stitch = :plain,  // in moss, a single crochet and its chain count as one stitch
  seed: Int = 1,  // chooses the set of trial errors
  out: cli.File?,  // save swatches and checkpoints for the best widths in this folder
  best: Count = 3,  // how many widths to save
  written: Bool,  // write out the colors of each row
  rows: Count = 80,  // how many rows to save or write out
  one_repeat: Bool,  // stop the written rows and the checkpoints after one repeat
  uneven: Percent = 20,  // the percentage of colors that are a stitch off in the uneven swatch
}

Options is cli.Cli {
  colors as "COLOR:STITCHES",
  widths as "-w --widths FROM-TO",
  turns as "--turn N|A,B",
  stitch as "--stitch",
  out as "-o --out FOLDER"
}

fn Options.scarf(self, dyed: Yarn, width: Count) -> Scarf {
  Scarf { yarn: dyed, width, turns: @turns, stitch: @stitch }
}

fn Options.extent(self) -> Extent { Extent { rows: @rows, one_repeat: @one_repeat } }

fn run(options: Options) {
  // What's printed and saved is worked out for the scarf and the trials that she asked for.
  claim before Trials.new(_, seed) { seed == options.seed }
  claim before survey(surveyed, widths, turns, stitch, used) {
    (widths, turns, stitch) == (options.widths, options.turns, options.stitch)
      and used == Trials(surveyed, options.seed)
  }

  claim before report(reported, turns, stitch, ranked) {
    (turns, stitch) == (options.turns, options.stitch)
      and any survey(surveyed, _, _, _, _) returned found {
        surveyed == reported and found == ranked
      }
  }

  claim before save_width(_, scarf, used, passed) {
    (scarf.turns, scarf.stitch) == (options.turns, options.stitch)
      and used == Trials(scarf.yarn, options.seed)
      and (passed.rows, passed.uneven) == (options.rows, options.uneven)
      and passed.one_repeat == options.one_repeat
      and any survey(surveyed, _, _, _, _) returned found {
        surveyed == scarf.yarn
          and any place, finding in found { place < options.best and finding.width == scarf.width }
      }
  }

  claim before print_rows(scarf, extent) {
    (scarf.turns, scarf.stitch) == (options.turns, options.stitch)
      and (extent.rows, extent.one_repeat) == (options.rows, options.one_repeat)
      and any survey(surveyed, _, _, _, _) returned found {
        surveyed == scarf.yarn and found.first()?.width == scarf.width
      }
  }

  dyed = Yarn(entry.read_runs(options.colors))
  trials = Trials(dyed, options.seed)
  findings = survey(dyed, options.widths, options.turns, options.stitch, trials)
  var saved_lines = ""
  if options.out?.path() is some(folder) {
    best = findings.first_items(options.best)
    io.make_folders(folder)
    for finding in best {
      save_width(folder, options.scarf(dyed, finding.width), trials, options)
    }

    saved_lines = "Saved the best {best.size} in {folder}.\n"
    if not options.written { saved_lines += old_rows_warnings(folder, best) }
  }

  text = report(dyed, options.turns, options.stitch, findings)
  if options.written {
    io.write_stdout("{text}\n")
    print_rows(options.scarf(dyed, findings[0].width), options.extent())
    io.write_stdout(saved_lines)
  } else {
    io.write_stdout(text + saved_lines)
  }
}

fn print_rows(scarf: Scarf, extent: Extent) {
  claim before write_rows(listed, asked, _) { listed == scarf and asked == extent }

  write_rows(scarf, extent, line => io.write_stdout(line))
}

fn save_width(folder: Path, scarf: Scarf, trials: Trials, options: Options) {
  claim before Scarf.chart(drawn, rows) { drawn == scarf and rows == options.rows }
  claim before write_ppm(_, stitch, _) { stitch == scarf.stitch }
  claim before checkpoint_sheet(counted, extent) { counted == scarf and extent == options.extent() }
  claim before write_rows(listed, extent, _) { listed == scarf and extent == options.extent() }
  claim before uneven_chart(drawn, rows, used, unevenness) {
    drawn == scarf and rows == options.rows and used == trials and unevenness == options.uneven
  }

  save_swatch("{folder}/width-{scarf.width}.ppm", scarf.chart(options.rows), scarf.stitch)
  save_swatch(
    "{folder}/width-{scarf.width}-uneven.ppm",
    uneven_chart(scarf, options.rows, trials, options.uneven),
    scarf.stitch,
  )
  io.save("{folder}/width-{scarf.width}-checkpoints.txt", checkpoint_sheet(scarf, options.extent()))
  if options.written {
    io.save_with("{folder}/{rows_file_name(scarf.width)}", add => {
      add("{describe_yarn(scarf.yarn, scarf.turns, scarf.stitch)}\n")
      write_rows(scarf, options.extent(), add)
    })
  }
}

fn rows_file_name(width: Count) -> Text { "width-{width}-rows.txt" }

// Returns a line for each of these widths that has written rows in the folder.
fn old_rows_warnings(folder: Path, saved: [Finding]) -> Text {
  var lines = ""
  for finding in saved {
    name = rows_file_name(finding.width)
    if io.exists("{folder}/{name}") {
      lines += "{name} is from an earlier save, and may not match. Add --written to replace it.\n"
    }
  }

  lines
}

fn save_swatch(path: Path, chart: [List<Color>], stitch: Stitch) {
  io.save_with(path, add => write_ppm(chart, stitch, add))
}

fn report_error(exit_code: u8, message: Str) -> u8 {
  io.report(exit_code, "argyle: {system.unquoted_line(message)}")
}

fn main() -> u8 {
  options = cli.read<Options>("argyle") catch e { return cli.report(e) }
  run(options) catch failure {
    return match failure {
      entry.Invalid(invalid) => report_error(2, "{invalid.word}: {invalid.problem.message}")
      entry.SharedCode(shared) => report_error(2, shared.message())
      yarn.Problem(problem) => report_error(2, problem.message)
      io.Error(error) => report_error(1, "{error}")
    }
  }

  0
}
