import cli
import io
import system
import ./entry
import ./listing { Extent }
import ./report { report }
import ./row_sheet { write_rows }
import ./saving { Contents, save }
import ./scarf { Scarf, Stitch }
import ./survey { survey }
import ./trials { Percent, Trials }
import ./turns { Turns }
import ./widths { Widths }
import ./yarn { Count, Yarn }

// Finds the row widths at which a multicolored yarn falls into diamonds. Give each color in order,
// with the number of stitches that it lasts, as in: navy:12 cream=#f5ecd7:6 firebrick:12
data Options {
  colors: List<Text>,
  widths: Widths,  // the stitches in a row to try, as in 20-40
  turns: Turns = Turns.both(1),  // the stitches of yarn in a turn, or after odd and even rows
  stitch: Stitch = :plain,  // in moss, a single crochet and its chain count as one stitch
  seed: Int = 1,  // chooses the set of trial errors
  out: cli.File?,  // save swatches and checkpoints for the best widths in this folder
  best: Count = 3,  // how many widths to save
  written: Bool,  // write out the colors of each row
  rows: Count = 80,  // how many rows to save or write out
  one_repeat: Bool,  // stop the written rows and the checkpoints after one repeat
  uneven: Percent = 20,  // the percentage of colors that are a stitch off in the uneven swatch
}

Options is cli.Cli {
  colors as "COLOR:STITCHES",
  widths as "-w --widths FROM-TO",
  turns as "--turn N|A,B",
  stitch as "--stitch",
  out as "-o --out FOLDER"
}

fn Options.scarf(self, dyed: Yarn, width: Count) -> Scarf {
  Scarf { yarn: dyed, width, turns: @turns, stitch: @stitch }
}

fn Options.extent(self) -> Extent { Extent { rows: @rows, one_repeat: @one_repeat } }

fn Options.contents(self) -> Contents {
  Contents { extent: @extent(), unevenness: @uneven, has_written_rows: @written }
}

fn run(options: Options) {
  // What's printed and saved is worked out for the scarf and the trials that she asked for.
  claim before Trials.new(_, seed) { seed == options.seed }
  claim before survey(surveyed, widths, turns, stitch, used) {
    (widths, turns, stitch) == (options.widths, options.turns, options.stitch)
      and used == Trials(surveyed, options.seed)
  }

  claim before report(reported, turns, stitch, ranked) {
    (turns, stitch) == (options.turns, options.stitch)
      and any survey(surveyed, _, _, _, _) returned found {
        surveyed == reported and found == ranked
      }
  }

  claim before save(_, scarves, used, contents) {
    (contents.extent.rows, contents.extent.one_repeat) == (options.rows, options.one_repeat)
      and contents.unevenness == options.uneven
      and scarves.size <= options.best
      and any survey(surveyed, _, _, _, _) returned found {
        used == Trials(surveyed, options.seed) and every place, scarf in scarves {
          (scarf.turns, scarf.stitch) == (options.turns, options.stitch)
            and scarf.yarn == surveyed
            and found.get(place)?.width == scarf.width
        }
      }
  }

  claim before print_rows(scarf, extent) {
    (scarf.turns, scarf.stitch) == (options.turns, options.stitch)
      and (extent.rows, extent.one_repeat) == (options.rows, options.one_repeat)
      and any survey(surveyed, _, _, _, _) returned found {
        surveyed == scarf.yarn and found.first()?.width == scarf.width
      }
  }

  dyed = Yarn(entry.read_runs(options.colors))
  trials = Trials(dyed, options.seed)
  findings = survey(dyed, options.widths, options.turns, options.stitch, trials)
  saved_lines = if options.out?.path() is some(folder) {
    best = findings.first_items(options.best).map(finding => options.scarf(dyed, finding.width))
    save(folder, best, trials, options.contents())
  } else {
    ""
  }

  // Without rows, all of the text goes in one write. A reader such as `head` could otherwise leave
  // before the second, and make it fail.
  var unprinted = report(dyed, options.turns, options.stitch, findings)
  if options.written {
    io.write_stdout("{unprinted}\n")
    unprinted.clear()
    print_rows(options.scarf(dyed, findings[0].width), options.extent())
  }

  io.write_stdout(unprinted + saved_lines)
}

fn print_rows(scarf: Scarf, extent: Extent) {
  claim before write_rows(listed, asked, _) { listed == scarf and asked == extent }

  write_rows(scarf, extent, line => io.write_stdout(line))
}

fn report_error(exit_code: u8, message: Str) -> u8 {
  io.report(exit_code, "argyle: {system.unquoted_line(message)}")
}

fn main() -> u8 {
  options = cli.read<Options>("argyle") catch e { return cli.report(e) }
  run(options) catch failure {
    return match failure {
      entry.Mistake(mistake) => report_error(2, mistake.message())
      yarn.Problem(problem) => report_error(2, problem.message)
      io.Error(error) => report_error(1, "{error}")
    }
  }

  0
}
