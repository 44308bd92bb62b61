import cli
import io
import system
import ./entry
import ./report { report }
import ./scarf { Turn }
import ./survey { survey }
import ./trials { Trials }
import ./widths { Widths }
import ./yarn { Yarn }

// Finds the row widths at which a multicolored yarn falls into diamonds. Give each color in order,
// with the number of stitches that it lasts, as in: navy:12 cream=#f5ecd7:6 firebrick:12
data Options {
  colors: List<Text>,
  widths: Widths,  // the stitches in a row to try, as in 20-40
  turn: Turn = 1,  // how many stitches' worth of yarn each turn uses
  seed: Int = 1,   // chooses the set of trial errors
}

Options is cli.Cli { colors as "COLOR:STITCHES", widths as "-w --widths FROM-TO" }

fn run(options: Options) {
  dyed = Yarn(entry.read_runs(options.colors))
  trials = Trials(dyed, options.seed)
  findings = survey(dyed, options.widths, options.turn, trials)
  io.write_stdout(report(dyed, options.turn, findings))
}

fn report_error(exit_code: u8, message: Str) -> u8 {
  io.report(exit_code, "argyle: {system.unquoted_line(message)}")
}

fn main() -> u8 {
  options = cli.read<Options>("argyle") catch e { return cli.report(e) }
  run(options) catch failure {
    return match failure {
      entry.Invalid(invalid) => report_error(2, "{invalid.word}: {invalid.problem.message}")
      yarn.Problem(problem) => report_error(2, problem.message)
      io.Error(error) => report_error(1, "{error}")
    }
  }

  0
}
