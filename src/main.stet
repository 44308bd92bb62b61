import cli
import io
import system
import ./entry
import ./report
import ./yarn { Yarn }

// Finds the row widths at which a multicolored yarn falls into diamonds. Give each color in order,
// with the number of stitches that it lasts, as in: navy:12 cream=#f5ecd7:6 firebrick:12
data Options { colors: List<Text> }

Options is cli.Cli { colors as "COLOR:STITCHES" }

fn run(options: Options) {
  dyed = Yarn(entry.read_runs(options.colors))
  io.write_stdout(report.describe_yarn(dyed))
}

fn report_error(exit_code: u8, message: Str) -> u8 {
  io.report(exit_code, "argyle: {system.unquoted_line(message)}")
}

fn main() -> u8 {
  options = cli.read<Options>("argyle") catch e { return cli.report(e) }
  run(options) catch failure {
    return match failure {
      entry.Invalid(invalid) => report_error(2, "{invalid.word}: {invalid.problem.message}")
      yarn.Problem(problem) => report_error(2, problem.message)
      io.Error(error) => report_error(1, "{error}")
    }
  }

  0
}
