// Runs the real main on a simulated machine, for the tests in command/, which has a file for each
// subject.
import server/scenarios { read_file_bytes, run_command }
import ./readers { read_table }

pub fn with_tool(scene: fn()) { scenarios.run(main, autostart: false, scene) }

// Runs the command, and returns the cells that it prints for each width.
pub fn printed_findings(command: Str) -> List<List<Text>> {
  findings_in(run_command(command).stdout)
}

pub fn findings_in(printed: Str) -> List<List<Text>> {
  (_, some(rest)) = printed.cut_text("intact\n") else panic("no table")
  read_table(rest.cut_text("\n\n").0)
}

pub fn saved(path: Str) -> List<u8> { read_file_bytes(path) else panic("{path} wasn't saved") }
