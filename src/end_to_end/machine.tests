// Runs the real main on a simulated machine, for main.tests and the tests in this folder.
import tasks
import server/scenarios { CommandResult }
import /src/main

// Runs a test's commands on a machine that has those of these files that are given. Each is named
// as its parameter is.
pub fn with_files(graph: Str, runs: Str? = none, rules: Str? = none, scene: fn()) {
  var files: List<(Str, [u8])> = [("graph", graph.bytes)]
  if runs is some(file) { files.push(("runs", file.bytes)) }
  if rules is some(file) { files.push(("rules", file.bytes)) }
  scenarios.run(main.main, autostart: false, files: files, scene)
}

// Exits with 102, as a program that's out of memory does, if it needs over 4 MB.
fn main_in_little_memory() -> u8 {
  tasks.isolated(
    limits: tasks.Limits { memory: 4 << 20 },
    () => main.main(),
  ) catch tasks.StopReport(_) {
    102
  }
}

pub fn with_little_memory(graph: Str, scene: fn()) {
  scenarios.run(main_in_little_memory, autostart: false, files: [("graph", graph)], scene)
}

pub fn printed(lines: [Str]) -> CommandResult {
  CommandResult { stdout: lines.map(line => "{line}\n").join("") }
}

pub fn refused(exit_code: u8, message: Str) -> CommandResult {
  CommandResult { exit_code, stderr: "pathnum: {message}\n" }
}

// A report's suggestions, without the decisions to change.
pub fn suggestions_in(report: Str) -> List<Text> {
  list = report.cut_text("  Untested paths").1 else return []
  list.lines()[1..].map(line => copy line.trim().cut_text(", but take").0)
}
