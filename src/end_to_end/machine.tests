// Runs the real main on a simulated machine, for main.tests and the tests in this folder.
import tasks
import server/scenarios { CommandResult, write_file }
import /src/main
import /src/samples { graph, sample_runs }

// Runs a test's commands on a machine that starts with the graph and the traces.
pub fn with_tool(scene: fn()) {
  scenarios.run(
    main.main,
    autostart: false,
    files: [("graph", graph), ("runs", sample_runs)],
    scene,
  )
}

// Runs a test's commands on a machine that has the files graph, runs and rules.
pub fn with_rules(graph_file: Str, trace_file: Str, rules_text: Str, scene: fn()) {
  with_tool(() => {
    write_file("graph", graph_file)
    write_file("runs", trace_file)
    write_file("rules", rules_text)
    scene()
  })
}

// Exits with 102, as a program that's out of memory does, if it needs over 4 MB.
fn main_in_little_memory() -> u8 {
  tasks.isolated(
    limits: tasks.Limits { memory: 4 << 20 },
    () => main.main(),
  ) catch tasks.StopReport(_) {
    102
  }
}

pub fn with_little_memory(graph_file: Str, scene: fn()) {
  scenarios.run(main_in_little_memory, autostart: false, files: [("graph", graph_file)], scene)
}

pub fn printed(lines: [Str]) -> CommandResult {
  CommandResult { stdout: lines.map(line => "{line}\n").join("") }
}

pub fn refused(exit_code: u8, message: Str) -> CommandResult {
  CommandResult { exit_code, stderr: "pathnum: {message}\n" }
}

// A report's suggestions, without the decisions to change.
pub fn suggestions_in(report: Str) -> List<Text> {
  list = report.cut_text("  Untested paths").1 else return []
  list.lines()[1..].map(line => copy line.trim().cut_text(", but take").0)
}
