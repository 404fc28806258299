// Makes the program's own values from the text of its files, for the tests of single modules. Each
// is about the graph's first function.
import ./coverage { Coverage }
import ./cut_graph { CutGraph }
import ./inlining { Inlined }
import ./program
import ./remaining { Remaining }
import ./rules
import ./traces

pub fn cut(graph: Str) -> CutGraph { Inlined { program: program.parse(graph), depth: 0 }.cut(0) }

// It keeps the blocks' origins, so that rules can be applied to it.
pub fn measured(graph: Str, runs: Str) -> Coverage {
  parsed = program.parse(graph)
  var coverage = Coverage(Inlined { program: parsed, depth: 0, keeps_origins: true }.cut(0))
  traces.parse(parsed, runs, trace => coverage.record(trace.calls[0].walk, trace.name))
  coverage
}

pub fn measured_with_rules(graph: Str, runs: Str, rules_text: Str) -> (Coverage, Remaining) {
  coverage = measured(graph, runs)
  remaining = Remaining(coverage.cut, rules.parse(program.parse(graph), rules_text))
  (coverage, remaining)
}
