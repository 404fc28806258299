// Finds the first trace that takes a path that a rule says can't happen.
import ./cut_graph { CutGraph }
import ./inlining { Inlined }
import ./rules { Rules }
import ./traces { Trace }
import ./walks { Walk }

// `line` is the rule's.
pub data Disproof { line: Int, trace_name: Text }

// `cuts` has each function that has a rule, with no calls expanded. A callee's loop would cut its
// caller's path in two, and what a trace disproves mustn't depend on that.
pub type Checker { rules: read Rules, cuts: Map<Size, CutGraph> }

pub fn Checker.new(inlined: Inlined, rules: Rules) -> Checker {
  var cuts = Map<Size, CutGraph>()
  if not rules.all.is_empty() {
    alone = Inlined { ..inlined, depth: 0 }
    for rule in rules.all {
      if not cuts.has(rule.function) { cuts[rule.function] = alone.cut(rule.function) }
    }
  }

  Checker { rules, cuts }
}

// Fails with a Disproof if the trace disproves a rule.
pub fn Checker.check(self, trace: Trace) {
  if @cuts.is_empty() { return }
  rule = trace.calls
      .filter_map(call => first_met(@rules, try @cuts.get(call.function), call.walk))
      .min()
    else return
  fail Disproof { line: @rules.all[rule].line, trace_name: trace.name }
}

// The position of the first rule that one of a walk's paths meets, finished or not.
fn first_met(rules: Rules, cut: CutGraph, walk: Walk) -> Size? {
  walks.split_with_unfinished(cut, walk).filter_map(path => rules.first_met(cut, path)).min()
}
