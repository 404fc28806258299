// Finds the first trace that takes a path that a rule says can't happen.
//
// A function's own paths are checked, with no calls expanded, whatever `--inline` says. That nearly
// always covers the expanded paths too, since each copy's part of one lies within one of those. But
// expanding a call that never returns removes the edges after it, and a loop with several entries
// may then be cut elsewhere. So the expansions that may have both are checked as well.
import graph { Graph }
import ./cut_graph { CutGraph }
import ./inlining { Inlined }
import ./program { Function, Program, entry }
import ./recording { Recording }
import ./rules { Rules }
import ./size_limit { max_added }
import ./study { Study }
import ./traces { Trace }
import ./walks { Walk }

// `line` is the rule's.
pub data Disproof { line: Int, trace_name: Text }

pub type Checker {
  study: read Study,
  // Each function that has a rule, with no calls expanded.
  cuts: Map<Size, CutGraph> = Map(),
  // The functions whose expansions have to be checked too. They may be large, so the traces that
  // enter them are held until `finish` can expand one at a time.
  recut: Set<Size> = Set(),
  held: Recording = Recording(0),
}

pub fn Checker.new(study: Study) -> Checker {
  Study { inlined, rules } = study
  if rules.all.is_empty() { return Checker { study } }
  alone = Inlined { ..inlined, depth: 0 }
  ruled = Set.of(rules.all.map(rule => rule.function))
  Checker {
    study,
    cuts: Map.of(ruled.keys(), function => (function, alone.cut(function))),
    recut: if inlined.depth == 0 { Set() } else { may_be_recut(inlined.program, ruled) },
    held: Recording(inlined.program.functions.size),
  }
}

// Fails with a Disproof if this trace disproves a rule on a function's own paths.
pub fn Checker.check(edit self, trace: Trace) {
  if @cuts.is_empty() { return }
  met = trace.calls.filter_map(
    call => first_met(@study.rules, try @cuts.get(call.function), call.walk)
  )
  if met.min() is some(rule) {
    @held.add(trace)
    @fail_at_first(Finding { trace: @held.traces.size - 1, rule })
  } else if trace.calls.any(call => @recut.has(call.function)) {
    @held.add(trace)
  }
}

// Fails with a Disproof if one of the traces disproves a rule on an expansion's paths.
pub fn Checker.finish(self) { @fail_at_first(none) }

// A held trace and a rule that it disproves, by their positions.
data Finding { trace: Size, rule: Size }

Finding is Ordered

fn Checker.fail_at_first(self, found: Finding?) {
  inlined = @study.inlined
  var first = found
  entered = @recut.keys().filter(function => @held.enters(function))

  // A function that's too large to expand has no expanded paths.
  for function in size_limit.fitting(inlined.program, entered, inlined.depth, max_added) {
    cut = inlined.cut(function)
    @held.each_walk(inlined, function, (at, walk) => {
      rule = first_met(@study.rules, cut, walk) else return
      finding = Finding { trace: at.trace, rule }
      if first is none or (first is some(other) and finding < other) { first = finding }
    })
  }

  Finding { trace, rule } = first else return
  fail Disproof { line: @study.rules.all[rule].line, trace_name: @held.traces[trace].name }
}

// The position of the first rule that one of a walk's paths meets, finished or not.
fn first_met(rules: Rules, cut: CutGraph, walk: Walk) -> Size? {
  walks.split_with_unfinished(cut, walk).filter_map(path => rules.first_met(cut, path)).min()
}

// The functions that lead by calls to one that has a rule and a loop with several entries, and from
// it to one that never returns.
fn may_be_recut(program: Program, ruled: Set<Size>) -> Set<Size> {
  calls = Graph.filled_by(program.functions.size, (edit edges, function) => {
    for _, block in program.function(function).blocks {
      for callee in block.calls { edges.add(callee) }
    }
  })

  may_hang = calls.ancestors(program.functions.map((_, function) => not can_return(function)))
  is_recut = calls.ancestors(List.filled_by(may_hang.size, at => {
    may_hang[at] and ruled.has(at) and has_loop_with_several_entries(program.function(at))
  }))

  Set.of(List.filled_by(is_recut.size, function => Size(function)).filter(it => is_recut[it]))
}

fn can_return(function: Function) -> Bool {
  graph
    .reachable([entry], block => function.block(block).successors)
    .any(block => function.block(block).successors.is_empty())
}

// A loop with one entry is always cut at the edges back to that block, which dominates the loop.
fn has_loop_with_several_entries(function: Function) -> Bool {
  flow = Graph.filled_by(function.blocks.size, (edit edges, block) => {
    for next in function.block(block).successors { edges.add(next) }
  })

  dominators = flow.dominators(entry)
  uncut = flow.filter_edges((block, edge) => {
    dominators.dominates(entry, block) and not dominators.dominates(edge.target, block)
  })

  uncut.cycles().any(cycle => cycle is not none)
}
