// Splits the way that one call went through a function into the paths that it finished.
import ./cut_graph { CutGraph }
import ./numbering { Step, is_edge }

// How one call went through a function: the arm by which it left each block in turn, and whether it
// then returned.
pub data Walk { arms: List<Size>, has_returned: Bool }

// Splits a walk at its back edges, and yields each path that it finished.
pub fn split(cut: CutGraph, walk: Walk) -> Paths {
  claim result.remaining() == finished_paths(cut, walk)

  Paths { cut, start_arm: 0, arms: walk.arms, has_returned: walk.has_returned }
}

// What's left of a walk, from the start of a path.
pub type Paths { cut: read CutGraph, start_arm: Size, arms: [Size], has_returned: Bool }

pub spec fn Paths.remaining(self) -> [List<Step>] {
  paths_from(
    @cut,
    [Step { node: @cut.numbering.nodes.size - 1, arm: @start_arm }],
    @arms,
    @has_returned,
  )
}

pub Paths is Iterator {
  fn next(edit self) -> List<Step>? {
    claim match result {
      some(path) => (old self).remaining() == [path] + @remaining()
      none => (old self).remaining().size == 0
    }

    numbering = @cut.numbering
    var path: List<Step> = [Step { node: numbering.start(), arm: @start_arm }]
    for done, arm in @arms {
      invariant path.size > 0
      invariant @remaining() == paths_from(@cut, path, @arms[done..], @has_returned)

      step = Step { node: numbering.edge(path[path.size - 1]).target, arm }
      path.push(step)
      if @cut.places[numbering.edge(step).target] is :back_to(_, start_arm) {
        @start_arm = start_arm
        @arms = @arms[done + 1..]
        return path
      }
    }

    @arms = @arms[..0]
    if replace(edit @has_returned, false) { path } else { none }
  }
}

// ## What the claims mean

pub spec fn finished_paths(cut: CutGraph, walk: Walk) -> [List<Step>] {
  paths_from(
    cut,
    [Step { node: cut.numbering.nodes.size - 1, arm: 0 }],
    walk.arms,
    walk.has_returned,
  )
}

// The paths that get finished if a path that has `begun` goes on by these arms.
pub spec fn paths_from(
  cut: CutGraph,
  begun: [Step],
  arms: [Size],
  has_returned: Bool,
) -> [List<Step>] {
  nodes = cut.numbering.nodes
  arm = arms.first() else return if has_returned { [begun] } else { [] }
  last = begun.last() else return []
  if not is_edge(nodes, last) { return [] }
  step = Step { node: nodes[last.node].edges[last.arm].target, arm }
  if not is_edge(nodes, step) { return [] }

  if cut.places.get(nodes[step.node].edges[arm].target) is some(:back_to(_, start_arm)) {
    again = Step { node: nodes.size - 1, arm: start_arm }
    [begun + [step]] + paths_from(cut, [again], arms[1..], has_returned)
  } else {
    paths_from(cut, begun + [step], arms[1..], has_returned)
  }
}
