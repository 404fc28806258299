// Splits the way that one call went through a function into the paths that it finished.
import ./cut_graph { CutGraph, keeps_arm }
import ./flow { FlowBlock }
import ./numbering { Step, end_of, is_edge, is_path, one_more_step }
import ./program { entry }

// How one call went through a function: the arm by which it left each block in turn, and whether it
// then returned.
pub data Walk { arms: List<Size>, has_returned: Bool }

// Splits a walk at its back edges, and yields each path that it finished.
pub fn split(cut: CutGraph, walk: Walk) -> Paths {
  claim result.remaining() == finished_paths(cut, walk)

  Paths { cut, start_arm: 0, arms: walk.arms, has_returned: walk.has_returned }
}

// Also yields the path that the walk was still on if it didn't return, as far as it got.
pub fn split_with_unfinished(cut: CutGraph, walk: Walk) -> Paths {
  Paths { cut, start_arm: 0, arms: walk.arms, has_returned: true }
}

// What's left of a walk, from the start of a path.
pub type Paths { cut: read CutGraph, start_arm: Size, arms: [Size], has_returned: Bool }

pub spec fn Paths.remaining(self) -> [List<Step>] {
  paths_from(
    @cut,
    [Step { node: @cut.numbering.nodes.size - 1, arm: @start_arm }],
    @arms,
    @has_returned,
  )
}

pub Paths is Iterator {
  fn next(edit self) -> List<Step>? {
    claim match result {
      some(path) => (old self).remaining() == [path] + @remaining()
      none => (old self).remaining().size == 0
    }

    numbering = @cut.numbering
    var path: List<Step> = [Step { node: numbering.start(), arm: @start_arm }]
    for done, arm in @arms {
      invariant @remaining() == paths_from(@cut, path, @arms[done..], @has_returned)

      step = Step { node: numbering.edge(path[path.size - 1]).target, arm }
      path.push(step)
      if @cut.places[numbering.edge(step).target] is :back_to(_, start_arm) {
        @start_arm = start_arm
        @arms = @arms[done + 1..]
        return path
      }
    }

    @arms = @arms[..0]
    if replace(edit @has_returned, false) { path } else { none }
  }
}

// ## What the claims mean

pub spec fn finished_paths(cut: CutGraph, walk: Walk) -> [List<Step>] {
  paths_from(
    cut,
    [Step { node: cut.numbering.nodes.size - 1, arm: 0 }],
    walk.arms,
    walk.has_returned,
  )
}

// The paths that get finished if a path that has `begun` goes on by these arms.
pub spec fn paths_from(
  cut: CutGraph,
  begun: [Step],
  arms: [Size],
  has_returned: Bool,
) -> [List<Step>] {
  nodes = cut.numbering.nodes
  arm = arms.first() else return if has_returned { [begun] } else { [] }
  last = begun.last() else return []
  if not is_edge(nodes, last) { return [] }
  step = Step { node: nodes[last.node].edges[last.arm].target, arm }
  if not is_edge(nodes, step) { return [] }

  if cut.places.get(nodes[step.node].edges[arm].target) is some(:back_to(_, start_arm)) {
    again = Step { node: nodes.size - 1, arm: start_arm }
    [begun + [step]] + paths_from(cut, [again], arms[1..], has_returned)
  } else {
    paths_from(cut, begun + [step], arms[1..], has_returned)
  }
}

// True if these arms follow the uncut graph from `block`, and return only where a block does.
pub spec fn is_walk(blocks: [FlowBlock], block: Size, arms: [Size], has_returned: Bool) -> Bool {
  successors = blocks.get(block)?.successors else return false
  arm = arms.first() else return successors.size == 0 or not has_returned
  successors.get(arm) is some(next) and is_walk(blocks, next, arms[1..], has_returned)
}

// The edges that these arms take through the uncut graph from `block`, each as its block's step.
pub spec fn steps_taken(cut: CutGraph, block: Size, arms: [Size]) -> [Step] {
  arm = arms.first() else return []
  successors = cut.search.blocks.get(block)?.successors else return []
  next = successors.get(arm) else return []
  node = Size.of(cut.node(block)) else return []
  [Step { node, arm }] + steps_taken(cut, next, arms[1..])
}

// How many of those edges are back edges.
pub spec fn back_edges_taken(cut: CutGraph, block: Size, arms: [Size]) -> Int {
  arm = arms.first() else return 0
  successors = cut.search.blocks.get(block)?.successors else return 0
  next = successors.get(arm) else return 0
  back_edges_taken(cut, next, arms[1..]) + if cut.search.is_on_route(block, next) { 1 } else { 0 }
}

// The paths' steps end to end, without the step by which each leaves the start.
pub spec fn joined(paths: [List<Step>]) -> [Step] {
  path = paths.first() else return []
  path[min(1, path.size)..] + joined(paths[1..])
}

// ## The rules

// No path is made up, and none is lost. A walk finishes a whole path for each back edge that it
// takes, and one more only if it returns. End to end, they're the edges that it took, in order.
pub proof fn walks_split_into_their_paths(cut: CutGraph, walk: Walk) {
  spec paths = finished_paths(cut, walk)
  spec start = cut.numbering.nodes.size - 1

  require is_walk(cut.search.blocks, entry, walk.arms, walk.has_returned)

  claim every path in paths { is_path(cut.numbering.nodes, start, path) }
  claim paths.size
    == back_edges_taken(cut, entry, walk.arms) + if walk.has_returned { 1 } else { 0 }
  claim joined(paths).is_prefix_of(steps_taken(cut, entry, walk.arms))
  claim if walk.has_returned { joined(paths) == steps_taken(cut, entry, walk.arms) }

  // The first starts at the entry, and the others start again at a header.
  claim every at, path in paths { path.size > 0 and (path[0].arm == 0) == (at == 0) }

  splits_from(cut, [Step { node: start, arm: 0 }], entry, walk.arms, walk.has_returned)
}

proof fn splits_from(cut: CutGraph, begun: [Step], block: Size, arms: [Size], has_returned: Bool) {
  spec nodes = cut.numbering.nodes
  spec paths = paths_from(cut, begun, arms, has_returned)

  require is_walk(cut.search.blocks, block, arms, has_returned), cut.node(block) >= 0
  require begun.size > 0, end_of(nodes, nodes.size - 1, begun) == cut.node(block)
  require is_edge(nodes, begun[begun.size - 1])
  require nodes[begun[begun.size - 1].node].edges[begun[begun.size - 1].arm].target
    == cut.node(block)

  claim every path in paths { is_path(nodes, nodes.size - 1, path) }
  claim paths.size == back_edges_taken(cut, block, arms) + if has_returned { 1 } else { 0 }
  claim joined(paths).is_prefix_of(begun[1..] + steps_taken(cut, block, arms))
  claim if has_returned { joined(paths) == begun[1..] + steps_taken(cut, block, arms) }
  claim every at, path in paths {
    path.size > 0 and if at == 0 { path[0] == begun[0] } else { path[0].arm > 0 }
  }

  decreases arms.size

  keeps_arm(cut, block, arms.first() else 0)
  if arms.first() is some(arm) {
    next = cut.search.blocks[block].successors[arm]
    step = Step { node: cut.node(block), arm }
    one_more_step(nodes, nodes.size - 1, begun, step)
    prove steps_taken(cut, block, arms) == [step] + steps_taken(cut, next, arms[1..])
    if cut.places[nodes[step.node].edges[arm].target] is :back_to(_, start_arm) {
      again = Step { node: nodes.size - 1, arm: start_arm }
      splits_from(cut, [again], next, arms[1..], has_returned)
      prove paths == [begun + [step]] + paths_from(cut, [again], arms[1..], has_returned)
    } else {
      splits_from(cut, begun + [step], next, arms[1..], has_returned)
    }
  }
}
